#!/bin/sh
# Clears folders with few blocks or inodes to spare, though the disk says that it has plenty.
set -eu

quota=$(dirname "$0")/quota.py
mkdir t
if [ "$(uname -m)" != x86_64 ] || ! python3 "$quota" t ENOSPC 0 0 true; then
  echo "quota.py can't be run here" > "$SKIP_FILE"
  exit 0
fi

# Takes an error, and the blocks and inodes to spare. The report has to be the dry run's.
expire() {
  "$PROGRAM" t --before 2020-01-01 --dry-run | tail -n +2 > foreseen
  python3 "$quota" t "$@" "$PROGRAM" t --before 2020-01-01 > out || { cat out; exit 1; }
  tail -n +2 out | cmp - foreseen
}

for day in $(seq 0 364); do echo "2019-01-01 +$day days"; done |
  date -u -f - '+SMS|%F|1%nVOICE|%F|1%nDATA|%F|1' > year
(cd t && tee $(seq -f '%g.cdr' 1000) < ../year > /dev/null)
expire ENOSPC 1280 10000
grep -qx 'Records: 1095000 = 0 kept + 1095000 removed' out
[ -z "$(ls -A t)" ]

for limits in 'ENOSPC 10000 100' 'EDQUOT 100 10000'; do
  rm -r t
  mkdir t
  for number in $(seq 100 299); do
    printf 'SMS|2019-12-31|1\nSMS|2024-01-01|2\n' > "t/a$number.cdr"
    echo 'SMS|2019-12-31|1' > "t/b$number.cdr"
  done
  ls t > names
  mv names t/INVENTORY
  expire $limits
  grep -qx 'Files: 0 kept, 200 trimmed, 200 deleted' out
  [ "$(cat t/*.cdr | uniq -c | tr -s ' ')" = ' 200 SMS|2024-01-01|2' ]
  [ "$(cut -d '|' -f 2- t/INVENTORY | uniq -c | tr -s ' ')" = ' 200 1|2.00|2024-01-01|2024-01-01' ]
done
