#!/bin/sh
# Checks --delete-companions on a real file system.
set -eu

# Runs on the tree $2 and expects the exit code $1, after a dry run that has to say the same.
expire() {
  for option in --dry-run --; do
    code=0
    "$PROGRAM" --before 2020-01-01 --delete-companions "$option" "$2" > out || code=$?
    [ "$code" = "$1" ]
    if [ "$option" = --dry-run ]; then tail -n +2 out > foreseen; fi
  done
  tail -n +2 out | cmp - foreseen
}

# Only regular files go, in byte order even if their names aren't UTF-8. One that's open stays,
# with just the line that says so, and so does one that's compressed.
mkdir t t/a.cdr.folder
echo 'SMS|2019-12-31|1' > t/a.cdr
echo kept > outside
ln outside t/a.cdr.hard
ln -s ../outside t/a.cdr.soft
mkfifo t/a.cdr.pipe
low=$(printf '\200')
high=$(printf '\303\251')
touch "t/a.cdr.$high" "t/a.cdr.$low"
echo 'SMS|2024-01-01|2' | gzip > t/a.cdr.gz
exec 3> t/a.cdr.part
echo 'SMS|2024-01-01|2' >&3
expire 3 t
exec 3>&-
grep -a ': companion$' out > listed
[ "$(wc -l < listed)" = 3 ]
[ "$(head -n 1 listed)" = '  delete t/a.cdr.hard: companion' ]
[ "$(tail -n 1 listed)" = "  delete t/a.cdr.$high: companion" ]
[ "$(grep -a t/a.cdr.part out)" = '  t/a.cdr.part: it may still be being written' ]
grep -qx '  t/a.cdr.gz: it may hold records' out
grep -qx 'Examined: 1 read, 0 unchanged, 4 not billing files' out
[ "$(ls -A t | tr '\n' ' ')" = 'a.cdr.folder a.cdr.gz a.cdr.part a.cdr.pipe a.cdr.soft ' ]
[ "$(cat outside)" = kept ]

# In a large folder, each line still comes straight after its billing file's.
mkdir many
for number in $(seq -w 5000); do
  echo 'SMS|2019-12-31|1' > "many/$number.cdr"
  : > "many/$number.cdr.ok"
  printf '  delete many/%s.cdr: 1 removed\n  delete many/%s.cdr.ok: companion\n' "$number" "$number"
done > expected
expire 0 many
grep '^  delete' out | cmp - expected
[ -z "$(ls -A many)" ]
