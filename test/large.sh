#!/bin/sh
# Trims a folder that takes more than one batch of changes, and compares the result with awk's.
set -eu

# Prints a file of 1.2 million records, leaving out those from before the year $1.
records() {
  awk -v first_year="$1" 'BEGIN {
    for (i = 0; i < 1200000; i++) {
      year = 2019 + i % 7
      if (year < first_year) continue
      printf "T%d|%d-%02d-%02d|0.%02d|%0120d\n", i % 3, year, 1 + i % 12, 1 + i % 23, i % 100, i
      count++
      cents += i % 100
    }
    printf "COUNT|%d\nTOTAL|%d.%02d\n", count, cents / 100, cents % 100
  }'
}

mkdir t
records 0 > t/a.cdr
cp t/a.cdr t/b.cdr
for number in $(seq 2000); do echo 'SMS|2001-01-01|1' > "t/old-$number.cdr"; done
ls t > names
mv names t/INVENTORY

"$PROGRAM" t --before 2020-01-01 > out
grep -qx 'Files: 0 kept, 2 trimmed, 2000 deleted' out
grep -qx 'Records: 2402000 = 2057142 kept + 344858 removed' out
records 2020 | cmp - t/a.cdr
cmp t/a.cdr t/b.cdr
[ "$(cut -d '|' -f 1,2 t/INVENTORY | tr '\n' ' ')" = 'a.cdr|1028571 b.cdr|1028571 ' ]
[ "$(ls -A t | wc -l)" = 3 ]

# A line that's too long to hold stops its own file, and no other. This file takes up no space.
mkdir endless
truncate -s 1G endless/a.cdr
echo 'SMS|2001-01-01|1' > endless/b.cdr
code=0
"$PROGRAM" endless --before 2020-01-01 > out || code=$?
[ "$code" = 3 ]
grep -A 1 -x 'Not finished:' out | grep -q 'endless/a.cdr'
[ "$(ls -A endless)" = a.cdr ]
