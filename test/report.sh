#!/bin/sh
# Watches the system calls of runs whose report goes to a file, and makes some of them fail.
set -eu

if ! strace -o calls true; then
  echo "strace can't be run here" > "$SKIP_FILE"
  exit 0
fi

# Deletes a file, under strace with the given options, and checks that the exit code is $1.
expire() {
  expected_code=$1
  shift
  rm -rf t
  mkdir t
  echo 'SMS|2019-12-31|1' > t/a.cdr
  code=0
  strace -f -y -o calls "$@" "$PROGRAM" t --before 2020-01-01 > report.txt 2> err || code=$?
  [ "$code" = "$expected_code" ] || { echo "$*: exited with $code: $(cat err)"; exit 1; }
  grep -q 'delete t/a.cdr' report.txt
}

expire 0
if ! sed -n '/sync(.*report.txt/,$p' calls | grep -q 'unlink.*"journal"'; then
  echo "the journal wasn't removed after a sync of the report"
  exit 1
fi

# If the disk fails, the next run reports the change again.
expire 3 -P "$PWD/report.txt" -e inject=fsync:error=EIO
grep -q "couldn't sync the report" err
"$PROGRAM" t --before 2020-01-01 2> err | grep -q 'delete t/a.cdr'
[ ! -s err ]
[ ! -e t/.expire ]

# A file that can't be synced at all holds nothing up, and nor did that pipe.
expire 0 -P "$PWD/report.txt" -e inject=fsync:error=EINVAL
[ ! -e t/.expire ]
