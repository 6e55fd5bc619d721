#!/bin/sh
# Tests the built program, $PROGRAM, against a real file system. It runs in an empty folder.
set -eu

# Runs a command, saves what it prints in the files out and err, and checks its exit code.
expect_exit() {
  expected_code=$1
  shift
  code=0
  "$@" > out 2> err || code=$?
  if [ "$code" != "$expected_code" ]; then
    echo "$*: expected exit code $expected_code, but got $code: $(cat err)"
    exit 1
  fi
}

expect_text() {
  grep -qF -- "$2" "$1" || { echo "expected '$2' in $1, but got: $(cat "$1")"; exit 1; }
}

expire() {
  expect_exit "$1" "$PROGRAM" "$2" --before 2020-01-01
}

printf 'SMS|2019-12-31|1\nSMS|2020-01-01|2\nCOUNT|2\nTOTAL|3\n' > mixed
printf 'SMS|2020-01-01|2\nCOUNT|1\nTOTAL|2.00\n' > trimmed

# A dry run leaves no trace. A real one keeps the file's mode, and copes with any bytes in its name.
mkdir modes
name=$(printf 'caf\351.cdr')
cp mixed "modes/$name"
chmod 440 "modes/$name"
echo "$name|2|3||" > modes/INVENTORY
expect_exit 0 "$PROGRAM" modes --before 2020-01-01 --dry-run
expect_text out 'Records: 2 = 1 kept + 1 removed'
cmp mixed "modes/$name"
[ ! -e modes/.expire ]
expire 0 modes
cmp trimmed "modes/$name"
[ "$(stat -c %a "modes/$name")" = 440 ]
echo "$name|1|2.00|2020-01-01|2020-01-01" | cmp - modes/INVENTORY

# A period counts back from today in the local time zone. This zone's time is about noon.
mkdir period
export TZ="NOON$(($(date -u +%-H) - 12))"
printf 'A|%s|1\nA|%s|1\n' "$(date -d '31 days ago' +%F)" "$(date -d '30 days ago' +%F)" \
  > period/a.cdr
tail -n 1 period/a.cdr > expected
expect_exit 0 "$PROGRAM" period --keep-months 2
expect_text out '2 kept + 0 removed'
expect_exit 0 "$PROGRAM" period --keep-days 30
cmp expected period/a.cdr

# Links and pipes are reported, and nothing outside the tree is touched.
mkdir links outside
cp mixed outside/a.cdr
cp mixed outside/b.cdr
cp mixed links/plain.cdr
ln -s ../outside links/folder
ln -s ../outside/a.cdr links/soft.cdr
ln outside/b.cdr links/hard.cdr
mkfifo links/pipe.cdr
expire 3 links
for name in soft hard pipe; do expect_text out "links/$name.cdr: "; done
cmp mixed outside/a.cdr
cmp mixed links/hard.cdr
cmp trimmed links/plain.cdr

# A file that's still being delivered waits for a later run.
mkdir open
cp mixed open/a.cdr
exec 3>> open/a.cdr
expire 3 open
expect_text out 'may still be being written'
cmp mixed open/a.cdr
exec 3>&-
expire 0 open
cmp trimmed open/a.cdr

# A dry run foresees an inventory that can't be replaced. The change goes ahead, with no flag.
for kind in soft hard pipe folder held; do
  mkdir "$kind"
  cp mixed "$kind/a.cdr"
  echo 'a.cdr|2|3||' > "$kind.rows"
  case $kind in
    soft) ln -s ../soft.rows soft/INVENTORY ;;
    hard) ln hard.rows hard/INVENTORY ;;
    pipe) mkfifo pipe/INVENTORY ;;
    folder) mkdir folder/INVENTORY ;;
    held) mv held.rows held/INVENTORY; exec 3>> held/INVENTORY ;;
  esac
  expect_exit 3 "$PROGRAM" "$kind" --before 2020-01-01 --dry-run
  tail -n +2 out > foreseen
  expire 3 "$kind"
  tail -n +2 out | cmp - foreseen
  expect_text out "$kind/INVENTORY: "
  [ "$(grep -c Flagged out)" = 0 ]
  cmp trimmed "$kind/a.cdr"
done
exec 3>&-

# An edit is noticed even if it keeps the file's inode, size and modification time.
mkdir edited
cp trimmed edited/a.cdr
touch -r mixed edited/a.cdr
sleep 4
expire 0 edited
expire 0 edited
expect_text out '0 read, 1 unchanged'
printf 'SMS|2002' | dd of=edited/a.cdr conv=notrunc status=none
touch -r mixed edited/a.cdr
expire 0 edited
[ -z "$(ls -A edited)" ]

expect_exit 0 "$PROGRAM" --help
expect_text out usage
