#!/bin/sh
# Checks that a trimmed file and its inventory keep their owner and group on a real file system,
# and that `.expire` is its owner's alone.
set -eu

mkdir t
printf 'SMS|2019-12-31|1\nSMS|2020-01-01|2\n' > t/a.cdr
echo 'a.cdr|2|3||' > t/INVENTORY
chmod 640 t/a.cdr t/INVENTORY
if ! chown 1234:5678 t/a.cdr t/INVENTORY; then
  echo 'this user may not give a file away' > "$SKIP_FILE"
  exit 0
fi

# A new file in this folder would get another group.
chgrp 4321 t
chmod g+s t

"$PROGRAM" t --before 2020-01-01 > out
echo 'SMS|2020-01-01|2' | cmp - t/a.cdr
echo 'a.cdr|1|2.00|2020-01-01|2020-01-01' | cmp - t/INVENTORY
for file in t/a.cdr t/INVENTORY; do [ "$(stat -c '%u %g %a' "$file")" = '1234 5678 640' ]; done

# Another user's .expire stops its own folder, and no other.
mkdir -m 1777 box
mkdir box/.expire box/sub
chown 1000 box/.expire
printf 'SMS|2019-12-31|1\nSMS|2020-01-01|2\n' | tee mixed box/a.cdr > box/sub/a.cdr

# The index and a waiting row keep the program's own .expire from being removed.
echo 'SMS|2020-01-01|2' > box/sub/b.cdr
echo 'a.cdr|2|3||' > box/sub/INVENTORY
ln box/sub/INVENTORY rows
sleep 4
code=0
(umask 0 && "$PROGRAM" box --before 2020-01-01 > out) || code=$?
[ "$code" = 3 ]
grep -qx '  box/.expire: it belongs to another user' out
cmp mixed box/a.cdr
cmp box/sub/a.cdr box/sub/b.cdr
[ -z "$(ls -A box/.expire)" ]
[ "$(cd box/sub/.expire && stat -c %a . index journal | tr '\n' ' ')" = '755 644 644 ' ]
