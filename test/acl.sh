#!/bin/sh
# Checks that a trimmed file keeps its ACL. Python is on more machines than setfacl is.
set -eu

# user::rw-, user:999:r--, group::---, mask::r--, other::---
acl=0200000001000600ffffffff02000400e703000004000000ffffffff10000400ffffffff20000000ffffffff
attribute="'t/a.cdr', 'system.posix_acl_access'"

mkdir t
printf 'SMS|2019-12-31|1\nSMS|2020-01-01|2\n' > t/a.cdr
if ! python3 -c "import os; os.setxattr($attribute, bytes.fromhex('$acl'))"; then
  echo "an ACL can't be set here" > "$SKIP_FILE"
  exit 0
fi

"$PROGRAM" t --before 2020-01-01 > out
echo 'SMS|2020-01-01|2' | cmp - t/a.cdr
[ "$(python3 -c "import os; print(os.getxattr($attribute).hex())")" = "$acl" ]
