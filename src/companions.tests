test "a companion has its billing file's whole name, a dot and something more" {
  owner = each("a.cdr", "A.CDR", ".cdr", "é.cdr", "a.cdr.2.cdr")
  expect owner_of("{owner}.{each("ok", "md5.sig", ".", "é", "cdr.", "rescued.ok")}") == owner
}

test "a name that's only like a billing file's is nobody's companion" {
  expect owner_of(each("", ".", "a.cdr", "a.cdr.", "a.cdr_ok", "a.cdrx.ok", "a.ok")) is none
}

test "a billing file or a rescued delivery is nobody's companion" {
  expect owner_of(each("a.cdr.cdr", "a.cdr.2.CDR", "a.cdr.1.rescued")) is none
}
