test "a need is at least another's only if both its draft and its entry are" {
  drafts: List<Int?> = [none, 0, 5]  // from least to most
  (at, other_at, entry, other_entry) = (each(0..3), each(0..3), each(1, 2), each(1, 2))
  other = Need { draft: drafts[other_at], entry: other_entry }
  expect Need { draft: drafts[at], entry }.is_at_least(other)
    == (at >= other_at and entry >= other_entry)
}
