import time { Date }
import ./policy { Policy }

pub fn day(text: Str) -> Date { Date.parse(text) else panic("that should be a date") }

pub fn policy_of(cutoff: Str, cutoffs: [(Str, Str)] = []) -> Policy {
  var rules = Policy(day(cutoff))
  for (kind, first_kept) in cutoffs { rules.set_cutoff(kind, day(first_kept)) }
  rules
}
