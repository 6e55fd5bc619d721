// Says how long each record is kept. A run with no --policy has one too, with just its cutoff.
import time { Date }

const padding = ascii_set(" \t")

pub type Policy {
  pub readonly cutoff: Date,  // This is for each type that isn't in `cutoffs`.
  pub readonly cutoffs: Map<List<u8>, Date> = Map(),
}
  claim not @cutoffs.has("".bytes)

pub fn Policy.new(cutoff: Date) -> Policy { Policy { cutoff } }

pub fn unpadded(field: [u8]) -> [u8] { field.trim_chars(padding) }

pub fn Policy.set_cutoff(edit self, kind: [u8], cutoff: Date) {
  require not kind.is_empty()

  @cutoffs[kind] = cutoff
}

// The types that have cutoffs of their own, in byte order.
pub fn Policy.kinds(self) -> List<List<u8>> { @cutoffs.keys().sorted() }

pub spec fn Policy.is_in_period(self, kind: [u8], day: Date) -> Bool {
  day >= (@cutoffs.get(kind.trim_chars(padding)) else @cutoff)
}

pub fn Policy.cutoff_for(self, kind: [u8]) -> Date {
  claim every day: Date { @is_in_period(kind, day) == (day >= result) }

  if @cutoffs.is_empty() { return @cutoff }
  @cutoffs.get(unpadded(kind)) else @cutoff
}

// A type with its own cutoff is a group by itself. All the others are in the group with no name.
pub fn Policy.group_of(self, kind: [u8]) -> [u8] {
  name = unpadded(kind)
  if @cutoffs.has(name) { name } else { [] }
}
