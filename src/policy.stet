// Says how long each record is kept. A run with no --policy has one too, with just its cutoff.
import time { Date }
import ./billing

pub const padding = ascii_set(" \t")
const any_value = "*"

// One HOLD line, apart from its value. A day that's none leaves that end open.
pub data Hold { name: List<u8>, first: Date? = none, last: Date? = none }

// A name's position among a policy's names. Counting by it spares each held record a copy and a
// hash of its names.
pub type NameId = Int

pub data Span { name: NameId, first: Date?, last: Date? }

spec fn Span.applies(self, name: NameId, day: Date) -> Bool {
  @name == name and (@first else day) <= day and day <= (@last else day)
}

pub type Policy {
  pub readonly file_name: Text?,  // as it was given to --policy
  pub readonly cutoff: Date,      // This is for each type that isn't in `cutoffs`.
  pub readonly cutoffs: Map<List<u8>, Date> = Map(),
  pub readonly holds: Map<List<u8>, List<Span>> = Map(),  // by value
  pub readonly names: Set<List<u8>> = Set(),
}
  claim not @cutoffs.has("".bytes)

pub fn Policy.new(cutoff: Date, file_name: Str? = none) -> Policy { Policy { file_name, cutoff } }

pub fn unpadded(field: [u8]) -> [u8] { field.trim_chars(padding) }

pub fn Policy.set_cutoff(edit self, kind: [u8], cutoff: Date) {
  require not kind.is_empty()

  @cutoffs[kind] = cutoff
}

// The types that have cutoffs of their own, in byte order.
pub fn Policy.kinds(self) -> List<List<u8>> { @cutoffs.keys().sorted() }

pub spec fn Policy.is_in_period(self, kind: [u8], day: Date) -> Bool {
  day >= (@cutoffs.get(kind.trim_chars(padding)) else @cutoff)
}

pub fn Policy.cutoff_for(self, kind: [u8]) -> Date {
  claim every day: Date { @is_in_period(kind, day) == (day >= result) }

  if @cutoffs.is_empty() { return @cutoff }
  @cutoffs.get(unpadded(kind)) else @cutoff
}

// A type with its own cutoff is a group by itself. All the others are in the group with no name.
pub spec fn Policy.group(self, kind: [u8]) -> [u8] {
  if @cutoffs.has(kind.trim_chars(padding)) { kind.trim_chars(padding) } else { [] }
}

pub fn Policy.group_of(self, kind: [u8]) -> [u8] {
  claim result == @group(kind)

  name = unpadded(kind)
  if @cutoffs.has(name) { name } else { [] }
}

pub spec fn Policy.has_line(self, name: [u8], value: [u8], first: Date?, last: Date?) -> Bool {
  opaque
  @names.position(name) is some(id) and @holds.get(value) is some(holds) and any hold in holds {
    hold.name == id and hold.first == first and hold.last == last
  }
}

pub fn Policy.add_hold(edit self, value: [u8], hold: Hold) {
  claim @has_line(hold.name, value, hold.first, hold.last)

  // No hold displaces another, even if they share a name or a value.
  claim every name: List<u8>, other: List<u8>, first: Date?, last: Date? {
    if (old self).has_line(name, other, first, last) { @has_line(name, other, first, last) }
  }

  name = @names.position(hold.name) else @names.size
  @names.add(hold.name)
  @holds.get_or_insert(value, []).push(Span { name, first: hold.first, last: hold.last })
}

// They're in their names' byte order.
pub fn Policy.name_ids(self) -> List<NameId> {
  List.filled_by(@names.size, id => id).sorted_by(id => @names.key_at(id)[..])
}

// Whether the policy has a HOLD line with this name and value, whose days include this one.
pub spec fn Policy.has_hold(self, name: NameId, value: [u8], day: Date) -> Bool {
  opaque
  @holds.get(value) is some(holds) and any hold in holds { hold.applies(name, day) }
}

pub spec fn Policy.covers(self, name: NameId, line: [u8], day: Date) -> Bool {
  opaque
  fields = billing.content_of(line).parts('|')
  @has_hold(name, "*", day)
    or any column in 3..fields.size { @has_hold(name, fields[column].trim_chars(padding), day) }
}

pub spec fn Policy.is_covered(self, line: [u8], day: Date) -> Bool {
  opaque

  claim if @holds.is_empty() { not result }

  any name: NameId { @covers(name, line, day) }
}

// The names of the holds that cover the record on this line. It looks up each of the record's
// fields, so its time doesn't depend on how many values are held.
pub fn Policy.holds_on(self, line: [u8], day: Date) -> Set<NameId> {
  claim every name: NameId { result.has(name) == @covers(name, line, day) }

  var names = Set<NameId>()
  @add_names(any_value, day, edit names)
  spec fields = billing.content_of(line).parts('|')
  for column, field in billing.without_ending(line).split('|') {
    invariant column <= fields.size and _rest.remaining() == fields[column..]
    invariant every name: NameId {
      names.has(name)
        == (@has_hold(name, "*", day)
          or any done in 3..column { @has_hold(name, fields[done].trim_chars(padding), day) })
    }

    if column >= 3 { @add_names(unpadded(field), day, edit names) }
  }

  names
}

fn Policy.add_names(self, value: [u8], day: Date, edit names: Set<NameId>) {
  claim every name: NameId {
    names.has(name) == ((old names).has(name) or @has_hold(name, value, day))
  }

  holds = @holds.get(value) else return
  for at, hold in holds {
    invariant every name: NameId {
      names.has(name)
        == ((old names).has(name) or any done in 0..at { holds[done].applies(name, day) })
    }

    if hold.first is some(first) and day < first { continue }
    if hold.last is some(last) and day > last { continue }
    names.add(hold.name)
  }
}
