// Numbers of records: those removed by day and record type, and those held by their holds' names.
import bytes { Bytes }
import time { Date }
import ./policy { NameId }

pub type Tally { pub readonly counts: Map<(Date, Text), Int> = Map(), pub readonly total: Int = 0 }
  claim @total == @counts.values().sum()

pub Tally is Bytes

pub fn Tally.new() -> Tally { Tally {} }

pub spec fn Tally.count_of(self, key: (Date, Text)) -> Int { @counts.get(key) else 0 }

pub fn Tally.add(edit self, day: Date, kind: Str, count: Int) {
  claim @total == old @total + count
  claim every other: (Date, Text) {
    (@counts.get(other) else 0)
      == ((old @counts).get(other) else 0)
        + if other.0 == day and other.1 == kind { count } else { 0 }
  }

  key: (Date, Text) = (day, kind)
  @counts.get_or_insert(key, 0) += count
  @total += count
}

pub fn Tally.add_all(edit self, other: Tally) {
  claim @total == old @total + other.total
  claim every key: (Date, Text) {
    @count_of(key) == (old self).count_of(key) + other.count_of(key)
  }

  for at, entry in other.counts.entry_list() {
    invariant @total == old @total + other.counts.values()[..at].sum()
    invariant every key: (Date, Text) {
      @count_of(key)
        == (old self).count_of(key)
          + if other.counts.keys()[..at].has(key) { other.count_of(key) } else { 0 }
    }

    @add(entry.key.0, entry.key.1, entry.value)
  }
}

// A record counts once in the total, and once under each name that covers it. The names are one
// run's, so what a journal has of an earlier run's counts is never reported.
pub type Held { pub readonly counts: Map<NameId, Int> = Map(), pub readonly total: Int = 0 }

pub Held is Bytes

pub fn Held.new() -> Held { Held {} }

pub fn Held.count_of(self, name: NameId) -> Int { @counts.get(name) else 0 }

pub fn Held.add(edit self, names: Set<NameId>) {
  claim @total == old @total + 1
  claim every name: NameId {
    @count_of(name) == (old self).count_of(name) + if names.has(name) { 1 } else { 0 }
  }

  for name in names {
    invariant every id: NameId {
      @count_of(id)
        == (old self).count_of(id) + if names.has(id) and not _rest.has(id) { 1 } else { 0 }
    }

    @counts.get_or_insert(name, 0) += 1
  }

  @total += 1
}

pub fn Held.add_all(edit self, other: Held) {
  claim @total == old @total + other.total
  claim every name: NameId {
    @count_of(name) == (old self).count_of(name) + other.count_of(name)
  }

  for name, count in other.counts {
    invariant every id: NameId {
      @count_of(id) == (old self).count_of(id) + if _rest.has(id) { 0 } else { other.count_of(id) }
    }

    @counts.get_or_insert(name, 0) += count
  }

  @total += other.total
}
