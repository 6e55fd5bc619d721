import codec
import system { FileTime }
import ./helpers { day, policy_of }
import ./sieve { DateRange }

fn changed_at(seconds: Int) -> Fingerprint {
  Fingerprint {
    device: 1,
    inode: 2,
    size: 3,
    modified: FileTime.from_seconds(4),
    changed: FileTime.from_seconds(seconds),
  }
}

fn sample() -> Index {
  dates = DateRange { oldest: day("2020-01-01"), newest: day("2021-01-01") }
  var index = Index {}
  index.files["a"] = Entry { fingerprint: changed_at(5), summary: Summary { records: 2, dates } }
  index
}

expect sample().vouch_for("a", changed_at(5), policy_of("2020-01-01")) is not none
expect sample().vouch_for("a", changed_at(5), policy_of("2020-01-02")) is none
expect sample().vouch_for("a", changed_at(6), policy_of("2020-01-01")) is none
expect sample().vouch_for("b", changed_at(5), policy_of("2020-01-01")) is none

fn grouped_sample() -> Index {
  var index = sample()
  index.kinds = Set.of([copy "DATA".bytes, copy "FAX".bytes])
  index.files["a"].oldest["DATA".bytes] = day("2021-01-01")
  index.files["a"].oldest["".bytes] = day("2020-01-01")
  index
}

fn is_skipped(index: Index, cutoff: Str, cutoffs: [(Str, Str)]) -> Bool {
  index.vouch_for("a", changed_at(5), policy_of(cutoff, cutoffs)) is not none
}

test "a file is skipped until one of its records is past its own type's cutoff" {
  index = grouped_sample()
  expect is_skipped(index, "2020-01-01", [("FAX", "2026-01-01"), ("DATA", "2021-01-01")])
  expect not is_skipped(index, "2020-01-01", [("FAX", "2026-01-01"), ("DATA", "2021-01-02")])
  expect not is_skipped(index, "2020-01-02", [("FAX", "2026-01-01"), ("DATA", "2021-01-01")])
}

test "dates that were grouped by other types only serve a run with one cutoff" {
  index = if each(true, false) { sample() } else { grouped_sample() }
  expect not is_skipped(index, "2020-01-01", [("SMS", "2020-06-01"), ("DATA", "2021-01-01")])
  expect is_skipped(index, "2020-01-01", []) and not is_skipped(index, "2020-01-02", [])
}

test "an index reads back, unless any byte is damaged or missing" {
  index = if each(true, false) { sample() } else { grouped_sample() }
  saved = index.encode()
  expect decode(saved) == index
  for at in 0..saved.size {
    var damaged = copy saved
    damaged[at] ^= 1
    expect decode(damaged) is none and decode(saved[..at]) is none
  }
}

test "an index is written only if it has changed, and removed once it has no files" {
  expect sample().update_for(Index {}) == :grow(sample().encode())
  expect grouped_sample().update_for(sample()) == :refresh(grouped_sample().encode())
  expect Index {}.update_for(sample()) == :remove
  expect sample().update_for(sample()) is none
  expect Index { kinds: grouped_sample().kinds }.update_for(Index {}) is none
}

test "an index that was made under the first rules for reading a line is ignored" {
  body = bytes.encode(sample())
  expect decode(concat([xxh.xxh64(body).le_bytes(), body])) is none
}

// It has one file, with a call of 2016 under its own cutoff and a message of 2021.
const earlier_index = "da97205f59eb680182777eddfb62456b2e63647283b7579fa2f7fe83ce0cb6922d96"
  + "82dc1e9fa219c44819a141021ae067356445564f49434519a1414019c44885050783a6b2ae77defcfa1a1c41"
  + "981900fe621bc0f1406b1bf414f837621bc0f1406b1bf414f83718276145564f494345"

test "an index that an earlier version wrote still vouches for its file" {
  index = decode(codec.from_hex(earlier_index) else panic("that's hex")) else Index {}
  written = FileTime { seconds: 1_799_418_304, subsecond_nanos: 939_005_172 }
  now = Fingerprint {
    device: 65024,
    inode: 9_978_140,
    size: 39,
    modified: written,
    changed: written,
  }

  entry = index.vouch_for("k.cdr", now, policy_of("2020-01-01", [("VOICE", "2016-01-01")]))
  expect entry?.summary.records == 2
  expect index.vouch_for("k.cdr", now, policy_of("2020-01-01", [("VOICE", "2016-01-02")])) is none
}
