import system { FileTime }
import ./helpers { day }
import ./sieve { DateRange }

fn changed_at(seconds: Int) -> Fingerprint {
  Fingerprint {
    device: 1,
    inode: 2,
    size: 3,
    modified: FileTime.from_seconds(4),
    changed: FileTime.from_seconds(seconds),
  }
}

fn sample() -> Index {
  dates = DateRange { oldest: day("2020-01-01"), newest: day("2021-01-01") }
  var index = Index {}
  index.files["a"] = Entry { fingerprint: changed_at(5), summary: Summary { records: 2, dates } }
  index
}

expect sample().vouch_for("a", changed_at(5), day("2020-01-01")) is not none
expect sample().vouch_for("a", changed_at(5), day("2020-01-02")) is none
expect sample().vouch_for("a", changed_at(6), day("2020-01-01")) is none
expect sample().vouch_for("b", changed_at(5), day("2020-01-01")) is none

test "an index reads back, unless any byte is damaged or missing" {
  saved = sample().encode()
  expect decode(saved) == sample()
  for at in 0..saved.size {
    var damaged = copy saved
    damaged[at] ^= 1
    expect decode(damaged) is none and decode(saved[..at]) is none
  }
}

test "an index that was made under the first rules for reading a line is ignored" {
  body = bytes.encode(sample())
  expect decode(concat([xxh.xxh64(body).le_bytes(), body])) is none
}
