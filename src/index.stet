// Remembers each file's range of dates, so that a run reads only the files that have changed or
// that a cutoff has reached. It can only ever keep a file: none is changed without being read.
import bytes { Bytes }
import io
import time { Date }
import xxh
import ./fingerprint { Fingerprint }
import ./policy { Policy }
import ./retention
import ./sieve { Summary }
import ./work_folder

const index_path = work_folder.path_of("index")

// This seeds the checksum. Raise it when a line that wasn't flagged is now read differently, so
// that older indexes are ignored.
const reading_version: u64 = 1

// It has a file's dates, including those of held records, and nothing that a run decided about
// them. So no cutoff or hold outlasts its run.
pub data Entry { fingerprint: Fingerprint, summary: Summary, oldest: Map<List<u8>, Date> = Map() }

// Each entry's `oldest` is grouped by a policy that gave cutoffs to `kinds`, if there are any.
pub data Index { files: Map<Text, Entry> = Map(), kinds: Set<List<u8>> = Set() }

Index is Bytes { is_saved = true }

// Returns the file's entry if it needn't be read again.
pub fn Index.vouch_for(self, name: Str, now: Fingerprint, rules: Policy) -> Entry? {
  claim if result is some(entry) {
    identical(@files.get(name), result)
      and entry.fingerprint == now
      and if rules.cutoffs.is_empty() {
        if entry.summary.dates is some(dates) { dates.oldest >= rules.cutoff }
      } else {
        (every kind: List<u8> { @kinds.has(kind) == rules.cutoffs.has(kind) })
          and every group, day in entry.oldest { rules.is_in_period(group, day) }
      }
  }

  // So the file has no record that's past its own type's cutoff, whether or not it was once held.
  claim if result is some(entry) and not rules.cutoffs.is_empty() {
    every kind: List<u8>, day: Date {
      if sieve.reaches(entry.oldest, rules.group(kind), day) { rules.is_in_period(kind, day) }
    }
  }

  known = try @files.get(name)
  if known.fingerprint != now or @may_have_expired(known, rules) { return none }
  known
}

fn Index.may_have_expired(self, entry: Entry, rules: Policy) -> Bool {
  if rules.cutoffs.is_empty() { return entry.summary.has_expired(rules.cutoff) }
  has_same_groups =
    @kinds.all(kind => rules.cutoffs.has(kind)) and rules.cutoffs.all((kind, _) => @kinds.has(kind))
  not has_same_groups
    or entry.oldest.any((group, day) => retention.is_expired(day, rules.cutoff_for(group)))
}

// An index that can't be read, for whatever reason, is as good as an empty one, since all of the
// files are then examined.
pub fn load(folder: io.Folder) -> Index {
  contents = {
    if not work_folder.exists(folder) { return Index {} }
    folder.read(index_path)
  } catch _ {
    return Index {}
  }

  decode(contents) else Index {}
}

// How a saved index has to change. `grow` and `refresh` both have its new contents, but only `grow`
// has more files than before.
pub type Update = grow(List<u8>) | refresh(List<u8>) | remove

// Returns none if the saved index can stay as it is.
pub fn Index.update_for(self, saved: Index) -> Update? {
  if @files.size > saved.files.size { return :grow(@encode()) }
  if saved.files.is_empty() or self == saved { return none }
  if @files.is_empty() { :remove } else { :refresh(@encode()) }
}

// The checksum stands in for a sync: what a power cut garbles is ignored.
pub fn Update.apply(self, folder: io.Folder) {
  work_folder.make(folder, durable: false)
  match self {
    :grow(contents) | :refresh(contents) =>
      folder.save(index_path, contents, work_folder.file_mode, durable: false)
    :remove => folder.remove(index_path)
  }
}

fn Index.encode(self) -> List<u8> {
  body = bytes.encode(self)
  concat([xxh.xxh64(body, reading_version).le_bytes(), body])
}

fn decode(contents: [u8]) -> Index? {
  digest = try contents.le64(0)
  if digest != xxh.xxh64(contents[8..], reading_version) { return none }
  bytes.try_decode<Index>(contents[8..])
}
