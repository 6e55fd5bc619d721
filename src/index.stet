// Remembers each file's range of dates, so that a run reads only the files that have changed or
// that the cutoff has reached. It can only ever keep a file: none is changed without being read.
import bytes { Bytes }
import io
import time { Date }
import xxh
import ./fingerprint { Fingerprint }
import ./journal
import ./sieve { Summary }

const index_path = ".expire/index"

// This seeds the checksum. Raise it when a line that wasn't flagged is now read differently, so
// that older indexes are ignored.
const reading_version: u64 = 1

pub data Entry { fingerprint: Fingerprint, summary: Summary }
pub data Index { files: Map<Text, Entry> = Map() }

Index is Bytes { is_saved = true }

// Returns the file's summary if it needn't be read again.
pub fn Index.vouch_for(self, name: Str, now: Fingerprint, cutoff: Date) -> Summary? {
  claim if result is some(summary) {
    @files.get(name) is some(entry)
      and entry.summary == summary
      and entry.fingerprint == now
      and (if summary.dates is some(dates) { dates.oldest >= cutoff })
  }

  known = try @files.get(name)
  if known.fingerprint != now or known.summary.has_expired(cutoff) { return none }
  known.summary
}

// An index that can't be read, for whatever reason, is as good as an empty one, since all of the
// files are then examined.
pub fn load(folder: io.Folder) -> Index {
  contents = folder.read(index_path) catch _ { return Index {} }
  decode(contents) else Index {}
}

// The checksum stands in for a sync: what a power cut garbles is ignored.
pub fn Index.save(self, folder: io.Folder) {
  if @files.is_empty() { return folder.remove(index_path) }
  folder.make_folders(journal.work_folder, durable: false)
  folder.save(index_path, @encode(), durable: false)
}

fn Index.encode(self) -> List<u8> {
  body = bytes.encode(self)
  concat([xxh.xxh64(body, reading_version).le_bytes(), body])
}

fn decode(contents: [u8]) -> Index? {
  digest = try contents.le64(0)
  if digest != xxh.xxh64(contents[8..], reading_version) { return none }
  bytes.try_decode<Index>(contents[8..])
}
