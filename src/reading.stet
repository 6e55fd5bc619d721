// Passes a file through a sieve, a piece at a time, so that a file of any size can be read.
import file_details
import io
import streams
import ./checksum { Checksum, Hasher }
import ./fingerprint { Fingerprint }
import ./policy { Policy }
import ./problem
import ./sieve { Sieve }

const piece_bytes = 1 << 16

// A line is held whole, so without a limit one damaged file could use up the memory at every run.
const max_line_bytes = 256 << 20

// Where Linux won't say whether a file is open for writing, it gets into the index once it has gone
// unchanged for this long.
const quiet_period = 1h

// The coarsest timestamps, which are FAT's, go in steps of two seconds.
const settling_time = 3s

// What the system says of a file just before it's read.
pub data FileState { fingerprint: Fingerprint, age: Duration, has_writer: Bool?, links: Int }

pub fn state_of(folder: io.Folder, name: Str, file: io.File) -> FileState {
  now = Clock.now()
  metadata = file_details.metadata_of(file)
  FileState {
    fingerprint: fingerprint.of(metadata),
    age: now - metadata.changed.moment(),
    has_writer: folder.is_open_for_writing(name),
    links: metadata.links,
  }
}

// Whether any later change is sure to alter the fingerprint. One might not if it came in the same
// tick of the disk's clock as the last, or through a mapping that's already open.
pub fn FileState.will_show_changes(self) -> Bool {
  may_have_writer = @has_writer else (@age < quiet_period)
  @age >= settling_time and not may_have_writer
}

// Returns the reason that the file mustn't be replaced or deleted now, if there is one.
pub fn FileState.obstacle(self) -> problem.Reason? {
  if writer_obstacle(@has_writer) is some(obstacle) { return obstacle }
  if @links > 1 { :hard_links } else { none }
}

pub fn writer_obstacle(has_writer: Bool?) -> problem.Reason? {
  match has_writer {
    none => :writer_unknown
    some(true) => :has_writer
    some(false) => none
  }
}

pub data Examined { file: io.File, state: FileState, sifted: Sieve, checksum: Checksum }

pub fn examine(folder: io.Folder, name: Str, rules: Frozen<Policy>) -> Examined {
  file = folder.open(name)
  state = state_of(folder, name, file)
  (sifted, checksum) = sift(file, rules, _ => {})
  Examined { file, state, sifted, checksum }
}

// Passes the trimmed file's bytes to `write`, and returns their checksum.
pub fn Examined.write_trimmed(self, write: fn([u8]) fails io.Error) -> Checksum {
  var written = Hasher()
  (_, reread) = sift(@file, @sifted.rules, piece => {
    written.add(piece)
    write(piece)
  })

  if reread != @checksum { fail @file.error(:changed) }
  written.checksum()
}

// Also returns the checksum of what was read.
fn sift(file: io.File, rules: Frozen<Policy>, write: fn([u8]) fails io.Error) -> (Sieve, Checksum) {
  var sifted = Sieve(rules), input = Hasher(), output = List<u8>()
  var lines = streams.LineReader.new_fail_fast(max_line_bytes)
  while file.next_line(edit lines) {
    input.add(lines.line_with_ending())
    sifted.sift(lines.line_with_ending(), edit output)
    if output.size >= piece_bytes {
      write(output)
      output.clear()
    }
  }

  write(output)
  (sifted, input.checksum())
}
