// Passes a file through a sieve, a piece at a time, so that a file of any size can be read.
import io
import streams
import system
import time { Date }
import ./sieve { Sieve }

const piece_bytes = 1 << 16

pub fn examine(file: io.File, cutoff: Date) -> Sieve {
  trim(file, cutoff, _ => {})
}

// Passes the trimmed file's bytes to `write`.
pub fn trim(file: io.File, cutoff: Date, write: fn([u8]) fails io.Error) -> Sieve {
  var sifted = Sieve(cutoff), output = List<u8>()
  var lines = streams.LineReader.new_fail_fast(system.no_limit)
  while file.next_line(edit lines) {
    sifted.sift(lines.line_with_ending(), edit output)
    if output.size >= piece_bytes {
      write(output)
      output.clear()
    }
  }

  write(output)
  sifted
}
