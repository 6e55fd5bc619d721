// Recognizes a file by its bytes. Unlike its times, they don't change when it's moved.
import io
import system
import xxh

pub data Checksum { size: Int, digest: u64 }

pub type Hasher { size: Int, hash: xxh.Xxh64 }

pub fn Hasher.new() -> Hasher { Hasher { size: 0, hash: xxh.Xxh64() } }

pub fn Hasher.add(edit self, piece: [u8]) {
  @size += piece.size
  @hash.add(piece)
}

pub fn Hasher.checksum(self) -> Checksum { Checksum { size: @size, digest: @hash.digest() } }

pub fn of_bytes(contents: [u8]) -> Checksum {
  Checksum { size: contents.size, digest: xxh.xxh64(contents) }
}

pub fn of_file(file: io.File, max_bytes: Size = system.no_limit) -> Checksum {
  var hasher = Hasher()
  file.read_with(max_bytes: max_bytes, piece => hasher.add(piece))
  hasher.checksum()
}
