import system { FileTime }

fn state(age: Duration, has_writer: Bool?, links: Int = 1) -> FileState {
  at = FileTime.from_seconds(0)
  seen = Fingerprint { device: 1, inode: 1, size: 1, modified: at, changed: at }
  FileState { fingerprint: seen, age, has_writer, links }
}

expect state(0s, has_writer: false).obstacle() is none
expect state(24h, has_writer: true).obstacle() is not none
expect state(24h, has_writer: false, links: 2).obstacle() is not none

test "where Linux won't say who is writing, a file is left alone however old it is" {
  expect state(each(0s, 59m, 60m, 10_000h), has_writer: none).obstacle() == :writer_unknown
}

test "a fingerprint is trusted only once the file has come to rest" {
  expect state(3s, has_writer: false).will_show_changes()
  expect not state(each(-1h, 0s, 2s), has_writer: false).will_show_changes()
  expect not state(24h, has_writer: true).will_show_changes()
}
