import file_details
import system { FakeDisk }

with Fs, Disk, FileInfo, FileControl = FakeDisk.new()

fn prepare(is_deletion: Bool) -> (io.Folder, Change) {
  folder = io.Folder.open_or_create("t")
  folder.save("a", "old")
  if not is_deletion { folder.save("spare", "new") }
  draft: Checksum? = if is_deletion { none } else { checksum.of_bytes("new") }
  (folder, Change { name: "a", spare: "spare", examined: checksum.of_bytes("old"), draft })
}

test "a change stands once it has started, however often it's settled" {
  is_deletion = each(false, true)
  (folder, change) = prepare(is_deletion)
  expect not change.settle(folder) and folder.read_text("a") == "old"

  change.start(folder)
  expect change.settle(folder) and change.settle(folder)
  expect if is_deletion { not folder.exists("a") } else { folder.read_text("a") == "new" }
}

test "a file that changed after it was examined is put back" {
  (folder, change) = prepare(each(false, true))
  folder.save("a", "OLD")
  change.start(folder)
  expect not change.settle(folder) and not change.settle(folder)
  expect folder.read_text("a") == "OLD"
}

test "a file that a writer still has open is put back" {
  (folder, change) = prepare(each(false, true))
  change.start(folder)
  writer = folder.open_to_write("spare")
  expect not change.settle(folder)

  writer.add(" and late")
  expect folder.read_text("a") == "old and late"
}

test "deliveries just before and just after a change both survive" {
  (folder, change) = prepare(each(false, true))
  folder.save("a.1.rescued", "earlier")
  folder.save("a", "first")
  change.start(folder)
  folder.save("a", "second")

  expect not change.settle(folder)
  expect folder.read_text("a") == "second" and folder.read_text("a.2.rescued") == "first"
  expect folder.read_text("a.1.rescued") == "earlier"
}

test "a deletion that left the file under both names didn't happen" {
  (folder, change) = prepare(is_deletion: true)
  file_details.make_hard_link_in(folder, "a", "spare")
  expect not change.settle(folder) and folder.read_text("a") == "old"
}

test "a replacement that left one file under both names stands if that's the draft" {
  folder = io.Folder.open_or_create("t")
  draft = each("one", "two")  // The old file may start with its own draft.
  change = Change {
    name: "a",
    spare: "spare",
    examined: checksum.of_bytes("one two"),
    draft: checksum.of_bytes(draft),
  }

  is_draft = each(false, true)
  contents = (if is_draft { draft } else { "one two" }) + each("", " and late")
  folder.save("a", contents)
  file_details.make_hard_link_in(folder, "a", "spare")
  expect change.settle(folder) == is_draft and folder.read_text("a") == contents
}

test "a disk that can't swap two files is refused" {
  (folder, change) = prepare(is_deletion: false)
  Fs.supports_swaps = false
  expect change.start(folder) fails io.Error { reason: :unsupported, .. }
  expect not change.settle(folder) and folder.read_text("a") == "old"
}
