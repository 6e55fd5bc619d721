// The lines under "Not finished". Each names a place where expired records may remain, and says
// why.
import io
import system { FsError }

pub type Reason =
  | failed(FsError)
  | has_writer
  | writer_unknown  // Linux tells only a file's owner or root, and only on a local disk.
  | hard_links
  | may_hold_records
  | set_aside
  | row_waits
  | joined_rows(line: Int)
  | foreign_work_folder
  | unsettled_change

pub data Problem { path: Text, reason: Reason }

pub fn Problem.line(self) -> Text {
  words = match @reason {
    :failed(cause) => return io.Error { path: @path, reason: cause }.unquoted()
    :has_writer => "it may still be being written"
    :writer_unknown => "can't tell whether it's being written"
    :hard_links => "it has other hard links, which would keep its old contents"
    :may_hold_records => "it may hold records"
    :set_aside => "a delivery was set aside, and needs merging"
    :row_waits => "its inventory row is left for a later run"
    :joined_rows(line) => "line {line} may be several rows run together"
    :foreign_work_folder => "it belongs to another user"
    :unsettled_change => "left until root or that file's owner finishes its interrupted change"
  }

  "{@path}: {words}"
}
