// The checksums and markers that senders put beside a billing file, such as a.cdr.md5.
import io
import system
import ./billing
import ./exchange
import ./problem { Problem }
import ./reading
import ./report { Account }

const max_note_bytes = 4096

spec fn is_named_after(name: [u8], owner: [u8]) -> Bool {
  name.size > owner.size + 1 and name[..owner.size] == owner and name[owner.size] == '.'
}

spec fn belongs_to(name: Str, owner: Str) -> Bool {
  is_named_after(name, owner)
    and not name.lower_ascii().ends_with(".cdr")
    and not name.ends_with(".rescued")
}

// A record has bars, and a compressed or wide one is all but sure to have control bytes.
spec fn is_short_note(contents: [u8]) -> Bool {
  contents.size <= 4096
    and every byte in contents { byte != '|' and (byte >= 32 or byte is 9 | 10 | 13) }
}

// Returns the name of the billing file that a file of this name is a companion of. If several fit,
// as for a.cdr.2.cdr.ok, it's the longest, so that a file that's kept never loses its own.
fn owner_of(name: Str) -> Str? {
  claim if result is some(owner) { belongs_to(name, owner) }
  claim if result is some(owner) {
    every dot in owner.size + 1..name.size - 1 {
      if name[dot] == '.' { not billing.is_billing_name(name[..dot]) }
    }
  }

  // These have records of their own, which may still be within their retention period.
  if billing.is_billing_name(name) or name.ends_with(exchange.rescued_suffix) { return none }

  for dot in reverse 0..name.size - 1 {
    if name[dot] == '.' and billing.is_billing_name(name[..dot]) { return name[..dot] }
  }

  none
}

// One folder's companions, and what has become of them.
pub type Companions {
  by_owner: Map<Text, List<Text>> = Map(),
  pub readonly deleted: Set<Text> = Set(),  // In a dry run, these would be.
  pub readonly problems: List<Problem> = [],
}
  claim every owner, names in @by_owner {
    every name in names { belongs_to(name, owner) }
  }

pub fn Companions.among(names: [Text]) -> Companions {
  var by_owner = Map<Text, List<Text>>()
  for name in names {
    if owner_of(name) is some(owner) { by_owner.get_or_insert(owner, []).push(name) }
  }

  Companions { by_owner }
}

// Reports what `delete` would, as far as reading can show it.
pub fn Companions.preview(edit self, folder: io.Folder, owner: Str, edit account: Account) {
  for name in @names_for(owner) {
    {
      if @may_delete(folder, name) { @report_deleted(folder, name, edit account) }
    } catch e {
      @report_problem(folder, name, :failed(e.reason))
    }
  }
}

// Deletes the companions of a billing file that has just been deleted. It doesn't sync the folder.
pub fn Companions.delete(edit self, folder: io.Folder, owner: Str, edit account: Account) {
  // So no billing file, rescued delivery or file that's being written is lost as a companion.
  claim before io.Folder.remove(_, removed) {
    belongs_to(removed, owner) and last io.Folder.is_open_for_writing(path: removed) returned false
  }

  // Nor is any record, whatever its file is called.
  claim before io.Folder.remove(_, removed) {
    last io.Folder.read(path: removed) returned contents and is_short_note(contents)
  }

  claim never uses files except [files.read, io.Folder.remove]

  for name in @names_for(owner) {
    {
      // If a delivery has brought the billing file back, they may be the new one's.
      if folder.stat(owner) is none and @may_delete(folder, name) {
        folder.remove(name, durable: false)
        @report_deleted(folder, name, edit account)
      }
    } catch e {
      // The line names the companion, even if what failed was the look at its billing file.
      @report_problem(folder, name, :failed(e.reason))
    }
  }
}

// A name that isn't UTF-8 has escapes in its text, which sort differently from its bytes.
fn Companions.names_for(self, owner: Str) -> List<Text> {
  names = @by_owner.get(owner) else return []
  names.sorted_by(name => system.raw_name_bytes(name))
}

// A file that's being written, such as a.cdr.part, may be the next delivery.
fn Companions.may_delete(edit self, folder: io.Folder, name: Str) -> Bool {
  if folder.stat(name)?.kind != :file { return false }
  obstacle: problem.Reason = reading.writer_obstacle(folder.is_open_for_writing(name)) else {
    if not may_hold_records(folder, name) { return true }
    :may_hold_records
  }

  @report_problem(folder, name, obstacle)
  false
}

fn may_hold_records(folder: io.Folder, name: Str) -> Bool {
  contents = folder.read(name, max_note_bytes) catch io.Error { reason: :too_large, .. } {
    return true
  }

  contents.any(byte => byte == '|' or (byte < ' ' and byte is not '\t' | '\r' | '\n'))
}

fn Companions.report_deleted(edit self, folder: io.Folder, name: Str, edit account: Account) {
  @deleted.add(name)
  account.add_companion(folder.name_of(name))
}

fn Companions.report_problem(edit self, folder: io.Folder, name: Str, reason: problem.Reason) {
  @problems.push(Problem { path: folder.name_of(name), reason })
}
