// What a run has to tell its user.
import bytes { Bytes }
import io
import printf
import time { Date }
import unicode
import ./job { Job }
import ./policy { Policy }
import ./problem { Problem }
import ./sieve { Sieve }
import ./spelling
import ./tally { Held, Tally }

const max_aligned_kind_bytes = 80

pub table RowFault | text: Str {
  missing          | "no row in its inventory"
  repeated         | "several rows in its inventory"
}

// What became of some files and their records.
pub type Account {
  kept_files: Int = 0,
  trimmed_files: Int = 0,
  deleted_files: Int = 0,
  original: Int = 0,
  kept: Int = 0,
  removed: Tally = Tally(),
  changes: List<Text> = [],  // These and the flags are kept as the lines that the report prints.
  flags: List<Text> = [],
  held: Held = Held(),
}
  claim @kept + @removed.total == @original

pub Account is Bytes

pub fn Account.new() -> Account { Account {} }

pub spec fn Account.flag_count(self) -> Int { @flags.size }

pub fn Account.of_kept_file(records: Int) -> Account {
  Account { kept_files: 1, original: records, kept: records }
}

// The account of one file, once its verdict is carried out. Flags keep the numbers that their lines
// had when they were read, unless the file is really trimmed.
pub fn Account.of_file(path: Str, file: Sieve, is_dry_run: Bool) -> Account {
  claim result.original == file.original_count and result.removed.total == file.removed.total
  claim identical(result.removed, file.removed) and identical(result.held, file.held)
  claim result.flags
    == flag_lines(path, file, not is_dry_run and file.removed.total != 0 and file.kept.records != 0)

  was_trimmed = not is_dry_run and file.verdict() is :trim
  var account = Account {
    original: file.original_count,
    kept: file.kept.records,
    removed: file.removed,
    flags: flag_lines(path, file, was_trimmed),
    held: file.held,
  }

  match file.verdict() {
    :keep => account.kept_files = 1
    :trim => {
      account.trimmed_files = 1
      account.changes.push("trim {path}: {file.removed.total} removed, {file.kept.records} kept")
    }
    :delete => {
      account.deleted_files = 1
      account.changes.push("delete {path}: {file.removed.total} removed")
    }
  }

  account
}

// A file whose verdict couldn't be carried out isn't counted, but its lines are still flagged.
pub fn Account.of_unfinished_file(path: Str, file: Sieve) -> Account {
  claim result.flags == flag_lines(path, file, was_trimmed: false)
  claim result.original == 0 and result.held.total == 0 and result.held.counts.is_empty()

  Account { flags: flag_lines(path, file, was_trimmed: false) }
}

fn flag_lines(path: Str, file: Sieve, was_trimmed: Bool) -> List<Text> {
  claim result.size == file.flags.size
  claim every at, flag in file.flags { result[at] == "{path}: {flag.describe(was_trimmed)}" }

  file.flags.map(flag => "{path}: {flag.describe(was_trimmed)}")
}

// The path in one of `flag_lines`. It has to be read back from the text, since that's all that
// journals have of a flag, including those that are already on disks. A path may have ": line" in
// it too, but what follows can't: a count or total with letters in its figure is never quoted.
fn path_in(flag: Str) -> Str { flag.cut_last_text(": line").0 }

// Each flag goes straight after those about its file's lines, if there are any.
pub fn Account.flag_rows(edit self, paths: [Text], fault: RowFault) {
  claim every path in paths { @flags.has("{path}: {fault.text}") }
  claim every flag in old @flags { @flags.has(flag) }

  if paths.is_empty() { return }
  var places = Map<Text, Int>()
  for at, flag in @flags { places[path_in(flag)] = at }
  var placed = List.filled_by(@flags.size, at => (at, @flags[at]))
  placed += paths.map(path => (places.get(path) else @flags.size, "{path}: {fault.text}"))
  @flags = placed.sorted_by(item => item.0).map(item => item.1)
}

pub fn Account.add_companion(edit self, path: Str) { @changes.push("delete {path}: companion") }

pub fn Account.add(edit self, other: Account) {
  claim @kept == old @kept + other.kept and @original == old @original + other.original
  claim @flags == old @flags + other.flags
  claim every key: (Date, Text) {
    @removed.count_of(key) == (old @removed).count_of(key) + other.removed.count_of(key)
  }

  claim @held.total == old @held.total + other.held.total
  claim every name: policy.NameId {
    @held.count_of(name) == (old @held).count_of(name) + other.held.count_of(name)
  }

  @kept_files += other.kept_files
  @trimmed_files += other.trimmed_files
  @deleted_files += other.deleted_files
  @original += other.original
  @kept += other.kept
  @removed.add_all(other.removed)
  @changes.extend(other.changes)
  @flags.extend(other.flags)
  @held.add_all(other.held)
}

fn Account.text(self) -> Text {
  claim lists(result, @flags)

  "Files: {@kept_files} kept, {@trimmed_files} trimmed, {@deleted_files} deleted\n"
    + "Records: {@original} = {@kept} kept + {@removed.total} removed\n"
    + section("Removed by day and type", tally_table(@removed))
    + section("Changes", @changes)
    + section("Flagged", @flags)
}

pub type Report {
  pub account: Account = Account(),
  pub earlier: Account = Account(),  // Earlier runs made these changes, but didn't report them.
  pub files_read: Int = 0,
  pub files_skipped: Int = 0,  // The index vouched for these.
  pub other_files: Int = 0,    // These aren't billing files.
  pub readonly ran_out_of_room: Bool = false,
  problems: List<Text> = [],
}

pub fn Report.new() -> Report { Report {} }

// These two are the only ways to list something under "Not finished".
pub fn Report.add_problem(edit self, path: Str, reason: problem.Reason) {
  @problems.push(Problem { path, reason }.line())
}

pub fn Report.add_failure(edit self, failure: io.Error) {
  @problems.push(failure.unquoted())
  if failure.reason is :full { @ran_out_of_room = true }
}

pub fn Report.text(self, job: Job) -> Text {
  claim lists(result, @account.flags) and lists(result, @problems)
  claim if not @earlier.flags.is_empty() { lists(result, @earlier.flags) }

  title = if job.is_dry_run { "Dry run: would remove" } else { "Removed" }
  var text = "{title} records dated before {job.rules.cutoff}{exception(job.rules)}\n"
  text += @account.text()
  text += section("Not finished", @problems)
  text += policy_sections(job.rules, @account.held)
  text += "\nExamined: {@files_read} read, {@files_skipped} unchanged, "
  text += "{@other_files} not billing files\n"

  if not @earlier.changes.is_empty() or not @earlier.flags.is_empty() {
    text += "\nLeft unreported by an earlier run, and not counted above:\n{@earlier.text()}"
  }

  text
}

pub fn Report.exit_code(self) -> u8 {
  claim (result == 3) == not @problems.is_empty()
  claim (result == 0) == (@problems + @account.flags + @earlier.flags).is_empty()

  if not @problems.is_empty() { return 3 }
  if @account.flags.is_empty() and @earlier.flags.is_empty() { 0 } else { 1 }
}

fn exception(rules: Policy) -> Text {
  file_name = rules.file_name else return ""
  ", except as {printf.replace_control_chars(file_name)} says"
}

fn policy_sections(rules: Policy, held: Held) -> Text {
  cutoffs = rules.kinds().map(kind => "{spelling.of(kind)}: {rules.cutoff_for(kind)}")
  holds = rules.name_ids().map(id => "{spelling.of(rules.names.key_at(id))}: {held.count_of(id)}")
  section("Cutoffs by type", cutoffs) + section("Held past their cutoff", holds, " {held.total}")
}

fn tally_table(removed: Tally) -> List<Text> {
  entries = removed.counts.entry_list().sorted_by(entry => (entry.key.0, entry.key.1[..]))
  var rows = List<List<Text>>()
  for entry in entries { rows.push(["{entry.key.0}", entry.key.1, "{entry.value}"]) }

  // A damaged line can have a type of any length, and every row would be padded to match it.
  if entries.any(entry => entry.key.1.size > max_aligned_kind_bytes) {
    return rows.map(row => row.join("  "))
  }

  unicode.format_table(rows, [:left, :left, :right]).lines().map(line => "{line}")
}

// Names and figures come from the files, so they mustn't be able to start a line of their own.
fn section(title: Str, lines: [Text], after_title: Str = "") -> Text {
  claim lists(result, lines)

  if lines.is_empty() { return "" }
  "\n{title}:{after_title}\n"
    + lines.map(line => "  {printf.replace_control_chars(line)}\n").join("")
}

// Whether the text has each of these lines, as far as it's safe to print.
spec fn lists(text: [u8], lines: [Text]) -> Bool {
  opaque
  every line in lines {
    if printf.replace_control_chars(line) returns shown { text.contains("  ".bytes + shown + "\n") }
  }
}

proof fn stays_listed(first: [u8], second: [u8], lines: [Text]) {
  about lists(first + second, lines)
  claim if lists(first, lines) or lists(second, lines) { lists(first + second, lines) }
}
