// A plain model of a tree and of a run over it, written from README.md. It shares no code with the
// program, and never parses: it holds each line as a value, and writes its text from that.

pub type Day = Int where 1 <= it <= 5  // of January 2020

// These are in the order that a run visits them.
pub table Place | folder: Str    | file: Str {
  top           | "t"            | "a.cdr"
  north_a       | "t/north"      | "a.cdr"
  north_b       | "t/north"      | "b.CDR"
  deep          | "t/north/deep" | "a.cdr"
}

pub fn Place.path(self) -> Text { "{@folder}/{@file}" }
pub fn Place.marker(self) -> Text { "{@path()}.ok" }
pub fn Place.inventory(self) -> Text { "{@folder}/INVENTORY" }

pub table Price | text: Str | thousandths: Int {
  dime          | "0.10"    | 100
  whole         | "3"       | 3000
  refund        | "-0.125"  | -125
  large         | "999.99"  | 999_990
  unreadable    | "free"    | 0
}

pub type Kind = sms | fax
pub type Party = ann | anna
type Parties = List<Party> where it.size <= 2
pub data Call { kind: Kind = :sms, day: Day, price: Price = :dime, parties: Parties = [] }

fn Call.party_fields(self) -> Text { @parties.map(party => "| {party.name}").join("") }

pub type Matter = audit | lawsuit

// With no party, it's for everyone.
pub data Hold { matter: Matter = :audit, party: Party?, first: Day? = none, last: Day? = none }
  where (first else 1) <= (last else 5)

type Holds = List<Hold> where it.size <= 3
pub data Policy { cutoffs: Map<Kind, Day> = Map(), holds: Holds = [] }

fn day_text(day: Day?) -> Text {
  if day is some(number) { "2020-01-0{number}" } else { "" }
}

pub fn Policy.text(self) -> Text {
  var text = "# drawn\n"
  for kind, day in @cutoffs { text += "KEEP|{kind.name}|from {day_text(day)}\n" }
  for hold in @holds {
    text += "HOLD|{hold.matter.name}|{hold.party?.name else "*"}|"
    text += "{day_text(hold.first)}|{day_text(hold.last)}\n"
  }

  text
}

fn Hold.covers(self, call: Call) -> Bool {
  has_party = if @party is some(party) { call.parties.has(party) } else { true }
  has_party and (@first else 1) <= call.day <= (@last else 5)
}

pub type Line = call(Call) | undated(Price) | joined | header | blank | count(i16) | total(i32)

fn Line.text(self) -> Text {
  match self {
    :call(call) if call.kind is :fax =>
      "fax|2020-01-0{call.day}T23:59|{call.price.text}|é{call.party_fields()}\r\n"
    :call(call) => "sms|2020-01-0{call.day}|{call.price.text}{call.party_fields()}\n"
    :undated(price) => "sms|2020-01-32|{price.text}\n"
    :joined => "sms|2020-01-01|1fax|2020-01-05|1\n"
    :header => "HDR|2001-01-01\n"
    :blank => " \r\n"
    :count(records) => "COUNT|{records}\n"
    :total(thousandths) => "TOTAL|{money_text(thousandths)}|EUR\r\n"
  }
}

fn Line.is_past_cutoff(self, cutoff: Day, policy: Policy) -> Bool {
  self is :call(call) and call.day < (policy.cutoffs.get(call.kind) else cutoff)
}

fn Line.held_for(self, cutoff: Day, policy: Policy) -> List<Matter> {
  :call(call) = self else return []
  if not @is_past_cutoff(cutoff, policy) { return [] }
  policy.holds.filter(hold => hold.covers(call)).map(hold => hold.matter)
}

fn Line.is_expired(self, cutoff: Day, policy: Policy) -> Bool {
  @is_past_cutoff(cutoff, policy) and @held_for(cutoff, policy).is_empty()
}

fn money_text(thousandths: Int) -> Text {
  sign = if thousandths < 0 { "-" } else { "" }
  "{sign}{thousandths.abs() / 1000}.{(thousandths.abs() % 1000).zero_pad(3).trim_suffix("0")}"
}

pub fn text_of(lines: [Line]) -> Text { lines.map(line => line.text()).join("") }

fn records_in(lines: [Line]) -> Int {
  lines.count(line => line is :call(_) | :undated(_) | :joined)
}

fn sum_of(lines: [Line]) -> Int {
  lines.sum(line => match line {
    :call(call) => call.price.thousandths
    :undated(price) => price.thousandths
    else => 0
  })
}

fn count_after(lines: [Line]) -> Int {
  records_in(lines[(lines.find_last_where(line => line is :count(_)) else -1) + 1..])
}

fn total_after(lines: [Line]) -> Int {
  sum_of(lines[(lines.find_last_where(line => line is :total(_)) else -1) + 1..])
}

fn trimmed(lines: [Line], cutoff: Day, policy: Policy) -> List<Line> {
  var kept = List<Line>()
  for line in lines {
    match line {
      :count(_) => kept.push(:count(i16(count_after(kept))))
      :total(_) => kept.push(:total(i32(total_after(kept))))
      else => if not line.is_expired(cutoff, policy) { kept.push(line) }
    }
  }

  kept
}

fn complaint(line: Line, earlier: [Line]) -> Text? {
  (count, total) = (count_after(earlier), total_after(earlier))
  match line {
    :undated(_) | :joined => "unreadable date"
    :call(call) if call.price is :unreadable => "unreadable amount"
    :count(stated) if stated != count => "the count was {stated}, but should have been {count}"
    :total(stated) if stated != total =>
      "the total was {money_text(stated)}, but should have been {money_text(total)}"
    else => none
  }
}

// What a run did to some files. `flags` has an item for each line, where a report joins them.
pub data Findings {
  kept_files: Int = 0,
  kept: Int = 0,
  removed: List<Call> = [],
  changes: List<Text> = [],
  flags: List<Text> = [],
  held: List<List<Matter>> = [],  // for each held record
}

pub fn Findings.text(self) -> Text {
  trims = @changes.count(change => change.starts_with("trim"))
  deletions = @changes.count(change => change.ends_with("removed"))
  var tally = List<(Text, Int)>()
  for key, calls in @removed.group_by(call => "2020-01-0{call.day}  {call.kind.name}") {
    tally.push((key, calls.size))
  }

  width = tally.map(row => "{row.1}".size).max() else 0
  "Files: {@kept_files} kept, {trims} trimmed, {deletions} deleted\n"
    + "Records: {@kept + @removed.size} = {@kept} kept + {@removed.size} removed\n"
    + section(
      "Removed by day and type",
      tally.sorted().map(row => "{row.0}  {"{row.1}".pad_start(width)}"),
    )
    + section("Changes", @changes)
    + section("Flagged", @flags)
}

// A report's text, as far as the line that depends on the index.
pub fn Findings.report(self, cutoff: Day, given: Policy?, problems: [Text] = []) -> Text {
  exception = if given is none { "" } else { ", except as p.txt says" }
  policy = given else Policy {}
  var text = "records dated before {day_text(cutoff)}{exception}\n{@text()}"
    + section("Not finished", problems)
    + section(
      "Cutoffs by type",
      policy.cutoffs.map((kind, day) => "{kind.name}: {day_text(day)}").sorted(),
    )

  if not policy.holds.is_empty() { text += "\nHeld past their cutoff: {@held.size}\n" }
  for matter in Matter.all {
    if policy.holds.any(hold => hold.matter == matter) {
      text += "  {matter.name}: {@held.count(matters => matters.has(matter))}\n"
    }
  }

  text + "\n"
}

fn section(title: Str, lines: [Text]) -> Text {
  if lines.is_empty() { "" } else { "\n{title}:\n  {lines.join("\n  ")}\n" }
}

pub type Method = append | overwrite | rename
type Calls = List<Call> where it.size <= 5

// `odd_line` comes after the first call. A trailer is a correct count line and total line.
pub data Delivery {
  place: Place,
  method: Method = :append,
  calls: Calls,
  odd_line: Line? = none,
  has_trailer: Bool = true,
  updates_row: Bool = true,
}

pub data Tree {
  files: Map<Place, List<Line>> = Map(),
  inventories: Map<Text, List<(Place, Text)>> = Map(),
  stale_rows: Set<Place> = Set(),
  policy: Policy? = none,       // The next run is given this.
  markers: Set<Place> = Set(),  // These places have a companion, with or without their file.
  deletes_companions: Bool = false,
}

pub fn Tree.row(self, place: Place) -> Text? {
  lines = try @files.get(place)
  days =
    lines.filter_map(line => if line is :call(call) { some("2020-01-0{call.day}") } else { none })
  figures = "{records_in(lines)}|{money_text(sum_of(lines))}"
  "{place.file}|{figures}|{days.min() else ""}|{days.max() else ""}|box 7\n"
}

pub fn Tree.deliver(edit self, delivery: Delivery) {
  place = delivery.place
  edit lines = @files.get_or_insert(place, [])
  if delivery.method is not :append { lines.clear() }
  second = lines.size + min(1, delivery.calls.size)
  for call in delivery.calls { lines.push(:call(call)) }
  if delivery.odd_line is some(line) { lines.insert(second, line) }
  if delivery.has_trailer {
    lines.push(:count(i16(count_after(lines))))
    lines.push(:total(i32(total_after(lines))))
  }

  if delivery.updates_row and @row(place) is some(row) {
    edit rows = @inventories.get_or_insert(place.inventory(), [])
    rows.retain(other => other.0 != place)
    rows.push((place, row))
  }
}

// A sender adds a row for a file that never comes.
pub fn Tree.announce(edit self, place: Place) {
  row = "{place.file}|500|90.00|2026-01-01|2026-01-31|box 7\n"
  @inventories.get_or_insert(place.inventory(), []).push((place, row))
}

// Applies the limit to one file, and leaves its row for `run`.
pub fn Tree.expire(
  edit self,
  place: Place,
  cutoff: Day,
  edit findings: Findings,
  is_dry_run: Bool = false,
) {
  lines = copy @files.get(place) else return
  policy = @policy else Policy {}
  kept = trimmed(lines, cutoff, policy)
  (records, removed) = (records_in(kept), lines.size - kept.size)
  findings.kept += records
  for at, line in lines {
    matters = line.held_for(cutoff, policy)
    if not matters.is_empty() { findings.held.push(matters) }
    if line is :call(call) and line.is_expired(cutoff, policy) {
      findings.removed.push(call)
    } else if complaint(line, lines[..at]) is some(reason) {
      above = if is_dry_run or records == 0 {
        at
      } else {
        trimmed(lines[..at], cutoff, policy).size
      }

      findings.flags.push("{place.path()}: line {above + 1}: {reason}")
    }
  }

  if removed == 0 {
    findings.kept_files += 1
    return
  }

  findings.changes.push(
    if records == 0 {
      "delete {place.path()}: {removed} removed"
    } else {
      "trim {place.path()}: {removed} removed, {records} kept"
    }
  )

  if records == 0 and @deletes_companions and @markers.has(place) {
    findings.changes.push("delete {place.marker()}: companion")
    if not is_dry_run { _ = @markers.swap_remove(place) }
  }

  if @inventories.get(place.inventory()) is some(rows) {
    count = rows.count(row => row.0 == place)
    if count == 0 {
      findings.flags.push("{place.path()}: no row in its inventory")
    }

    if count > 1 {
      findings.flags.push("{place.path()}: several rows in its inventory")
    }
  }

  if is_dry_run { return }
  if records == 0 { _ = @files.swap_remove(place) } else { @files[place] = kept }
  @stale_rows.add(place)
}

pub fn Tree.run(edit self, cutoff: Day, is_dry_run: Bool = false) -> Findings {
  var findings = Findings {}
  for place in Place.all { @expire(place, cutoff, edit findings, is_dry_run) }
  for place in replace(edit @stale_rows, Set()) {
    current = @row(place)
    edit rows = @inventories.get(place.inventory()) else continue
    if rows.count(row => row.0 == place) > 1 { continue }
    at = rows.find_where(row => row.0 == place) else continue
    if current is some(row) { rows[at] = (place, row) } else { _ = rows.remove(at) }
  }

  findings
}

// The number of files that are unflagged, and have no record past its cutoff.
pub fn Tree.idle_files(self, cutoff: Day) -> Int {
  policy = @policy else Policy {}
  @files.count((_, lines) => {
    for at, line in lines {
      if line.is_past_cutoff(cutoff, policy) { return false }
      if complaint(line, lines[..at]) is not none { return false }
    }

    true
  })
}

// Each file's path and text.
pub fn Tree.contents(self) -> Map<Text, Text> {
  var contents = Map<Text, Text>()
  for place, lines in @files { contents[place.path()] = text_of(lines) }
  for place in @markers { contents[place.marker()] = "" }
  for path, rows in @inventories { contents[path] = rows.map(row => row.1).join("") }
  contents
}
