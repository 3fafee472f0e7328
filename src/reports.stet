// Tells each member where it stands, in a file of its own.
import io
import printf
import system
import ./allocation { Askers, Holders, Wishes, asks }
import ./items { Item, Member }
import ./ledger { Ledger, is_allowed }
import ./problem { Advice }
import ./tree { Scan }

const suffix = ".txt"

// Naming every member of a conflict to every other would take the square of their number.
const max_names = 5

// Returns the ports and tags that several members ask for.
fn conflicts(ledger: Ledger) -> Askers {
  // Any two members that ask for the same port or tag, and aren't refused, are in its conflict.
  claim every first: Member, second: Member, item: Item {
    both_ask = ledger.counts(first, item) and ledger.counts(second, item)
    if first != second and both_ask and item is not :link(_, _) {
      result.get(item) is some(members) and members.has(first) and members.has(second)
    }
  }

  ledger.askers().filter((item, members) => members.size > 1 and item is not :link(_, _))
}

// Every member in the conflict gets these same words.
fn describe_conflict(item: Item, members: Set<Member>, holder: Member?) -> Text {
  outcome = match holder {
    some(name) => "{name} keeps it"
    none => "nobody gets it until only one asks"
  }

  "conflict: {item} is wanted by {list_names(members)}; {outcome}"
}

fn list_names(members: Set<Member>) -> Text {
  names = members.keys().sorted()
  if names.size <= max_names { return names.join(" and ") }
  shown = names.first_items(max_names - 1)
  "{shown.join(" and ")} and {names.size - shown.size} others"
}

// What needs someone's attention, and what the member holds.
data Report { notices: List<Text> = [], held: List<Item> = [] }

spec fn is_told(reports: Map<Member, Report>, member: Member, notice: Text) -> Bool {
  reports.get(member) is some(report) and report.notices.has(notice)
}

fn reports_for(ledger: Ledger, advice: Advice) -> Map<Member, Report> {
  // If two members ask for the same port or tag, and neither is refused, the report of each has a
  // conflict between them.
  claim every first: Member, second: Member, item: Item {
    both_ask = ledger.counts(first, item) and ledger.counts(second, item)
    if first != second and both_ask and item is not :link(_, _) {
      conflicts(ledger).get(item) is some(members)
        and members.has(second)
        and is_told(result, first, describe_conflict(item, members, ledger.holders.get(item)))
    }
  }

  var reports = Map.of(ledger.members().keys(), member => (member, Report {}))
  for member, problem in ledger.problems {
    // Members choose their folders' names.
    reason = printf.replace_control_chars(problem.describe(advice))
    reports[member].notices.push("problem: {reason}; the previous assignments stay")
  }

  for member, _ in ledger.wishes { reports[member].notices.append(not_allowed(ledger, member)) }
  for item, member in ledger.holders { reports[member].held.push(item) }
  for _, edit report in reports { report.held.sort_by(item => item.sort_key()) }
  add_conflicts(edit reports, conflicts(ledger), ledger.holders)
  reports
}

// Returns a notice of each port and tag that the member asks for and may not have.
fn not_allowed(ledger: Ledger, member: Member) -> List<Text> {
  ledger.wishes[member]
    .filter(item => item is not :link(_, _) and not is_allowed(ledger.roster, member, item))
    .keys()
    .sorted_by(item => item.sort_key())
    .map(item => {
      state = if ledger.holders.get(item) == member { "overdue" } else { "refused" }
      "{state}: {item} isn't allowed"
    })
}

fn add_conflicts(edit reports: Map<Member, Report>, contested: Askers, holders: Holders) {
  claim every item, members in contested {
    every member in members {
      is_told(reports, member, describe_conflict(item, members, holders.get(item)))
    }
  }

  in_order = contested.keys().sorted_by(item => item.sort_key())
  for at, item in in_order {
    invariant every done in in_order[..at] {
      every member in contested[done] {
        is_told(reports, member, describe_conflict(done, contested[done], holders.get(done)))
      }
    }

    tell(edit reports, contested[item], describe_conflict(item, contested[item], holders.get(item)))
  }
}

fn tell(edit reports: Map<Member, Report>, members: Set<Member>, notice: Text) {
  claim every member in members { is_told(reports, member, notice) }
  claim every member: Member, earlier: Text {
    if is_told(old reports, member, earlier) { is_told(reports, member, earlier) }
  }

  for member in members { reports[member].notices.push(notice) }
}

fn Report.contents(self) -> Text {
  claim every notice in @notices { result.contains(notice) }

  var text = if @notices.is_empty() { "ok\n" } else { "" }
  for notice in @notices { text.add("{notice}\n") }
  for item in @held { text.add("holds {item}\n") }
  text
}

// The notices are for the technician. They're each member's, and any failure to update the folder.
pub data Published { notices: List<Text> = [], has_failed: Bool = false }

fn Published.note_failure(edit self, notice: Text) {
  @notices.push(notice)
  @has_failed = true
}

// Brings the folder of reports up to date.
pub fn publish(folder: Path, ledger: Ledger, scan: Scan, advice: Advice) -> Published {
  // Each member's own report is saved under its own name, whatever becomes of the others.
  claim before save_report(to, member, report) {
    to == folder and identical(reports_for(ledger, advice).get(member), report)
  }

  claim every member, _ in reports_for(ledger, advice) { save_report(member: member) called }

  // No failure is kept quiet.
  claim result.has_failed or (save_report never failed and tidy never failed)

  reports = reports_for(ledger, advice)
  var published = Published {}
  tidy(folder, reports, scan) catch e { published.note_failure("the reports can't be tidied: {e}") }

  for member, report in reports {
    for notice in report.notices { published.notices.push("{member}: {notice}") }
    save_report(folder, member, report) catch e {
      published.note_failure("{member}: the report can't be written: {e}")
    }
  }

  published
}

// Makes the folder, and removes the reports of members that have left. After a restart, the ledger
// doesn't know of a member that holds nothing until its file has settled, so the scan has to agree.
fn tidy(folder: Path, reports: Map<Member, Report>, scan: Scan) {
  io.make_folders(folder, durable: false)
  for member in members_reported(folder) {
    if not reports.has(member) and scan.shows_absent(member) {
      io.remove(report_path(folder, member), durable: false)
    }
  }
}

fn members_reported(folder: Path) -> List<Member> {
  io.list_names(folder).filter_map(name => Member.of(try name.strip_suffix(suffix)))
}

// Returns whether any report says more than `ok`.
pub fn has_any_news(folder: Path) -> Bool {
  blank = Report {}.contents()
  members_reported(folder).any(member => io.read(report_path(folder, member)) != blank.bytes)
}

fn report_path(folder: Path, member: Member) -> Path { "{folder}/{member}{suffix}" }

// A report that a power cut spoils is written again by the next run, so it needs no sync.
fn save_report(folder: Path, member: Member, report: Report) {
  // The member's file already held its report, or does now.
  spec its_path = report_path(folder, member)
  claim if succeeds {
    (any io.read(from, _) returned had { from == its_path and had == report.contents().bytes })
      or any io.save(to, saved, _) returned _ {
        to == its_path and saved == report.contents().bytes
      }
  }

  path = report_path(folder, member)
  contents = report.contents()
  had = io.read(path) catch io.Error { reason: :missing, .. } { [] }
  if had != contents.bytes { io.save(path, contents, durable: false) }
}
