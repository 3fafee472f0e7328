// Tells each member where it stands, in a file of its own.
import io
import printf
import system
import ./allocation { Askers, Wishes, asks }
import ./items { Item, Member }
import ./ledger { Ledger }

const suffix = ".txt"

// Returns the ports and tags that several members ask for.
fn conflicts(wishes: Wishes) -> Askers {
  // Any two members that ask for the same port or tag are both named in its conflict.
  claim every first: Member, second: Member, item: Item {
    both_ask = asks(wishes, first, item) and asks(wishes, second, item)
    if first != second and both_ask and item is not :link(_, _) {
      result.get(item) is some(members) and members.has(first) and members.has(second)
    }
  }

  allocation.askers_of(wishes)
    .filter((item, members) => members.size > 1 and item is not :link(_, _))
}

// Every member in the conflict gets these same words.
fn describe_conflict(item: Item, members: Set<Member>, holder: Member?) -> Text {
  outcome = match holder {
    some(name) => "{name} keeps it"
    none => "nobody gets it until only one asks"
  }

  "conflict: {item} is wanted by {members.keys().sorted().join(" and ")}; {outcome}"
}

// What needs someone's attention, and what the member holds.
data Report { notices: List<Text> = [], held: List<Item> = [] }

fn reports_for(ledger: Ledger) -> Map<Member, Report> {
  var reports = Map.of(ledger.members().keys(), member => (member, Report {}))
  for member, problem in ledger.problems {
    reason = printf.replace_control_chars("{problem}")  // Members choose their folders' names.
    reports[member].notices.push("problem: {reason}; the previous assignments stay")
  }

  contested = conflicts(ledger.wishes)
  for item in contested.keys().sorted_by(item => item.sort_key()) {
    notice = describe_conflict(item, contested[item], ledger.holders.get(item))
    for member in contested[item] { reports[member].notices.push(notice) }
  }

  for item, member in ledger.holders { reports[member].held.push(item) }
  for _, edit report in reports { report.held.sort_by(item => item.sort_key()) }
  reports
}

fn Report.contents(self) -> Text {
  var text = if @notices.is_empty() { "ok\n" } else { @notices.join("\n") + "\n" }
  for item in @held { text.add("holds {item}\n") }
  text
}

// Brings the folder of reports up to date. Returns what the technician should know, which is each
// member's notices, and any report that couldn't be written.
pub fn publish(folder: Path, ledger: Ledger) -> List<Text> {
  reports = reports_for(ledger)
  var notices = List<Text>()
  tidy(folder, reports) catch e { notices.push("the reports can't be tidied: {e}") }

  for member, report in reports {
    for notice in report.notices { notices.push("{member}: {notice}") }
    save_if_changed("{folder}/{member}{suffix}", report.contents()) catch e {
      notices.push("{member}: the report can't be written: {e}")
    }
  }

  notices
}

// Makes the folder, and removes the reports of members that have left.
fn tidy(folder: Path, reports: Map<Member, Report>) {
  io.make_folders(folder, durable: false)
  for name in io.list_names(folder) {
    member = Member.of(name.strip_suffix(suffix) else continue) else continue
    if not reports.has(member) { io.remove("{folder}/{name}", durable: false) }
  }
}

// A report that a power cut spoils is written again by the next run, so it needs no sync.
fn save_if_changed(path: Path, contents: Str) {
  had = io.read(path) catch io.Error { reason: :missing, .. } { [] }
  if had != contents.bytes { io.save(path, contents, durable: false) }
}
