import system { FakeDisk }
import ./intent
import ./roster

with Fs, Disk, FileInfo, FileControl = FakeDisk.new()

// Settles these members' files together.
fn Ledger.settle(edit self, files: [(Member, Str)]) {
  @apply(Map.of(files, ((member, lines)) => (member, :complete(intent.parse("{lines}\nend")))))
}

// The tree only has a newcomer's file, so a member that isn't in the ledger has left.
fn publish_all(ledger: Ledger) -> List<Text> {
  Fs.files["in/newcomer.intent"] = []
  publish("reports", ledger, tree.scan("in"), :save_again).notices
}

fn report_of(member: Str) -> Text { io.read_text("reports/{member}.txt") }

test "a conflict is reported to the holder and to the member that's refused, until it ends" {
  var ledger = Ledger.new(Map())
  ledger.settle([("bolt", "port 1 vlan 10")])
  ledger.settle([("acme", "port 2 vlan 10"), ("cole", "port 3")])

  conflict = "conflict: vlan 10 is wanted by acme and bolt; bolt keeps it"
  expect publish_all(ledger) == ["bolt: {conflict}", "acme: {conflict}"]
  expect report_of("acme") == "{conflict}\nholds port 2\n"
  expect report_of("bolt") == "{conflict}\nholds port 1\nholds vlan 10\nholds port 1 vlan 10\n"
  expect report_of("cole") == "ok\nholds port 3\n"

  ledger.apply(Map.of_pairs([("bolt", :absent)]))
  expect publish_all(ledger).is_empty()
  expect io.list_names("reports") == ["acme.txt", "cole.txt"]
  expect report_of("acme").starts_with("ok\n")
}

test "a tie is reported to everyone in it" {
  var ledger = Ledger.new(Map())
  ledger.settle([("acme", "port 1"), ("bolt", "port 1"), ("cole", "port 1")])
  _ = publish_all(ledger)
  expect report_of(each("acme", "bolt", "cole"))
    == "conflict: port 1 is wanted by acme and bolt and cole; nobody gets it until only one asks\n"
}

// Settles the files of this many members together, each of which has these lines.
fn crowd(size: Int, lines: Str) -> Ledger {
  var ledger = Ledger.new(Map())
  names = List.filled_by(size, at => Member.of("m{at.zero_pad(3)}") else panic("it's a name"))
  ledger.settle(names.map(name => (copy name, lines)))
  ledger
}

test "a conflict among hundreds takes one short line" {
  _ = publish_all(crowd(300, "port 1"))
  expect report_of(each("m000", "m299"))
    == "conflict: port 1 is wanted by m000 and m001 and m002 and m003 and 296 others; "
      + "nobody gets it until only one asks\n"
}

test "up to five members in a conflict are all named" {
  (size, last) = each((5, "m004"), (6, "2 others"))
  _ = publish_all(crowd(size, "port 1"))
  expect report_of("m004").contains(" m003 and {last}; ")
}

type CrowdSize = Int where 2 <= it <= 100
type TagCount = Int where 1 <= it <= 5

test "what's reported and logged grows no faster than what's asked for" (
  size: CrowdSize,
  tags: TagCount,
) {
  ledger = crowd(size, List.filled_by(tags, at => "port 1 vlan {at + 1}").join("\n"))
  logged = publish_all(ledger)
  conflict_count = size * (1 + tags)
  expect logged.size == conflict_count
  expect logged.sum(line => line.size) <= 150 * conflict_count
  expect ledger.members().keys().sum(name => report_of(name).size) <= 150 * conflict_count
}

test "a folder's name can't add a line to a report" {
  var ledger = Ledger.new(Map())
  ledger.apply(Map.of_pairs([("acme", :unusable(:out_of_sight("x\nholds port 1")))]))
  _ = publish_all(ledger)
  expect report_of("acme").lines().size == 1
}

test "a report that can't be written doesn't hold up the others" {
  io.make_folders("reports/acme.txt")
  var ledger = Ledger.new(Map())
  ledger.settle([("acme", "port 1"), ("bolt", "port 2")])
  expect publish_all(ledger) is [notice] and notice.starts_with("acme: the report can't be written")
  expect report_of("bolt") == "ok\nholds port 2\n"
}

test "publishing says whether a report couldn't be written or removed" {
  (obstacle, has_failed) = each(("notes/a", false), ("m000.txt/a", true), ("gone.txt/a", true))
  for path in ["in/m000.intent", "reports/{obstacle}"] { Fs.files[path] = [] }
  expect publish("reports", crowd(2, "port 1"), tree.scan("in"), :save_again).has_failed
    == has_failed
}

test "what isn't allowed comes between the problem and the conflicts, ports first and rising" {
  var ledger = Ledger.new(Map())
  ledger.settle([("acme", "port 10 vlan 20"), ("bolt", "port 1 vlan 3")])
  ledger.settle([("acme", "port 10 vlan 100 20 3\nport 1"), ("bolt", "port 1 vlan 3 20 100")])
  ledger.apply(
    Map.of_pairs([("acme", :unusable(:being_written("acme.intent")))]),
    roster.parse("member acme in .\nmember bolt in . ports 1 vlans 3 20 100\nend"),
  )

  expect publish_all(ledger).has("acme: overdue: vlan 20 isn't allowed")
  expect report_of("acme").lines() == [
    "problem: acme.intent is still open for writing; the previous assignments stay",
    "refused: port 1 isn't allowed",
    "overdue: port 10 isn't allowed",
    "refused: vlan 3 isn't allowed",
    "overdue: vlan 20 isn't allowed",
    "refused: vlan 100 isn't allowed",
    "conflict: vlan 20 is wanted by acme and bolt; acme keeps it",
    "holds port 10",
    "holds vlan 20",
    "holds port 10 vlan 20",
  ]

  expect report_of("bolt").count("conflict: ") == 1
}
