import io
import system
import ./intent

const broken: Reading = :unusable(:malformed("file", :unfinished))

fn file(lines: Str) -> Reading { :complete(intent.parse("{lines}\nend")) }

fn Ledger.settle(edit self, member: Member, reading: Reading) {
  @apply(Map.of_pairs([(member, reading)]))
}

// Acme holds tag 10, and Bolt is waiting for it.
fn contested() -> Ledger {
  var ledger = Ledger.new(Map())
  ledger.settle("acme", file("port 1 vlan 10"))
  ledger.settle("bolt", file("port 2 vlan 10"))
  ledger
}

test "an unusable file keeps its member's assignments, and is a problem until it's mended" {
  var ledger = contested()
  ledger.settle("acme", broken)
  expect ledger.holders == contested().holders and ledger.problems.keys() == ["acme"]
  ledger.settle("acme", file("port 1 vlan 10"))
  expect ledger == contested()
}

test "a tag that's given up goes to the member that was waiting" {
  var ledger = contested()
  ledger.settle("acme", each(Reading.absent, file("port 1 vlan 11")))
  expect ledger.holders[:tag(10)] == "bolt" and ledger.holders[:link(2, 10)] == "bolt"
}

test "a member whose file has gone is forgotten" {
  var ledger = contested()
  ledger.settle("acme", broken)
  ledger.settle("acme", :absent)
  expect ledger.members().keys() == ["bolt"]
}

test "a broken file doesn't concede a tie" {
  var ledger = Ledger.new(Map())
  ledger.apply(Map.of_pairs([("acme", file("port 1 vlan 10")), ("bolt", file("port 2 vlan 10"))]))
  ledger.settle("acme", broken)
  expect not ledger.holders.has(:tag(10))
}

test "a new ledger defends what the members held before" {
  var ledger = Ledger.new(contested().holders)
  ledger.settle("bolt", file("port 2 vlan 10"))
  expect ledger.holders == contested().holders
}

fn unconfirmed(lines: Str) -> Reading {
  modified = system.FileTime.from_seconds(0)
  stat = io.Stat { kind: :file, size: 0, modified, device: 1, inode: 1 }
  :unconfirmed(Version { path: "file", stat, contents: intent.parse("{lines}\nend") })
}

test "a file that may be half overwritten can ask for more" {
  var ledger = contested()
  ledger.settle("acme", unconfirmed("port 1 vlan 10 11"))
  ledger.settle("cole", unconfirmed("port 3"))
  expect ledger.holders[:tag(11)] == "acme" and ledger.holders[:port(3)] == "cole"
  expect ledger.problems.is_empty()
}

test "a file that may be half overwritten can't give anything up, even a place in the queue" {
  var ledger = contested()
  member: Member = each("acme", "bolt")
  ledger.settle(member, unconfirmed("port 1 vlan 11\nport 2"))
  expect ledger.holders == contested().holders and ledger.wishes == contested().wishes
  expect ledger.problems[member] == :maybe_open("file")
}

// Acme has these tags, and Bolt may have tag 10.
fn roster_with(tags: Str) -> Roster {
  roster.parse("member acme in a ports 1 vlans {tags}\nmember bolt in b ports 2 vlans 10\nend")
}

fn only_acme(reading: Reading) -> Map<Member, Reading> { Map.of_pairs([("acme", reading)]) }

test "a refused request makes no tie, and counts once it's allowed" {
  var ledger = Ledger.new(Map())
  files = Map.of_pairs<Member, Reading>([
    ("acme", file("port 1 vlan 10 11 12")),
    ("bolt", file("port 2 vlan 10")),
  ])

  ledger.apply(files, roster_with("11"))
  expect ledger.holders[:tag(10)] == "bolt" and ledger.holders[:link(1, 11)] == "acme"
  expect not ledger.holders.has(:tag(12))
  ledger.apply(Map(), roster_with("10-12"))
  expect ledger.holders[:tag(10)] == "bolt" and ledger.holders[:link(1, 12)] == "acme"
}

test "a tag that's taken back goes to the member that was waiting" {
  var ledger = contested()
  ledger.apply(
    only_acme(each(file("port 1 vlan 10"), unconfirmed("port 1 vlan 10"))),
    roster_with("11"),
  )

  expect ledger.holders[:link(2, 10)] == "bolt" and ledger.holders[:port(1)] == "acme"
}

test "nothing is taken back from a member whose file is unsettled or unusable" {
  var ledger = contested()
  settled = each(Map<Member, Reading>(), only_acme(broken), only_acme(unconfirmed("port 1")))
  ledger.apply(settled, roster_with("11"))
  expect ledger.holders == contested().holders
}

test "while taking back waits, the rest of a file applies, and what's overdue gains no link" {
  var ledger = contested()
  ledger.apply(
    only_acme(file("port 1 vlan 10 11\nport 3 vlan 10 11")),
    roster.parse("member acme in a ports 3 vlans 11\nend"),
    may_take_back: false,
  )

  expect Set.of(ledger.holders.filter((item, _) => not contested().holders.has(item)).keys())
    == Set.of<Item>([:port(3), :tag(11), :link(3, 11)])
  expect ledger.holders[:link(1, 10)] == "acme"
}

// As in `roster_with`, but Acme's file is in another folder.
fn moved_with(tags: Str) -> Roster {
  roster.parse("member acme in c ports 1 vlans {tags}\nmember bolt in b ports 2 vlans 10\nend")
}

// Acme and Bolt both ask for tag 10, and then Acme is moved.
fn tied_and_moved() -> Ledger {
  var ledger = Ledger.new(Map())
  files = Map.of_pairs<Member, Reading>([
    ("acme", file("port 1 vlan 10")),
    ("bolt", file("port 2 vlan 10")),
  ])
  ledger.apply(files, roster_with("10"))
  ledger.apply(Map(), moved_with("10"))
  ledger
}

test "a move only concedes a tie if the new place doesn't ask for the tag" {
  var ledger = tied_and_moved()
  expect not ledger.holders.has(:tag(10))
  (reading, holder): (Reading, Member?) = each(
    (file("port 1 vlan 10"), none),
    (file("port 1"), "bolt"),
    (unconfirmed("port 1"), "bolt"),
    (broken, "bolt"),
  )

  ledger.apply(only_acme(reading), moved_with("10"))
  expect ledger.holders.get(:tag(10)) == holder and ledger.holders[:port(1)] == "acme"
  expect ledger.problems.is_empty() == (reading != broken)
}

test "a moved member doesn't win a tie until its new file has asked" {
  var ledger = tied_and_moved()
  ledger.apply(Map.of_pairs([("bolt", file("port 2"))]), moved_with("10"))
  expect not ledger.holders.has(:tag(10))
  ledger.apply(only_acme(file("port 1 vlan 10")), moved_with("10"))
  expect ledger.holders[:link(1, 10)] == "acme"
}

test "a member that's struck off and then listed elsewhere has been moved" {
  var ledger = Ledger.new(Map())
  ledger.apply(only_acme(file("port 1 vlan 11")), roster_with("10"))
  ledger.apply(Map(), roster.parse("end"))
  ledger.apply(Map(), moved_with("11"))
  expect ledger.holders.keys() == [:port(1)]
}
