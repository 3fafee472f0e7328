const example = """
  # Nobody may have port 48 or VLAN 1.
  member acme in f1/acme ports 1-4 9 vlans 100-109
  member bolt in f2/bolt ports 5-8 vlans 100 200-209
  end
  """

test "a member is allowed just its ports and tags, and the links between them" {
  roster = parse(example)
  expect roster.allows("acme", each(Item.port(1), :port(4), :port(9), :tag(109), :link(9, 100)))
  expect not roster.allows("acme", each(Item.port(5), :tag(1), :link(5, 100), :link(1, 110)))
  expect roster.allows("bolt", :tag(100)) and not roster.allows("cole", :tag(100))
}

test "leaving out the ports or the tags allows none" {
  roster = parse("member a in . ports 7\nmember b in . vlans 7\nmember c in ports\nend")
  expect roster.allows("a", :port(7)) and not roster.allows("a", :tag(7))
  expect roster.allows("b", :tag(7)) and not roster.allows("b", :port(7))
  expect not roster.allows("c", each(Item.port(7), :tag(7)))
  expect roster.listings.values().map(listing => copy listing.folder) == ["", "", "ports"]
}

test "a range may be of any width" {
  roster = parse("member acme in . ports 9-9223372036854775807 10-1000000000 vlans 1-4094\nend")
  expect roster.allows("acme", :link(each(9, Int.max_value()), each(1, 4094)))
  expect not roster.allows("acme", :port(8))
}

test "comments, blank lines and the last line are as in a member's file" {
  expect parse("\u{feff}# Ours\r\n\r\n\tmember  acme in a ports 1 # desk\r\nend\r\n# bye")
    == parse("member acme in a ports 1\nend")
  expect parse("end\nmember acme in a") fails :bad_line(2, :after_end)
  expect parse(example.bytes[..each(0..example.size)]) fails _
}

test "a mistake is reported with its line" {
  (line, mistake): (Str, Mistake) = each(
    ("member acme in f3", :listed_twice),
    ("member Bolt in f2", :bad_name),
    ("member bolt in ../f2", :bad_folder),
    ("member bolt in /f2", :bad_folder),
    ("member bolt in ./f2", :bad_folder),
    ("member bolt in f2/", :bad_folder),
    ("member bolt in f2/.git/a", :bad_folder),
    ("member bolt", :unknown_listing),
    ("member bolt at f2", :unknown_listing),
    ("member bolt in f2 5", :unknown_listing),
    ("member bolt in f2 ports", :unknown_listing),
    ("member bolt in f2 ports vlans 5", :unknown_listing),
    ("member bolt in f2 ports 5 vlans", :unknown_listing),
    ("member bolt in f2 ports 8-5", :backward_range),
    ("member bolt in f2 ports 0-5", :bad_port),
    ("member bolt in f2 ports 5-", :bad_port),
    ("member bolt in f2 ports -5", :bad_port),
    ("member bolt in f2 ports 5-6-7", :bad_port),
    ("member bolt in f2 ports 5 ports 6", :bad_port),
    ("member bolt in f2 ports 5-9223372036854775808", :bad_port),
    ("member bolt in f2 vlans 4000-4095", :bad_tag),
    ("member bolt in f2 vlans 5 ports 6", :bad_tag),
  )

  expect parse("\nmember acme in f1\n{line}\nend") fails :bad_line(3, found) and found == mistake
}

type Small = Int where 1 <= it <= 20

test "a number is allowed if any range has it, however they overlap" (ends: List<(Small, Small)>) {
  ranges = ends.map(((one, other)) => " {min(one, other)}-{max(one, other)}").join("")
  roster = parse("member acme in . ports 30{ranges} vlans 30{ranges}\nend")
  for number in 1..=21 {
    expected = ends.any(((one, other)) => one <= number <= other or other <= number <= one)
    expect roster.allows("acme", :port(number)) == expected
    expect roster.allows("acme", :tag(number)) == expected
  }
}

test "a line of any bytes is read or refused" (line: List<u8>) {
  _ = parse(concat([each("", "member a in ", "member a in . ports "), line, "\nend"])) catch _ {
    return
  }
}

type Ranges = List<(Small, Small)> where 1 <= it.size <= 4

fn roster_of(ends: Ranges) -> Roster {
  ranges = ends.map(((one, other)) => " {min(one, other)}-{max(one, other)}").join("")
  parse("member acme in . ports{ranges}\nend")
}

test "a roster keeps all of another if it allows each port that the other does" (
  before: Ranges,
  after: Ranges,
) {
  (first, second) = (roster_of(before), roster_of(after))
  ports = List.filled_by(20, at => Item.port(at + 1))
  expect second.keeps_all_of(first)
    == ports.all(port => second.allows("acme", port) or not first.allows("acme", port))
}

test "a roster takes something away if it narrows, moves or strikes off a member" {
  (from, to) = each(("100-109", "101-109"), ("f1/acme", "f1"), ("member acme", "member cole"))
  expect not parse(example.replace(from, to)).keeps_all_of(parse(example))
  expect parse(example.replace("end", "member cole in .\nend")).keeps_all_of(parse(example))
}

test is_within {
  "f1/acme", "f1/acme" => true
  "f1/acme", "f1"      => true
  "f1/acme", ""        => true
  "", ""               => true
  "f1/acme", "f1/ac"   => false
  "f1", "f1/acme"      => false
  "", "f1"             => false
}
