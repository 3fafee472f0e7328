// The technician's list of the members, of where their files are, and of what each may have.
//
//     # Nobody may have port 48 or VLAN 1.
//     member acme in f1/acme ports 1-4 9 vlans 100-109
//     member bolt in . ports 5-8
//     end
import system
import ./items { Item, Member }
import ./syntax { Mistake }

// Both ends are included.
pub data Span { first: Int, last: Int }

// The spans are in rising order, with gaps between them, so that one search finds any number.
pub type Allowance { pub readonly spans: List<Span> }

// The folder is a path below the top of the tree, which is itself "".
pub data Listing { folder: Text, ports: Allowance, tags: Allowance }

pub data Roster { listings: Map<Member, Listing> }

fn Allowance.new(take spans: List<Span>) -> Allowance {
  spans.sort_by(span => span.first)
  var merged = List<Span>()
  for span in spans {
    if edit merged.last() is some(latest) and span.first - 1 <= latest.last {
      latest.last = max(latest.last, span.last)
    } else {
      merged.push(span)
    }
  }

  Allowance { spans: merged }
}

fn Allowance.covers(self, first: Int, last: Int) -> Bool {
  claim if result {
    any span in @spans { span.first <= first and last <= span.last }
  }

  at = @spans.partition_point(span => span.last < last)
  @spans.get(at) is some(span) and span.first <= first
}

fn Allowance.has(self, number: Int) -> Bool { @covers(number, number) }

pub fn Roster.allows(self, member: Member, item: Item) -> Bool {
  listing = @listings.get(member) else return false
  match item {
    :port(port) => listing.ports.has(port)
    :tag(tag) => listing.tags.has(tag)
    :link(port, tag) => listing.ports.has(port) and listing.tags.has(tag)
  }
}

fn Allowance.has_all(self, other: Allowance) -> Bool {
  other.spans.all(span => @covers(span.first, span.last))
}

// Returns whether each member of the other roster has the same folder here, and is allowed as much.
pub fn Roster.keeps_all_of(self, other: Roster) -> Bool {
  other.listings.all(
    (member, before) => @listings.get(member) is some(listing)
      and listing.folder == before.folder
      and listing.ports.has_all(before.ports)
      and listing.tags.has_all(before.tags)
  )
}

pub fn Roster.folder_of(self, member: Member) -> Str? {
  listing = try @listings.get(member)
  listing.folder[..]
}

// Returns whether this roster lists, moves or strikes off the member, compared with an earlier one.
pub fn Roster.changes_place_of(self, member: Member, earlier: Roster) -> Bool {
  @folder_of(member) != earlier.folder_of(member)
}

// Returns whether the folder is the outer one, or is below it.
pub fn is_within(folder: Str, outer: Str) -> Bool {
  outer.is_empty() or (folder.strip_prefix(outer) is some(rest) and rest.get(0) is none | some('/'))
}

pub fn parse(contents: [u8]) -> Roster {
  var listings = Map<Member, Listing>()
  syntax.each_line(contents, words => add_listing(edit listings, words))
  Roster { listings }
}

fn add_listing(edit listings: Map<Member, Listing>, words: [[u8]]) {
  ["member", name, "in", folder, ..] = words else fail Mistake.unknown_listing
  member = Member.of(name.utf8_lossy()) else fail Mistake.bad_name
  if listings.has(member) { fail Mistake.listed_twice }

  allowed = words[4..]
  tags_at = allowed.find_where(word => word is "vlans") else allowed.size
  listings[member] = Listing {
    folder: parse_folder(folder),
    ports: parse_allowance(
      "ports",
      allowed[..tags_at],
      word => items.parse_port(word) else fail Mistake.bad_port,
    ),
    tags: parse_allowance(
      "vlans",
      allowed[tags_at..],
      word => items.parse_tag(word) else fail Mistake.bad_tag,
    ),
  }
}

fn parse_folder(word: [u8]) -> Text {
  if word is "." { return "" }
  if word.split('/').any(part => part.is_empty() or part.starts_with(".")) {
    fail Mistake.bad_folder
  }

  system.decode_file_name(word)
}

// The words are the heading and its ranges, or none at all.
fn parse_allowance(
  heading: [u8],
  words: [[u8]],
  parse_number: fn([u8]) -> Int fails Mistake,
) -> Allowance {
  if words.is_empty() { return Allowance.new([]) }
  if words[0] != heading or words.size == 1 { fail Mistake.unknown_listing }

  Allowance.new(words[1..].map(word => {
    (from, to) = word.cut('-')
    span = Span { first: parse_number(from), last: parse_number(to else from) }
    if span.last < span.first { fail Mistake.backward_range }
    span
  }))
}
