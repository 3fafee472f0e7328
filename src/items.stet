// What a member can hold on the switch.

// A member's name is one lower-case word, so that two members can't differ only in case.
pub type Member = Text where is_member_name(it)

// Whom a change may concern.
pub type Members = everyone | only(List<Member>)

pub spec fn Members.has(self, member: Member) -> Bool {
  if self is :only(members) { members.has(member) }
}

pub type Port = Int where it >= 1
pub type Tag = Int where 1 <= it <= 4094  // IEEE 802.1Q reserves 0 and 4095.

// A link says that a port carries a tag.
pub type Item = port(Port) | tag(Tag) | link(Port, Tag)

pub Item is Shown {
  fn text(self) -> Text {
    match self {
      :port(port) => "port {port}"
      :tag(tag) => "vlan {tag}"
      :link(port, tag) => "port {port} vlan {tag}"
    }
  }
}

// A link sorts after the port and the tag that it needs.
pub fn Item.sort_key(self) -> (Int, Int, Int) {
  match self {
    :port(port) => (0, port, 0)
    :tag(tag) => (1, tag, 0)
    :link(port, tag) => (2, port, tag)
  }
}

fn is_member_name(name: Str) -> Bool {
  not name.is_empty() and name.bytes.all(byte => byte is 'a'..='z' | '0'..='9' | '-' | '_')
}

pub fn parse_port(word: [u8]) -> Port? { Port.of(try word.parse_digits(10)) }
pub fn parse_tag(word: [u8]) -> Tag? { Tag.of(try word.parse_digits(10)) }

test "a member's name is one lower-case word" {
  expect Member.of("acme-2_b") is not none
  expect Member.of(each("", "Acme", "a b", "a.b", "a/b", "café")) is none
}
