// The format of a member's intent file.
//
//     # The front desk and the office
//     port 1 vlan 100 101
//     port 2
//     end
import ./items { Item }
import ./syntax { Mistake }

// Returns all that the file asks for.
pub fn parse(contents: [u8]) -> Set<Item> {
  var wishes = Set<Item>()
  syntax.each_line(contents, words => add_port(edit wishes, words))
  wishes
}

fn add_port(edit wishes: Set<Item>, words: [[u8]]) {
  if words is not ["port", _] | ["port", _, "vlan", _, ..] { fail Mistake.unknown_line }
  port = items.parse_port(words[1]) else fail Mistake.bad_port
  wishes.add(:port(port))

  for at in 3..words.size {
    tag = items.parse_tag(words[at]) else fail Mistake.bad_tag
    wishes.add(:tag(tag))
    wishes.add(:link(port, tag))
  }
}
