// The format of a member's intent file.
//
//     # The front desk and the office
//     port 1 vlan 100 101
//     port 2
//     end
//
// The last line has to be `end`. Without it, the first half of a file would pass for a whole file
// that asks for less.
import ./items { Item }

pub table Mistake | message: Str {
  unknown_line    | "expected \"port NUMBER\", \"port NUMBER vlan TAG...\" or \"end\""
  bad_port        | "a port is a whole number from 1 up"
  bad_tag         | "a VLAN tag is a whole number from 1 to 4094"
  after_end       | "only comments may follow \"end\""
}

// This quotes nothing from the file, since a report is open to more people than the file may be.
pub type ParseError = bad_line(number: Int, Mistake) | unfinished

pub ParseError is Shown {
  fn text(self) -> Text {
    match self {
      :bad_line(number, mistake) => "line {number}: {mistake.message}"
      :unfinished => "it doesn't finish with the line \"end\""
    }
  }
}

const byte_order_mark = "\u{feff}"

// Returns all that the file asks for.
pub fn parse(contents: [u8]) -> Set<Item> {
  var wishes = Set<Item>(), has_ended = false, number = 0
  for line in (contents.strip_prefix(byte_order_mark) else contents).split('\n') {
    number += 1
    words = line.cut('#').0.words().list()
    if words.is_empty() { continue }
    if has_ended { fail ParseError.bad_line(number, :after_end) }

    has_ended = words is ["end"]
    if not has_ended {
      add_port(edit wishes, words) catch mistake { fail ParseError.bad_line(number, mistake) }
    }
  }

  if not has_ended { fail ParseError.unfinished }
  wishes
}

fn add_port(edit wishes: Set<Item>, words: [[u8]]) {
  if words is not ["port", _] | ["port", _, "vlan", _, ..] { fail Mistake.unknown_line }
  port = items.parse_port(words[1]) else fail Mistake.bad_port
  wishes.add(:port(port))

  for at in 3..words.size {
    tag = items.parse_tag(words[at]) else fail Mistake.bad_tag
    wishes.add(:tag(tag))
    wishes.add(:link(port, tag))
  }
}
