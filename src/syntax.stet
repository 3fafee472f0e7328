// What a member's file and the roster have in common: lines of words, with comments after a `#`.
//
// The last line has to be `end`. Without it, the first half of a file would pass for a whole file
// that says less.

pub table Mistake | message: Str {
  unknown_line    | "expected \"port NUMBER\", \"port NUMBER vlan TAG...\" or \"end\""
  bad_port        | "a port is a whole number from 1 up"
  bad_tag         | "a VLAN tag is a whole number from 1 to 4094"
  after_end       | "only comments may follow \"end\""
  // These are only made in the roster.
  unknown_listing | `expected "member NAME in FOLDER [ports RANGE...] [vlans RANGE...]" or "end"`
  bad_name        | "a member's name has only a-z, 0-9, - and _"
  listed_twice    | "this member is already listed"
  bad_folder      | "a folder is \".\", or a path below it with no empty or hidden part"
  backward_range  | "a range can't run backwards"
}

// This quotes nothing from the file, since a report is open to more people than the file may be.
pub type ParseError = bad_line(number: Int, Mistake) | unfinished

pub ParseError is Shown {
  fn text(self) -> Text {
    match self {
      :bad_line(number, mistake) => "line {number}: {mistake.message}"
      :unfinished => "it doesn't finish with the line \"end\""
    }
  }
}

const byte_order_mark = "\u{feff}"

// Passes on the words of each line before `end` that has any.
pub fn each_line(contents: [u8], add: fn([[u8]]) fails Mistake) {
  var has_ended = false, number = 0
  for line in (contents.strip_prefix(byte_order_mark) else contents).split('\n') {
    number += 1
    words = line.cut('#').0.words().list()
    if words.is_empty() { continue }
    if has_ended { fail ParseError.bad_line(number, :after_end) }

    has_ended = words is ["end"]
    if not has_ended {
      add(words) catch mistake { fail ParseError.bad_line(number, mistake) }
    }
  }

  if not has_ended { fail ParseError.unfinished }
}
