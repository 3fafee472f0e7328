import ./items { Port, Tag }

test "a file asks for its ports, its tags and the links between them" {
  expect parse("port 1 vlan 100 4094\nport 2\nport 1 vlan 100\nend\n")
    == Set.of<Item>([:port(1), :port(2), :tag(100), :tag(4094), :link(1, 100), :link(1, 4094)])
  expect parse("end").is_empty()
}

test "comments, blank lines and other systems' editors make no difference" {
  expect parse("\u{feff}# Acme\r\n\r\n\tport  1 vlan 7 # desk\r\nend\r\n# bye")
    == parse("port 1 vlan 7\nend")
  expect parse(concat(["# caf", [0xe9], "\nend"])).is_empty()
}

test "a mistake is reported with its line" {
  expect parse(
    "\n{each("prot 1", "port", "port 1 vlan", "port 1 2", "end now")}\nend"
  ) fails :bad_line(2, :unknown_line)
  expect parse("end\n\nport 1") fails :bad_line(3, :after_end)
}

test "a number out of range is a mistake" {
  number = each("0", "-1", "+1", "x", "1.5", "9223372036854775808", "99999999999999999999999")
  expect parse("port {number}\nend") fails :bad_line(1, :bad_port)
  expect parse("port 1 vlan {number}\nend") fails :bad_line(1, :bad_tag)
  expect parse("port 1 vlan 4095\nend") fails :bad_line(1, :bad_tag)
}

test "a file without its last line is unfinished" {
  expect parse(each("", "port 1 vlan 10", "port 1 vlan 100\n# end\n")) fails :unfinished
}

test "no first part of a file passes for a file that asks for less" (links: List<(Port, Tag)>) {
  var text = "# The end room\n", expected = Set<Item>()
  for (port, tag) in links {
    text.add("port {port} vlan {tag}\n")
    expected.extend([:port(port), :tag(tag), :link(port, tag)])
  }

  text.add("end")
  expect parse(text) == expected
  for size in 0..text.size { expect parse(text.bytes[..size]) fails _ }
}

test "a file of any bytes is read or refused" (contents: List<u8>) {
  _ = parse(contents) catch _ { return }
}
