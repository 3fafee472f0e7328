import system { FakeDisk, FakeLog }

with Fs, Disk, FileInfo, FileControl = FakeDisk.new(), Log = FakeLog.new()

test "a push leaves the file with the settings, by member" {
  Fs.files["switch"] = copy "vlan 7 gone\n\nport 2 bolt\n".bytes
  with Switch = SwitchFile { path: "switch" } {
    switch.push(Map.of_pairs([
      (:port(2), "bolt"),
      (:link(10, 7), "acme"),
      (:tag(7), "acme"),
      (:port(10), "acme"),
    ]))
  }

  expect io.read_text("switch") == "port 10 acme\nvlan 7 acme\nport 10 vlan 7 acme\nport 2 bolt\n"
}

test "a missing file is a switch with no settings" {
  expect SwitchFile { path: "switch" }.settings() == :ok([])
}

test "a damaged file isn't taken for one with fewer settings" {
  line = each("vlan 0 acme", "vlan 7", "port 1 vlan 7", "port 1 Acme", "trunk 1 acme")
  Fs.files["switch"] = copy "port 2 bolt\n{line}\n".bytes
  expect SwitchFile { path: "switch" }.settings() == :failed("switch: line 2 isn't a setting")
}

test "every setting reads back" (item: Item, odd_name: Bool) {
  setting = Setting { item, member: if odd_name { each("vlan", "port", "7") } else { "acme" } }
  expect parse_setting("{setting}") == setting
}
