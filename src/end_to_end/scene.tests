// The two members that most of these tests are about. The settle period is the usual 5 s, unless
// a command gives another.
import server/scenarios { HostProcess, start_command, wait }
import /src/main { with_files }
import ./machine { remove, report_of, save, settings }

pub const acme_path = "in/f1/acme.intent"
pub const bolt_path = "in/f2/bolt.intent"
pub const acme_file = "port 1 vlan 100\nend\n"
pub const bolt_file = "port 5 vlan 200\nend\n"
pub const rival_file = "port 5 vlan 100\nend\n"  // This is Bolt's file when it wants Acme's tag.

pub const roster_head =
  "# Nobody may have port 48 or VLAN 1.\nmember acme in f1 ports 1-4 vlans 100-109\n"

pub const whole_roster = "{roster_head}member bolt in f2 ports 5-8 vlans 100 200-209\nend\n"

// The rescan is so rare that only the watches can bring a change about.
pub const roster_command = "in out --roster etc/roster --rescan 1h"

pub const acme_has_own = "port 1 acme\nvlan 100 acme\nport 1 vlan 100 acme\n"
pub const both_have_own = "{acme_has_own}port 5 bolt\nvlan 200 bolt\nport 5 vlan 200 bolt\n"
pub const acme_has_tag = "{acme_has_own}port 5 bolt\n"
pub const bolt_has_tag = "port 5 bolt\nvlan 100 bolt\nport 5 vlan 100 bolt\n"
pub const acme_holds = "holds port 1\nholds vlan 100\nholds port 1 vlan 100\n"
pub const bolt_holds = "holds port 5\nholds vlan 200\nholds port 5 vlan 200\n"
pub const conflict = "conflict: vlan 100 is wanted by acme and bolt; acme keeps it\n"

// The folders that the members' files are in.
pub data Layout { acme: Text = "f1", bolt: Text = "f2" }

pub fn Layout.acme_path(self) -> Text { "in/{@acme}/acme.intent" }
fn Layout.bolt_path(self) -> Text { "in/{@bolt}/bolt.intent" }

pub fn Layout.roster(self) -> Text {
  whole_roster.replace("acme in f1", "acme in {@acme}").replace("bolt in f2", "bolt in {@bolt}")
}

// Acme and Bolt each ask for a tag of their own, and the program has never run. The roster lists
// both, for a command that names it.
pub fn with_two_members(layout: Layout = Layout {}, scene: fn()) {
  (acme, bolt, roster) = (layout.acme_path(), layout.bolt_path(), layout.roster())
  files = [(acme[..], acme_file.bytes), (bolt[..], bolt_file.bytes), ("etc/roster", roster.bytes)]
  with_files(files, scene)
}

// The program is running. Acme holds tag 100, and Bolt would get it the moment that it was free.
pub fn with_contest(command: Str = "in out", layout: Layout = Layout {}, scene: fn(HostProcess)) {
  with_two_members(layout, () => {
    remove(layout.bolt_path())
    program = start_command(command)
    wait(6s)
    save(layout.bolt_path(), rival_file)
    wait(6s)
    expect settings() == acme_has_tag and report_of("bolt") == "{conflict}holds port 5\n"
    scene(program)
  })
}

// Checks that Acme has the tag, and didn't lose it even for a moment.
pub fn expect_acme_kept_tag(program: HostProcess) {
  wait(2m)
  expect settings() == acme_has_tag
  expect not program.stderr().lines().any(line => line.starts_with("remove "))
}
