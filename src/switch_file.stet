// A switch that's simulated by a file. Each line is a setting and the member that holds it.
//
//     port 1 acme
//     vlan 100 acme
//     port 1 vlan 100 acme
import io
import ./items { Item, Member }
import ./switch { Setting, Switch }

pub data SwitchFile { path: Path }

type Damaged { path: Text, line_number: Int }

Damaged is Shown {
  fn text(self) -> Text { "{@path}: line {@line_number} isn't a setting" }
}

pub SwitchFile is Switch {
  fn settings(self) -> Switch.settings {
    :ok(@load()) catch e { :failed("{e}") }
  }

  fn remove(self, settings: [Setting]) -> Switch.remove {
    removed = Set.of(settings)
    @save(@load().filter(setting => not removed.has(setting))) catch e { return :failed("{e}") }
    :done
  }

  fn add(self, settings: [Setting]) -> Switch.add {
    @save(@load() + settings) catch e { return :failed("{e}") }
    :done
  }
}

// A switch with no file has no settings yet.
fn SwitchFile.load(self) -> List<Setting> {
  text = io.read_text(@path) catch io.Error { reason: :missing, .. } { "" }
  var settings = List<Setting>()
  for index, line in text.lines() {
    if line.is_blank() { continue }
    settings.push(parse_setting(line)
      else fail Damaged { path: @path.display(), line_number: index + 1 })
  }

  settings
}

fn SwitchFile.save(self, take settings: List<Setting>) {
  settings.sort_by(setting => (setting.member[..], setting.item.sort_key()))
  io.save(@path, settings.map(setting => "{setting}\n").join(""))
}

fn parse_setting(line: Str) -> Setting? {
  words = line.words().list()
  item: Item = match words {
    ["port", port, _] => :port(try items.parse_port(port))
    ["vlan", tag, _] => :tag(try items.parse_tag(tag))
    ["port", port, "vlan", tag, _] => :link(try items.parse_port(port), try items.parse_tag(tag))
    else => return none
  }

  Setting { item, member: try Member.of(try words.last()) }
}
