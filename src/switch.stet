// The switch, and how it's brought into line with the ledger.
import system
import ./allocation { Holders, has_sound_links }
import ./items { Item, Member }

pub data Setting { item: Item, member: Member }

pub Setting is Shown {
  fn text(self) -> Text { "{@item} {@member}" }
}

pub port Switch {
  settings() readonly within 30s -> ok(List<Setting>) | failed(Text)
  remove(settings: [Setting]) keeps within 30s -> done | failed(Text)
  add(settings: [Setting]) keeps within 30s -> done | failed(Text)
}

pub type SwitchError = failed(Text) | no_answer | two_holders(Item)

pub SwitchError is Shown {
  fn text(self) -> Text {
    match self {
      :failed(reason) => reason
      :no_answer => "the switch didn't answer"
      :two_holders(item) => "the switch gives {item} to two members"
    }
  }
}

fn read_settings() -> List<Setting> {
  match Switch.settings() {
    :ok(settings) => settings
    :failed(reason) => fail SwitchError.failed(reason)
    :timed_out | :canceled | :malformed | :cut_short(_) => fail SwitchError.no_answer
  }
}

// Returns who holds what. The switch is the only record of that from one run to the next.
pub fn read_holders() -> Holders {
  // Nothing that the switch has is forgotten, or put down to another member.
  claim if succeeds {
    last Switch.settings returned :ok(present)
      and every setting in present { result.get(setting.item) == setting.member }
  }

  claim if succeeds { has_sound_links(result) }

  var holders = Holders()
  for setting in read_settings() {
    // A link that was set by hand may lack the settings for its port and its tag.
    if setting.item is :link(port, tag) {
      hold(edit holders, :port(port), setting.member)
      hold(edit holders, :tag(tag), setting.member)
    }

    hold(edit holders, setting.item, setting.member)
  }

  holders
}

fn hold(edit holders: Holders, item: Item, member: Member) {
  if holders.put(item, member) is some(other) and other != member {
    fail SwitchError.two_holders(item)
  }
}

// Returns the settings that the switch has and shouldn't, with links before their ports and tags.
fn surplus(present: [Setting], holders: Holders) -> List<Setting> {
  claim every setting in result { holders.get(setting.item) != setting.member }
  claim every setting in present {
    holders.get(setting.item) == setting.member or result.has(setting)
  }

  var settings = present.filter(setting => holders.get(setting.item) != setting.member)
  settings.sort_by(setting => setting.item.sort_key())
  settings.reverse()
  settings
}

// Returns the settings that the switch lacks, with links after their ports and tags.
fn lacking(present: [Setting], holders: Holders) -> List<Setting> {
  claim every setting in result { holders.get(setting.item) == setting.member }
  claim every item, member in holders {
    present.has(Setting { item, member }) or result.has(Setting { item, member })
  }

  known = Set.of(present)
  var settings = List<Setting>()
  for item, member in holders {
    setting = Setting { item, member }
    if not known.has(setting) { settings.push(setting) }
  }

  settings.sort_by(setting => setting.item.sort_key())
  settings
}

// Makes the switch match `holders`. It starts from what the switch really has, so it also finishes
// a push that failed, and undoes a change by hand.
pub fn push(holders: Holders) {
  // Removals come first, and nothing is added unless they succeeded.
  claim before Switch.remove(_) { Switch.add never called }
  claim before Switch.add(_) {
    Switch.remove never called or last Switch.remove returned :done
  }

  // Nothing is removed that a member holds, and nothing is added that it doesn't.
  claim before Switch.remove(removed) {
    every setting in removed { holders.get(setting.item) != setting.member }
  }

  claim before Switch.add(added) {
    every setting in added { holders.get(setting.item) == setting.member }
  }

  // By the time of an addition, no setting is left that it could clash with.
  claim before Switch.add(_) {
    last Switch.settings returned :ok(present) and every setting in present {
      holders.get(setting.item) == setting.member
        or any Switch.remove(removed) returned :done { removed.has(setting) }
    }
  }

  // If it succeeds, the switch has confirmed all that it takes to match `holders`.
  claim if succeeds {
    last Switch.settings returned :ok(present) and every setting in present {
      holders.get(setting.item) == setting.member
        or any Switch.remove(removed) returned :done { removed.has(setting) }
    }
  }

  claim if succeeds {
    last Switch.settings returned :ok(present) and every item, member in holders {
      present.has(Setting { item, member })
        or any Switch.add(added) returned :done { added.has(Setting { item, member }) }
    }
  }

  present = read_settings()
  removals = surplus(present, holders)
  if not removals.is_empty() { remove(removals) }

  additions = lacking(present, holders)
  if not additions.is_empty() { add(additions) }
}

fn remove(settings: [Setting]) {
  match Switch.remove(settings) {
    :done => for setting in settings { log_change("remove", setting) }
    :failed(reason) => fail SwitchError.failed(reason)
    :timed_out | :canceled | :malformed | :cut_short(_) => fail SwitchError.no_answer
  }
}

fn add(settings: [Setting]) {
  match Switch.add(settings) {
    :done => for setting in settings { log_change("add", setting) }
    :failed(reason) => fail SwitchError.failed(reason)
    :timed_out | :canceled | :malformed | :cut_short(_) => fail SwitchError.no_answer
  }
}

fn log_change(verb: Str, setting: Setting) { Log.line(system.unquoted_line("{verb} {setting}")) }
