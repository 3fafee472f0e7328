import system { FakeLog }

type FakeSwitch { present: List<Setting> = [] }

FakeSwitch is Switch {
  fn settings(self) -> Switch.settings { :ok(@present) }

  fn remove(edit self, settings: [Setting]) -> Switch.remove {
    @present.retain(setting => not settings.has(setting))
    :done
  }

  fn add(edit self, settings: [Setting]) -> Switch.add {
    @present.extend(settings)
    :done
  }
}

// The member holds port 1, which carries tag 10.
fn held_by(member: Member) -> Holders {
  Map.of_pairs([(:link(1, 10), member), (:tag(10), member), (:port(1), member)])
}

fn settings_of(holders: Holders) -> List<Setting> {
  holders.map((item, member) => Setting { item, member })
}

with Switch = FakeSwitch { present: settings_of(held_by("acme")) }, Log = FakeLog.new()

test "a port and a tag are removed from one member before they're added to the next" {
  push(held_by("bolt"))
  expect Switch.add called
  expect before Switch.remove(_) { Switch.add never called }
  expect before Switch.add(added) {
    any Switch.remove(removed) returned :done {
      added.all(setting => removed.has(Setting { ..setting, member: "acme" }))
    }
  }

  expect Log.lines == [
    "remove port 1 vlan 10 acme",
    "remove vlan 10 acme",
    "remove port 1 acme",
    "add port 1 bolt",
    "add vlan 10 bolt",
    "add port 1 vlan 10 bolt",
  ]
}

test "nothing is added after a removal that may have failed, and the next push finishes" {
  Switch.remove.answer_next(each(:failed("down"), :timed_out, :malformed))
  expect push(held_by("bolt")) fails _
  expect Switch.add never called

  push(held_by("bolt"))
  expect read_holders() == held_by("bolt")
}

test "a switch that's already right is left alone" {
  push(held_by("acme"))
  expect Switch.remove never called and Switch.add never called
}

test "a second holder is refused when it's read, and removed by a push" {
  Switch.present.push(Setting { item: :tag(10), member: "bolt" })
  expect read_holders() fails :two_holders(:tag(10))
  push(held_by("acme"))
  expect read_holders() == held_by("acme")
}

test "a link can't give another member's port or tag a second holder" {
  (link, taken) = each((Item.link(2, 10), Item.tag(10)), (:link(1, 11), :port(1)))
  Switch.present.push(Setting { item: link, member: "bolt" })
  expect read_holders() fails :two_holders(item) and item == taken
}

table Name | member: Member {
  acme     | "acme"
  bolt     | "bolt"
}

type Small = Int where 1 <= it <= 3

fn tags_of(tags: [(Small, Name)]) -> Holders {
  Map.of(tags, ((tag, name)) => (Item.tag(tag), name.member))
}

test "any push removes first, and leaves what was asked for" (
  had: List<(Small, Name)>,
  wanted: List<(Small, Name)>,
) {
  Switch.present = settings_of(tags_of(had))
  push(tags_of(wanted))
  expect before Switch.remove(_) { Switch.add never called }
  expect read_holders() == tags_of(wanted) and Switch.present.size == tags_of(wanted).size
}
