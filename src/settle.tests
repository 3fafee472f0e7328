fn at(time: Duration) -> MonotonicTime { MonotonicTime.distant_past() + time }

// Acme's file was seen to be absent at 0 s, and Bolt's to be complete at 1 s.
fn two_members() -> Settler {
  var settler = Settler.new(5s)
  settler.observe(Map.of_pairs([("acme", :absent)]), at(0s))
  settler.observe(Map.of_pairs([("acme", :absent), ("bolt", :complete(Set()))]), at(1s))
  settler
}

test "each member settles after a full period of its own" {
  settler = two_members()
  expect settler.settled(at(5s - 1us)).is_empty()
  expect settler.settled(at(5s)).keys() == ["acme"]
  expect settler.settled(at(6s)).keys() == ["acme", "bolt"]
}

test "a scan is due when the next period ends" {
  settler = two_members()
  expect settler.next_due(at(1s)) == at(5s)
  expect settler.next_due(at(5s)) == at(6s)
  expect settler.next_due(at(6s)) is none
}

test "a different reading starts the period again" {
  var settler = two_members()
  settler.observe(Map.of_pairs([("bolt", :absent)]), at(4s))
  expect settler.settled(at(8s)).is_empty()
  expect settler.settled(at(9s)) == Map.of_pairs<Member, Reading>([("bolt", :absent)])
}

test "a period can be started again between scans" {
  var settler = two_members()
  settler.restart("bolt", at(2s))
  expect settler.settled(at(6s)).keys() == ["acme"]
  settler.restart_absent(:everyone, at(3s))
  expect settler.settled(at(7s)).keys() == ["bolt"]
}

test "a loss only starts the periods again of those who give something up" {
  var settler = two_members()
  settler.note_lost_events(at(4s))
  settler.wait_out_loss(Map())
  expect settler.settled(at(8s)).keys() == ["bolt"]
  settler.wait_out_loss(Map.of_pairs([("bolt", Set.of<Item>([:port(2)]))]))
  expect settler.settled(at(8s)).is_empty()
  expect settler.settled(at(9s)).keys() == ["acme", "bolt"]
}

test "starting a period again with an earlier time doesn't shorten it" {
  var settler = two_members()
  settler.restart("bolt", at(0s))
  settler.note_lost_events(at(0s))
  settler.wait_out_loss(Map.of_pairs([("bolt", Set.of<Item>([:port(2)]))]))
  expect settler.settled(at(5s)).keys() == ["acme"]
}
