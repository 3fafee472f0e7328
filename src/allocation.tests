import ./intent

fn wishes_of(files: [(Member, Str)]) -> Wishes {
  Map.of(files, ((member, lines)) => (member, intent.parse("{lines}\nend")))
}

fn held_by(holders: Holders, member: Str) -> Set<Item> {
  Set.of(holders.filter((_, holder) => holder == member).keys())
}

fn first_holders() -> Holders {
  allocate(Map(), wishes_of([("acme", "port 1 vlan 10"), ("bolt", "port 2 vlan 20")]))
}

test "members get what nobody else asks for" {
  expect held_by(first_holders(), "acme") == Set.of<Item>([:port(1), :tag(10), :link(1, 10)])
  expect held_by(first_holders(), "bolt") == Set.of<Item>([:port(2), :tag(20), :link(2, 20)])
}

test "a holder keeps its port and tag, and the other member gets the rest of its file" {
  wishes = wishes_of([("bolt", "port 1 vlan 20\nport 3 vlan 10 20"), ("acme", "port 1 vlan 10")])
  holders = allocate(first_holders(), wishes)
  expect held_by(holders, "acme") == Set.of<Item>([:port(1), :tag(10), :link(1, 10)])
  expect held_by(holders, "bolt") == Set.of<Item>([:port(3), :tag(20), :link(3, 20)])
}

test "a free tag that two members ask for goes to neither" {
  holders = allocate(Map(), wishes_of([("acme", "port 1 vlan 10"), ("bolt", "port 2 vlan 10")]))
  expect holders.keys() == [:port(1), :port(2)]
}

test "two members can swap their tags" {
  wishes = wishes_of([("acme", "port 1 vlan 20"), ("bolt", "port 2 vlan 10")])
  expect allocate(first_holders(), wishes) == allocate(Map(), wishes)
}

test "a barred member keeps what it has and gains nothing, but can still make a tie" {
  wishes = wishes_of([("acme", "port 1 vlan 10 11 12"), ("bolt", "port 2 vlan 12 20")])
  expect allocate(first_holders(), wishes, barred: Set.of<Member>(["acme"])) == first_holders()
}
