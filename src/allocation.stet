// Decides who holds each port, tag and link.
import ./items { Item, Member, Port, Tag }

// What each member asks for.
pub type Wishes = Map<Member, Set<Item>>

// Who holds each item. A Map has one value for a key, so nothing can have two holders.
pub type Holders = Map<Item, Member>

// Who asks for each item.
pub type Askers = Map<Item, Set<Member>>

pub spec fn asks(wishes: Wishes, member: Member, item: Item) -> Bool {
  wishes.get(member) is some(wished) and wished.has(item)
}

spec fn asks_alone(wishes: Wishes, member: Member, item: Item) -> Bool {
  asks(wishes, member, item)
    and every other: Member { other == member or not asks(wishes, other, item) }
}

pub spec fn is_listed(askers: Askers, member: Member, item: Item) -> Bool {
  askers.get(item) is some(members) and members.has(member)
}

// Whoever holds a link holds its port and its tag too.
pub spec fn has_sound_links(holders: Holders) -> Bool {
  every item, member in holders {
    if item is :link(port, tag) {
      holders.get(:port(port)) == member and holders.get(:tag(tag)) == member
    }
  }
}

pub fn askers_of(wishes: Wishes) -> Askers {
  claim every member: Member, item: Item {
    is_listed(result, member, item) == asks(wishes, member, item)
  }

  var askers = Askers()
  for member, wished in wishes {
    invariant every other: Member, item: Item {
      is_listed(askers, other, item) == (asks(wishes, other, item) and not _rest.has(other))
    }

    add_asker(edit askers, member, wished)
  }

  askers
}

fn add_asker(edit askers: Askers, member: Member, wished: Set<Item>) {
  claim every other: Member, item: Item {
    is_listed(askers, other, item)
      == (is_listed(old askers, other, item) or (other == member and wished.has(item)))
  }

  for wish in wished {
    invariant every other: Member, item: Item {
      is_listed(askers, other, item)
        == (is_listed(old askers, other, item)
          or (other == member and wished.has(item) and not _rest.has(item)))
    }

    askers.get_or_insert(wish, Set()).add(member)
  }
}

// A holder keeps an item for as long as it asks for it. A free one goes to a member only if no
// other asks, so that the order in which files are read never decides.
fn winner(holders: Holders, askers: Askers, item: Item) -> Member? {
  members = try askers.get(item)
  if holders.get(item) is some(holder) and members.has(holder) { return holder }
  if members.size == 1 { members.key_at(0) } else { none }
}

// A link goes to the member that wins both its port and its tag, if it asks for that too.
fn link_winner(holders: Holders, askers: Askers, port: Port, tag: Tag) -> Member? {
  member = try winner(holders, askers, :port(port))
  has_both = winner(holders, askers, :tag(tag)) == member
  if has_both and (try askers.get(:link(port, tag))).has(member) { member } else { none }
}

fn next_holder(holders: Holders, askers: Askers, barred: Set<Member>, item: Item) -> Member? {
  member = match item {
    :port(_) | :tag(_) => try winner(holders, askers, item)
    :link(port, tag) => try link_winner(holders, askers, port, tag)
  }

  if barred.has(member) and holders.get(item) != member { none } else { member }
}

// Returns the next holders, given the present ones. The `barred` members gain nothing, though their
// wishes still keep a free item from anyone else.
pub fn allocate(holders: Holders, wishes: Wishes, barred: Set<Member> = Set()) -> Holders {
  proved require barred.is_empty() or has_sound_links(holders)
  claim has_sound_links(result)

  // Nobody gets what they didn't ask for.
  claim every item, member in result { asks(wishes, member, item) }

  // Nobody loses a port or a tag that they still ask for.
  claim every item, member in holders {
    if item is not :link(_, _) and asks(wishes, member, item) { result.get(item) == member }
  }

  // A port or a tag only goes to a new holder if nobody else asks for it.
  claim every item, member in result {
    if item is not :link(_, _) and holders.get(item) != member { asks_alone(wishes, member, item) }
  }

  // A barred member only has what it had.
  claim every item, member in result { not barred.has(member) or holders.get(item) == member }

  // Nothing is refused without a reason.
  claim every member: Member, item: Item {
    if item is not :link(_, _) and asks_alone(wishes, member, item) and not barred.has(member) {
      result.get(item) == member
    }
  }

  claim every member: Member, port: Port, tag: Tag {
    has_both = result.get(:port(port)) == member and result.get(:tag(tag)) == member
    may_have = not barred.has(member) or holders.get(:link(port, tag)) == member
    if has_both and may_have and asks(wishes, member, :link(port, tag)) {
      result.get(:link(port, tag)) == member
    }
  }

  askers = askers_of(wishes)
  var next = Holders()
  for item, _ in askers {
    invariant every other: Item {
      next.get(other)
        == if _rest.has(other) { none } else { next_holder(holders, askers, barred, other) }
    }

    if next_holder(holders, askers, barred, item) is some(member) { next[item] = member }
  }

  next
}
