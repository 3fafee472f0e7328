// Remembers what each member last asked for, and what it holds.
import ./allocation { Holders, Wishes, asks, has_sound_links }
import ./items { Item, Member }
import ./tree { Problem, Reading, Version }

pub type Ledger {
  pub readonly holders: Holders,
  pub readonly wishes: Wishes,
  // The members whose files can't be used. Their last good wishes stand meanwhile.
  pub readonly problems: Map<Member, Problem> = Map(),
}
  claim has_sound_links(@holders)
  claim every item, member in @holders { asks(@wishes, member, item) }

// Until its file has settled, each member is taken to ask for just what it holds.
pub fn Ledger.new(holders: Holders) -> Ledger {
  proved require has_sound_links(holders)
  claim every item, member in holders { result.holders.get(item) == member }

  var wishes = Wishes()
  for item, member in holders {
    invariant every done, holder in holders { _rest.has(done) or asks(wishes, holder, done) }

    wishes.get_or_insert(member, Set()).add(item)
  }

  Ledger { holders: allocation.allocate(holders, wishes), wishes }
}

// Returns each member that has asked for something, or has a problem.
pub fn Ledger.members(self) -> Set<Member> { Set.of(@wishes.keys() + @problems.keys()) }

pub spec fn gives_up(reading: Reading?, item: Item) -> Bool {
  match reading {
    some(:absent) => true
    some(:complete(wished)) => not wished.has(item)
    some(:unconfirmed(_)) | some(:unusable(_)) | none => false
  }
}

// Takes in the readings that have settled. The other members' wishes stay as they were.
pub fn Ledger.apply(edit self, settled: Map<Member, Reading>) {
  // A member loses a port or a tag if its file has gone or leaves it out, and in no other way.
  claim every item, member in old @holders {
    if item is not :link(_, _) {
      (@holders.get(item) != member) == gives_up(settled.get(member), item)
    }
  }

  // A member whose file is unsettled, unconfirmed or unusable keeps everything, down to which port
  // carries what.
  claim every item, member in old @holders {
    if settled.get(member) is none | some(:unconfirmed(_)) | some(:unusable(_)) {
      @holders.get(item) == member
    }
  }

  // A member asks for just what its complete file does, so no conflict is missed.
  claim every member, reading in settled {
    if reading is :complete(wished) { identical(@wishes.get(member), wished) }
  }

  for member, reading in settled {
    if problem_with(reading, @wishes.get(member)) is some(problem) {
      @problems[member] = problem
    } else {
      @problems.swap_remove(member)
    }
  }

  @wishes = updated(@wishes, settled)
  @holders = allocation.allocate(@holders, @wishes)
}

// A file that may be half overwritten can ask for more than before, but never for less.
fn only_adds(version: Version, wished: Set<Item>?) -> Bool {
  if wished is some(before) { version.wished.has_all(before) } else { true }
}

fn problem_with(reading: Reading, wished: Set<Item>?) -> Problem? {
  match reading {
    :unusable(problem) => problem
    :unconfirmed(version) if not only_adds(version, wished) => :maybe_open(version.path)
    :unconfirmed(_) | :complete(_) | :absent => none
  }
}

spec fn next_wish(wished: Set<Item>?, reading: Reading?) -> Set<Item>? {
  match reading {
    some(:absent) => none
    some(:complete(latest)) => latest
    some(:unconfirmed(version)) => if only_adds(version, wished) { version.wished } else { wished }
    some(:unusable(_)) | none => wished
  }
}

fn updated(wishes: Wishes, settled: Map<Member, Reading>) -> Wishes {
  claim every member: Member {
    identical(result.get(member), next_wish(wishes.get(member), settled.get(member)))
  }

  var next = copy wishes
  for member, reading in settled {
    match reading {
      :complete(wished) => next[member] = wished
      :unconfirmed(version) => if only_adds(version, wishes.get(member)) {
        next[member] = version.wished
      }
      :absent => next.swap_remove(member)
      :unusable(_) => {}
    }
  }

  next
}
