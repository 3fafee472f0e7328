// Remembers what each member last asked for, and what it holds.
import ./allocation { Askers, Holders, Wishes, asks, has_sound_links }
import ./file_reading { Version }
import ./items { Item, Member }
import ./problem { Problem }
import ./roster { Roster }
import ./tree { Reading }

pub type Ledger {
  pub readonly holders: Holders,
  pub readonly wishes: Wishes,
  // The members whose files can't be used. Their last good wishes stand meanwhile.
  pub readonly problems: Map<Member, Problem> = Map(),
  pub readonly roster: Roster? = none,
  // The members that have a new place, where nothing has settled yet. Their old files' wishes win
  // nothing, but stand until then, so that a move alone doesn't concede a tie.
  pub readonly moved: Set<Member> = Set(),
}
  claim has_sound_links(@holders)
  claim every item, member in @holders { asks(@wishes, member, item) }

// Until its file has settled, each member is taken to ask for just what it holds.
pub fn Ledger.new(holders: Holders) -> Ledger {
  proved require has_sound_links(holders)
  claim every item, member in holders { result.holders.get(item) == member }

  var wishes = Wishes()
  for item, member in holders {
    invariant every done, holder in holders { _rest.has(done) or asks(wishes, holder, done) }

    wishes.get_or_insert(member, Set()).add(item)
  }

  Ledger { holders: allocation.allocate(holders, wishes), wishes }
}

// Returns each member that has asked for something, or has a problem.
pub fn Ledger.members(self) -> Set<Member> { Set.of(@wishes.keys() + @problems.keys()) }

// Call this if there's no more time to wait for these members' files.
pub fn Ledger.note_unsettled(edit self, members: Set<Member>) {
  claim identical(@holders, old @holders) and identical(@wishes, old @wishes)

  for member in members { @problems[member] = :unsettled }
}

// Without a roster, anyone may have anything.
pub fn is_allowed(roster: Roster?, member: Member, item: Item) -> Bool {
  if roster is some(listed) { listed.allows(member, item) } else { true }
}

// A request isn't refused for as long as its member still holds the item.
pub spec fn Ledger.counts(self, member: Member, item: Item) -> Bool {
  asks(@wishes, member, item)
    and (is_allowed(@roster, member, item) or @holders.get(item) == member)
}

spec fn Ledger.counts_alone(self, member: Member, item: Item) -> Bool {
  @counts(member, item) and every other: Member { other == member or not @counts(other, item) }
}

pub fn Ledger.has_overdue(self) -> Bool {
  @holders.any((item, member) => not is_allowed(@roster, member, item))
}

// Returns who asks for each item, and isn't refused.
pub fn Ledger.askers(self) -> Askers {
  claim every member: Member, item: Item {
    allocation.is_listed(result, member, item) == @counts(member, item)
  }

  if @roster is none { return allocation.askers_of(@wishes) }
  allocation.askers_of(without_refused(@wishes, @holders, @roster))
}

fn without_refused(wishes: Wishes, holders: Holders, roster: Roster?) -> Wishes {
  claim every member: Member, item: Item {
    asks(result, member, item)
      == (asks(wishes, member, item)
        and (is_allowed(roster, member, item) or holders.get(item) == member))
  }

  var requests = Wishes()
  for member, wished in wishes {
    invariant every other: Member, item: Item {
      asks(requests, other, item)
        == (asks(wishes, other, item)
          and not _rest.has(other)
          and (is_allowed(roster, other, item) or holders.get(item) == other))
    }

    requests[member] =
      wished.filter(item => is_allowed(roster, member, item) or holders.get(item) == member)
  }

  requests
}

pub spec fn gives_up(reading: Reading?, item: Item) -> Bool {
  match reading {
    some(:absent) => true
    some(:complete(wished)) => not wished.has(item)
    some(:unconfirmed(_)) | some(:unusable(_)) | none => false
  }
}

spec fn asks_for(reading: Reading?, item: Item) -> Bool {
  match reading {
    some(:complete(wished)) => wished.has(item)
    some(:unconfirmed(version)) => version.contents.has(item)
    some(:absent) | some(:unusable(_)) | none => false
  }
}

// The member's wishes date from before it was listed where this roster has it.
spec fn Ledger.is_moved(self, roster: Roster?, member: Member) -> Bool {
  (some(earlier), some(later)) = (@roster, roster) else return false
  @moved.has(member)
    or (later.listings.get(member) is some(listing)
      and earlier.listings.get(member)?.folder != listing.folder)
}

// The wish is among those that the member's next reading is compared with.
spec fn Ledger.stands(self, roster: Roster?, member: Member, item: Item) -> Bool {
  asks(@wishes, member, item) and (not @is_moved(roster, member) or @holders.get(item) == member)
}

// The member's file is whole. If it may be half overwritten, it asks for no less than before.
pub spec fn Ledger.can_use(self, roster: Roster?, member: Member, reading: Reading?) -> Bool {
  match reading {
    some(:complete(_)) => true
    some(:unconfirmed(version)) => every item: Item {
      version.contents.has(item) or not @stands(roster, member, item)
    }
    some(:absent) | some(:unusable(_)) | none => false
  }
}

// Takes in the readings that have settled, and the roster in effect. The other members' wishes stay
// as they were.
pub fn Ledger.apply(
  edit self,
  settled: Map<Member, Reading>,
  roster: Roster? = none,
  may_take_back: Bool = true,
) {
  // A member loses a port or a tag if its file has gone or leaves it out, or if it's taken back
  // while its file is usable, and in no other way.
  claim every item, member in old @holders {
    is_taken_back = may_take_back
      and not is_allowed(roster, member, item)
      and (old self).can_use(roster, member, settled.get(member))
    if item is not :link(_, _) {
      (@holders.get(item) != member) == (gives_up(settled.get(member), item) or is_taken_back)
    }
  }

  // A member whose file is unsettled or unusable keeps everything, down to which port carries what.
  // One whose file is unconfirmed keeps all that it's allowed.
  claim every item, member in old @holders {
    if settled.get(member) is none | some(:unusable(_))
        or (settled.get(member) is some(:unconfirmed(_)) and is_allowed(roster, member, item)) {
      @holders.get(item) == member
    }
  }

  // Nobody is given what the roster doesn't allow.
  claim every item, member in @holders {
    is_allowed(roster, member, item) or (old @holders).get(item) == member
  }

  // A member that's moved only gains what the file at its new place asks for.
  claim every item, member in @holders {
    if (old self).is_moved(roster, member) and (old @holders).get(item) != member {
      asks_for(settled.get(member), item)
    }
  }

  // That goes on until the new place has settled, and no longer.
  claim every member: Member {
    @moved.has(member)
      == ((old @wishes).has(member)
        and (old self).is_moved(roster, member)
        and not settled.has(member))
  }

  // A refused request keeps nobody else from a port or a tag.
  claim every member: Member, item: Item {
    if item is not :link(_, _) and @counts_alone(member, item) and not @moved.has(member) {
      @holders.get(item) == member
    }
  }

  // A member asks for just what its complete file does, so no conflict is missed.
  claim every member, reading in settled {
    if reading is :complete(wished) { identical(@wishes.get(member), wished) }
  }

  @use_roster(roster, settled)
  @note_problems(settled)
  if may_take_back and roster is not none { @take_back(settled) }
  @wishes = updated(@wishes, settled)

  // With no roster, there's no need for a filtered copy of what may be millions of wishes.
  @holders = if roster is none {
    allocation.allocate(@holders, @wishes)
  } else {
    allocation.allocate(@holders, without_refused(@wishes, @holders, roster), barred: @moved)
  }
}

// Puts the roster into effect, and follows each move from its start to its end. It starts when the
// member is listed in a new place. It ends when that place has settled, and the member then asks
// for just what it holds, as after a restart.
fn Ledger.use_roster(edit self, roster: Roster?, settled: Map<Member, Reading>) {
  claim identical(@holders, old @holders) and identical(@roster, roster)
  claim every member: Member {
    @moved.has(member)
      == ((old @wishes).has(member)
        and (old self).is_moved(roster, member)
        and not settled.has(member))
  }

  claim every member: Member, item: Item {
    if settled.has(member) {
      asks(@wishes, member, item) == (old self).stands(roster, member, item)
    } else {
      asks(@wishes, member, item) == asks(old @wishes, member, item)
    }
  }

  var moved = Set<Member>()
  if @roster is some(earlier) and roster is some(later) {
    for member, edit wished in @wishes {
      invariant every other: Member {
        moved.has(other)
          == ((old @wishes).has(other)
            and not _rest.has(other)
            and (old self).is_moved(roster, other)
            and not settled.has(other))
      }

      invariant every other: Member, item: Item {
        if settled.has(other) and not _rest.has(other) {
          asks(@wishes, other, item) == (old self).stands(roster, other, item)
        } else {
          asks(@wishes, other, item) == asks(old @wishes, other, item)
        }
      }

      has_new_place = later.listings.has(member) and later.changes_place_of(member, earlier)
      if not has_new_place and not @moved.has(member) { continue }
      if settled.has(member) {
        wished.retain(item => @holders.get(item) == member)
      } else {
        moved.add(member)
      }
    }
  }

  (@roster, @moved) = (roster, moved)
}

fn Ledger.note_problems(edit self, settled: Map<Member, Reading>) {
  for member, reading in settled {
    if problem_with(reading, @wishes.get(member)) is some(problem) {
      @problems[member] = problem
    } else {
      @problems.swap_remove(member)
    }
  }
}

// Frees what the roster doesn't allow, from each member whose file has settled and is usable.
fn Ledger.take_back(edit self, settled: Map<Member, Reading>) {
  proved require every member in @moved { not settled.has(member) }
  claim identical(self, Ledger { ..old self, holders: @holders })
  claim every item, member in @holders { (old @holders).get(item) == member }
  claim every item, member in old @holders {
    (@holders.get(item) == member)
      == (is_allowed(@roster, member, item) or not @can_use(@roster, member, settled.get(member)))
  }

  usable = @usable_members(settled)
  @holders.retain((item, member) => is_allowed(@roster, member, item) or not usable.has(member))
}

fn Ledger.usable_members(self, settled: Map<Member, Reading>) -> Set<Member> {
  proved require every member in @moved { not settled.has(member) }
  claim every member: Member {
    result.has(member) == @can_use(@roster, member, settled.get(member))
  }

  var usable = Set<Member>()
  for member, reading in settled {
    if reading is not :absent and problem_with(reading, @wishes.get(member)) is none {
      usable.add(member)
    }
  }

  usable
}

// A file that may be half overwritten can ask for more than before, but never for less.
fn only_adds(version: Version<Set<Item>>, wished: Set<Item>?) -> Bool {
  if wished is some(before) { version.contents.has_all(before) } else { true }
}

fn problem_with(reading: Reading, wished: Set<Item>?) -> Problem? {
  match reading {
    :unusable(problem) => problem
    :unconfirmed(version) if not only_adds(version, wished) => :maybe_open(version.path)
    :unconfirmed(_) | :complete(_) | :absent => none
  }
}

spec fn next_wish(wished: Set<Item>?, reading: Reading?) -> Set<Item>? {
  match reading {
    some(:absent) => none
    some(:complete(latest)) => latest
    some(:unconfirmed(version)) => if only_adds(version, wished) {
      version.contents
    } else {
      wished
    }
    some(:unusable(_)) | none => wished
  }
}

fn updated(wishes: Wishes, settled: Map<Member, Reading>) -> Wishes {
  claim every member: Member {
    identical(result.get(member), next_wish(wishes.get(member), settled.get(member)))
  }

  var next = copy wishes
  for member, reading in settled {
    match reading {
      :complete(wished) => next[member] = wished
      :unconfirmed(version) => if only_adds(version, wishes.get(member)) {
        next[member] = version.contents
      }
      :absent => next.swap_remove(member)
      :unusable(_) => {}
    }
  }

  next
}
