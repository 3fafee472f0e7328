// Holds back what a scan says about a member until it has been true for a full settle period.
import ./allocation { Wishes, asks }
import ./items { Item, Member, Members }
import ./tree { Reading }

pub data Sighting { reading: Reading, since: MonotonicTime }

pub type Settler {
  pub readonly period: Duration,
  pub readonly sightings: Map<Member, Sighting> = Map(),
  pub readonly last_loss: MonotonicTime? = none,  // When the watch last said that it lost events.
}
  claim every method { @period == old @period and @has_loss_since(old @last_loss) }

  // Nothing ever shortens a period that's under way.
  claim every method {
    every member, sighting in @sightings {
      if (old @sightings).get(member) is some(before) and before.reading == sighting.reading {
        sighting.since >= before.since
      }
    }
  }

// Whatever is seen of the member, it can't settle until a full period after `time`.
pub spec fn Settler.counts_from(self, member: Member, time: MonotonicTime) -> Bool {
  if @sightings.get(member) is some(sighting) { sighting.since >= time }
}

pub spec fn Settler.has_loss_since(self, time: MonotonicTime?) -> Bool {
  if time is some(earliest) { @last_loss is some(loss) and loss >= earliest }
}

// The same readings are waiting, and none will settle any sooner.
pub spec fn Settler.only_delays(self, before: Settler) -> Bool {
  @period == before.period
    and @has_loss_since(before.last_loss)
    and every member, sighting in @sightings {
      before.sightings.get(member) is some(earlier)
        and identical(sighting.reading, earlier.reading)
        and sighting.since >= earlier.since
    }
}

pub fn Settler.new(period: Duration) -> Settler {
  claim result.period == period and result.sightings.is_empty()

  Settler { period }
}

// Takes in a scan that ended by `now`, and forgets the members that aren't in it.
pub fn Settler.observe(edit self, readings: Map<Member, Reading>, now: MonotonicTime) {
  // A period only runs on if this scan agrees with the one before.
  claim every member, sighting in @sightings {
    readings.get(member) == sighting.reading
      and (sighting.since == now or (old @sightings).get(member) == sighting)
  }

  // And if it does agree, the period doesn't start again.
  claim every member, reading in readings {
    @sightings.get(member) is some(sighting)
      and if (old @sightings).get(member) is some(last) and last.reading == reading {
        sighting.since == last.since
      }
  }

  var next = Map<Member, Sighting>()
  for member, reading in readings {
    since = if @sightings.get(member) is some(last) and last.reading == reading {
      last.since
    } else {
      now
    }

    next[member] = Sighting { reading, since }
  }

  @sightings = next
}

fn Sighting.restart(edit self, now: MonotonicTime) { @since = max(@since, now) }

fn Sighting.restart_if_absent(edit self, now: MonotonicTime) {
  if @reading is :absent { @restart(now) }
}

// Starts a member's period again. Its file may have changed and changed back between two scans.
pub fn Settler.restart(edit self, member: Member, now: MonotonicTime) {
  claim @only_delays(old self) and @counts_from(member, now)

  // A member that keeps saving delays nobody else.
  claim every other: Member {
    other == member or identical(@sightings.get(other), (old @sightings).get(other))
  }

  if edit @sightings.get(member) is some(sighting) { sighting.restart(now) }
}

// Starts the period again for each of these members that's absent.
pub fn Settler.restart_absent(edit self, members: Members, now: MonotonicTime) {
  claim @only_delays(old self)
  claim every member, sighting in @sightings {
    if members.has(member) and sighting.reading is :absent { @counts_from(member, now) }
  }

  claim every other: Member {
    if not members.has(other) or (old @sightings).get(other)?.reading is not some(:absent) {
      identical(@sightings.get(other), (old @sightings).get(other))
    }
  }

  match members {
    :everyone => for _, edit sighting in @sightings { sighting.restart_if_absent(now) }
    :only(named) => for at, member in named {
      invariant every done in named[..at] {
        if @sightings.get(done)?.reading is some(:absent) { @counts_from(done, now) }
      }

      if edit @sightings.get(member) is some(sighting) { sighting.restart_if_absent(now) }
    }
  }
}

pub fn Settler.note_lost_events(edit self, now: MonotonicTime) {
  claim @has_loss_since(now) and identical(@sightings, old @sightings)

  @last_loss = max(@last_loss else now, now)
}

// Has each reading that gives anything up count from the last loss, which may have hidden a save.
pub fn Settler.wait_out_loss(edit self, wishes: Wishes) {
  claim @only_delays(old self) and @last_loss == old @last_loss
  claim every _, sighting in @sightings {
    if @last_loss is some(loss) and sighting.reading is :absent { sighting.since >= loss }
  }

  claim every member: Member, item: Item {
    if @last_loss is some(loss)
        and @sightings.get(member)?.reading is some(:complete(wished))
        and asks(wishes, member, item) {
      wished.has(item) or @counts_from(member, loss)
    }
  }

  // A file that gives nothing up isn't delayed.
  claim every member, before in old @sightings {
    asks_for_all = match before.reading {
      :complete(wished) => every item: Item { wished.has(item) or not asks(wishes, member, item) }
      :unconfirmed(_) | :unusable(_) => true
      :absent => false
    }

    if asks_for_all { identical(@sightings.get(member), before) }
  }

  loss = @last_loss else return
  for member, edit sighting in @sightings {
    if sighting.reading is :absent or tree.asks_less(sighting.reading, wishes.get(member)) {
      sighting.restart(loss)
    }
  }
}

// Returns the readings that had lasted a full period when the latest scan began.
pub fn Settler.settled(self, scan_began: MonotonicTime) -> Map<Member, Reading> {
  claim every member, reading in result {
    @sightings.get(member) is some(sighting)
      and sighting.reading == reading
      and scan_began - sighting.since >= @period
  }

  // Nothing is held back for longer than that.
  claim every member, sighting in @sightings {
    if scan_began - sighting.since >= @period { result.has(member) }
  }

  var readings = Map<Member, Reading>()
  for member, sighting in @sightings {
    if scan_began - sighting.since >= @period { readings[member] = sighting.reading }
  }

  readings
}

// Returns whether there are readings, and none had lasted a full period when the latest scan began.
pub fn Settler.is_all_pending(self, scan_began: MonotonicTime) -> Bool {
  not @sightings.is_empty()
    and @sightings.all((_, sighting) => scan_began - sighting.since < @period)
}

// Returns the members whose readings hadn't lasted a full period when the latest scan began.
pub fn Settler.pending(self, scan_began: MonotonicTime) -> Set<Member> {
  Set.of(@sightings.filter_map((member, sighting) => if scan_began - sighting.since < @period {
    copy member
  } else {
    none
  }))
}

// Returns the earliest time at which another scan could settle something more.
pub fn Settler.next_due(self, scan_began: MonotonicTime) -> MonotonicTime? {
  @sightings.map((_, sighting) => sighting.since + @period).filter(due => due > scan_began).min()
}
