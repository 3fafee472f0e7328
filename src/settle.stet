// Holds back what a scan says about a member until it has been true for a full settle period.
import ./items { Member }
import ./tree { Reading }

data Sighting { reading: Reading, since: MonotonicTime }

pub type Settler { period: Duration, sightings: Map<Member, Sighting> = Map() }
  claim every method { @period == old @period }

pub fn Settler.new(period: Duration) -> Settler { Settler { period } }

// Takes in a scan that ended by `now`, and forgets the members that aren't in it.
pub fn Settler.observe(edit self, readings: Map<Member, Reading>, now: MonotonicTime) {
  // A period only runs on if this scan agrees with the one before.
  claim every member, sighting in @sightings {
    readings.get(member) == sighting.reading
      and (sighting.since == now or (old @sightings).get(member) == sighting)
  }

  var next = Map<Member, Sighting>()
  for member, reading in readings {
    since = if @sightings.get(member) is some(last) and last.reading == reading {
      last.since
    } else {
      now
    }

    next[member] = Sighting { reading, since }
  }

  @sightings = next
}

// Starts a member's period again. Its file may have changed and changed back between two scans.
pub fn Settler.restart(edit self, member: Member, now: MonotonicTime) {
  if edit @sightings.get(member) is some(sighting) { sighting.since = now }
}

pub fn Settler.restart_absent(edit self, now: MonotonicTime) {
  for _, edit sighting in @sightings {
    if sighting.reading is :absent { sighting.since = now }
  }
}

pub fn Settler.restart_all(edit self, now: MonotonicTime) {
  for _, edit sighting in @sightings { sighting.since = now }
}

// Returns the readings that had lasted a full period when the latest scan began.
pub fn Settler.settled(self, scan_began: MonotonicTime) -> Map<Member, Reading> {
  claim every member, reading in result {
    @sightings.get(member) is some(sighting)
      and sighting.reading == reading
      and scan_began - sighting.since >= @period
  }

  var readings = Map<Member, Reading>()
  for member, sighting in @sightings {
    if scan_began - sighting.since >= @period { readings[member] = sighting.reading }
  }

  readings
}

// Returns the earliest time at which another scan could settle something more.
pub fn Settler.next_due(self, scan_began: MonotonicTime) -> MonotonicTime? {
  @sightings.map((_, sighting) => sighting.since + @period).filter(due => due > scan_began).min()
}
