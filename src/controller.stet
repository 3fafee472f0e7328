// The steps of a round, which the running program and a single run both take. A round scans all of
// the tree and decides who holds what, pushes that to the switch, reports it, and waits.
import tasks
import ./items { Member }
import ./ledger { Ledger, is_allowed }
import ./logbook { Logbook }
import ./member_files { MemberFiles, shows_given_up, shows_usable }
import ./problem { Advice, Problem }
import ./reports { Published }
import ./roster { Roster }
import ./roster_file { Place, RosterFile, Standing }
import ./settle { Settler }
import ./switch
import ./timing { has_waited_out, quiet_time }
import ./tree { Scan }

pub data Options {
  intents: Path,
  reports: Path,
  marker: Path,  // A file of the program's own, which a watch needs in a flood.
  roster: Place? = none,
  settle: Duration,
  rescan: Duration,
}

pub type Controller {
  pub readonly options: Options,
  advice: Advice,
  pub readonly ledger: Ledger,
  roster_file: RosterFile?,
  logbook: Logbook = Logbook.new(),
}

// What a round found.
pub data Round {
  began: MonotonicTime,
  scan: Scan,
  is_stale: Bool,  // The tree has changed since the scan began.
  // The roster has settled, and so has some member, unless there are none. A new ledger knows of no
  // conflicts before that, so the old reports stand until a watch has had such a round.
  has_settled: Bool,
  // When the roster has to be read again, even if no change is reported.
  roster_due: MonotonicTime?,
}

// Fails if it can't read the roster, or learn from the switch who holds what.
pub fn Controller.start(options: Options, advice: Advice) -> Controller {
  roster_file =
    options.roster.map(place => RosterFile.open(place, options.marker, options.settle, advice))
  Controller { options, advice, ledger: Ledger.new(switch.read_holders()), roster_file }
}

fn Controller.roster(self) -> read Roster? { @roster_file?.roster }

// With no roster, there's none to wait for or to doubt.
pub fn Controller.standing(self) -> Standing { @roster_file?.standing else :confirmed }

// Returns whether something is overdue, and recently lost events may be all that's holding it up.
pub fn Controller.is_waiting_out_loss(self) -> Bool {
  @logbook.recent_loss is not none and @ledger.has_overdue()
}

pub fn Controller.note_failure(edit self, message: Str) { @logbook.note_failure(message) }

// Call this if there's no more time to wait for these members' files.
pub fn Controller.note_unsettled(edit self, members: Set<Member>) {
  @ledger.note_unsettled(members)
}

// Reads the roster and the tree, and decides who holds what. Returns none if the task is canceled.
// An `awaited` member with no file counts as absent, even if the ledger doesn't know of it.
pub fn Controller.decide(
  edit self,
  edit files: MemberFiles,
  awaited: Set<Member> = Set(),
) -> Round? {
  roster_due = if edit @roster_file is some(file) { file.update() } else { none }
  files.retry_unwatched()
  began = Clock.monotonic()
  (scan, is_stale) = @update_ledger(edit files, began, awaited)
  if tasks.is_canceled() { return none }

  @logbook.note_loss(files.settler.last_loss, @options.settle, began)
  if scan.has_unknown_writers or @roster_file?.has_unknown_writer == true {
    @logbook.warn_of_lease()
  }

  has_settled = @standing() is not :unsettled and not files.settler.is_all_pending(began)
  Round { began, scan, is_stale, has_settled, roster_due }
}

// Scans the tree, and gives the ledger what had settled by `began`. Returns the scan, and whether
// the tree has changed since.
fn Controller.update_ledger(
  edit self,
  edit files: MemberFiles,
  began: MonotonicTime,
  awaited: Set<Member>,
) -> (Scan, Bool) {
  // A member only loses a port or a tag if this scan shows that it's been given up, or that its
  // file is usable and a confirmed roster doesn't allow it. The file has been so for a full period.
  claim every item, member in old @ledger.holders {
    is_withdrawn = @standing() is :confirmed and not is_allowed(@roster(), member, item)
    if item is not :link(_, _) and @ledger.holders.get(item) != member {
      last tree.scan returned scan
        and (shows_given_up(scan, old files.saves, member, item)
          or (is_withdrawn and shows_usable(scan, member)))
        and files.settler.sightings.get(member) is some(sighting)
        and began - sighting.since >= files.settler.period
    }
  }

  // Nor until a full period after events were last lost.
  claim every item, member in old @ledger.holders {
    if item is not :link(_, _)
        and @ledger.holders.get(item) != member
        and files.settler.last_loss is some(loss) {
      began - loss >= files.settler.period
    }
  }

  // A tree with no member's file in it costs nobody anything.
  claim every item, member in old @ledger.holders {
    if @ledger.holders.get(item) != member {
      last tree.scan returned scan and not scan.found.is_empty()
    }
  }

  // Nobody is given what the roster doesn't allow, and nothing changes until one has settled.
  claim every item, member in @ledger.holders {
    is_allowed(@roster(), member, item) or (old @ledger.holders).get(item) == member
  }

  claim if @standing() is :unsettled { identical(@ledger, old @ledger) }

  // Only a confirmed roster strikes a member off.
  claim every item, member in old @ledger.holders {
    if @roster() is some(listed) and not listed.listings.has(member) {
      @standing() is :confirmed or @ledger.holders.get(item) == member
    }
  }

  // The scan goes by that same roster.
  claim before tree.scan(_, followed, _) { identical(followed, (old self).roster()) }

  // A period counts from after the scan, and the watch is read between the scan and the decision.
  claim before Settler.observe(_, _, now) {
    last Clock.monotonic returned time
      and time == now
      and after tree.scan returned _ { Clock.monotonic called }
  }

  claim before Settler.settled(_, _) {
    after Settler.observe returned _ { MemberFiles.catch_up returned _ }
  }

  files.use_roster(@roster(), began)
  (scan, is_stale) = files.scan(@members_that_may_leave(awaited), @ledger.wishes)
  if not tasks.is_canceled() and @standing() is not :unsettled {
    may_take_back = @standing() is :confirmed
      and has_waited_out(files.settler.last_loss, files.settler.period, began)
    settled = files.settler.settled(began)
    prove every item, member in @ledger.holders {
      if ledger.gives_up(settled.get(member), item) {
        ledger.gives_up(files.settler.sightings.get(member)?.reading, item)
      }
    }

    prove every member: Member {
      if @ledger.can_use(@roster(), member, settled.get(member)) { shows_usable(scan, member) }
    }

    prove every _, member in @ledger.holders {
      if @standing() is :unconfirmed
          and @roster() is some(listed)
          and not listed.listings.has(member) {
        settled.get(member) is none | some(:unusable(_))
      }
    }

    prove every _, reading in settled { reading is :unusable(_) or not scan.found.is_empty() }
    @ledger.apply(settled, @roster(), may_take_back)
  }

  (scan, is_stale)
}

// A roster that may be half overwritten strikes nobody off.
fn Controller.members_that_may_leave(self, awaited: Set<Member>) -> Set<Member> {
  claim if @standing() is :unconfirmed and @roster() is some(listed) {
    every member in result { listed.listings.has(member) }
  }

  var known = @ledger.members()
  known.add_all(awaited)
  if @standing() is :unconfirmed and @roster() is some(listed) {
    known.filter(member => listed.listings.has(member))
  } else {
    known
  }
}

// Brings the switch into line with the ledger, even if the task is canceled meanwhile.
pub fn Controller.push(edit self) {
  tasks.uncanceled(forever, () => switch.push(@ledger.holders))
  @logbook.note_success()
}

// Updates the members' reports, and logs what's new.
pub fn Controller.report(edit self, scan: Scan) -> Published {
  published = reports.publish(@options.reports, @ledger, scan, @advice)
  var notices = scan.notices() + published.notices
  if @standing() is :unconfirmed and @ledger.has_overdue() {
    notices.push("roster: {Problem.maybe_open_at_start.describe(@advice)}")
  }

  if not tasks.is_canceled() { @logbook.note_notices(notices) }
  published
}

// Waits until another round could find something new, but no later than `latest`.
pub fn Controller.wait(
  edit self,
  edit files: MemberFiles,
  round: Round,
  latest: MonotonicTime? = none,
) {
  if round.is_stale { return }

  var deadline = round.began + @options.rescan
  loss_due = @logbook.recent_loss.map(loss => loss + @options.settle)
  for due in [files.settler.next_due(round.began), loss_due, round.roster_due, latest] {
    if due is some(time) { deadline = min(deadline, time) }
  }

  @wait_for_change(edit files, deadline)
}

// A task can only wait on one watch at a time, so the tree's and the roster's take turns.
fn Controller.wait_for_change(edit self, edit files: MemberFiles, deadline: MonotonicTime) {
  edit file = @roster_file else {
    _ = files.wait_for_change(deadline)
    return
  }

  while Clock.monotonic() < deadline and not tasks.is_canceled() {
    if files.wait_for_change(min(deadline, Clock.monotonic() + quiet_time)) { return }
    if Clock.monotonic() < deadline and file.catch_up() { return }
  }
}
