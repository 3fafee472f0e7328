// The loop that follows the tree. Each round scans all of it, and pushes what has settled. The
// watch only says when to scan, and whose files didn't stay still between two scans.
import error
import tasks
import ./items { Member }
import ./ledger { Ledger, is_allowed }
import ./logbook { Logbook }
import ./member_files { MemberFiles, shows_given_up, shows_usable }
import ./outcome { Outcome }
import ./problem { Advice, Problem }
import ./reports
import ./roster { Roster }
import ./roster_file { Place, RosterFile, Standing }
import ./settle { Settler }
import ./switch
import ./timing { has_waited_out, quiet_time, retry_delay }
import ./tree { Scan }
import ./tree_watch { TreeWatch }

pub data Options {
  intents: Path,
  reports: Path,
  marker: Path,  // A file of the program's own, which a watch needs in a flood.
  roster: Place? = none,
  settle: Duration,
  rescan: Duration,
  is_once: Bool = false,
}

// How long a push may go on after the program has been asked to stop.
pub const grace = 30s

// How many settle periods a single run waits for files that keep changing. A roster that's saved
// during the first one may need two more.
const patience = 3

type Daemon {
  options: Options,
  advice: Advice,
  ledger: Ledger,
  roster_file: RosterFile?,
  logbook: Logbook = Logbook.new(),
  awaited: Set<Member> = Set(),   // The members whose files a single run is waiting for.
  cutoff: MonotonicTime? = none,  // When it stops waiting.
}

// What a round found.
data Round {
  began: MonotonicTime,
  scan: Scan,
  is_stale: Bool,  // The tree has changed since the scan began.
  // The roster has settled, and so has some file, if there is one. A new ledger knows of no
  // conflicts before that, so the reports should wait for the first such round of a watch.
  has_settled: Bool,
  // When the roster has to be read again, even if no change is reported.
  roster_due: MonotonicTime?,
}

// Runs until the task is canceled, and fails only if it can't read the roster, or learn who holds
// what, at the start. But a single run ends once all has settled, at its cutoff, or at its first
// failure.
pub fn run(options: Options) -> Outcome {
  // There's one ledger, and it starts from what the switch holds.
  claim before Ledger.new(holders) {
    Ledger.new never called and last switch.read_holders returned held and identical(held, holders)
  }

  claim never uses switch.push except [Daemon.follow]
  claim never uses Ledger.apply except [Daemon.follow]

  // A single run tries nothing again, and only the loop can say that all is well.
  claim if options.is_once { Daemon.pause_after_failure never called }
  claim if succeeds and result is :all_well { last Daemon.follow returned :all_well }

  advice: Advice = if options.is_once { :use_lease } else { :save_again }
  roster_file =
    options.roster.map(place => RosterFile.open(place, options.marker, options.settle, advice))
  var daemon = Daemon { options, advice, ledger: Ledger.new(switch.read_holders()), roster_file }
  if options.is_once { return daemon.follow() }

  while not tasks.is_canceled() {
    _ = daemon.follow() catch e { daemon.pause_after_failure("{e}") }
  }

  :stopped
}

fn Daemon.roster(self) -> read Roster? { @roster_file?.roster }

// With no roster, there's none to wait for or to doubt.
fn Daemon.standing(self) -> Standing { @roster_file?.standing else :confirmed }

fn Daemon.pause_after_failure(edit self, message: Str) {
  if tasks.is_canceled() { return }
  @logbook.note_failure(message)
  _ = tasks.sleep(retry_delay)
}

fn Daemon.follow(edit self) -> Outcome {
  // The ledger is only ever given readings that have settled.
  claim before Ledger.apply(_, applied) {
    last Settler.settled returned settled and identical(settled, applied)
  }

  // Only `update_ledger` changes the ledger, and it's given the settle period and the real time.
  claim never uses Ledger.new
  claim never uses Settler.observe except [Daemon.update_ledger]
  claim never uses Ledger.apply except [Daemon.update_ledger]
  claim before Daemon.update_ledger(_, files, began) {
    files.settler.period == old @options.settle
      and last Clock.monotonic returned now
      and now == began
  }

  // What's pushed, and what's reported, is the ledger as it was left then.
  claim before switch.push(pushed) {
    last Daemon.update_ledger(updated) returned _ and identical(pushed, updated.ledger.holders)
  }

  claim before reports.publish(_, published, _, _) {
    last Daemon.update_ledger(updated) returned _ and identical(published, updated.ledger)
  }

  // No change is taken from the tree's watch without being noted. The roster has its own.
  claim never uses TreeWatch.next except [MemberFiles.take_changes, RosterFile.take_changes]

  // All is only well if the last push gave each file in the last scan all that it asks for, and
  // the reports were then updated.
  claim if succeeds and result is :all_well {
    last tree.scan returned scan
      and last switch.push(pushed) returned _
      and outcome.has_everything(scan, pushed)
      and last reports.publish(_, reported, _, _) returned published
      and identical(reported.holders, pushed)
      and not published.has_failed
  }

  // From its second round, a single run has a cutoff, which never moves. No round follows one that
  // began at the cutoff or later.
  claim before Daemon.update_ledger(daemon, _, _) {
    if old @options.is_once { has_time_left(daemon.cutoff) }
  }

  var files = MemberFiles.start(@options.intents, @options.marker, @options.settle)
  var has_settled = false
  while not tasks.is_canceled() {
    invariant @options.is_once == old @options.is_once
    invariant if @options.is_once { has_time_left(@cutoff) }

    round = @decide(edit files) else break
    is_last = @options.is_once and (@is_cut_off(round.began) or not @is_waiting(round.roster_due))
    if round.has_settled or (is_last and @standing() is not :unsettled) { has_settled = true }

    // The watch stays on while the switch is down, so that no save's close is missed.
    @push() catch e {
      if @options.is_once { fail e }
      @pause_after_failure("{e}")
      continue
    }

    if has_settled { @report(round.scan) }
    if is_last { return @conclude(round.scan, round.roster_due) }

    // This counts from after the first round, so that a slow scan can't use the time up.
    if @options.is_once and @cutoff is none {
      @cutoff = Clock.monotonic() + @options.settle * patience
    }

    @wait(edit files, round, @cutoff)
  }

  :stopped
}

// Reads the roster and the tree, and decides who holds what. Returns none if the task is canceled.
fn Daemon.decide(edit self, edit files: MemberFiles) -> Round? {
  roster_due = if edit @roster_file is some(file) { file.update() } else { none }
  files.retry_unwatched()
  began = Clock.monotonic()
  (scan, is_stale) = @update_ledger(edit files, began)
  if tasks.is_canceled() { return none }

  @logbook.note_loss(files.settler.last_loss, @options.settle, began)
  if scan.has_unknown_writers or @roster_file?.has_unknown_writer == true {
    @logbook.warn_of_lease()
  }

  has_settled = @standing() is not :unsettled and not files.settler.is_all_pending(began)
  Round { began, scan, is_stale, has_settled, roster_due }
}

// Brings the switch into line with the ledger, even if the task is canceled meanwhile.
fn Daemon.push(edit self) {
  tasks.uncanceled(forever, () => switch.push(@ledger.holders))
  @logbook.note_success()
}

// Waits until another round could find something new, but no later than `latest`.
fn Daemon.wait(edit self, edit files: MemberFiles, round: Round, latest: MonotonicTime? = none) {
  if round.is_stale { return }

  var deadline = round.began + @options.rescan
  loss_due = @logbook.recent_loss.map(loss => loss + @options.settle)
  for due in [files.settler.next_due(round.began), loss_due, round.roster_due, latest] {
    if due is some(time) { deadline = min(deadline, time) }
  }

  @wait_for_change(edit files, deadline)
}

fn Daemon.is_cut_off(self, began: MonotonicTime) -> Bool {
  @cutoff is some(cutoff) and began >= cutoff
}

// Each round so far began before this cutoff, unless none had been set yet.
spec fn has_time_left(cutoff: MonotonicTime?) -> Bool {
  every Daemon.update_ledger(earlier, _, began) returned _ {
    cutoff is some(end) and (earlier.cutoff is none or (earlier.cutoff == end and began < end))
  }
}

// Returns whether a later round could apply more, even if nothing changes meanwhile.
fn Daemon.is_waiting(self, roster_due: MonotonicTime?) -> Bool {
  not @awaited.is_empty()
    or @standing() is :unsettled
    or roster_due is not none
    or (@logbook.recent_loss is not none and @ledger.has_overdue())
}

fn Daemon.conclude(self, scan: Scan, roster_due: MonotonicTime?) -> Outcome {
  if tasks.is_canceled() { return :stopped }
  if @standing() is :unsettled {
    fail error.other("roster: it didn't settle, so nothing was applied")
  }

  if roster_due is not none {
    Log.line("roster: it hasn't settled; the last good one stands")
  }

  // The ledger doesn't know of a member that holds nothing and has no file.
  if scan.found.is_empty()
      and @ledger.members().is_empty()
      and reports.has_any_news(@options.reports) {
    Log.line("the tree has no member's file at all, so the old reports stand")
    return :needs_attention
  }

  outcome.judge(scan, @ledger)
}

// A task can only wait on one watch at a time, so the tree's and the roster's take turns.
fn Daemon.wait_for_change(edit self, edit files: MemberFiles, deadline: MonotonicTime) {
  edit file = @roster_file else {
    _ = files.wait_for_change(deadline)
    return
  }

  while Clock.monotonic() < deadline and not tasks.is_canceled() {
    if files.wait_for_change(min(deadline, Clock.monotonic() + quiet_time)) { return }
    if Clock.monotonic() < deadline and file.catch_up() { return }
  }
}

// Scans the tree, and gives the ledger what had settled by `began`. Returns the scan, and whether
// the tree has changed since.
fn Daemon.update_ledger(edit self, edit files: MemberFiles, began: MonotonicTime) -> (Scan, Bool) {
  // A member only loses a port or a tag if this scan shows that it's been given up, or that its
  // file is usable and a confirmed roster doesn't allow it. The file has been so for a full period.
  claim every item, member in old @ledger.holders {
    is_withdrawn = @standing() is :confirmed and not is_allowed(@roster(), member, item)
    if item is not :link(_, _) and @ledger.holders.get(item) != member {
      last tree.scan returned scan
        and (shows_given_up(scan, old files.saves, member, item)
          or (is_withdrawn and shows_usable(scan, member)))
        and files.settler.sightings.get(member) is some(sighting)
        and began - sighting.since >= files.settler.period
    }
  }

  // Nor until a full period after events were last lost.
  claim every item, member in old @ledger.holders {
    if item is not :link(_, _)
        and @ledger.holders.get(item) != member
        and files.settler.last_loss is some(loss) {
      began - loss >= files.settler.period
    }
  }

  // A tree with no member's file in it costs nobody anything.
  claim every item, member in old @ledger.holders {
    if @ledger.holders.get(item) != member {
      last tree.scan returned scan and not scan.found.is_empty()
    }
  }

  // Nobody is given what the roster doesn't allow, and nothing changes until one has settled.
  claim every item, member in @ledger.holders {
    is_allowed(@roster(), member, item) or (old @ledger.holders).get(item) == member
  }

  claim if @standing() is :unsettled { identical(@ledger, old @ledger) }

  // Only a confirmed roster strikes a member off.
  claim every item, member in old @ledger.holders {
    if @roster() is some(listed) and not listed.listings.has(member) {
      @standing() is :confirmed or @ledger.holders.get(item) == member
    }
  }

  // The scan goes by that same roster.
  claim before tree.scan(_, followed, _) { identical(followed, (old self).roster()) }

  // A period counts from after the scan, and the watch is read between the scan and the decision.
  claim before Settler.observe(_, _, now) {
    last Clock.monotonic returned time
      and time == now
      and after tree.scan returned _ { Clock.monotonic called }
  }

  claim before Settler.settled(_, _) {
    after Settler.observe returned _ { MemberFiles.catch_up returned _ }
  }

  files.use_roster(@roster(), began)
  (scan, is_stale) = files.scan(@members_that_may_leave(), @ledger.wishes)
  if not tasks.is_canceled() and @standing() is not :unsettled {
    may_take_back = @standing() is :confirmed
      and has_waited_out(files.settler.last_loss, files.settler.period, began)
    @ledger.apply(files.settler.settled(began), @roster(), may_take_back)
  }

  if @options.is_once { @awaited = @members_to_await(files, began) }
  if @standing() is not :unsettled and @is_cut_off(began) { @ledger.note_unsettled(@awaited) }
  (scan, is_stale)
}

// Returns the members whose files, as they are now, this round can't give to the ledger.
fn Daemon.members_to_await(self, files: MemberFiles, began: MonotonicTime) -> Set<Member> {
  var members = files.settler.pending(began).union(files.saves.disturbed)
  if @standing() is :unsettled { members.add_all(files.found) }
  members
}

// A roster that may be half overwritten strikes nobody off. A single run also waits out the absence
// of a newcomer, which may be in the middle of a save.
fn Daemon.members_that_may_leave(self) -> Set<Member> {
  claim if @standing() is :unconfirmed and @roster() is some(listed) {
    every member in result { listed.listings.has(member) }
  }

  var known = @ledger.members()
  known.add_all(@awaited)
  if @standing() is :unconfirmed and @roster() is some(listed) {
    known.filter(member => listed.listings.has(member))
  } else {
    known
  }
}

fn Daemon.report(edit self, scan: Scan) {
  published = reports.publish(@options.reports, @ledger, scan, @advice)
  var notices = scan.notices() + published.notices
  if @standing() is :unconfirmed and @ledger.has_overdue() {
    notices.push("roster: {Problem.maybe_open_at_start.describe(@advice)}")
  }

  if not tasks.is_canceled() { @logbook.note_notices(notices) }
  if @options.is_once and published.has_failed { fail error.other("the reports can't be updated") }
}
