// Follows the roster's file as carefully as a member's, and keeps the last good roster. It has a
// watch of its own on the file's folder, which may be outside the tree.
import error
import io
import system
import tasks
import unix
import ./file_reading { FileReading, OpenedFile }
import ./problem { Advice, Problem }
import ./roster { Roster }
import ./saves { Trail }
import ./timing { has_waited_out, retry_delay }
import ./tree_watch { TreeWatch }

pub data Place { folder: Path, name: Text }

// A roster that's unconfirmed is in effect, but may be half overwritten, so it takes nothing away.
pub type Standing = unsettled | unconfirmed | confirmed

pub type RosterFile {
  place: Place,
  marker: Path,
  advice: Advice,
  pub readonly period: Duration,
  // Until one has settled, this is the roster that was read at the start. It says where to look for
  // the members' files, so that they can settle meanwhile.
  pub readonly roster: Roster,
  pub readonly standing: Standing = :unsettled,
  pub readonly has_unknown_writer: Bool = false,
  watch: TreeWatch? = none,
  watched: io.Stat? = none,  // The folder that the watch was started on.
  trail: Trail<Roster> = Trail.new(),
  latest: FileReading<Roster> = :absent,
  since: MonotonicTime,  // The file has read as `latest`, with no change reported, since then.
  last_loss: MonotonicTime? = none,
  complaint: Problem? = none,  // What was last logged, until a good roster settles.
}

// Fails if the file can't be read or doesn't parse.
pub fn RosterFile.open(place: Place, marker: Path, period: Duration, advice: Advice) -> RosterFile {
  claim if succeeds { result.standing is :unsettled and result.period == period }

  var file = RosterFile {
    place,
    marker,
    advice,
    period,
    roster: Roster { listings: Map() },
    since: Clock.monotonic(),
  }

  file.roster = file.open_file().parse(contents => roster.parse(contents)) catch problem {
    fail error.other("roster: {system.unquoted_line(problem.describe(advice))}")
  }

  file
}

fn RosterFile.open_file(edit self) -> OpenedFile {
  folder = @open_folder() catch e { fail Problem.unreadable(@place.name, e.reason) }
  OpenedFile(folder, @place.name, edit @has_unknown_writer)
}

// Opens the file's folder, and makes sure that it's the one that's watched. Linux doesn't report
// that a path has come to lead somewhere else.
fn RosterFile.open_folder(edit self) -> io.Folder {
  watch = @watch.take()
  folder = io.Folder.open_to_read(@place.folder)
  stat = folder.stat() else fail folder.error("", :missing)
  if watch is not none and @watched?.is_same_file(stat) == true {
    @watch = watch
  } else {
    (@watch, @watched) = (TreeWatch.start(@place.folder, @marker, is_skipped), stat)
    (@trail, @since) = (Trail.new(), Clock.monotonic())
  }

  folder
}

fn is_skipped(_path: [u8], is_folder: Bool) -> Bool { is_folder }

fn RosterFile.read(edit self) -> FileReading<Roster> {
  // A roster is only complete if it parsed, and Linux said that nobody has it open for writing.
  claim if result is :complete(contents) {
    (any roster.parse(_) returned parsed { identical(parsed, contents) })
      and any io.Folder.is_open_for_writing(_, _) returned answer { answer == false }
  }

  // Unlike a member's file, it's parsed even while it's open for writing, so a mistake comes first.
  {
    file = @open_file()
    file.reading(file.parse(contents => roster.parse(contents)))
  } catch problem {
    :unusable(problem)
  }
}

// Reads the file, and puts it into effect if it has settled. Returns when to do so again, even if
// no change is reported.
pub fn RosterFile.update(edit self) -> MonotonicTime? {
  // Nothing takes effect until it has lasted a full period, and the watch has been read.
  claim before RosterFile.settle(file, began) {
    began - file.since >= file.period
      and after RosterFile.read returned _ { RosterFile.catch_up called }
  }

  claim if RosterFile.settle never called {
    identical(@roster, old @roster) and @standing == old @standing
  }

  began = Clock.monotonic()
  reading = @read()
  judged = @trail.judge(reading)
  if judged != @latest { (@latest, @since) = (judged, Clock.monotonic()) }

  // The file may have been read in the middle of a save whose changes haven't been read yet.
  is_stale = @catch_up()
  if not is_stale { @trail.note_scan(reading) }
  if began - @since >= @period and not tasks.is_canceled() { @settle(began) }

  if is_stale { return began }
  if @watch is none { return began + retry_delay }
  [@since, @last_loss else @since].map(time => time + @period).filter(due => due > began).min()
}

fn RosterFile.settle(edit self, began: MonotonicTime) {
  spec is_sure =
    (old @latest) is :complete(_) and has_waited_out(old @last_loss, old @period, began)

  // A roster that's missing, broken or open for writing changes nothing.
  claim if old @latest is :absent | :unusable(_) {
    identical(@roster, old @roster) and @standing == old @standing
  }

  // What takes effect is what the file has read as.
  claim identical(@roster, old @roster)
    or (old @latest is :complete(latest) and identical(@roster, latest))
    or (old @latest is :unconfirmed(version) and identical(@roster, version.contents))

  // One that may be half-written isn't confirmed, and takes nothing from the one in effect.
  claim if not is_sure and old @standing is not :confirmed { @standing is not :confirmed }
  claim if not is_sure and old @standing is not :unsettled {
    identical(@roster, old @roster) or @roster.keeps_all_of(old @roster)
  }

  match copy @latest {
    :complete(latest) if has_waited_out(@last_loss, @period, began) => {
      (@roster, @standing, @complaint) = (latest, :confirmed, none)
    }
    :complete(latest) => _ = @accept_unconfirmed(latest)
    :unconfirmed(version) => if not @accept_unconfirmed(version.contents) {
      @complain(:maybe_open(version.path))
    }
    :unusable(problem) => @complain(problem)
    :absent => {}
  }
}

// Returns false if the roster would take something away from the one in effect.
fn RosterFile.accept_unconfirmed(edit self, latest: Roster) -> Bool {
  if @standing is :unsettled {
    @standing = :unconfirmed
  } else if not latest.keeps_all_of(@roster) {
    return false
  }

  (@roster, @complaint) = (latest, none)
  true
}

fn RosterFile.complain(edit self, problem: Problem) {
  if replace(edit @complaint, problem) == problem { return }
  outcome = if @standing is :unsettled { "nothing changes yet" } else { "the last good one stands" }
  Log.line(system.unquoted_line("roster: {problem.describe(@advice)}; {outcome}"))
}

// Reads the changes that are waiting, and returns whether the file has to be read again.
pub fn RosterFile.catch_up(edit self) -> Bool { timing.catch_up(limit => @take_changes(limit)) }

// Waits for some changes, and returns whether any is to the file, or none if none came in time.
fn RosterFile.take_changes(edit self, limit: Duration) -> Bool? {
  edit watch = @watch else return none

  // A watch that fails has ended.
  changes = try (watch.next(limit) catch _ { [tree_watch.ended()] })
  now = Clock.monotonic()
  var matters = false
  for change in changes {
    if @note(change, now) { matters = true }
  }

  matters
}

fn RosterFile.note(edit self, change: unix.Change, now: MonotonicTime) -> Bool {
  if change.kind is :events_lost {
    @last_loss = now
    @trail.note_lost_events()
    return true
  }

  if change.kind is :watch_ended {
    @watch = none
  } else if system.decode_file_name(change.name) == @place.name {
    @trail.note_change(change)
  } else if not change.name.is_empty() {
    return false
  }

  @since = now
  true
}
