// Follows the members' files from one scan to the next. The watch only says when to scan, and whose
// files didn't stay still in between.
import error
import io
import system
import tasks
import unix
import ./allocation { Wishes, asks }
import ./items { Item, Member, Members }
import ./ledger { gives_up }
import ./roster { Roster, is_within }
import ./saves { Saves }
import ./settle { Settler }
import ./timing
import ./tree { Scan }
import ./tree_watch { TreeWatch }

pub type MemberFiles {
  top: Path,
  watch: TreeWatch,
  watched: io.Stat,  // The folder that the watch was started on.
  pub readonly settler: Settler,
  pub readonly saves: Saves,
  roster: Roster? = none,  // This says whose file a change is to.
  // The members whose files the latest scan found, and those reported removed or moved since.
  pub readonly found: Set<Member> = Set(),
  departed: Set<Member> = Set(),
}

// Every settle period starts afresh with the watch, since nobody saw what happened before it.
pub fn MemberFiles.start(top: Path, marker: Path, period: Duration) -> MemberFiles {
  watched = io.stat(top) else fail io.error(top, :missing)
  watch = TreeWatch.start(top, marker, tree.is_skipped)
  MemberFiles { top, watch, watched, settler: Settler.new(period), saves: Saves.new() }
}

// Tries again to watch the folders that couldn't be.
pub fn MemberFiles.retry_unwatched(edit self) {
  if @watch.retry() { _ = @take_changes(0s) }
}

// Nothing is known of the file of a member that the roster has just listed, moved or struck off.
pub fn MemberFiles.use_roster(edit self, latest: Roster?, now: MonotonicTime) {
  claim @settler.only_delays(old @settler) and @saves.keeps_doubts(old @saves)

  if @roster is some(before) and latest is some(after) {
    for member in before.listings.keys() + after.listings.keys() {
      if after.changes_place_of(member, before) {
        @settler.restart(member, now)
        @saves.forget(member)
        @departed.add(member)
      }
    }
  }

  @roster = latest
}

// Wherever the member's file could be was read, and it's nowhere, or is whole and leaves the item
// out.
pub spec fn shows_given_up(scan: Scan, saves: Saves, member: Member, item: Item) -> Bool {
  scan.blind_spot() is none and match scan.found.get(member) {
    some(:complete(wished)) => not wished.has(item)
    some(:unconfirmed(version)) => not version.contents.has(item) and not saves.doubts(member)
    some(_) => false
    none => not scan.unlocated.has(member)
  }
}

// The member's file was found, and is whole and closed as far as anyone can tell.
pub spec fn shows_usable(scan: Scan, member: Member) -> Bool {
  scan.found.get(member) is some(:complete(_)) | some(:unconfirmed(_))
}

// Scans the tree, and gives the settler what it says of each file that's found, and of the members
// that are `known`. Returns the scan, and whether the tree has changed since it began.
pub fn MemberFiles.scan(edit self, known: Set<Member>, wishes: Wishes) -> (Scan, Bool) {
  claim @settler.period == old @settler.period and identical(@roster, old @roster)

  claim if succeeds { last tree.scan returned scan and identical(scan, result.0) }

  // All that can free an item comes from this scan, which shows it given up. It waits out any loss.
  claim if succeeds {
    every member: Member, item: Item {
      if asks(wishes, member, item) and gives_up(@settler.sightings.get(member)?.reading, item) {
        shows_given_up(result.0, old @saves, member, item)
          and if @settler.last_loss is some(loss) { @settler.counts_from(member, loss) }
      }
    }
  }

  // So does all that lets the roster take one back.
  claim if succeeds {
    every member, sighting in @settler.sightings {
      if sighting.reading is :complete(_) | :unconfirmed(_) { shows_usable(result.0, member) }
    }
  }

  // A tree with no member's file in it says nothing that can be used.
  claim if succeeds and result.0.found.is_empty() {
    every _, sighting in @settler.sightings { sighting.reading is :unusable(_) }
  }

  // A member that the roster doesn't list has no file, and is only absent if it's known.
  claim if succeeds and @roster is some(listed) {
    every member, sighting in @settler.sightings {
      listed.listings.has(member) or known.has(member) or sighting.reading is :unusable(_)
    }
  }

  scan = tree.scan(@top, @roster, @watch.unwatched)
  readings = scan.readings(known)
  judged = scan.hold_back(@saves.judge(readings), wishes)
  prove every member: Member, item: Item {
    if asks(wishes, member, item) and gives_up(judged.get(member), item) {
      shows_given_up(scan, old @saves, member, item)
    }
  }

  prove every member, reading in judged {
    if reading is :complete(_) | :unconfirmed(_) { shows_usable(scan, member) }
  }

  scanned = Clock.monotonic()
  @settler.observe(judged, scanned)
  there_before = @found.difference(@departed)
  (@found, @departed) = (Set.of(scan.found.keys()), Set())

  // The scan may have landed in the middle of a save whose changes haven't been read yet.
  is_stale = @catch_up()

  // Unless one file has stayed since the scan before, the tree may have been empty in between.
  if @departed.has_all(there_before) { @settler.restart_absent(:everyone, scanned) }
  @settler.wait_out_loss(wishes)

  // So each reading that's waiting is still this scan's.
  prove every member, sighting in @settler.sightings { judged.get(member) == sighting.reading }

  if not tasks.is_canceled() { @saves.remember(readings) }
  (scan, is_stale)
}

// Reads the changes that are waiting, and returns whether any of them calls for another scan.
fn MemberFiles.catch_up(edit self) -> Bool {
  claim @settler.only_delays(old @settler)
  claim if succeeds { MemberFiles.take_changes called }

  // Linux doesn't report that the top's path has come to lead somewhere else.
  if io.stat(@top)?.is_same_file(@watched) != true { fail tree_moved() }

  timing.catch_up(limit => @take_changes(limit))
}

// Returns whether a change that calls for a scan came in time.
pub fn MemberFiles.wait_for_change(edit self, deadline: MonotonicTime) -> Bool {
  claim @settler.only_delays(old @settler)

  while Clock.monotonic() < deadline {
    matters = @take_changes(deadline - Clock.monotonic()) else break
    if matters { return true }
  }

  false
}

// Waits for some changes, and returns whether any calls for a scan, or none if none came in time.
fn MemberFiles.take_changes(edit self, limit: Duration) -> Bool? {
  claim @settler.only_delays(old @settler)

  // Each change starts its periods again, from a time that's read after the change was reported.
  claim before MemberFiles.note(_, _, _) {
    after TreeWatch.next returned _ { Clock.monotonic called }
  }

  claim if succeeds {
    last TreeWatch.next returned reported
      and if reported is some(changes) {
        last Clock.monotonic returned now
          and every change in changes { has_restarted(@settler, @roster, change, now) }
      }
  }

  changes = try @watch.next(limit)
  now = Clock.monotonic()
  var matters = false
  for at, change in changes {
    invariant every done in changes[..at] { has_restarted(@settler, @roster, done, now) }

    if @note(change, now) { matters = true }
  }

  matters
}

fn member_changed(roster: Roster?, change: unix.Change) -> Member? {
  tree.owner_at(roster, system.decode_file_name(change.name))
}

// With a roster, the member's file belongs in or under the folder. Without one, it may be anywhere.
spec fn may_hold(roster: Roster?, folder: Str, member: Member) -> Bool {
  listed = roster else return true
  listed.listings.get(member) is some(listing) and is_within(listing.folder, folder)
}

// The change may have had the member's file in it, so an absence isn't certain. That takes a folder
// that may hold the file, or a namesake of a listed member's.
spec fn may_hide(roster: Roster?, change: unix.Change, member: Member) -> Bool {
  path = system.decode_file_name(change.name)
  (change.is_folder and may_hold(roster, path, member))
    or (roster is some(listed) and listed.listings.has(member) and tree.member_at(path) == member)
}

// Each period that the change puts in doubt counts from `now` or later. A loss is only recorded,
// since which periods it puts in doubt depends on the ledger.
spec fn has_restarted(
  settler: Settler,
  roster: Roster?,
  change: unix.Change,
  now: MonotonicTime,
) -> Bool {
  if change.kind is :events_lost { return settler.has_loss_since(now) }

  every member, sighting in settler.sightings {
    is_in_doubt = member_changed(roster, change) == member
      or (may_hide(roster, change, member) and sighting.reading is :absent)
    if is_in_doubt { sighting.since >= now }
  }
}

// Starts the periods again that the change puts in doubt. Returns whether it calls for a scan.
fn MemberFiles.note(edit self, change: unix.Change, now: MonotonicTime) -> Bool {
  claim @settler.only_delays(old @settler)
  claim if succeeds { has_restarted(@settler, @roster, change, now) }

  // A write puts its file in doubt, and no change is made up or put down to the wrong member.
  claim before Saves.note(_, member, noted) {
    noted == change and member_changed(old @roster, change) == member
  }

  claim if change.kind is :written
      and not change.was_listed
      and member_changed(@roster, change) is some(writer) {
    @saves.doubts(writer)
  }

  // A change to one member's file delays nobody else, and a loss starts no period again by itself.
  // A folder or a namesake only delays the absence of a member that it concerns.
  claim every other: Member {
    is_absent = (old @settler).sightings.get(other)?.reading is some(:absent)
    if member_changed(@roster, change) != other
        and not (may_hide(@roster, change, other) and is_absent) {
      identical(@settler.sightings.get(other), (old @settler).sightings.get(other))
    }
  }

  if change.kind is :watch_ended { fail tree_moved() }

  if change.kind is :events_lost {
    @settler.note_lost_events(now)
    @saves.note_lost_events()
    return true
  }

  path = system.decode_file_name(change.name)
  if change.is_folder { @note_folder(path, change.kind, now) }

  // A listed member isn't absent while a file of its name is anywhere in the tree.
  if @roster is some(listed)
      and tree.member_at(path) is some(named)
      and listed.listings.has(named) {
    @settler.restart_absent(:only([named]), now)
  }

  if member_changed(@roster, change) is some(member) {
    @settler.restart(member, now)
    @saves.note(member, change)
    if change.kind is :removed | :moved_away { @departed.add(member) }
  }

  // Even a misnamed file calls for a scan, which will point it out.
  change.is_folder or tree.is_intent_file(path)
}

// A folder can bring a file in and take it away again before the watch has looked inside.
fn MemberFiles.note_folder(edit self, folder: Str, kind: unix.ChangeKind, now: MonotonicTime) {
  claim @settler.only_delays(old @settler) and identical(@roster, old @roster)
  claim every member, sighting in @settler.sightings {
    if may_hold(@roster, folder, member) and sighting.reading is :absent { sighting.since >= now }
  }

  claim every other: Member {
    is_absent = (old @settler).sightings.get(other)?.reading is some(:absent)
    if not (may_hold(@roster, folder, other) and is_absent) {
      identical(@settler.sightings.get(other), (old @settler).sightings.get(other))
    }
  }

  occupants = occupants_of(@roster, folder)
  @settler.restart_absent(occupants, now)
  if kind is :moved_away { @saves.note_folder_moved_away(occupants) }

  // Without a roster nobody is known to have departed, but every absence has just started again.
  if kind is :removed | :moved_away and occupants is :only(members) { @departed.extend(members) }
}

// Returns the members whose files may be in the folder or below it. Only a roster says whose.
fn occupants_of(roster: Roster?, folder: Str) -> Members {
  claim every member: Member { result.has(member) == may_hold(roster, folder, member) }

  listed = roster else return :everyone
  var members = List<Member>()
  for member, listing in listed.listings {
    if is_within(listing.folder, folder) { members.push(member) }
  }

  :only(members)
}

fn tree_moved() -> error.Error {
  error.other("the folder of intent files was moved or removed")
}
