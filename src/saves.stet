// Tells from the watch whether a save has finished, for the files that a scan can't confirm.
import io
import system
import unix
import ./file_reading { FileReading, Version }
import ./items { Item, Member, Members }
import ./tree { Reading }

// What the watch has shown of a file that parses as a T.
type Sign<T> =
  | nothing
  | writing               // It was written, and hasn't been closed since.
  | closed                // Whatever the next scan reads is a whole save.
  | finished(io.Stat, T)  // The last scan read this whole save.

pub type Trail<T> {
  sign: Sign<T> = :nothing,
  changed_path: Text = "",    // The path of the latest change, which may be a namesake's.
  scanned: io.Stat? = none,   // The file that was last read, unless it may have been written since.
  may_be_away: Bool = false,  // That file may have been moved, so a rename could bring it back.
  was_renamed: Bool = false,  // Since the last scan, a file was renamed into place.
  was_touched: Bool = false,  // Since the last scan, its times, mode or owner were set.
}

pub fn Trail.new<T>() -> Trail<T> { Trail {} }

// A rename finishes a save, unless it may only have moved the file that was already there.
fn Trail.was_replaced<T: Equal + Copy + Owned>(self, stat: io.Stat) -> Bool {
  @was_renamed and (not @may_be_away or @scanned?.is_same_file(stat) == false)
}

// Events can be lost, and a write through a mapping has none, so this goes by the file itself.
fn Trail.is_still_finished<T: Equal + Copy + Owned>(self, version: Version<T>) -> Bool {
  @sign is :finished(stat, contents)
    and contents == version.contents
    and (stat == version.stat or (@was_touched and @changed_path == version.path))
}

// A change only vouches for the file at its own path.
fn Trail.has_finished<T: Equal + Copy + Owned>(self, version: Version<T>) -> Bool {
  (@changed_path == version.path and (@sign is :closed or @was_replaced(version.stat)))
    or @is_still_finished(version)
}

// Forgets what the watch has just shown, so that it can't vouch for a later write.
fn Trail.forget_news<T: Equal + Copy + Owned>(edit self) {
  if @sign is :closed { @sign = :nothing }
  (@was_renamed, @was_touched) = (false, false)
}

// Anything may have happened to the file.
fn Trail.lose_track<T: Equal + Copy + Owned>(edit self) {
  @forget_news()
  (@scanned, @may_be_away) = (none, true)
}

pub fn Trail.note_lost_events<T: Equal + Copy + Owned>(edit self) {
  @lose_track()
  if @sign is :writing { @sign = :nothing }  // Its close may be among those lost.
}

pub fn Trail.note_scan<T: Equal + Copy + Owned>(edit self, reading: FileReading<T>) {
  if reading is :unconfirmed(version) {
    if @has_finished(version) {
      @sign = :finished(version.stat, version.contents)
    } else if @sign is :finished(_, _) {
      @sign = :nothing
    }

    @scanned = version.stat
  }

  if reading is :unconfirmed(_) | :unusable(:malformed(_, _)) { @may_be_away = false }
  @forget_news()
}

pub fn Trail.note_change<T: Equal + Copy + Owned>(edit self, change: unix.Change) {
  path = system.decode_file_name(change.name)
  if path != @changed_path { @forget_news() }

  match change.kind {
    // The watch found the file in a new folder, and reports a creation. It saw none of the save.
    _ if change.was_listed => @lose_track()
    :written => self = Trail { sign: :writing }
    :closed_after_write => self = Trail { sign: :closed }
    :moved_away => @may_be_away = true
    :moved_here => @was_renamed = true
    :metadata_changed => @was_touched = true
    else => {}
  }

  @changed_path = path
}

pub fn Trail.judge<T: Equal + Copy + Owned>(self, reading: FileReading<T>) -> FileReading<T> {
  :unconfirmed(version) = reading else return reading
  if @has_finished(version) { return :complete(version.contents) }
  if @sign is :writing { :unusable(:maybe_open(version.path)) } else { reading }
}

pub type Saves {
  trails: Map<Member, Trail<Set<Item>>> = Map(),
  // The members whose files have changed since the latest scan began.
  pub readonly disturbed: Set<Member> = Set(),
}

// The watch has shown no close or rename of the file since it began, or since the last write.
pub spec fn Saves.doubts(self, member: Member) -> Bool {
  if @trails.get(member) is some(trail) {
    trail.sign is :nothing | :writing and not trail.was_renamed
  }
}

pub spec fn Saves.keeps_doubts(self, before: Saves) -> Bool {
  every member: Member {
    if before.doubts(member) { @doubts(member) }
  }
}

pub fn Saves.new() -> Saves {
  claim every member: Member { result.doubts(member) }

  Saves {}
}

pub fn Saves.note(edit self, member: Member, change: unix.Change) {
  claim if change.kind is :written and not change.was_listed { @doubts(member) }

  // Only a real close or rename of a member's own file ends a doubt.
  claim every writer: Member {
    is_ending = writer == member
      and change.kind is :closed_after_write | :moved_here
      and not change.was_listed
    if (old self).doubts(writer) and not is_ending { @doubts(writer) }
  }

  @trails.get_or_insert(member, Trail {}).note_change(change)
  @disturbed.add(member)
}

pub fn Saves.note_lost_events(edit self) {
  claim @keeps_doubts(old self)

  for _, edit trail in @trails { trail.note_lost_events() }
}

// Call this when another file comes to be the member's.
pub fn Saves.forget(edit self, member: Member) {
  claim @keeps_doubts(old self) and @doubts(member)

  @trails.swap_remove(member)
}

// Call this when a folder has been moved away, with the members whose files may have been in it.
pub fn Saves.note_folder_moved_away(edit self, occupants: Members) {
  claim @keeps_doubts(old self)

  match occupants {
    :everyone => for _, edit trail in @trails { trail.may_be_away = true }
    :only(named) => for member in named {
      if edit @trails.get(member) is some(trail) { trail.may_be_away = true }
    }
  }
}

// Returns a scan's readings, with what the watch showed before it worked into the unconfirmed ones.
pub fn Saves.judge(edit self, readings: Map<Member, Reading>) -> Map<Member, Reading> {
  claim @keeps_doubts(old self)

  // The watch never changes what a file asks for, or makes one absent.
  claim every member, judged in result {
    readings.get(member) is some(reading)
      and if reading is :unconfirmed(version) {
        judged is :unconfirmed(_) | :unusable(_)
          or (judged is :complete(wished) and identical(wished, version.contents))
      } else {
        identical(judged, reading)
      }
  }

  // A file that's in doubt isn't complete, however whole it looks.
  claim every member, reading in readings {
    if reading is :unconfirmed(_) and (old self).doubts(member) {
      result.get(member) is not some(:complete(_))
    }
  }

  @disturbed.clear()
  var judged = Map<Member, Reading>()
  for member, reading in readings {
    judged[member] = (@trails.get(member) else Trail {}).judge(reading)
  }

  judged
}

// Call this once the changes that came during the scan have been noted. The scan may have read a
// disturbed member's file before or after them, so it's left to the next one.
pub fn Saves.remember(edit self, readings: Map<Member, Reading>) {
  claim @keeps_doubts(old self)

  @trails.retain((member, _) => readings.has(member) or @disturbed.has(member))
  for member, reading in readings {
    if not @disturbed.has(member) { @trails.get_or_insert(member, Trail {}).note_scan(reading) }
  }
}
