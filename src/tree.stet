// Reads the tree of intent files. NAME.intent is the file of the member NAME, in whichever folder
// it is, or with a roster, in the one that's listed.
import io
import ./allocation { Wishes, asks }
import ./file_reading { FileReading, OpenedFile }
import ./folders { Entry, describe_unread, is_too_deep, parent_of }
import ./intent
import ./items { Item, Member }
import ./problem { Problem }
import ./roster { Roster }

const suffix = ".intent"

// A disk has this folder at its top, and only root may read it.
const lost_and_found = "lost+found"

// What one scan says about a member.
pub type Reading = FileReading<Set<Item>>

pub type Scan {
  pub readonly found: Map<Member, Reading> = Map(),
  pub readonly unread_folders: List<Text> = [],
  pub readonly has_roster: Bool = false,
  // The listed members whose files weren't found, but may not be gone.
  pub readonly unlocated: Map<Member, Problem> = Map(),
  // Linux wouldn't say whether some member's file is open for writing, usable or not.
  pub readonly has_unknown_writers: Bool = false,
  ignored_files: List<Text> = [],  // They end in .intent, but are no member's.
}
  // A file that was found is never absent, even if it's gone by the time that it's read.
  claim every _, reading in @found { reading is not :absent }

// Returns an unread folder that anyone's file could be in. A roster says where each belongs.
pub fn Scan.blind_spot(self) -> Text? {
  claim (result is none) == (@has_roster or @unread_folders.is_empty())

  if @has_roster { none } else { @unread_folders.first() }
}

// A tree with no member's file in it may be a disk that isn't mounted yet.
pub fn Scan.shows_absent(self, member: Member) -> Bool {
  @blind_spot() is none
    and not @found.is_empty()
    and not @found.has(member)
    and not @unlocated.has(member)
}

// Returns what the scan says about each member that it found or couldn't locate, and each of those
// already known.
pub fn Scan.readings(self, known: Set<Member>) -> Map<Member, Reading> {
  // A member is absent exactly when wherever its file could be was read, and only others' files
  // were found.
  claim every member: Member {
    (result.get(member) is some(:absent)) == (known.has(member) and @shows_absent(member))
  }

  // Anything else that could free a tag comes from the member's own file.
  claim every member, reading in result {
    reading is :absent | :unusable(_) or identical(@found.get(member), reading)
  }

  var readings = copy @found
  for member, problem in @unlocated {
    invariant every _, reading in readings { reading is not :absent }
    invariant every other: Member {
      readings.has(other) == (@found.has(other) or (@unlocated.has(other) and not _rest.has(other)))
    }

    if not readings.has(member) { readings[member] = :unusable(problem) }
  }

  for member in known {
    if not readings.has(member) { readings[member] = @not_found() }
  }

  readings
}

fn Scan.not_found(self) -> Reading {
  if @blind_spot() is some(folder) { return :unusable(:out_of_sight(folder)) }
  if @found.is_empty() { :unusable(:empty_tree) } else { :absent }
}

// Returns the readings, with any that asks for less than before made unusable if a folder wasn't
// read. The member's real file could be in there, and this one a namesake.
pub fn Scan.hold_back(
  self,
  readings: Map<Member, Reading>,
  wishes: Wishes,
) -> Map<Member, Reading> {
  claim every member, reading in result {
    identical(readings.get(member), reading)
      or (reading is :unusable(_) and @blind_spot() is not none)
  }

  claim every member: Member, item: Item {
    if result.get(member) is some(:complete(wished)) and asks(wishes, member, item) {
      wished.has(item) or @blind_spot() is none
    }
  }

  var checked = Map<Member, Reading>()
  for member, reading in readings {
    checked[member] = if @blind_spot() is some(folder) and asks_less(reading, wishes.get(member)) {
      :unusable(:maybe_namesake(folder))
    } else {
      reading
    }
  }

  checked
}

pub fn asks_less(reading: Reading, wished: Set<Item>?) -> Bool {
  reading is :complete(latest) and wished is some(before) and not latest.has_all(before)
}

// Returns what the technician should know, apart from what concerns a member.
pub fn Scan.notices(self) -> List<Text> {
  @unread_folders.map(folder => describe_unread(folder))
    + @ignored_files.map(path => describe_ignored(path))
}

fn describe_ignored(path: Str) -> Text {
  if member_at(path) is none {
    return "ignored {path}: a member's name has only a-z, 0-9, - and _"
  }

  "ignored {path}: the roster doesn't list this file"
}

pub fn is_intent_file(path: Str) -> Bool { path.ends_with(suffix) and not is_hidden(path) }

// Hidden files and folders, such as .git and editors' locks, aren't part of the tree.
fn is_hidden(path: [u8]) -> Bool { path.split('/').any(name => name.starts_with(".")) }

// Returns whether a scan stays out of this folder, or passes over this file.
pub fn is_skipped(path: [u8], is_folder: Bool) -> Bool {
  is_hidden(path) or (is_folder and is_too_deep(path))
}

// Returns the member that a file is named for.
pub fn member_at(path: Str) -> Member? {
  name = path.cut_last('/').1 else path
  Member.of(try name.strip_suffix(suffix))
}

// Returns the member whose file has this path.
pub fn owner_at(roster: Roster?, path: Str) -> Member? {
  claim if result is some(member) and roster is some(listed) {
    member_at(path) == member and listed.folder_of(member) == parent_of(path)
  }

  claim if roster is none { result == member_at(path) }

  member = try member_at(path)
  if roster is some(listed) and listed.folder_of(member) != parent_of(path) { none } else { member }
}

spec fn owner_of(roster: Roster?, path: Str) -> Member? {
  if is_intent_file(path) { owner_at(roster, path) } else { none }
}

// A file could come and go unseen in a folder that isn't watched, so that counts as unreadable.
// Fails only if the top can't be read, or the task is canceled.
pub fn scan(top: Path, roster: Roster? = none, unwatched: Set<Text> = Set()) -> Scan {
  claim if succeeds { result.has_roster == (roster is not none) }

  // Nothing is opened but a member's own file.
  claim before read_intent(_, path) { owner_of(roster, path) is not none }
  claim never uses files except [io.Folder.open_to_read, list_tree, read_intent]

  // With a roster, only a listed member has a file.
  claim if succeeds and roster is some(listed) {
    every member, _ in result.found { listed.listings.has(member) }
  }

  // A member whose file the walk lists is found.
  claim if succeeds {
    last list_tree returned (entries, _) and every entry in entries {
      if owner_of(roster, entry.name) is some(member) { result.found.has(member) }
    }
  }

  // Only the top's lost+found is left out of the folders that weren't read, whether the walk failed
  // on them or stayed out.
  claim if succeeds and result.unread_folders.is_empty() {
    last list_tree returned (entries, unreadable)
      and (every path in unreadable { path == "lost+found" })
      and every entry in entries {
        if entry.is_folder { is_hidden(entry.name) or not is_skipped(entry.name, true) }
      }
  }

  // A member's wishes are read from its own file.
  claim if succeeds {
    every member, reading in result.found {
      reading is :unusable(_) or any read_intent(_, path) returned its_reading {
        owner_of(roster, path) == member and identical(its_reading, reading)
      }
    }
  }

  folder = io.Folder.open_to_read(top)
  (entries, unreadable) = list_tree(folder, unwatched)
  too_deep = entries.filter(hides_files).map(entry => copy entry.name)
  (paths, ignored_files) = intent_files(entries, roster)

  var found = Map<Member, Reading>(), has_unknown_writers = false
  for member, its_paths in paths {
    found[member] = if its_paths is [path] {
      read_intent(folder, path, edit has_unknown_writers)
    } else {
      :unusable(:several_files(its_paths))
    }
  }

  unlocated = match roster {
    some(listed) =>
      find_unlocated(listed, found, folders_read(entries, unreadable + too_deep), ignored_files)
    none => Map()
  }

  Scan {
    found,
    unread_folders: unreadable.filter(path => path != lost_and_found) + too_deep,
    has_roster: roster is not none,
    unlocated,
    has_unknown_writers,
    ignored_files,
  }
}

// The walk follows no link, so a folder that's behind one isn't among these.
fn folders_read(entries: [Entry], unread: [Text]) -> Set<Text> {
  var listed = Set.of<Text>([""])
  for entry in entries {
    if entry.is_folder { listed.add(entry.name) }
  }

  listed.difference(Set.of(unread))
}

fn find_unlocated(
  roster: Roster,
  found: Map<Member, Reading>,
  folders: Set<Text>,
  ignored_files: [Text],
) -> Map<Member, Problem> {
  // A listed member is only left to be absent if its folder was read, and it has no namesake.
  claim every member, listing in roster.listings {
    found.has(member)
      or result.has(member)
      or (folders.has(listing.folder) and every path in ignored_files { member_at(path) != member })
  }

  var namesakes = Map<Member, Text>()
  for at, path in ignored_files {
    invariant every done in ignored_files[..at] {
      if member_at(done) is some(member) { namesakes.has(member) }
    }

    if member_at(path) is some(member) { namesakes[member] = path }
  }

  var unlocated = Map<Member, Problem>()
  for member, listing in roster.listings {
    invariant every other, its in roster.listings {
      _rest.has(other)
        or found.has(other)
        or unlocated.has(other)
        or (folders.has(its.folder) and not namesakes.has(other))
    }

    if found.has(member) { continue }
    if not folders.has(listing.folder) {
      unlocated[member] = :no_folder(listing.folder)
    } else if namesakes.get(member) is some(path) {
      unlocated[member] = :misplaced(path)
    }
  }

  unlocated
}

// Returns all that's in the tree, and the folders that couldn't be read.
fn list_tree(top: io.Folder, unwatched: Set<Text>) -> (List<Entry>, List<Text>) {
  (entries, unreadable) = folders.walk(
    top,
    "",
    below => not is_skipped(below, is_folder: true),
    below => {
      if unwatched.has(below) { fail top.error(below, :other) }
      folders.list(top, below)
    },
  )

  (entries.sorted_by(entry => entry.name[..]), unreadable)
}

// Returns whether this is a folder that's part of the tree, but that the walk stays out of.
fn hides_files(entry: Entry) -> Bool {
  entry.is_folder and is_skipped(entry.name, is_folder: true) and not is_hidden(entry.name)
}

// Returns the paths of each member's files, and of the intent files that are no member's.
fn intent_files(entries: [Entry], roster: Roster?) -> (Map<Member, List<Text>>, List<Text>) {
  claim every entry in entries {
    if owner_of(roster, entry.name) is some(member) { result.0.has(member) }
  }

  claim every member, _ in result.0 {
    if roster is some(listed) { listed.listings.has(member) }
  }

  claim every member, its_paths in result.0 {
    every path in its_paths { owner_of(roster, path) == member }
  }

  var paths = Map<Member, List<Text>>(), ignored = List<Text>()
  for entry in entries {
    if not is_intent_file(entry.name) { continue }
    match owner_at(roster, entry.name) {
      some(member) => paths.get_or_insert(member, []).push(entry.name)
      none => ignored.push(entry.name)
    }
  }

  (paths, ignored)
}

fn read_intent(folder: io.Folder, path: Str, edit has_unknown_writers: Bool) -> Reading {
  claim if succeeds { result is not :absent }

  // A file is only complete if Linux said that nobody has it open for writing.
  claim if succeeds and result is :complete(_) {
    any io.Folder.is_open_for_writing(_, asked) returned answer {
      asked == path and answer == false
    }
  }

  // What it asks for is what the parser made of it.
  claim if succeeds and result is :complete(wished) {
    any intent.parse(_) returned parsed { identical(parsed, wished) }
  }

  claim if succeeds and result is :unconfirmed(version) {
    any intent.parse(_) returned parsed { identical(parsed, version.contents) }
  }

  {
    file = OpenedFile(folder, path, edit has_unknown_writers)

    // A file that's overwritten in place can be half new and still have its old `end`.
    if file.has_writer == true { return :unusable(:being_written(path)) }
    file.reading(file.parse(contents => intent.parse(contents)))
  } catch problem {
    if problem is :unreadable(_, :canceled) { fail folder.error(path, :canceled) }
    :unusable(problem)
  }
}
