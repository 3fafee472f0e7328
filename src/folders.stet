// Lists a tree that other people change, so that whatever goes wrong with a folder stays with it.
// io's own walk ends at a busy folder, blames the parent of one that can't be looked up, and takes
// one for empty if its listing says that it's missing.
import io
import tasks

// The name is a path below the top. What can't be looked up may be a folder, so it counts as one.
pub data Entry { name: Text, is_folder: Bool }

// One member mustn't stall the others. Following a chain of 1,000 folders takes over 10 seconds.
const max_folder_depth = 32

// A folder that's being renamed back and forth can be missing when it's read, and back when it's
// looked up. A tight loop of renames does cause this many misses in a row. The folder then counts
// as unreadable until it's next tried, which frees nothing, and keeps the walk from being held up.
const max_misses = 10

// Returns all that `read` finds in and below `start`, and the folders that couldn't be read. Fails
// only if the top is one of those, or the task is canceled.
pub fn walk(
  top: io.Folder,
  start: Str,
  enter: fn(Str) -> Bool,
  read: fn(Str) -> List<Entry> fails io.Error,
) -> (List<Entry>, List<Text>) {
  // No failure is kept quiet.
  claim if succeeds {
    every read_unless_gone(_, failing, _) failed _ { result.1.has(failing) }
  }

  var entries = List<Entry>(), unreadable = List<Text>(), waiting: List<Text> = [start]
  while waiting.pop() is some(folder) {
    found = read_unless_gone(top, folder, read) catch e {
      if folder.is_empty() or tasks.is_canceled() { fail e }
      unreadable.push(folder)
      continue
    }

    for entry in found {
      if entry.is_folder and enter(entry.name) { waiting.push(entry.name) }
    }

    entries.append(found)
  }

  (entries, unreadable)
}

// A folder that has gone has nothing in it. One that's still there is only said to be missing, as
// when a disk fails to mount itself.
fn read_unless_gone(
  top: io.Folder,
  folder: Str,
  read: fn(Str) -> List<Entry> fails io.Error,
) -> List<Entry> {
  for _ in 0..max_misses {
    return read(folder) catch io.Error { reason: :missing, .. } {
      if folder.is_empty() or may_be_folder(top, folder) { continue }
      []
    }
  }

  fail top.error(folder, :missing)
}

pub fn may_be_folder(top: io.Folder, path: Str) -> Bool {
  (top.stat(path)?.kind is some(:folder)) catch _ { true }
}

// Returns what's directly in the folder, in order.
pub fn list(top: io.Folder, folder: Str) -> List<Entry> {
  entries = top.list(folder) catch e {
    // One entry that can't be looked up fails the whole listing.
    paths = top.list_names(folder).map(name => join(folder, name))
    if e.reason is :denied and paths.all(path => is_denied(top, path)) { fail e }
    return paths.map(path => Entry { name: path, is_folder: may_be_folder(top, path) })
  }

  entries.map(entry => Entry {
    name: join(folder, entry.name),
    is_folder: entry.stat.kind is :folder,
  })
}

// This is so of all that's in a folder that may be listed but not entered.
fn is_denied(top: io.Folder, path: Str) -> Bool {
  _ = top.stat(path) catch e { return e.reason is :denied }
  false
}

fn join(folder: Str, name: Str) -> Text {
  if folder.is_empty() { name } else { "{folder}/{name}" }
}

// The top's own path is "".
pub fn parent_of(path: Str) -> Str {
  if path.cut_last('/') is (folder, some(_)) { folder } else { "" }
}

pub fn is_too_deep(folder: [u8]) -> Bool { folder.count(byte => byte == '/') >= max_folder_depth }

pub fn describe_unread(folder: Str) -> Text {
  reason = if is_too_deep(folder) {
    "is more than {max_folder_depth} deep"
  } else {
    "can't be read"
  }

  "the folder {folder} {reason}"
}
