// Watches a tree of folders that other people change. Unlike file_watch, it looks through a folder
// once for each batch of changes, and not once for each rename, and it leaves no change unread.
import io
import system
import tasks
import unix { Change, Watch }
import ./folders { Entry, parent_of }

// Linux's queue is read until there's a lull this long. After `longest_read`, it's a flood.
const lull = 5ms
const longest_read = 20ms

// The ids of the changes that this module makes up. Linux counts its watches from 1, so neither can
// be taken for the top's or a mark's. It gives the second to a loss of its own.
const no_watch_id = 0
const loss_id = -1

pub unique type TreeWatch {
  top: Path,
  marker: Path,
  is_skipped: fn([u8], Bool) -> Bool,
  queue: unix.Watcher,  // Linux's queue of events, from one watch on each folder.
  top_id: Int,
  // The paths below the top that each watch stands for. A link that's swapped in just as a folder
  // is being watched leads to another's watch, which then has both paths until the swap is read.
  paths: Map<Int, List<Text>> = Map(),
  stale: Set<Text> = Set(),  // What's at these paths, and below them, has to be watched afresh.
  pub readonly unwatched: Set<Text> = Set(),
}

// The marker is any file of the program's own, which is opened and closed but never changed.
// `is_skipped` gets a path below the top, and whether it's a folder.
pub fn TreeWatch.start(
  top: Path,
  marker: Path,
  take is_skipped: fn([u8], Bool) -> Bool,
) -> TreeWatch {
  queue = match Watch.open() {
    :ok(opened) => opened
    :failed(reason) => fail io.error(top, reason)
  }

  top_id = add(queue, top)
  var watch = TreeWatch { top, marker, is_skipped, queue, top_id, stale: Set.of<Text>([""]) }

  _ = watch.refresh()
  watch
}

// Returns the same id as before if the folder is already watched.
fn add(queue: unix.Watcher, path: Path) -> Int {
  match Watch.add(queue, path) {
    :ok(id) => id
    :failed(:full) => fail io.error(path, :too_many)  // Linux has run out of watches, not of disk.
    :failed(reason) => fail io.error(path, reason)
  }
}

// Has `next` try again to watch the folders that it couldn't. Returns whether there are any.
pub fn TreeWatch.retry(edit self) -> Bool {
  @stale.add_all(@unwatched)
  not @unwatched.is_empty()
}

// Waits for changes, and returns them by their paths below the top, or none if none came in time.
// Each change from before the call is among them, unless they end with `events_lost`.
//
// One change stands for all the folders below a folder. If that has arrived, each file in it is
// also reported, as `was_listed`. It's only the top whose watch ends.
pub fn TreeWatch.next(edit self, limit: Duration) -> List<Change>? {
  events = @read_queue(limit)
  if events.is_empty() and @stale.is_empty() { return none }
  if events.any(event => event.id == @top_id and event.kind is :watch_ended) { return [ended()] }

  var changes = events.flat_map(event => @changes_for(event))
  for change in changes {
    if change.is_folder and change.kind is not :metadata_changed {
      @stale.add(system.decode_file_name(change.name))
    }
  }

  has_lost = events.any(event => event.kind is :events_lost)
  if has_lost { @stale.add("") }
  listed = @refresh() else return [ended()]

  // A lost move may have given any of these changes the wrong path, so the loss comes last.
  changes.append(if has_lost { [lost()] } else { listed })
  changes
}

pub fn ended() -> Change { Change { id: no_watch_id, kind: :watch_ended } }
fn lost() -> Change { Change { id: loss_id, kind: :events_lost } }

// Waits for events, and returns at least all that were queued before the call.
fn TreeWatch.read_queue(self, limit: Duration) -> List<Change> {
  // It only stops at an empty queue, at a loss, or at a mark that it made after the call.
  claim if succeeds {
    last TreeWatch.read returned none
      or result.any(event => event.kind is :events_lost)
      or (last add returned mark and result.any(event => event.id == mark))
  }

  var events = @read(limit) else return []
  deadline = Clock.monotonic() + longest_read
  while Clock.monotonic() < deadline { events.append(@read(lull) else return events) }

  mark = add(@queue, @marker) catch _ { return events + [lost()] }
  events.append(@read_to_mark(mark) catch _ { [lost()] })
  _ = Watch.remove(@queue, mark)
  events
}

// A flood never lets the queue be seen empty. But the queue is in order, so this puts an event of
// its own at the end, and reads as far as that. If there's no room for it, Linux reports a loss.
// `mark` is a new watch on the marker, so no earlier event has that id.
fn TreeWatch.read_to_mark(self, mark: Int) -> List<Change> {
  claim if succeeds {
    last TreeWatch.read returned none
      or result.any(event => event.id == mark or event.kind is :events_lost)
  }

  io.open_to_write(@marker, durable: false).close()

  var events = List<Change>()
  while @read(lull) is some(more) {
    is_done = more.any(event => event.id == mark or event.kind is :events_lost)
    events.append(more)
    if is_done { break }
  }

  events
}

// Returns none if the queue stayed empty, or the task is canceled.
fn TreeWatch.read(self, limit: Duration) -> List<Change>? {
  match tasks.limit_waits(limit, () => Watch.read(@queue)) {
    :ok(events) => events
    :timed_out => none
    // If the limit passes before the read begins, the queue isn't even looked at.
    :canceled => if tasks.is_canceled() { none } else { [] }
    :failed(reason) => fail io.error(@top, reason)
    :malformed => fail io.error(@top, :other)
  }
}

fn TreeWatch.changes_for(self, event: Change) -> List<Change> {
  paths = @paths.get(event.id) else return []
  paths.filter_map(folder => {
    path = bytes_of(folder)
    if not event.name.is_empty() {
      name = if path.is_empty() { copy event.name } else { concat([path, "/", event.name]) }
      if @is_skipped(name, event.is_folder) { none } else { Change { ..event, name } }
    } else if event.kind is :watch_ended {
      // Its parent reports everything else that happens to a folder, but not an unmount.
      Change { id: event.id, kind: :removed, is_folder: true, name: path }
    } else if path.is_empty() {
      copy event
    } else {
      none
    }
  })
}

// Watches what's now at the stale paths. Returns what has arrived there, or none if the top's path
// has come to lead somewhere else.
fn TreeWatch.refresh(edit self) -> List<Change>? {
  if @stale.is_empty() { return [] }
  top = io.Folder.open_to_read(@top) catch io.Error { reason: :missing, .. } { return none }
  if add(@queue, @top) != @top_id { return none }

  stale = replace(edit @stale, Set())
  for _, edit paths in @paths { paths.retain(folder => not is_in_any(folder, stale)) }
  @unwatched.retain(folder => not is_in_any(folder, stale))

  var listed = List<Change>()
  for path in stale {
    if path.is_empty() or not is_in_any(parent_of(path), stale) {
      listed.append(@watch_from(top, path))
    }
  }

  // A folder that only moved has kept its watch. Linux has already ended a removed one's.
  for id, paths in @paths {
    if paths.is_empty() { _ = Watch.remove(@queue, id) }
  }

  @paths.retain((_, paths) => not paths.is_empty())
  listed
}

// Returns whether the path is one of these folders, or is below one.
fn is_in_any(path: Str, outer: Set<Text>) -> Bool {
  outer.has(path) or (not path.is_empty() and is_in_any(parent_of(path), outer))
}

// Watches the folder, if it's there, and those below it. Returns a change for it and for each file.
fn TreeWatch.watch_from(edit self, top: io.Folder, start: Str) -> List<Change> {
  if not folders.may_be_folder(top, start) { return [] }

  is_skipped = @is_skipped
  var shortage: io.Error? = none
  (entries, unreadable) = folders.walk(
    top,
    start,
    below => not is_skipped(below, true),
    below => @watch_and_list(top, below, edit shortage),
  )

  // Running out of watches is no one folder's fault.
  if shortage is some(error) { fail error }

  @unwatched.extend(unreadable)
  if unreadable.has(start) { return [] }
  files = entries.filter(entry => not entry.is_folder and not is_skipped(entry.name, false))
  [arrival(start, is_folder: true)] + files.map(file => arrival(file.name, is_folder: false))
}

// The watch comes first, so that whatever the listing misses is reported. But it may have followed
// a link, which the listing won't, so it has no path until then.
fn TreeWatch.watch_and_list(
  edit self,
  top: io.Folder,
  folder: Str,
  edit shortage: io.Error?,
) -> List<Entry> {
  id = add(@queue, @top.inside(folder) else @top) catch e {
    if e.reason is :too_many { shortage = e }
    fail e
  }

  edit paths = @paths.get_or_insert(id, [])
  entries = folders.list(top, folder)
  paths.push(folder)
  entries
}

fn arrival(path: Str, is_folder: Bool) -> Change {
  Change { id: no_watch_id, kind: :created, is_folder, name: bytes_of(path), was_listed: true }
}

fn bytes_of(path: Str) -> List<u8> {
  system.encode_file_name(path) else panic("each path was made of names that Linux gave")
}
