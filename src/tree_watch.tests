import file_details
import system { Disks, FakeDisk }
import unix { FakeWatch }
import ./fake_linux { lose_events }
import ./tree

fn disk_with_folders() -> FakeDisk {
  var disk = FakeDisk.new()
  for path in ["in/a/a/file", "in/b/file", "out/a/file", "lock"] { disk.files[path] = [] }
  disk
}

with Fs, Disk, Disks, FileInfo, FileControl = disk_with_folders(), Watch = FakeWatch.new()

fn start() -> TreeWatch { TreeWatch.start("in", "lock", tree.is_skipped) }

fn TreeWatch.news(edit self) -> List<Text> {
  var news = List<Text>()
  while @next(50ms) is some(changes) {
    news.append(changes.map(change => "{change.kind} {change.name.utf8_lossy()}"))
  }

  news
}

test "a folder that arrives is reported with its files, and one that leaves is no longer heard" {
  var watch = start()
  io.rename("out", "in/c")
  expect watch.news() == ["moved_here c", "created c", "created c/a/file"]
  io.rename("in/c", "out")
  expect watch.news().has("moved_away c")
  io.save("out/a/file", "")
  expect watch.news().is_empty()
}

test "a folder that couldn't be read is reported once it can" {
  file_details.chmod("in/b", 0)
  var watch = start()
  expect watch.retry() and watch.news().is_empty()
  file_details.chmod("in/b", 0o755)
  _ = watch.news()
  expect watch.retry() and watch.news() == ["created b", "created b/file"] and not watch.retry()
}

test "the watch ends if the top is moved or removed" {
  var watch = start()
  if each(true, false) { io.rename("in", "away") } else { io.remove_tree("in") }
  expect watch.news().has("watch_ended ")
}

// Answers one request to watch b as if a link to a had been swapped in for that instant.
data Misled { is_armed: Bool = true }

Misled is Watch {
  fn add(edit self, watcher: unix.Watcher, path: Path) -> Watch.add {
    is_misled = path.display().ends_with("/b") and replace(edit @is_armed, false)
    Watch.add(watcher, if is_misled { "in/a" } else { path })
  }

  forward open, add_tree, remove, read, close
}

test "a link that's swapped in doesn't take another folder's watch away" {
  var watch = with Watch = Misled {} { start() }
  io.rename("in/b", "away")
  _ = watch.news()
  io.remove_tree("in/a/a")
  expect watch.news().has("removed a/a")
}

table Spot | path: Str {
  a        | "in/a"
  a_a      | "in/a/a"
  a_b      | "in/a/b"
  b        | "in/b"
  b_a      | "in/b/a"
  hidden   | "in/.a"
  outside  | "out/a"
}

// A step that isn't possible just then is left out.
type Step =
  | make(Spot)
  | link(Spot)
  | delete(Spot)
  | move(Spot, Spot)
  | exchange(Spot, Spot)
  | lose
  | read

type Steps = List<Step> where it.size <= 12

fn Step.make_in(self, here: io.Folder, edit watch: TreeWatch) {
  match self {
    :make(spot) => here.make_folders(spot.path)
    :link(spot) => file_details.make_symlink("../out", path_of(spot.path))
    :delete(spot) => here.remove_tree(spot.path)
    :move(from, to) => here.rename(from.path, to.path)
    :exchange(first, second) => _ = here.swap(first.path, second.path)
    :lose => {
      _ = tasks.limit_waits(50ms, () => Watch.read(watch.queue))
      lose_events()
    }
    :read => _ = watch.news()
  }
}

fn path_of(path: Str) -> Path {
  here: Path = "."
  here.inside(path) else panic("a test's paths are relative")
}

test "whatever becomes of the folders, just those in the tree are watched, by their own paths" (
  steps: Steps,
) {
  var watch = start()
  for step in steps {
    step.make_in(io.Folder.open_to_edit("."), edit watch) catch _ {}
  }

  _ = watch.news()
  folders = io
    .walk("in", enter: below => not below.starts_with("."))
    .filter(entry => entry.stat.kind is :folder and not entry.name.starts_with("."))
  expect Fs.watch_count_() == folders.size + 1
  for folder in folders {
    io.open_to_write(path_of("in/{folder.name}/new")).close()
    expect watch.news() == ["created {folder.name}/new", "closed_after_write {folder.name}/new"]
  }
}

test "a link that takes a folder's place isn't watched" {
  var watch = start()
  io.remove_tree("in/b")
  file_details.make_symlink("a", "in/b")
  _ = watch.news()
  io.remove_tree("in/a/a")
  expect not watch.news().has("removed b/a")
}

test "running out of watches is a failure, and not an unreadable folder" {
  var watch = start()
  Fs.max_watches = Fs.watch_count_()
  io.make_folders("in/c")
  expect watch.next(50ms) fails io.Error { reason: :too_many, .. }
}
