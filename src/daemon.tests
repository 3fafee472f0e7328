// These tests run the loop through lost events, unreadable folders and a switch that fails.
import file_details
import io
import system { Disks, FakeLog }
import unix { FakeWatch, Watch }
import ./contest {
  acme_file, beside, contested_disk, has_setting, has_tag, lose_events_each_second, pause,
  save_roster,
}
import ./fake_linux { lose_events }
import ./switch { Switch }
import ./switch_file { SwitchFile }

with Fs, Disk, Disks, FileInfo, FileControl = contested_disk(),
  Watch = FakeWatch.new(),
  Log = FakeLog.new(),
  Switch = SwitchFile { path: "switch" }

fn beside_daemon(start: Duration = 10s, scene: concurrent fn() fails io.Error) {
  beside(options => run(options), start, scene)
}

test "after lost events, a second scan confirms that a file is gone, and removals go first" {
  beside_daemon(() => {
    Fs.files.swap_remove("in/a/acme.intent")
    lose_events()
    pause(4.9s)
    expect has_tag("acme")
    pause(400ms)
    expect has_tag("bolt")
  })

  expect before Switch.remove(_) { Switch.add never called }
  expect before Switch.add(_) { last Switch.remove returned :done }
}

test "rescans that each land in the middle of a save free nothing" {
  beside_daemon(() => {
    Fs.files.swap_remove("in/a/acme.intent")
    for _ in 0..10 {
      lose_events()  // For all that the daemon knows, the file has been back.
      pause(3s)
    }

    Fs.files["in/a/acme.intent"] = copy acme_file.bytes
    pause(2m)
  })

  expect Switch.remove never called
}

const loss_notice = "events were lost, so nothing can be given up until that stops for 5s"

test "while events are being lost, a new member gets a free tag, and nobody gives one up" {
  beside_daemon(() => {
    io.save("in/a/acme.intent", "port 1\nend")
    io.save("in/cafe.intent", "port 3 vlan 300\nend")
    lose_events_each_second(6)
    expect has_setting("port 3 vlan 300 cafe")
    lose_events_each_second(19)
    pause(4.9s)
    expect has_tag("acme")
    pause(400ms)
    expect has_tag("bolt")
  })

  expect Log.lines.count(line => line == loss_notice) == 1
}

// What a member does to its file, a setting that comes or goes once that counts, and whether it
// waits for the losses to stop, as it does if it gives anything up.
table Edit      | file: Str | text: Str?                    | setting: Str          | waits: Bool {
  joins         | "cafe"    | "port 3 vlan 30\nend"         | "vlan 30 cafe"        | false
  adds          | "a/acme"  | "port 1 vlan 10 11\nend"      | "vlan 11 acme"        | false
  drops         | "a/acme"  | "port 1\nend"                 | "vlan 10 acme"        | true
  swaps         | "a/acme"  | "port 1 vlan 11\nend"         | "vlan 11 acme"        | true
  unlinks       | "a/acme"  | "port 1\nport 3 vlan 10\nend" | "port 1 vlan 10 acme" | true
  stops_waiting | "b/bolt"  | "port 2 vlan 11\nend"         | "vlan 11 bolt"        | true
  leaves        | "a/acme"  | none                          | "port 1 acme"         | true
}

fn Edit.make_unreported(self) {
  path = "in/{@file}.intent"
  match @text {
    some(text) => Fs.files[path] = copy text.bytes
    none => Fs.files.swap_remove(path)
  }
}

type Losses = List<Bool> where it.size <= 12

test "an edit counts after a period, which each loss starts again if it gives anything up" (
  change: Edit,
  losses: Losses,
) {
  beside_daemon(() => {
    had_setting = has_setting(change.setting)
    change.make_unreported()
    lose_events()

    var waited = 0s, counts = false
    for is_lost in losses + [false, false, false] {
      // This looks just before a period could end, just after, and before the next loss.
      for time in [900ms, 400ms, 700ms] {
        pause(time)
        waited += time
        if waited >= 5s { counts = true }
        expect (has_setting(change.setting) != had_setting) == counts
      }

      if is_lost { lose_events() }
      if is_lost and change.waits { waited = 0s }
    }
  })
}

test "lost events are logged again only after a settle period with none" {
  (gap, count) = each((4.9s, 1), (5.2s, 3), (2m, 3))
  beside_daemon(() => {
    for _ in 0..3 {
      lose_events_each_second(2)
      pause(gap - 1s)
    }
  })

  expect Log.lines.count(line => line == loss_notice) == count
}

test "a folder that came and went unseen may have had the file in it" {
  name = each("passing", "passing.intent")
  beside_daemon(() => {
    io.remove("in/a/acme.intent")
    pause(3s)
    io.make_folders("in/{name}")
    io.remove("in/{name}")
    pause(4.9s)
    expect has_tag("acme")
    pause(400ms)
    expect has_tag("bolt")
  })
}

test "a change that's never reported is found by the regular rescan" {
  beside_daemon(() => {
    Fs.files.swap_remove("in/a/acme.intent")
    pause(1m + 6s)
    expect has_tag("bolt")
  })
}

test "a folder that can't be read frees nothing" {
  mode = each(0, 0o111, 0o444)
  beside_daemon(() => {
    file_details.chmod("in/a", mode)
    pause(5m)
  })

  expect Switch.remove never called and Log.lines.has("the folder a can't be read")
}

test "a namesake frees nothing while the real file's folder can't be read" {
  beside_daemon(() => {
    file_details.chmod("in/a", 0)
    io.save("in/b/acme.intent", "end")
    pause(5m)
  })

  expect Switch.remove never called
}

test "while a folder can't be read, a member can ask for more, and waits to give anything up" {
  beside_daemon(() => {
    io.make_folders("in/private")
    file_details.chmod("in/private", 0)
    io.save("in/a/acme.intent", "port 1\nend")
    io.save("in/b/bolt.intent", "port 2 vlan 10 11\nend")
    pause(6s)
    expect has_tag("acme") and io.read_text("switch").contains("vlan 11 bolt")
    expect io.read_text("reports/acme.txt")
      .starts_with("problem: nothing can be given up while the folder private can't be read")

    file_details.chmod("in/private", 0o755)
    pause(4.9s)
    expect has_tag("acme")
    pause(400ms)
    expect has_tag("bolt")
  })
}

fn make_unreadable_folder(path: Path) {
  io.make_folders(path)
  file_details.chmod(path, 0)
}

test "a disk's own lost+found holds nothing back, and isn't mentioned" {
  make_unreadable_folder("in/lost+found")
  is_deleted = each(false, true)
  beside_daemon(() => {
    if is_deleted {
      io.remove("in/a/acme.intent")
    } else {
      io.save("in/a/acme.intent", "port 1\nend")
    }

    pause(5.3s)
    expect has_tag("bolt")
    for name in io.list_names("reports") { expect io.read_text("reports/{name}").starts_with("ok") }
  })

  expect not Log.lines.any(line => line.contains("lost+found"))
}

test "a lost+found in a member's folder holds things back like any other" {
  make_unreadable_folder("in/b/lost+found")
  beside_daemon(() => {
    io.save("in/a/acme.intent", "port 1\nend")
    pause(2m)
    expect has_tag("acme")
    expect io.read_text("reports/acme.txt")
      .starts_with("problem: nothing can be given up while the folder b/lost+found can't be read")
  })
}

test "a push that fails is tried again, and the reports wait for it" {
  beside_daemon(() => {
    for _ in 0..3 { Switch.add.answer_next(:timed_out) }
    io.remove("in/a/acme.intent")
    pause(6s)
    expect not has_tag("bolt") and io.read_text("reports/bolt.txt").starts_with("conflict")
    pause(10s)
    expect has_tag("bolt") and io.read_text("reports/bolt.txt").starts_with("ok")
  })

  expect Log.lines.count(line => line == "will try again: the switch didn't answer") == 1
}

test "a switch that's been wiped or changed by hand is put right" {
  had = Fs.files["switch"]
  by_hand = each("", "vlan 10 bolt\n")
  beside_daemon(() => {
    io.save("switch", by_hand)
    pause(1m)
  })

  expect Fs.files["switch"] == had
}

test "the log doesn't name CAP_LEASE while Linux says whether files are open" {
  beside_daemon(() => {
    _file = io.open_to_write("in/a/acme.intent")
    io.save("in/b/bolt.intent", "port")
    pause(2m)
  })

  expect not Log.lines.any(line => line.contains("CAP_LEASE"))
}

const cole_file = "port 1\nend\n"

// Runs the scene just after a restart. Cole holds nothing, and is waiting for Acme's port.
fn after_restart(scene: concurrent fn() fails io.Error) {
  Fs.files["in/c/cole.intent"] = copy cole_file.bytes
  beside_daemon(() => {})
  beside_daemon(100ms, scene)
}

fn has_conflict(member: Str, item: Str) -> Bool {
  io.read_text("reports/{member}.txt").contains("conflict: {item} ")
}

test "after a restart, the old reports stand until files have settled, however long that takes" {
  after_restart(() => {
    pause(3s)
    lose_events()
    pause(3s)
    lose_events()
    pause(1s)
    expect has_conflict(each("acme", "bolt"), "vlan 10")
  })
}

test "a member that saves its file just after a restart keeps its report" {
  after_restart(() => {
    pause(3s)
    io.save("in/c/cole.intent", cole_file)
    pause(3s)
    expect has_conflict("cole", "port 1")
  })
}

test "a start on an empty tree keeps the report of a member that holds nothing" {
  after_restart(() => {
    for folder in ["a", "b", "c"] { io.remove_tree("in/{folder}") }
    pause(1m)
    expect io.exists("reports/cole.txt")
  })
}

// None of these changes what anyone asks for.
type Stir = lost_events | other_file | cole_saves | cole_hidden | wait
type Stirs = List<Stir> where it.size <= 10

test "a restart takes no conflict from the report of a member that's still there" (stirs: Stirs) {
  after_restart(() => {
    for stir in stirs {
      match stir {
        :lost_events => lose_events()
        :other_file => io.save("in/b/Misnamed.intent", "")
        :cole_saves => {
          file_details.chmod("in/c", 0o755)
          io.save("in/c/cole.intent", cole_file)
        }
        :cole_hidden => file_details.chmod("in/c", 0)
        :wait => {}
      }

      pause(2s)
      expect has_conflict("acme", "vlan 10") and has_conflict("bolt", "vlan 10")
      expect has_conflict("cole", "port 1")
    }
  })
}

test "while events are being lost, nothing is taken back, and a free tag is still given" {
  save_roster("10")
  beside_daemon(() => {
    save_roster("11")
    pause(1s)
    io.save("in/a/acme.intent", "port 1 vlan 10 11\nend")
    pause(3.5s)
    lose_events_each_second(10)
    expect has_setting("port 1 vlan 11 acme")
    expect io.read_text("reports/acme.txt").starts_with("overdue: vlan 10 isn't allowed")
    pause(4.9s)
    expect has_tag("acme")
    pause(500ms)
    expect has_tag("bolt")
  })
}

test "a roster that's changed with no report is found by the regular rescan" {
  save_roster("10")
  beside_daemon(() => {
    Fs.files["etc/roster"] = Fs.files["etc/roster"].replace("1 vlans 10", "1 vlans 11")
    pause(1m + 6s)
    expect has_tag("bolt")
  })
}

test "a roster that's saved while the tree is away takes effect once it's back" {
  save_roster("10")
  beside_daemon(() => {
    io.rename("in", "away")
    pause(2s)
    save_roster("11")
    pause(10s)
    io.rename("away", "in")
    pause(4.9s)
    expect has_tag("acme")
    pause(2s)
    expect has_tag("bolt")
  })
}

// A watch for a program that's so busy that each change takes it 20 ms.
data SlowWatch { backlogs: Map<unix.WatcherId, List<unix.Change>> = Map() }

SlowWatch is Watch {
  fn read(edit self, watcher: unix.Watcher) -> Watch.read {
    edit backlog = @backlogs.get_or_insert(watcher.id(), [])
    if backlog.is_empty() {
      answer = Watch.read(watcher)
      :ok(changes) = answer else return answer
      backlog = changes
    }

    tasks.uncanceled(forever, () => pause(20ms))
    :ok([backlog.remove(0)])
  }

  forward open, add, add_tree, remove, close
}

// What costs Acme its tag, if it lasts for a period.
type Threat = deleted | dropped | withdrawn

fn Threat.make(self) {
  match self {
    :deleted => io.remove("in/a/acme.intent")
    :dropped => io.save("in/a/acme.intent", "port 1\nend")
    :withdrawn => save_roster("11")
  }
}

fn Threat.lift(self) {
  if self is :withdrawn { save_roster("10") } else { io.save("in/a/acme.intent", acme_file) }
}

// Each of these is hundreds of changes that are no concern of Acme's.
type Noise = notes | renames | beside_roster

fn Noise.make(self) {
  for _ in 0..100 {
    match self {
      :notes => io.save("in/b/notes", "", durable: false)
      :renames => for (from, to) in [("x", "y"), ("y", "x")] {
        io.rename("in/b/{from}", "in/b/{to}", durable: false)
      }
      :beside_roster => io.save("etc/notes", "", durable: false)
    }
  }
}

type Noises = List<Noise?> where it.size <= 5

test "however far behind the program is, only an unbroken period costs a member its tag" (
  threat: Threat,
  has_roster: Bool,
  noises: Noises,
) {
  set_time_limit(120s)
  io.make_folders("etc")
  io.make_folders("in/b/x")
  if has_roster or threat is :withdrawn { save_roster("10") }
  beside(
    options => with Watch = SlowWatch {} { run(options) },
    () => {
      for noise in noises {
        end = Clock.monotonic() + 4s
        threat.make()
        pause(1s)
        if noise is some(made) { made.make() }
        pause(end - Clock.monotonic())
        threat.lift()
      }

      expect Switch.remove never called
      threat.make()
      pause(4.9s)
      expect Switch.remove never called
      pause(2m)
      expect has_tag("bolt")
    },
  )
}

// A watch on a tree in which something is written every 2 ms.
data FloodedWatch {}

FloodedWatch is Watch {
  fn read(self, watcher: unix.Watcher) -> Watch.read {
    Watch.emit(1, :written, false, 0, "notes")
    Watch.read(watcher)
  }

  forward open, add, add_tree, remove, close
}

test "a flood that never pauses delays nothing, but counts as lost events if it can't be marked" {
  has_marker = each(true, false)
  if not has_marker { io.remove("lock") }
  beside(options => with Watch = FloodedWatch {} { run(options) }, 1s, () => {
    io.remove("in/a/acme.intent")
    pause(6s)
    expect has_tag("bolt") == has_marker and Log.lines.has(loss_notice) != has_marker
  })
}

// What Bolt does to a folder of its own, and then undoes.
type Shuffle = renamed | nested | moved_out | hidden | parent_renamed

fn Shuffle.make(self) {
  (from, to): (Path, Path) = match self {
    :renamed => ("in/b/x/large", "in/b/x/other")
    :nested => ("in/b/x/large", "in/b/y/large")
    :moved_out => ("in/b/x/large", "away")
    :hidden => ("in/b/x/large", "in/b/x/.large")
    :parent_renamed => ("in/b/x", "in/b/z")
  }

  io.rename(from, to, durable: false)
  io.rename(to, from, durable: false)
}

type Shuffles = List<Shuffle> where it.size <= 30

test "a burst of renames costs one look at each folder, however many there are" (
  shuffles: Shuffles,
) {
  io.make_folders("in/b/y")
  for number in 0..10 { io.make_folders("in/b/x/large/{number}") }
  beside_daemon(() => {
    folder_count = Watch.add.calls.size

    // The burst is over before the watch is next read, which is after the pause for this failure.
    Switch.settings.answer_next(:timed_out)
    io.save("in/Stir.intent", "")
    pause(200ms)
    for shuffle in shuffles { shuffle.make() }
    pause(2s)
    expect Watch.add.calls.size - folder_count <= folder_count
  })
}

// The calls on Bolt's folder that fail. If it can't be looked up, its parent can't be listed with
// each entry's details either.
type Weak = listing | lookup | watching

data Failing { weak: Weak, reason: system.FsError, from: MonotonicTime, until: MonotonicTime }

fn Failing.is_on(self) -> Bool { @from <= Clock.monotonic() < @until }

fn Failing.stops(self, at: system.At, path: Str) -> Bool {
  @is_on() and at is :below(_, names) and names == path.bytes
}

Failing is Fs {
  fn list(self, at: system.At) -> Fs.list {
    if @weak is not :watching and @stops(at, "b") { :failed(@reason) } else { Fs.list(at) }
  }

  fn list_with_stat(self, at: system.At) -> Fs.list_with_stat {
    if @weak is not :watching and @stops(at, "b") { return :failed(@reason) }
    answer = Fs.list_with_stat(at)
    has_b = answer is :ok(entries) and entries.any(entry => entry.name == "b")
    if @weak is :lookup and @is_on() and has_b { :failed(@reason) } else { answer }
  }

  fn stat_path(self, at: system.At) -> Fs.stat_path {
    if @weak is :lookup and @stops(at, "b") { :failed(@reason) } else { Fs.stat_path(at) }
  }

  forward begin, read, write, prefetch, mkdir, mkdir_above, rename, remove
}

data FailingWatch { fault: Failing }

FailingWatch is Watch {
  fn add(self, watcher: unix.Watcher, path: Path) -> Watch.add {
    is_stopped = @fault.weak is not :listing and @fault.is_on() and path.display() == "in/b"
    if is_stopped { :failed(@fault.reason) } else { Watch.add(watcher, path) }
  }

  forward open, add_tree, remove, read, close
}

test "whatever the error, a folder counts as unreadable, and keeps nobody else from a free tag" (
  weak: Weak,
  reason: system.FsError,
  has_roster: Bool,
  is_from_start: Bool,
) {
  // No port gives the first three. Linux's word that a name isn't there is no error, and running
  // out of watches does stop all changes.
  if reason is :canceled | :link | :not_utf8 { return }
  if weak is :lookup and reason is :missing | :not_folder { return }
  if weak is not :listing and reason is :full | :too_many { return }

  if has_roster { save_roster("10 11") }
  now = Clock.monotonic()
  failing = Failing {
    weak,
    reason,
    from: now + if is_from_start { 0s } else { 9s },
    until: now + 30s,
  }

  beside(
    options => with Fs = failing, Watch = FailingWatch { fault: failing } { run(options) },
    () => {
      lose_events()  // This has every folder watched afresh.
      io.save("in/a/acme.intent", "port 1 vlan 10 11\nend")
      pause(5.5s)
      expect has_setting("vlan 11 acme") and Log.lines.has("the folder b can't be read")
      expect io.read_text("reports/bolt.txt").starts_with("problem: ")
      pause(2m)
      expect io.read_text("reports/bolt.txt").starts_with("conflict: ")
    },
  )

  expect Switch.remove never called
}
