// These tests run the daemon as a building would, so Linux never says whether a file is open.
import file_details
import system { Disks, FakeLog }
import tasks
import unix { FakeWatch, FileInfo }
import ./contest { beside, contested_disk, has_setting, has_tag, pause, save_roster, usual_options }
import ./daemon
import ./fake_linux { OtherUser, lose_events }
import ./single_run
import ./switch { Switch }
import ./switch_file { SwitchFile }

const with_tag = contest.acme_file
const without_tag = "port 1 vlan 20\nend\n"

with Fs, Disk, Disks, FileInfo, FileControl = contested_disk(),
  Watch = FakeWatch.new(),
  Log = FakeLog.new(),
  Switch = SwitchFile { path: "switch" }

fn beside_unprivileged(scene: concurrent fn() fails io.Error) {
  beside(options => with FileInfo = OtherUser {} { daemon.run(options) }, scene)
}

// Returns Acme's file, still open, with a new first line and the old `end`.
fn overwrite_first_line() -> io.File {
  file = io.open_to_write("in/a/acme.intent")
  file.write_at(0, "port 1 vlan 20")
  file
}

fn expect_acme_is_waited_for() {
  pause(2m)
  expect has_tag("acme") and io.read_text("reports/acme.txt").contains("may still be open")
}

fn expect_bolt_gets_tag() {
  pause(4.9s)
  expect has_tag("acme")
  pause(400ms)
  expect has_tag("bolt") and not io.read_text("reports/acme.txt").contains("problem")
}

test "a file that's overwritten in place changes nothing until it's closed" {
  beside_unprivileged(() => {
    file = overwrite_first_line()
    expect_acme_is_waited_for()
    expect not io.read_text("switch").contains("vlan 20")
    file.close()
    expect_bolt_gets_tag()
  })
}

type Upset = lost_events | file_moved | file_away_and_back | folder_moved | folder_left

test "a file that's still open frees nothing, wherever it goes and whatever the watch misses" {
  (upset, delay) = (each(Upset.all), each(0s, 10s))
  beside_unprivileged(() => {
    _file = overwrite_first_line()
    if delay > 0s { pause(delay) }
    match upset {
      :lost_events => lose_events()
      :file_moved => io.rename("in/a/acme.intent", "in/b/acme.intent")
      :file_away_and_back => {
        io.rename("in/a/acme.intent", "away")
        pause(1s)
        io.rename("away", "in/a/acme.intent")
      }
      :folder_moved => io.rename("in/a", "in/c")
      :folder_left => {
        io.rename("in/a", "away")
        io.rename("away/acme.intent", "in/b/acme.intent")
      }
    }

    expect_acme_is_waited_for()
  })
}

test "a file that's still open frees nothing when a namesake is saved in another folder" {
  beside_unprivileged(() => {
    _file = overwrite_first_line()
    pause(10s)
    io.save("in/b/acme.intent", "", durable: false)
    io.remove("in/b/acme.intent", durable: false)
    expect_acme_is_waited_for()
  })
}

test "a file that was overwritten before the start frees nothing, even if it moves" {
  file = overwrite_first_line()
  beside_unprivileged(() => {
    io.rename("in/a/acme.intent", "in/b/acme.intent")
    expect_acme_is_waited_for()
  })

  file.close()
}

test "a write that isn't reported frees nothing, even after a save that finished" {
  beside_unprivileged(() => {
    io.save("in/a/acme.intent", with_tag)
    pause(10s)
    Fs.files["in/a/acme.intent"] = copy without_tag.bytes
    expect_acme_is_waited_for()
  })
}

type Editor = in_place | by_rename | with_backup | twice

test "a finished save frees a tag after a settle period, whichever editor made it" {
  editor = each(Editor.all)
  beside_unprivileged(() => {
    match editor {
      :in_place => overwrite_first_line().close()
      :by_rename => io.save("in/a/acme.intent", without_tag)
      :with_backup => {
        io.save("in/a/new", without_tag)
        io.rename("in/a/acme.intent", "in/a/old")
        pause(1s)
        io.rename("in/a/new", "in/a/acme.intent")
      }
      :twice => for text in [with_tag, without_tag] { io.save("in/a/acme.intent", text) }
    }

    expect_bolt_gets_tag()
  })
}

test "a new file takes the place of one that was left open" {
  beside_unprivileged(() => {
    _file = overwrite_first_line()
    pause(10s)
    io.save("in/a/acme.intent", without_tag)
    expect_bolt_gets_tag()
  })
}

type Aftermath = lost_events | folder_moved | times_set

test "a finished save still counts after what leaves the file's contents alone" {
  aftermath = each(Aftermath.all)
  beside_unprivileged(() => {
    io.save("in/a/acme.intent", without_tag)
    pause(1s)
    long_ago = system.FileTime.from_seconds(0)
    match aftermath {
      :lost_events => lose_events()
      :folder_moved => io.rename("in/a", "in/c")
      :times_set => file_details.set_times("in/a/acme.intent", long_ago, long_ago)
    }

    expect_bolt_gets_tag()
  })
}

test "a file whose close was lost can still ask for more" {
  beside_unprivileged(() => {
    file = io.open_to_write("in/a/acme.intent")  // To the watch, this is a close that never comes.
    file.write_at(0, "port 1 vlan 10 30\nend\n")
    pause(1s)
    lose_events()
    pause(5.3s)
    expect has_setting("vlan 30 acme")
  })
}

test "a rename counts even if a scan read the new file before the watch reported it" {
  var saves = Saves.new()
  saves.remember(Map.of_pairs([("acme", unconfirmed())]))

  io.save("in/a/acme.intent", without_tag)
  readings = Map.of_pairs<Member, Reading>([("acme", unconfirmed())])
  expect saves.judge(readings) == readings
  saves.note("acme", unix.Change { id: 0, kind: :moved_here, name: "a/acme.intent".bytes })
  saves.remember(readings)
  expect saves.judge(readings)["acme"] is :complete(_)
}

fn unconfirmed() -> Reading {
  with FileInfo = OtherUser {} { tree.scan("in").found["acme"] }
}

test "a save is seen to finish while the switch is down" {
  beside_unprivileged(() => {
    for _ in 0..10 { Switch.settings.answer_next(:timed_out) }
    io.save("in/b/cole.intent", "end")
    pause(500ms)
    io.save("in/a/acme.intent", without_tag)
    pause(1m)
    expect has_tag("bolt")
  })
}

test "the log names CAP_LEASE once in a run, even if no file parses" {
  if each(false, true) {
    for path in ["in/a/acme.intent", "in/b/bolt.intent"] { Fs.files[path] = [] }
  }

  beside_unprivileged(() => {
    expect Log.lines.count(line => line.contains("CAP_LEASE")) == 1
    for text in [without_tag, with_tag] {
      io.save("in/a/acme.intent", text)
      pause(10s)
    }

    // This starts a new watch, in the same run.
    io.rename("in", "away")
    pause(10s)
    io.rename("away", "in")
    pause(2m)
  })

  expect Log.lines.count(line => line.contains("CAP_LEASE")) == 1
}

type Step =
  | overwrite(keeps_tag: Bool)  // This leaves the file open.
  | close
  | replace(keeps_tag: Bool)
  | move_file
  | move_folder
  | lose_events
  | namesake(Visit)  // Another member has a file of the same name for an instant.
  | wait_briefly
  | wait_long

type Visit = written | renamed_in | renamed_in_and_out

fn Visit.make(self) {
  draft: Path = "in/b/draft"
  namesake: Path = "in/b/acme.intent"
  io.open_to_write(if self is :written { namesake } else { draft }, durable: false).add("end")
  if self is not :written { io.rename(draft, namesake, durable: false) }
  if self is :renamed_in_and_out { io.rename(namesake, draft, durable: false) }
  io.remove(namesake, durable: false)
}

type Steps = List<Step> where it.size <= 14

// Acme's file as it really is.
data Truth {
  folder: Text = "a",
  is_nested: Bool = false,
  has_tag: Bool = true,
  is_open: Bool = false,
  age: Duration = 0s,
  has_given_up: Bool = false,
}

fn Truth.path(self) -> Path {
  if @is_nested { "in/{@folder}/nested/acme.intent" } else { "in/{@folder}/acme.intent" }
}

fn Truth.wait(edit self, time: Duration) {
  pause(time)
  @age += time
  if not @has_tag and not @is_open and @age >= 5s { @has_given_up = true }
}

fn Truth.take_step(edit self, step: Step, edit file: io.File?) {
  match step {
    :overwrite(keeps_tag) => {
      if not @is_open { file = io.open_to_write(@path()) }
      if file is some(open) {
        open.write_at(0, if keeps_tag { with_tag } else { without_tag })
      }

      (@has_tag, @is_open, @age) = (keeps_tag, true, 0s)
    }
    :close => if @is_open { (file, @is_open, @age) = (none, false, 0s) }
    :replace(keeps_tag) => {
      io.save(@path(), if keeps_tag { with_tag } else { without_tag })
      (file, @has_tag, @is_open, @age) = (none, keeps_tag, false, 0s)
    }
    :move_file => {
      from = @path()
      @is_nested = not @is_nested
      io.rename(from, @path())
    }
    :move_folder => {
      io.rename("in/{@folder}", "in/{@folder}a")
      @folder += "a"
    }
    :lose_events => lose_events()
    :namesake(visit) => visit.make()
    :wait_briefly => @wait(2s)
    :wait_long => @wait(7s)
  }
}

fn check_steps(steps: [Step]) {
  io.make_folders("in/a/nested")
  beside_unprivileged(() => {
    var truth = Truth {}, file: io.File? = none
    for step in steps {
      truth.take_step(step, edit file)
      expect has_tag("acme") or truth.has_given_up
    }

    // Whatever came before, closing the file and saving it again is enough.
    for step in [Step.wait_briefly, :close, :replace(false), :wait_long] {
      truth.take_step(step, edit file)
    }

    expect has_tag("bolt")
  })
}

test "a tag is only freed by a file that's been closed for a period without it" (steps: Steps) {
  check_steps(steps)
}

test "a finished save doesn't vouch for the same bytes, written again while events are lost" {
  check_steps([
    :replace(false),
    :wait_briefly,
    :lose_events,
    :lose_events,
    :overwrite(false),
    :wait_long,
  ])
}

test "a file that was written while events were lost isn't a new one when it moves" {
  check_steps([:move_file, :lose_events, :overwrite(false), :lose_events, :move_file, :wait_long])
}

test "a roster from before the start gives, but takes nothing until it's saved again" {
  // Bolt has yet to get its port.
  io.save("switch", "port 1 acme\nvlan 10 acme\nport 1 vlan 10 acme\n")
  acme_tags: Str? = each("20", none)
  save_roster(acme_tags)
  beside_unprivileged(() => {
    pause(20s)
    expect has_tag("acme") and io.read_text("switch").contains("port 2 bolt")
    expect io.read_text("reports/acme.txt").contains("overdue: vlan 10 isn't allowed")
    save_roster(acme_tags)
    if acme_tags is none { pause(5s) }
    pause(4.9s)
    expect has_tag("acme")
    pause(600ms)
    expect has_tag("bolt")
  })

  expect Log.lines.count(line => line.starts_with("roster: ")) == 1
}

test "with a roster, a finished save counts whatever happens to a namesake or another folder" {
  save_roster("10 20")
  beside_unprivileged(() => {
    file = overwrite_first_line()
    pause(1s)
    lose_events()
    pause(1s)
    io.rename("in/b", "away")
    io.rename("away", "in/b")
    io.save("in/a/acme.intent", without_tag)
    io.save("in/b/acme.intent", with_tag)
    expect_bolt_gets_tag()
    file.close()
  })

  expect not Log.lines.any(line => line.starts_with("roster: "))
}

test "a save at a member's old place doesn't vouch for an open file at its new one" {
  save_roster("10 20")
  beside_unprivileged(() => {
    io.save("in/a/acme.intent", with_tag)
    file = io.open_to_write("in/b/acme.intent")
    file.write_at(0, without_tag)
    save_roster("10 20", acme_folder: "b")
    expect_acme_is_waited_for()
    file.close()
    expect_bolt_gets_tag()
  })
}

test "the running program's advice is to save again" {
  io.save("in/a/acme.intent", without_tag)
  save_roster("20")
  beside_unprivileged(() => {
    expect io.read_text("reports/acme.txt").contains("so close it or save it again; ")
    expect Log.lines.any(line => line.ends_with("so nothing is taken back until it's saved again"))
  })
}

test "a single run's advice is to use CAP_LEASE, for a member's file and for the roster" {
  doubted = each("file", "first roster", "later roster")
  match doubted {
    "file" => io.save("in/a/acme.intent", "port 1\nend\n")
    "first roster" => save_roster("20")
    else => save_roster("10 20")
  }

  options = usual_options()
  (outcome, _) = tasks.all(
    () => with FileInfo = OtherUser {} { single_run.run(options) },
    () => if doubted == "later roster" {
      pause(4s)
      io.save("in/a/acme.intent", with_tag)  // This keeps the run going.
      pause(2s)
      Fs.files["etc/roster"] = copy "member bolt in b ports 2 vlans 10\nend\n".bytes
    },
  )

  expect outcome is :needs_attention and has_tag("acme")
  expect Log.lines.count(line => line.contains("a run with CAP_LEASE is needed")) == 1
  expect not Log.lines.any(line => line.contains("again"))
  expect io.read_text("reports/acme.txt").contains("CAP_LEASE") == (doubted == "file")
}
