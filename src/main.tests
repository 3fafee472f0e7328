// These tests run the real main on a simulated machine, with the usual settle period of 5 s.
import file_details
import io
import tasks
import server/scenarios {
  CommandResult, HostProcess, main_host, power_loss, read_file, run_command, start_command, wait,
  write_file,
}

fn settings() -> Text { read_file("out/switch.conf") else "" }
fn report_of(member: Str) -> Text { read_file("out/reports/{member}.txt") else "" }

// Runs `f` as another program on the machine, such as a member's editor.
fn as_member(f: fn() fails io.Error) {
  main_host().run_function(() => f() catch e { panic("the member's step failed: {e}") })
}

fn save(path: Str, text: Str) { as_member(() => io.save(inside(path), text)) }
fn remove(path: Str) { as_member(() => io.remove_tree(inside(path))) }
fn rename(from: Str, to: Str) { as_member(() => io.rename(inside(from), inside(to))) }

fn inside(path: Str) -> Path {
  here: Path = "."
  here.inside(path) else panic("a test's paths are relative")
}

const acme_path = "in/f1/acme.intent"
const bolt_path = "in/f2/bolt.intent"
const acme_file = "port 1 vlan 100\nend\n"
const bolt_file = "port 5 vlan 200\nend\n"
const rival_file = "port 5 vlan 100\nend\n"  // This is Bolt's file when it wants Acme's tag.

const roster_head =
  "# Nobody may have port 48 or VLAN 1.\nmember acme in f1 ports 1-4 vlans 100-109\n"

const whole_roster = "{roster_head}member bolt in f2 ports 5-8 vlans 100 200-209\nend\n"

// The rescan is so rare that only the watches can bring a change about.
const roster_command = "in out --roster etc/roster --rescan 1h"

const acme_has_own = "port 1 acme\nvlan 100 acme\nport 1 vlan 100 acme\n"
const both_have_own = "{acme_has_own}port 5 bolt\nvlan 200 bolt\nport 5 vlan 200 bolt\n"
const acme_has_tag = "{acme_has_own}port 5 bolt\n"
const bolt_has_tag = "port 5 bolt\nvlan 100 bolt\nport 5 vlan 100 bolt\n"
const acme_holds = "holds port 1\nholds vlan 100\nholds port 1 vlan 100\n"
const bolt_holds = "holds port 5\nholds vlan 200\nholds port 5 vlan 200\n"
const conflict = "conflict: vlan 100 is wanted by acme and bolt; acme keeps it\n"

// The folders that the members' files are in.
data Layout { acme: Text = "f1", bolt: Text = "f2" }

fn Layout.acme_path(self) -> Text { "in/{@acme}/acme.intent" }
fn Layout.bolt_path(self) -> Text { "in/{@bolt}/bolt.intent" }

fn Layout.roster(self) -> Text {
  whole_roster.replace("in f1", "in {@acme}").replace("in f2", "in {@bolt}")
}

// Acme and Bolt each ask for a tag of their own, and the program has never run. The roster lists
// both, for a command that names it.
fn with_two_members(layout: Layout = Layout {}, scene: fn()) {
  (acme, bolt, roster) = (layout.acme_path(), layout.bolt_path(), layout.roster())
  files = [(acme[..], acme_file.bytes), (bolt[..], bolt_file.bytes), ("etc/roster", roster.bytes)]
  scenarios.run(main, autostart: false, files: files, scene)
}

// The program is running. Acme holds tag 100, and Bolt would get it the moment that it was free.
fn with_contest(command: Str = "in out", layout: Layout = Layout {}, scene: fn(HostProcess)) {
  with_two_members(layout, () => {
    remove(layout.bolt_path())
    program = start_command(command)
    wait(6s)
    save(layout.bolt_path(), rival_file)
    wait(6s)
    expect settings() == acme_has_tag and report_of("bolt") == "{conflict}holds port 5\n"
    scene(program)
  })
}

// Checks that Acme has the tag, and didn't lose it even for a moment.
fn expect_acme_kept_tag(program: HostProcess) {
  wait(2m)
  expect settings() == acme_has_tag
  expect not program.stderr().lines().any(line => line.starts_with("remove "))
}

test "an edit reaches the switch after a settle period" with scenarios {
  with_contest(_ => {
    save(acme_path, "port 3\nend")
    wait(4.9s)
    expect settings() == acme_has_tag
    wait(400ms)
    expect settings() == "port 3 acme\n{bolt_has_tag}"
  })
}

test "a tag is freed when its file has been absent for a settle period" with scenarios {
  with_contest(_ => {
    remove(each(acme_path, "in/f1"))
    wait(4.9s)
    expect settings() == acme_has_tag
    wait(400ms)
    expect settings() == bolt_has_tag
  })
}

test "a slow save through a temporary file frees nothing" with scenarios {
  with_contest(program => {
    save("in/f1/acme.intent.tmp", acme_file)
    rename(acme_path, "in/f1/acme.intent~")
    wait(4.9s)
    rename("in/f1/acme.intent.tmp", acme_path)
    expect_acme_kept_tag(program)
  })
}

test "a half-written file frees nothing, however long it stays so" with scenarios {
  with_contest(program => {
    save(acme_path, acme_file.first_bytes(each(0, 6, 13, 14, 16)))
    expect_acme_kept_tag(program)
  })
}

test "it doesn't start without its tree, or with a switch that it can't make sense of"
    with scenarios {
  scenarios.run(main, autostart: false, files: [("in/notes", "")], () => {
    expect run_command("typo out")
      == CommandResult { exit_code: 1, stderr: "port-intent: \"typo\": no such file or folder\n" }
    expect run_command("in out --settle 0s").exit_code == 2

    write_file("out/switch.conf", "vlan 100 acme\nvlan 100 bolt\n")
    expect run_command("in out").stderr == "port-intent: the switch gives vlan 100 to two members\n"
  })
}

test "a port that carries a member's tag at the start is enough to hold both" with scenarios {
  files = [
    ("in/acme.intent", acme_file.bytes),
    ("in/bolt.intent", rival_file.bytes),
    ("out/switch.conf", "port 1 vlan 100 acme\n".bytes),
  ]

  scenarios.run(main, autostart: false, files: files, () => {
    expect_acme_kept_tag(start_command("in out"))
  })
}

test "a second copy refuses to start" with scenarios {
  with_contest(_ => {
    expect run_command("in out")
      == CommandResult { exit_code: 1, stderr: "port-intent: another copy is using out\n" }
  })
}

test "a conflict is reported to both members, and logged once for each" with scenarios {
  with_contest(program => {
    expect report_of("acme").starts_with(conflict) and report_of("bolt").starts_with(conflict)
    wait(5m)
    expect program.stderr().count(conflict) == 2
  })
}

test "a file that doesn't parse is reported until it's mended" with scenarios {
  with_contest(program => {
    save(acme_path, "port 1 vlan ten\nend")
    wait(6s)
    expect report_of("acme").starts_with("problem: f1/acme.intent: line 1: a VLAN tag is")
    save(acme_path, acme_file)
    wait(6s)
    expect not report_of("acme").contains("problem")
    expect_acme_kept_tag(program)
  })
}

test "a misnamed file is logged" with scenarios {
  with_contest(program => {
    save("in/Cole.intent", "port 3\nend")
    wait(1s)
    expect program.stderr().contains("ignored Cole.intent: a member's name has only")
    expect_acme_kept_tag(program)
  })
}

test "a file that's only back for an instant between scans isn't absent" with scenarios {
  with_contest(program => {
    (name, away) = each((acme_path, "in/f1/acme.tmp"), ("in/f1", "elsewhere"))
    for _ in 0..10 {
      rename(name, away)
      wait(3s)
      rename(away, name)
    }

    expect_acme_kept_tag(program)
  })
}

test "a file that moves to another folder is still its member's" with scenarios {
  with_contest(program => {
    rename(acme_path, "in/f2/acme.intent")
    wait(1m)
    rename("in/f2", "in/f3")
    expect_acme_kept_tag(program)
  })
}

test "a file that takes a new member's name doesn't hand its tag to a rival" with scenarios {
  with_contest(_ => {
    rename(acme_path, "in/f1/acme-ltd.intent")
    wait(6s)
    expect settings() == "port 1 acme-ltd\nport 5 bolt\n"
    expect report_of("bolt")
      .starts_with("conflict: vlan 100 is wanted by acme-ltd and bolt; nobody")
  })
}

test "another file of the same name can't give a member's tag away" with scenarios {
  with_contest(program => {
    save("in/f2/acme.intent", "end")
    expect_acme_kept_tag(program)
    expect report_of("acme").starts_with("problem: there is more than one file")
  })
}

test "a file that's overwritten in place frees nothing while it's open" with scenarios {
  with_contest(program => {
    as_member(() => {
      file = io.open_to_write(inside(acme_path))
      file.write_at(0, "port 1         ")
      _ = tasks.sleep(2m)
      file.write_at(0, acme_file)
    })

    expect_acme_kept_tag(program)
  })
}

test "a member that never stops saving doesn't hold up the others" with scenarios {
  with_contest(_ => {
    remove(acme_path)
    for _ in 0..300 {
      save("in/f2/cole.intent", "port 3\nend")
      wait(20ms)
    }

    expect settings() == bolt_has_tag
  })
}

test "nothing is freed while the whole tree is away, and a new tree is followed" with scenarios {
  with_contest(program => {
    rename("in", "old")
    expect_acme_kept_tag(program)
    expect program.stderr().count("will try again") == 2  // It was moved, and then it's missing.

    remove("old/f1")
    rename("old", "in")
    wait(7s)
    expect settings() == bolt_has_tag and program.stderr().contains("working again")
  })
}

test "a start on an empty tree frees nothing, and tells each member why" with scenarios {
  with_contest(first => {
    first.signal(:term)
    _ = first.wait_for_exit(1s)
    for folder in ["f1", "f2"] { rename("in/{folder}", folder) }

    second = start_command("in out")
    wait(15s)
    expect settings() == acme_has_tag
    problem = "problem: the tree has no member's file at all; the previous assignments stay\n"
    expect report_of("acme") == "{problem}{acme_holds}"
    expect report_of("bolt") == "{problem}holds port 5\n"
    expect second.stderr() == "acme: {problem}bolt: {problem}"

    for folder in ["f1", "f2"] { rename(folder, "in/{folder}") }
    expect_acme_kept_tag(second)
    for member in ["acme", "bolt"] { expect report_of(member).starts_with(conflict) }
  })
}

// Leaves the folders and a file that's ignored, for three settle periods.
fn empty_the_tree() {
  save("in/f1/Old Copy.intent", acme_file)
  remove(acme_path)
  remove(bolt_path)
  wait(15s)
  expect settings() == acme_has_tag
}

test "files that come back to an empty tree one by one lose nothing" with scenarios {
  with_contest(program => {
    empty_the_tree()
    save(bolt_path, rival_file)
    wait(2.5s)
    save(acme_path, acme_file)
    expect_acme_kept_tag(program)
  })
}

test "absence counts from when an empty tree gets a member's file, usable or not" with scenarios {
  with_contest(program => {
    empty_the_tree()
    save(bolt_path, each(rival_file, "port"))
    wait(4.9s)
    expect settings() == acme_has_tag
    wait(400ms)
    expect settings() == bolt_has_tag
    expect program.stderr().contains(
      "remove port 1 vlan 100 acme\nremove vlan 100 acme\nremove port 1 acme\nadd vlan 100 bolt\n"
    )
  })
}

test "the last member leaves by saving a file that asks for nothing" with scenarios {
  scenarios.run(main, autostart: false, files: [("in/acme.intent", acme_file)], () => {
    _ = start_command("in out")
    wait(6s)
    remove("in/acme.intent")
    wait(2m)
    expect settings() == acme_has_own
    save("in/acme.intent", "end")
    wait(5.3s)
    expect settings() == "" and report_of("acme") == "ok\n"
  })
}

// Makes every use of the switch wait, until `resume_switch`.
fn stall_switch() {
  expect main_host().edit_disk(disk => disk.stall("out/switch.conf"))
}

fn resume_switch() { _ = main_host().edit_disk(disk => disk.stall(none)) }

test "a file that came and went during a slow push isn't absent" with scenarios {
  with_contest(program => {
    stall_switch()
    remove(acme_path)
    wait(10s)
    save(acme_path, acme_file)
    remove(acme_path)
    resume_switch()
    wait(4s)
    save(acme_path, acme_file)
    expect_acme_kept_tag(program)
  })
}

test "SIGTERM lets a push finish" with scenarios {
  with_contest(program => {
    remove(acme_path)
    wait(4s)
    stall_switch()
    wait(2s)
    program.signal(:term)
    wait(1s)
    resume_switch()
    expect program.wait_for_exit(1s) == 143 and settings() == bolt_has_tag
  })
}

test "a restart frees nothing, even if the holder's file is broken or away" with scenarios {
  with_contest(first => {
    report = report_of("bolt")
    first.signal(each(:term, :kill))
    _ = first.wait_for_exit(1s)
    if each(true, false) { save(acme_path, "port 1") } else { remove(acme_path) }
    wait(1h)

    second = start_command("in out")
    wait(4.9s)
    expect report_of("bolt") == report
    save(acme_path, "port 1")
    expect_acme_kept_tag(second)
  })
}

test "whatever fails during a push, only what was given up changes hands" with scenarios {
  with_contest(program => {
    save(acme_path, "port 1 vlan 101\nend")
    save(bolt_path, "port 1 vlan 100\nport 5 vlan 100\nend")
    simulate(() => wait(6s))
    expect settings().contains("port 1 acme\n") and settings().count("\nvlan 100 ") <= 1

    program.signal(:kill)
    power_loss()
    _ = start_command("in out")
    wait(6s)
    expect settings() == "port 1 acme\nvlan 101 acme\nport 1 vlan 101 acme\n{bolt_has_tag}"
    expect report_of("bolt").starts_with("conflict: port 1 is wanted by acme and bolt; acme keeps")
  })
}

// Three members share three tags, and each has a port of its own.
table Name | port: Int {
  acme     | 1
  bolt     | 2
  cole     | 3
}

type SmallTag = Int where 1 <= it <= 3
type Edit = write(SmallTag, SmallTag) | write_half | delete

table Pause | time: Duration {
  instant   | 0s
  short     | 2s
  long      | 7s
}

// In a turn, all the members that have an edit make it at the same time.
data Turn { acme: Edit? = none, bolt: Edit? = none, cole: Edit? = none, pause: Pause }
type Turns = List<Turn> where it.size <= 12

fn Turn.edit_of(self, name: Name) -> Edit? {
  match name {
    :acme => @acme
    :bolt => @bolt
    :cole => @cole
  }
}

fn Edit.make(self, name: Name) {
  path = "in/{name.name}.intent"
  match self {
    :write(first, second) => save(path, "port {name.port} vlan {first} {second}\nend\n")
    :write_half => save(path, "port {name.port}")
    :delete => remove(path)
  }
}

fn Edit.gives_up(self, tag: Int) -> Bool {
  match self {
    :write(first, second) => tag != first and tag != second
    :write_half => false
    :delete => true
  }
}

fn holder_of(tag: Int) -> Name? {
  holders = Name.all.filter(name => settings().lines().has("vlan {tag} {name.name}"))
  expect holders.size <= 1
  holders.first()
}

// What a member's file has been, and for how long.
data History { latest: Edit = :delete, age: Duration = 0s, settled: Edit = :delete }

// Plays the turns, and compares the switch with a model after each. A fourth member stays, so the
// tree is never empty.
fn check_turns(turns: [Turn]) {
  scenarios.run(main, autostart: false, files: [("in/idle.intent", "end")], () => {
    _ = start_command("in out")
    var files = Map.of(Name.all, name => (name, History {}))
    for turn in turns {
      before = [1, 2, 3].map(tag => (tag, holder_of(tag)))
      _ = tasks.map(Name.all, name => if turn.edit_of(name) is some(change) { change.make(name) })
      wait(turn.pause.time)

      for name, edit file in files {
        // Deleting a file that's already gone changes nothing.
        if turn.edit_of(name) is some(change) and (change, file.latest) is not (:delete, :delete) {
          (file.latest, file.age) = (change, 0s)
        }

        file.age += turn.pause.time
        if file.age >= 5s and file.latest is not :write_half { file.settled = file.latest }
      }

      for (tag, had) in before {
        askers = Name.all.filter(name => not files[name].settled.gives_up(tag))
        if had is some(holder) and askers.has(holder) {
          expect holder_of(tag) == holder
        } else if askers.size <= 1 {
          expect holder_of(tag) == askers.first()
        } else {
          // Whichever settled first may have had it to itself.
          expect if holder_of(tag) is some(holder) { askers.has(holder) } else { true }
          for name in askers {
            expect report_of(name.name).contains("conflict: vlan {tag} ")
          }
        }
      }
    }
  })
}

test "members who edit at once lose a tag only by giving it up" (turns: Turns) with scenarios {
  check_turns(turns)
}

test "a file's absence counts from when it was first deleted" with scenarios {
  check_turns([
    Turn { cole: :write(1, 1), pause: :long },
    Turn { cole: :delete, pause: :short },
    Turn { cole: :delete, pause: :short },
    Turn { pause: :short },
  ])
}

// A member's file comes or goes, or time passes. While the switch is stalled, there are no scans.
type Move = toggle(Name) | wait | wait_stalled(toggled: Name?)

// Stalls in a row have to end within the switch's 30 s, after which the fake disk hangs for good.
type Moves = List<Move> where it.size <= 12 and it.count(move => move is :wait_stalled(_)) <= 9

// Whose files are in the tree, and for how long others have been there without Acme's.
data Census { present: Set<Name>, acme_away: Duration = 0s, acme_has_left: Bool = false }

fn Census.toggle(edit self, name: Name) {
  path = "in/{name.name}.intent"
  if @present.has(name) {
    @present.swap_remove(name)
    remove(path)
  } else {
    @present.add(name)
    save(path, "port {name.port}\nend\n")
  }

  if not @is_acme_away() { @acme_away = 0s }
}

fn Census.is_acme_away(self) -> Bool { not @present.is_empty() and not @present.has(:acme) }

fn Census.wait(edit self) {
  wait(3s)
  if @is_acme_away() { @acme_away += 3s }
  if @acme_away >= 5s { @acme_has_left = true }
}

fn check_moves(moves: [Move]) {
  scenarios.run(main, autostart: false, files: [("in/notes", "")], () => {
    program = start_command("in out")
    var census = Census { present: Set() }
    for name in [Name.acme, :bolt] { census.toggle(name) }
    wait(6s)

    // The fake disk takes up to a second to resume, so one more wait comes before the last two.
    for move in moves + [Move.wait, :wait, :wait] {
      match move {
        :toggle(name) => census.toggle(name)
        :wait => census.wait()
        :wait_stalled(toggled) => {
          stall_switch()
          census.wait()
          if toggled is some(name) {
            for _ in 0..2 { census.toggle(name) }
          }

          resume_switch()
        }
      }

      expect census.acme_has_left or not program.stderr().contains("remove port 1 acme")
    }

    // The last two waits were a full period with nothing in the way.
    if census.is_acme_away() { expect not settings().contains("acme") }
  })
}

test "a file is only absent for as long as the tree has another member's" (moves: Moves)
    with scenarios {
  check_moves(moves)
}

test "a tree that's only empty for an instant between scans starts each absence again"
    with scenarios {
  check_moves([:toggle(:acme), :wait_stalled(:bolt), :wait, :toggle(:acme)])
}

const narrowed_roster = whole_roster.replace("100-109", "101-109")

fn lines_of(program: HostProcess, prefix: Str) -> List<Text> {
  program.stderr().lines().filter(line => line.starts_with(prefix)).map(line => copy line)
}

fn stop(program: HostProcess) {
  program.signal(:term)
  _ = program.wait_for_exit(1s)
}

// Checks that the switch only changes once a period has passed.
fn expect_after_period(expected: Str) {
  before = settings()
  wait(4.9s)
  expect settings() == before
  wait(500ms)
  expect settings() == expected
}

fn expect_acme_is_refused_100() {
  expect settings() == "port 1 acme\n{bolt_has_tag}"
  expect report_of("bolt") == "ok\nholds port 5\nholds vlan 100\nholds port 5 vlan 100\n"
  expect report_of("acme") == "refused: vlan 100 isn't allowed\nholds port 1\n"
}

test "what the roster doesn't allow is refused, and counts once it does" with scenarios {
  with_contest(roster_command, program => {
    save(acme_path, "port 1 vlan 1 100\nport 48 vlan 101\nend\n")
    wait(5.4s)
    expect report_of("acme")
      == "refused: port 48 isn't allowed\nrefused: vlan 1 isn't allowed\n{conflict}"
        + "holds port 1\nholds vlan 100\nholds vlan 101\nholds port 1 vlan 100\n"
    expect lines_of(program, "acme: refused: vlan 1 isn't allowed").size == 1

    save("etc/roster", whole_roster.replace("1-4", "1-4 9-1000000000"))
    wait(5.4s)
    expect settings().lines().has(each("port 48 acme", "port 48 vlan 101 acme"))
    expect report_of("acme").starts_with("refused: vlan 1 isn't allowed\nconflict")
  })
}

test "at a start with a roster, the holder keeps its tag, and its rival is told" with scenarios {
  with_two_members(() => {
    write_file("out/switch.conf", acme_has_tag)
    save(bolt_path, rival_file)
    program = start_command(roster_command)
    wait(6s)
    expect report_of("bolt") == "{conflict}holds port 5\n"
    expect_acme_kept_tag(program)
  })
}

test "the roster breaks a tie" with scenarios {
  with_two_members(() => {
    save(bolt_path, rival_file)
    _ = start_command(roster_command)
    expect_after_period("port 1 acme\nport 5 bolt\n")
    save("etc/roster", narrowed_roster)
    wait(5.4s)
    expect_acme_is_refused_100()
  })
}

fn expect_taken_back_after_period(program: HostProcess) {
  expect_after_period("port 1 acme\n{bolt_has_tag}")
  expect program.stderr().contains(
    "remove port 1 vlan 100 acme\nremove vlan 100 acme\n"
      + "add vlan 100 bolt\nadd port 5 vlan 100 bolt\n"
  )

  expect_acme_is_refused_100()
}

test "a tag is taken back after a period, even if it was withdrawn during a stop" with scenarios {
  with_contest(roster_command, program => {
    is_stopped = each(false, true)
    if is_stopped { stop(program) }
    save("etc/roster", narrowed_roster)
    expect_taken_back_after_period(if is_stopped { start_command(roster_command) } else { program })
  })
}

fn make_acme_overdue(program: HostProcess) {
  save(acme_path, "port 1 vlan 100\n")
  save("etc/roster", narrowed_roster)
  wait(15s)
  expect settings() == acme_has_tag
  expect report_of("acme").starts_with("problem: f1/acme.intent: it doesn't finish")
  expect report_of("acme").cut('\n').1 == "overdue: vlan 100 isn't allowed\n{conflict}{acme_holds}"
  expect lines_of(program, "acme: overdue: vlan 100 isn't allowed").size == 1
}

test "a tag is overdue while its member's file is unusable" with scenarios {
  with_contest(roster_command, program => {
    make_acme_overdue(program)
    save(acme_path, "port 1 vlan 100\nend\n")
    expect_taken_back_after_period(program)
  })
}

test "a member that's struck off loses everything, however often it saves" with scenarios {
  with_contest(roster_command, program => {
    make_acme_overdue(program)
    save("etc/roster", whole_roster.replace("member acme", "# member acme"))
    for second in 0..11 {
      expect second > 9 or settings() == acme_has_tag
      save(acme_path, "port 1 vlan 100\n")
      wait(1s)
    }

    expect settings() == bolt_has_tag and read_file("out/reports/acme.txt") is none
    expect lines_of(program, "ignored f1/acme.intent").size == 1
  })
}

test "a roster that's missing, cut off, mistaken or open takes nothing away" with scenarios {
  with_contest(roster_command, program => {
    remove("etc/roster")
    save(bolt_path, "port 5 vlan 100 200\nend\n")
    wait(15s)
    expect lines_of(program, "roster:").size == 1 and settings().contains("vlan 200 bolt")

    for at, text in [roster_head, whole_roster.replace("5-8", "8-5")] {
      save("etc/roster", text)
      wait(15s)
      expect lines_of(program, "roster:").size == 2 + at
    }

    as_member(() => {
      file = io.open_to_write("etc/roster")
      file.write_at(0, narrowed_roster)
      _ = tasks.sleep(15s)
    })

    expect lines_of(program, "roster:").size == 4 and lines_of(program, "remove").is_empty()
  })
}

test "it doesn't start with a roster that it can't read or parse" with scenarios {
  with_contest(roster_command, program => {
    stop(program)
    reports = (report_of("acme"), report_of("bolt"))
    for line in [
      "member bolt in f2 ports 8-5",
      "member acme in f3",
      "member bolt in ../f2",
      "member bolt in /f2",
      "member bolt in f2 ports",
      "member bolt in f2 vlans 4000-4095",
    ] {
      save("etc/roster", "{roster_head}{line}\nend\n")
      result = run_command(roster_command)
      expect result.exit_code == 1 and result.stderr.contains(": line 3: ")
    }

    for path in ["etc/typo", "typo/roster", "etc", "."] {
      expect run_command("in out --roster {path}").exit_code == 1
    }

    expect settings() == acme_has_tag and (report_of("acme"), report_of("bolt")) == reports
  })
}

test "no assignment changes until the roster has first settled" with scenarios {
  with_two_members(() => {
    write_file("out/switch.conf", acme_has_tag)
    save(bolt_path, rival_file)
    remove(acme_path)
    _ = start_command(roster_command)
    for _ in 0..10 {
      wait(3s)
      save("etc/roster", whole_roster)
    }

    expect settings() == acme_has_tag and report_of("bolt") == ""
    expect_after_period(bolt_has_tag)
  })
}

test "files that aren't listed are logged once, and change nothing" with scenarios {
  with_contest(roster_command, program => {
    reports = (report_of("acme"), report_of("bolt"))
    save("in/f2/acme.intent", "end")
    save("in/f2/zed.intent", "port 6 vlan 201\nend\n")
    for at in 0..20 { save("in/f2/big{at}.intent", "port 7\nend".pad_end(1 << 20)) }

    wait(15s)
    expect settings() == acme_has_tag and (report_of("acme"), report_of("bolt")) == reports

    save(acme_path, "port 1 vlan 100 102\nend\n")
    for _ in 0..11 {
      save("in/f2/acme.intent", "end")
      wait(500ms)
    }

    expect settings().contains("vlan 102 acme")
    expect lines_of(program, "ignored f2/").size == 22
  })
}

const nested = Layout { acme: "f1/acme", bolt: "f2/bolt" }

// Makes and removes a folder every half second.
fn churn(folder: Str, time: Duration) {
  for _ in 0..time.ms() / 500 {
    as_member(() => io.make_folders(inside(folder)))
    wait(250ms)
    remove(folder)
    wait(250ms)
  }
}

test "a folder that's unreadable or keeps changing holds back no outsider" with scenarios {
  with_contest(roster_command, nested, _ => {
    as_member(() => {
      io.make_folders("in/f3/private")
      file_details.chmod("in/f3/private", 0)
    })

    remove(nested.acme_path())
    folder = each("in/f3/tmp", "in/f1/ac", "in/f1/acme/tmp")
    churn(folder, 4.5s)
    expect settings() == acme_has_tag
    churn(folder, 1s)
    expect settings() == bolt_has_tag
  })
}

test "an absence starts again if the file may have been back between two scans" with scenarios {
  with_contest(roster_command, nested, _ => {
    remove(nested.acme_path())
    wait(1s)
    stall_switch()
    save("in/Stir.intent", "")  // This starts a round, whose push stalls.
    wait(2s)

    // The last of these leaves the tree empty.
    name = each("in/f1/acme", "in/f1", "in/acme.intent", "in/f2")
    if name == "in/acme.intent" {
      save(name, "end")
      remove(name)
    } else {
      rename(name, "away")
      rename("away", name)
    }

    resume_switch()
    wait(4.9s)
    expect settings() == acme_has_tag
    wait(2s)
    expect settings() == bolt_has_tag
  })
}

test "a member whose folder or file is out of place keeps everything" with scenarios {
  with_contest(roster_command, nested, program => {
    upset = each("folder moved", "folder linked", "file moved")
    if upset == "file moved" {
      rename(nested.acme_path(), "in/f1/acme.intent")
    } else {
      rename("in/f1/acme", "outside")
    }

    if upset == "folder linked" {
      as_member(() => file_details.make_symlink("../../outside", "in/f1/acme"))
    }

    wait(15s)
    expect settings() == acme_has_tag and report_of("acme").starts_with("problem: ")
    if upset == "file moved" {
      save("etc/roster", nested.roster().replace("f1/acme", "f1"))
      wait(10.5s)
      expect report_of("acme").starts_with(conflict)
    }

    expect lines_of(program, "remove").is_empty()
  })
}

test "a file at a newly listed place has to last a period of its own" with scenarios {
  with_contest(roster_command, nested, _ => {
    save(nested.acme_path(), "port 1 vlan 100\n")
    save("in/f1/acme.intent", "port 1 vlan 100\nend\n")
    save("etc/roster", nested.roster().replace("100-109", "101-109").replace("f1/acme", "f1"))
    wait(5.2s)
    expect_after_period("port 1 acme\n{bolt_has_tag}")
  })
}

test "a roster that lists nobody who has a file frees nothing" with scenarios {
  with_contest(roster_command, _ => {
    save("etc/roster", "end")
    wait(20s)
    expect settings() == acme_has_tag
    expect report_of("acme").starts_with("problem: the tree has no member's file at all")
  })
}

test "members and the technician who save at once hand over just what was withdrawn"
    with scenarios {
  with_contest(roster_command, program => {
    saves = [
      ("etc/roster", narrowed_roster[..]),
      (acme_path, "port 1 vlan 100 101 200\nend"),
      (bolt_path, "port 5 vlan 100 101 200\nend"),
    ]

    added_before = lines_of(program, "add").size
    _ = tasks.map(saves, ((path, text)) => save(path, text))
    wait(6s)
    expect [100, 101, 200].map(tag => holder_of(tag)) == [:bolt, :acme, :bolt]
    expect lines_of(program, "remove").size == 2
      and lines_of(program, "add").size == added_before + 6
  })
}

// What a member or the technician does. Each is given time to settle before the next.
type Deed =
  | ask(Name, SmallTag, SmallTag)
  | spoil_file(Name)
  | delete_file(Name)
  | move_folder(Name)     // It leaves the tree, or comes back.
  | plant_namesake(Name)  // Or remove the one that's there.
  | allow(Name, SmallTag, SmallTag)
  | strike_off(Name)
  | relocate(Name, Edit)  // The roster lists a new folder, where this edit has been made.
  | spoil_roster
  | restart

const quick_command = "{roster_command} --settle 500ms"

type Deeds = List<Deed> where it.size <= 10
type Asking = tags(List<Int>) | spoiled | deleted

// A member, as README.md and NOTES.md describe it.
data Tenant {
  moves: Int = 0,
  allowed: List<Int>? = [1, 2, 3],
  file: Asking = :deleted,
  is_away: Bool = false,
  has_namesake: Bool = false,
  has_old_file: Bool = false,
  wished: List<Int> = [],
}

fn Tenant.may_have(self, tag: Int) -> Bool { @allowed?.has(tag) == true }

fn Tenant.has_problem(self) -> Bool {
  is_misplaced = @file is :deleted and (@has_namesake or @has_old_file)
  @allowed is not none and (@is_away or @file is :spoiled or is_misplaced)
}

data Building {
  tenants: Map<Name, Tenant>,
  holders: Map<Int, Name> = Map(),
  is_roster_whole: Bool = true,
}

fn Building.folder(self, name: Name) -> Text { name.name + "+".repeat(@tenants[name].moves) }

fn Building.save_roster(edit self) {
  var text = "member idle in .\n"
  for name, tenant in @tenants {
    tags = (tenant.allowed else continue).map(tag => "{tag}").join(" ")
    text.add("member {name.name} in {@folder(name)} ports {name.port} vlans {tags}\n")
  }

  save("etc/roster", "{text}end\n")
  @is_roster_whole = true
}

fn Building.write(edit self, name: Name, file: Asking) {
  @tenants[name].file = file
  path = "{if @tenants[name].is_away { "" } else { "in/" }}{@folder(name)}/{name.name}.intent"
  match file {
    :tags(tags) => save(path, "port {name.port} vlan {tags[0]} {tags[1]}\nend\n")
    :spoiled => save(path, "port {name.port}\n")
    :deleted => remove(path)
  }
}

// What the old file asked for counts no more, apart from what the member holds.
fn Building.relocate(edit self, name: Name, change: Edit) {
  edit tenant = @tenants[name]
  if tenant.file is not :deleted and not tenant.is_away { tenant.has_old_file = true }
  (tenant.moves, tenant.is_away) = (tenant.moves + 1, false)
  tenant.wished.retain(tag => @holders.get(tag) == name)

  as_member(() => io.make_folders(inside("in/{@folder(name)}")))
  @write(name, match change {
    :write(first, second) => :tags([first, second])
    :write_half => :spoiled
    :delete => :deleted
  })

  @save_roster()
}

// A restart is the caller's to make.
fn Building.act(edit self, deed: Deed) {
  match deed {
    :ask(name, first, second) => @write(name, :tags([first, second]))
    :spoil_file(name) => @write(name, :spoiled)
    :delete_file(name) => @write(name, :deleted)
    :move_folder(name) => {
      was_away = replace(edit @tenants[name].is_away, not @tenants[name].is_away)
      if was_away {
        rename(@folder(name), "in/{@folder(name)}")
      } else {
        rename("in/{@folder(name)}", @folder(name))
      }
    }
    :plant_namesake(name) => {
      had_one = replace(edit @tenants[name].has_namesake, not @tenants[name].has_namesake)
      path = "in/{name.name}.intent"
      if had_one { remove(path) } else { save(path, "port {name.port} vlan 1 2 3\nend\n") }
    }
    :allow(name, first, second) => {
      @tenants[name].allowed = [first, second]
      @save_roster()
    }
    :strike_off(name) => {
      @tenants[name].allowed = none
      @save_roster()
    }
    :relocate(name, change) => @relocate(name, change)
    :spoil_roster => {
      save("etc/roster", "member idle in .\n")
      @is_roster_whole = false
    }
    :restart => {}
  }
}

fn Building.forget_waiting(edit self) {
  for name, edit tenant in @tenants { tenant.wished.retain(tag => @holders.get(tag) == name) }
}

fn Building.askers(self, tag: Int) -> List<Name> {
  Name.all.filter(
    name => @tenants[name].wished.has(tag)
      and (@tenants[name].may_have(tag) or @holders.get(tag) == name)
  )
}

fn Building.settle(edit self) {
  for name, edit tenant in @tenants {
    if tenant.has_problem() { continue }
    tenant.wished = if tenant.allowed is not none and tenant.file is :tags(tags) {
      tags
    } else {
      []
    }

    @holders.retain(
      (tag, holder) => holder != name or (tenant.wished.has(tag) and tenant.may_have(tag))
    )
  }

  for tag in 1..=3 {
    if @askers(tag) is [only] { @holders[tag] = only }
  }
}

fn Building.check(self) {
  for tag in 1..=3 {
    expect holder_of(tag) == @holders.get(tag)
    for name, tenant in @tenants {
      (report, holds) = (report_of(name.name), @holders.get(tag) == name)
      is_barred = tenant.wished.has(tag) and not tenant.may_have(tag)
      expect report.starts_with("problem: ") == tenant.has_problem()
      expect report.contains("refused: vlan {tag} ") == (is_barred and not holds)
      expect report.contains("overdue: vlan {tag} ") == (is_barred and holds)
      expect report.contains("conflict: vlan {tag} ")
        == (@askers(tag).has(name) and @askers(tag).size > 1)
    }
  }
}

fn with_building_files(scene: fn()) {
  files = ["in/idle.intent", "in/acme/notes", "in/bolt/notes", "in/cole/notes", "etc/roster"]
  scenarios.run(main, autostart: false, files: files.map(path => (path, "end".bytes)), scene)
}

// Acme starts with tags 1 and 2, and Bolt is waiting for tag 2.
fn check_deeds(deeds: [Deed]) {
  with_building_files(() => {
    var building = Building { tenants: Map.of(Name.all, name => (name, Tenant {})) }
    building.save_roster()
    var program = start_command(quick_command)
    for deed in [Deed.ask(:acme, 1, 2), :ask(:bolt, 2, 3)] + deeds {
      building.act(deed)
      if deed is :restart and building.is_roster_whole {
        stop(program)
        program = start_command(quick_command)
        building.forget_waiting()
      }

      wait(2s)
      building.settle()
      building.check()
    }
  })
}

test "with a roster, the switch and the reports match a model of the rules" (deeds: Deeds)
    with scenarios {
  set_time_limit(120s)
  check_deeds(deeds)
}

test "whatever state a file is in, what's withdrawn goes as the model says" with scenarios {
  set_time_limit(120s)
  name = each(Name.acme, :bolt)
  upset = each(Deed.spoil_file(name), :move_folder(name), :plant_namesake(name), :delete_file(name))
  withdrawal = each(Deed.allow(name, 1, 3), :strike_off(name))
  check_deeds([upset, withdrawal, :restart, :spoil_roster, :ask(name, 1, 2), upset])
}

test "whatever a moved member was waiting for goes as the model says" with scenarios {
  set_time_limit(120s)
  move = Deed.relocate(:bolt, each(Edit.write(2, 3), :write(3, 3), :write_half, :delete))
  (hindrance, relief) = each(
    (Deed.ask(:cole, 2, 2), Deed.delete_file(:acme)),
    (Deed.ask(:acme, 1, 2), Deed.ask(:acme, 1, 1)),
    (Deed.allow(:bolt, 3, 3), Deed.allow(:bolt, 2, 3)),
  )

  // The tag comes free either before the move or after it.
  check_deeds(
    each([hindrance, move, relief], [hindrance, relief, move]) + [Deed.delete_file(:acme)]
  )
}

const once_command = "in out --once --settle 1s --rescan 1h"

// Returns the log of a run, which has to end soon after one period.
fn run_once(exit_code: Int, options: Str = "") -> Text {
  program = start_command("{once_command} {options}".trim())
  expect program.wait_for_exit(1.5s) == exit_code
  program.stderr()
}

fn after_first_run(scene: fn()) {
  with_two_members(() => {
    _ = run_once(0)
    scene()
  })
}

test "a single run applies the tree, and a second has nothing to do" with scenarios {
  with_two_members(() => {
    expect run_once(0).lines().map(line => copy line).sorted()
      == both_have_own.lines().map(setting => "add {setting}").sorted()
    expect settings() == both_have_own
    expect report_of("acme").starts_with("ok\n") and report_of("bolt") == "ok\n{bolt_holds}"
    expect run_once(0) == "" and settings() == both_have_own
  })
}

test "a single run exits with 3 for a conflict, even an old one" with scenarios {
  after_first_run(() => {
    save(bolt_path, "port 5 vlan 100 200 201\nend\n")
    conflicts = "acme: {conflict}bolt: {conflict}"
    expect run_once(3) == "add vlan 201 bolt\nadd port 5 vlan 201 bolt\n{conflicts}"
    expect run_once(3) == conflicts
    expect report_of(each("acme", "bolt")).starts_with(conflict)
  })
}

test "a single run exits with 3 for a problem, and applies the other files" with scenarios {
  after_first_run(() => {
    save(bolt_path, "port 5 vlan 200 5000\nend\n")
    save(acme_path, "port 1 vlan 100 101\nend\n")
    _ = run_once(3)
    expect settings().lines().has("port 1 vlan 101 acme")
    expect report_of("bolt").starts_with("problem: ")
      and report_of("bolt").cut('\n').1 == bolt_holds
  })
}

test "a single run exits with 3 for a refusal, and not for an ignored file" with scenarios {
  with_two_members(() => {
    save("in/f2/zed.intent", "port 6\nend\n")
    save("etc/roster", whole_roster.replace(" vlans 100 200-209", ""))
    _ = run_once(3, "--roster etc/roster")
    expect report_of("bolt") == "refused: vlan 200 isn't allowed\nholds port 5\n"

    save("etc/roster", whole_roster)
    expect run_once(0, "--roster etc/roster").contains("ignored f2/zed.intent")
    expect settings() == both_have_own
  })
}

test "a single run on an empty tree makes no setting and no report" with scenarios {
  scenarios.run(main, autostart: false, () => {
    as_member(() => for folder in ["in", "out"] { io.make_folders(inside(folder)) })
    expect run_once(0) == "" and settings() == ""
    as_member(() => expect io.list_names("out/reports").is_empty())
  })
}

test "a single run that can't start says why" with scenarios {
  with_two_members(() => {
    expect run_command("typo out --once")
      == CommandResult { exit_code: 1, stderr: "port-intent: \"typo\": no such file or folder\n" }
    expect run_command("in out --once --settle 0s").exit_code == 2
    expect run_once(1, "--roster typo").starts_with("port-intent: roster: ")

    _ = start_command("in out")
    wait(1s)
    expect run_once(1) == "port-intent: another copy is using out\n"
  })
}

test "a single run that can't update a report exits with 1, even if there's a conflict"
    with scenarios {
  with_two_members(() => {
    write_file(each("out/reports", "out/reports/acme.txt/notes"), "")
    if each(false, true) { save(bolt_path, rival_file) }
    log = run_once(1)
    expect log.count("acme: the report can't be written: ") == 1
    expect log.ends_with("port-intent: the reports can't be updated\n")
  })
}

test "a single run doesn't try again if the switch fails or the tree goes away" with scenarios {
  with_two_members(() => {
    program = start_command(once_command)
    wait(500ms)
    reason = each("line 1 isn't a setting", "was moved or removed")
    if reason.starts_with("line") { save("out/switch.conf", "junk") } else { rename("in", "away") }
    expect program.wait_for_exit(1s) == 1 and report_of("acme") == ""
    expect program.stderr().lines() is [line] and line.ends_with(reason)
  })
}

test "a single run frees a tag only after a period, and removes before it adds" with scenarios {
  after_first_run(() => {
    if each(true, false) { remove(acme_path) } else { save(acme_path, "end") }
    save(bolt_path, "port 5 vlan 100 200\nend\n")
    wait(1h)
    program = start_command(once_command)
    wait(990ms)
    expect settings() == both_have_own
    expect program.wait_for_exit(300ms) == 0
    expect program.stderr()
      == "remove port 1 vlan 100 acme\nremove vlan 100 acme\nremove port 1 acme\n"
        + "add vlan 100 bolt\nadd port 5 vlan 100 bolt\n"
  })
}

test "a single run that's stopped ends by its signal" with scenarios {
  with_two_members(() => {
    program = start_command(once_command)
    wait(500ms)
    program.signal(:term)
    expect program.wait_for_exit(1s) == 143 and settings() == ""
  })
}

// Returns a run that has ended by itself within four periods, while `stir` was done over and over.
fn run_once_beside(options: Str, stir: fn()) -> HostProcess {
  program = start_command("{once_command} {options}".trim())
  for _ in 0..20 {
    if program.wait_for_exit(200ms) is not none { return program }
    stir()
  }

  panic("the run didn't end")
}

const unsettled =
  "problem: the file hadn't settled when the run ended; the previous assignments stay\n"

test "a single run waits for a file that's saved meanwhile" with scenarios {
  after_first_run(() => {
    program = start_command(once_command)
    wait(800ms)
    save(bolt_path, "port 5\nend\n")
    wait(990ms)
    expect settings() == both_have_own
    expect program.wait_for_exit(300ms) == 0 and settings() == acme_has_tag
  })
}

test "a member that never stops saving has a problem, and the other files apply" with scenarios {
  after_first_run(() => {
    save(acme_path, "port 1 vlan 100 101\nend\n")
    program = run_once_beside("", () => {
      _ = tasks.map([bolt_path, "in/cole.intent"], path => save(path, "port 6\nend\n"))
    })

    expect program.exit_code() == 3
    expect program.stderr()
      == "add vlan 101 acme\nadd port 1 vlan 101 acme\nbolt: {unsettled}cole: {unsettled}"
    expect report_of("bolt") == "{unsettled}{bolt_holds}" and report_of("cole") == unsettled
    expect report_of("acme").starts_with("ok\n")
  })
}

test "the reports are written even if no file settles" with scenarios {
  with_two_members(() => {
    program = run_once_beside("", () => for path in [acme_path, bolt_path] { save(path, "end") })
    expect program.exit_code() == 3 and report_of(each("acme", "bolt")) == unsettled
  })
}

test "a single run ends though folders keep a deletion from settling" with scenarios {
  after_first_run(() => {
    remove(bolt_path)
    program = run_once_beside("", () => {
      as_member(() => io.make_folders("in/tmp"))
      remove("in/tmp")
    })

    expect program.exit_code() == 3 and settings() == both_have_own
    expect report_of("bolt") == "{unsettled}{bolt_holds}"
  })
}

test "a single run doesn't wait for an ignored file" with scenarios {
  with_two_members(() => {
    (options, path) = each(("", "in/Zed.intent"), ("--roster etc/roster", "in/f2/acme.intent"))
    program = start_command("{once_command} {options}".trim())
    for _ in 0..75 {
      wait(20ms)
      save(path, "end")
    }

    expect program.exit_code() == 0 and settings() == both_have_own
  })
}

test "a single run doesn't wait for a file that stays open" with scenarios {
  after_first_run(() => {
    _ = tasks.all(
      () => as_member(() => {
        file = io.open_to_write(inside(bolt_path))
        file.write_at(0, "port 5         ")
        _ = tasks.sleep(5s)
      }),
      () => run_once(3),
    )

    expect settings() == both_have_own and report_of("bolt").contains("is still open for writing")
  })
}

test "a single run applies nothing if the roster never settles" with scenarios {
  after_first_run(() => {
    remove(bolt_path)
    is_removed = each(false, true)
    program = run_once_beside("--roster etc/roster", () => if is_removed {
      remove("etc/roster")
    } else {
      save("etc/roster", whole_roster)
    })

    expect program.exit_code() == 1 and settings() == both_have_own
    expect program.stderr().ends_with("roster: it didn't settle, so nothing was applied\n")
    expect report_of("bolt") == "ok\n{bolt_holds}"
  })
}

test "a single run follows a roster that's saved meanwhile and strikes a member off"
    with scenarios {
  after_first_run(() => {
    program = start_command("{once_command} --roster etc/roster")
    wait(900ms)
    save("etc/roster", whole_roster.replace("member bolt", "# member bolt"))
    expect program.wait_for_exit(2.5s) == 0 and settings() == acme_has_own
    expect read_file("out/reports/bolt.txt") is none
  })
}

test "a roster that has settled stands if a later save doesn't" with scenarios {
  after_first_run(() => {
    var turn = 0
    program = run_once_beside("--roster etc/roster", () => {
      turn += 1
      if turn == 4 { save(bolt_path, "port 5\nend\n") }
      if turn > 6 {
        save("etc/roster", whole_roster.replace(" vlans 100-109", ""))
      }
    })

    expect program.exit_code() == 0 and settings() == acme_has_tag
    expect program.stderr().ends_with("roster: it hasn't settled; the last good one stands\n")
  })
}

test "a single run waits for a newcomer whose file is away in the middle of a save" with scenarios {
  with_two_members(() => {
    (name, away) = each((bolt_path, "in/f2/bolt.intent~"), ("in/f2", "away"))
    program = start_command(once_command)
    wait(600ms)
    rename(name, away)
    wait(900ms)
    rename(away, name)
    expect program.wait_for_exit(1.5s) == 0 and settings() == both_have_own
  })
}

test "a newcomer is waited for even if its file settled before the roster" with scenarios {
  with_two_members(() => {
    program = start_command("{once_command} --roster etc/roster")
    wait(700ms)
    save("etc/roster", whole_roster)
    wait(700ms)
    rename(bolt_path, "away")
    wait(600ms)
    rename("away", bolt_path)
    expect program.wait_for_exit(1.5s) == 0 and settings() == both_have_own
  })
}

test "a newcomer whose file stays away is forgotten" with scenarios {
  with_two_members(() => {
    program = start_command(once_command)
    wait(600ms)
    remove(bolt_path)
    expect program.wait_for_exit(1.3s) == 0 and settings() == acme_has_own
    expect read_file("out/reports/bolt.txt") is none
  })
}

test "a single run waits for a file that comes just after its last scan" with scenarios {
  with_two_members(() => {
    program = start_command(once_command)
    wait(1.02s)
    save("in/cole.intent", "port 6\nend\n")
    expect program.wait_for_exit(1.3s) == 0 and report_of("cole") == "ok\nholds port 6\n"
  })
}

test "a single run exits with 3 if a member's file may be in a folder that it can't read"
    with scenarios {
  with_two_members(() => {
    (folder, options, exit_code) =
      each(("f3", "", 3), ("lost+found", "", 0), ("f3", "--roster etc/roster", 0))
    write_file("in/{folder}/cole.intent", "port 6\nend\n")
    as_member(() => file_details.chmod(inside("in/{folder}"), 0))
    expect run_once(exit_code, options).contains("the folder f3 can't be read") == (folder == "f3")
    expect settings() == both_have_own
  })
}

test "a single run on an emptied tree exits with 3, unless nobody held or wanted anything"
    with scenarios {
  with_two_members(() => {
    (acme, bolt, first, second) = each(
      ("port 1\nend", "port 2\nend", 0, 3),
      ("port 1\nend", "port 1\nend", 3, 3),
      ("end", "end", 0, 0),
    )

    for (path, text) in [(acme_path, acme), (bolt_path, bolt)] { save(path, text) }
    _ = run_once(first)
    before = settings()
    for path in [acme_path, bolt_path] { remove(path) }
    expect run_once(second).contains("the tree has no member's file at all") == (second == 3)
    expect settings() == before
  })
}

// When README.md says that a single run exits with 3, in the model's terms.
fn Building.needs_attention(self) -> Bool {
  @tenants.any(
    (_, tenant) => tenant.has_problem()
      or tenant.wished.any(tag => not tenant.may_have(tag) or @askers(tag).size > 1)
  )
}

test "after each deed, a single run matches the model, and so does its exit code" (deeds: Deeds)
    with scenarios {
  set_time_limit(120s)
  with_building_files(() => {
    var building = Building { tenants: Map.of(Name.all, name => (name, Tenant {})) }
    building.save_roster()
    for deed in [Deed.ask(:acme, 1, 2)] + deeds {
      building.act(deed)
      if building.is_roster_whole {
        building.forget_waiting()
        building.settle()
        _ = run_once(if building.needs_attention() { 3 } else { 0 }, "--roster etc/roster")
      } else {
        _ = run_once(1, "--roster etc/roster")
      }

      if building.is_roster_whole { building.check() }
    }
  })
}

// The edits that the members make together, every 400 ms of a run.
type Bursts = List<(Edit?, Edit?, Edit?)> where it.size <= 10

test "whenever members edit, a single run ends, and 0 means that each has what it asked for" (
  bursts: Bursts,
) with scenarios {
  scenarios.run(main, autostart: false, files: [("in/idle.intent", "end")], () => {
    program = start_command(once_command)
    var latest = Map.of(Name.all, name => (name, Edit.delete))
    for (acme, bolt, cole) in bursts {
      turn = Turn { acme, bolt, cole, pause: :instant }
      _ = tasks.map(Name.all, name => if turn.edit_of(name) is some(change) { change.make(name) })
      for name, edit file in latest { file = turn.edit_of(name) else continue }
      if program.wait_for_exit(400ms) is not none { break }
    }

    exit_code = program.wait_for_exit(3.5s)
    has_news = Name.all.any(name => report_of(name.name).lines().first() is not none | some("ok"))
    expect exit_code == if has_news { 3 } else { 0 }
    if has_news { return }

    for name, file in latest {
      expect file is not :write_half
      expect report_of(name.name).starts_with("ok\n") == (file is :write(_, _))
      for tag in 1..=3 {
        expect (holder_of(tag) == name) == not file.gives_up(tag)
        expect report_of(name.name).contains("holds vlan {tag}\n") == not file.gives_up(tag)
      }
    }
  })
}

fn expect_bolt_has_acmes_tag() {
  expect settings() == "port 1 acme\n{bolt_has_tag}" and report_of("acme") == "ok\nholds port 1\n"
  expect report_of("bolt") == "ok\nholds port 5\nholds vlan 100\nholds port 5 vlan 100\n"
}

test "whatever fails, a single run ends, 0 means that all was applied, and the next run mends it"
    with scenarios {
  after_first_run(() => {
    save(acme_path, "port 1\nend\n")
    save(bolt_path, rival_file)
    program = start_command(once_command)
    simulate(() => {
      exit_code = program.wait_for_exit(2m)
      expect exit_code is not none
      if exit_code == 0 { expect_bolt_has_acmes_tag() }
    })

    _ = run_once(0)
    expect_bolt_has_acmes_tag()
  })
}

test "a slow first round doesn't use up a single run's time" with scenarios {
  after_first_run(() => {
    save(acme_path, "port 1\nend\n")
    save(bolt_path, rival_file)
    expect main_host().edit_disk(disk => disk.stall(each("out/switch.conf", acme_path)))
    program = start_command(once_command)
    wait(20s)
    resume_switch()
    expect program.wait_for_exit(3s) == 0
    expect_bolt_has_acmes_tag()
  })
}

test "a member that's moved doesn't get a tag that only its old file asked for" with scenarios {
  with_two_members(() => {
    write_file("in/f3/notes", "")
    write_file("out/switch.conf", both_have_own)
    program = start_command("{roster_command} --settle 1s")
    wait(2s)

    has_new_file = each(true, false)
    save(acme_path, "port 1 vlan 100 300\nend\n")
    if has_new_file { save("in/f3/acme.intent", "port 1 vlan 100\nend\n") }
    wait(2s)
    expect report_of("acme").starts_with("refused: vlan 300 ")

    save("etc/roster", whole_roster.replace("f1", "f3").replace("100-109", "100-109 300"))
    wait(4s)
    expect lines_of(program, "add").is_empty() and lines_of(program, "remove").is_empty()
    expect report_of("acme").starts_with(if has_new_file { "ok\n" } else { "problem: " })
    expect report_of("acme").cut('\n').1 == acme_holds

    save("in/f3/acme.intent", "port 1 vlan 100 300\nend\n")
    wait(1.5s)
    expect settings().lines().has("port 1 vlan 300 acme")
  })
}
