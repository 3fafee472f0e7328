// Members come, go and edit at random, and the switch is compared with a model of the rules.
import tasks
import server/scenarios { start_command, wait }
import /src/main { with_files }
import ./machine { once_command, remove, report_of, resume_switch, save, settings, stall_switch }

// Three members share three tags, and each has a port of its own.
pub table Name | port: Int {
  acme         | 1
  bolt         | 2
  cole         | 3
}

pub type SmallTag = Int where 1 <= it <= 3
pub type Edit = write(SmallTag, SmallTag) | write_half | delete

table Pause | time: Duration {
  instant   | 0s
  short     | 2s
  long      | 7s
}

// In a turn, all the members that have an edit make it at the same time.
data Turn { acme: Edit? = none, bolt: Edit? = none, cole: Edit? = none, pause: Pause }
type Turns = List<Turn> where it.size <= 12

fn Turn.edit_of(self, name: Name) -> Edit? {
  match name {
    :acme => @acme
    :bolt => @bolt
    :cole => @cole
  }
}

fn Edit.make(self, name: Name) {
  path = "in/{name.name}.intent"
  match self {
    :write(first, second) => save(path, "port {name.port} vlan {first} {second}\nend\n")
    :write_half => save(path, "port {name.port}")
    :delete => remove(path)
  }
}

fn Edit.gives_up(self, tag: Int) -> Bool {
  match self {
    :write(first, second) => tag != first and tag != second
    :write_half => false
    :delete => true
  }
}

pub fn holder_of(tag: Int) -> Name? {
  holders = Name.all.filter(name => settings().lines().has("vlan {tag} {name.name}"))
  expect holders.size <= 1
  holders.first()
}

// What a member's file has been, and for how long.
data History { latest: Edit = :delete, age: Duration = 0s, settled: Edit = :delete }

// Plays the turns, and compares the switch with a model after each. A fourth member stays, so the
// tree is never empty.
fn check_turns(turns: [Turn]) {
  with_files([("in/idle.intent", "end")], () => {
    _ = start_command("in out")
    var files = Map.of(Name.all, name => (name, History {}))
    for turn in turns {
      before = [1, 2, 3].map(tag => (tag, holder_of(tag)))
      _ = tasks.map(Name.all, name => if turn.edit_of(name) is some(change) { change.make(name) })
      wait(turn.pause.time)

      for name, edit file in files {
        // Deleting a file that's already gone changes nothing.
        if turn.edit_of(name) is some(change) and (change, file.latest) is not (:delete, :delete) {
          (file.latest, file.age) = (change, 0s)
        }

        file.age += turn.pause.time
        if file.age >= 5s and file.latest is not :write_half { file.settled = file.latest }
      }

      for (tag, had) in before {
        askers = Name.all.filter(name => not files[name].settled.gives_up(tag))
        if had is some(holder) and askers.has(holder) {
          expect holder_of(tag) == holder
        } else if askers.size <= 1 {
          expect holder_of(tag) == askers.first()
        } else {
          // Whichever settled first may have had it to itself.
          expect if holder_of(tag) is some(holder) { askers.has(holder) } else { true }
          for name in askers {
            expect report_of(name.name).contains("conflict: vlan {tag} ")
          }
        }
      }
    }
  })
}

test "members who edit at once lose a tag only by giving it up" (turns: Turns) with scenarios {
  check_turns(turns)
}

test "a file's absence counts from when it was first deleted" with scenarios {
  check_turns([
    Turn { cole: :write(1, 1), pause: :long },
    Turn { cole: :delete, pause: :short },
    Turn { cole: :delete, pause: :short },
    Turn { pause: :short },
  ])
}

// A member's file comes or goes, or time passes. While the switch is stalled, there are no scans.
type Move = toggle(Name) | wait | wait_stalled(toggled: Name?)

// Stalls in a row have to end within the switch's 30 s, after which the fake disk hangs for good.
type Moves = List<Move> where it.size <= 12 and it.count(move => move is :wait_stalled(_)) <= 9

// Whose files are in the tree, and for how long others have been there without Acme's.
data Census { present: Set<Name>, acme_away: Duration = 0s, acme_has_left: Bool = false }

fn Census.toggle(edit self, name: Name) {
  path = "in/{name.name}.intent"
  if @present.has(name) {
    @present.swap_remove(name)
    remove(path)
  } else {
    @present.add(name)
    save(path, "port {name.port}\nend\n")
  }

  if not @is_acme_away() { @acme_away = 0s }
}

fn Census.is_acme_away(self) -> Bool { not @present.is_empty() and not @present.has(:acme) }

fn Census.wait(edit self) {
  wait(3s)
  if @is_acme_away() { @acme_away += 3s }
  if @acme_away >= 5s { @acme_has_left = true }
}

fn check_moves(moves: [Move]) {
  with_files([("in/notes", "")], () => {
    program = start_command("in out")
    var census = Census { present: Set() }
    for name in [Name.acme, :bolt] { census.toggle(name) }
    wait(6s)

    // The fake disk takes up to a second to resume, so one more wait comes before the last two.
    for move in moves + [Move.wait, :wait, :wait] {
      match move {
        :toggle(name) => census.toggle(name)
        :wait => census.wait()
        :wait_stalled(toggled) => {
          stall_switch()
          census.wait()
          if toggled is some(name) {
            for _ in 0..2 { census.toggle(name) }
          }

          resume_switch()
        }
      }

      expect census.acme_has_left or not program.stderr().contains("remove port 1 acme")
    }

    // The last two waits were a full period with nothing in the way.
    if census.is_acme_away() { expect not settings().contains("acme") }
  })
}

test "a file is only absent for as long as the tree has another member's" (moves: Moves)
    with scenarios {
  check_moves(moves)
}

test "a tree that's only empty for an instant between scans starts each absence again"
    with scenarios {
  check_moves([:toggle(:acme), :wait_stalled(:bolt), :wait, :toggle(:acme)])
}

// The edits that the members make together, every 400 ms of a run.
type Bursts = List<(Edit?, Edit?, Edit?)> where it.size <= 10

test "whenever members edit, a single run ends, and 0 means that each has what it asked for" (
  bursts: Bursts,
) with scenarios {
  with_files([("in/idle.intent", "end")], () => {
    program = start_command(once_command)
    var latest = Map.of(Name.all, name => (name, Edit.delete))
    for (acme, bolt, cole) in bursts {
      turn = Turn { acme, bolt, cole, pause: :instant }
      _ = tasks.map(Name.all, name => if turn.edit_of(name) is some(change) { change.make(name) })
      for name, edit file in latest { file = turn.edit_of(name) else continue }
      if program.wait_for_exit(400ms) is not none { break }
    }

    exit_code = program.wait_for_exit(3.5s)
    has_news = Name.all.any(name => report_of(name.name).lines().first() is not none | some("ok"))
    expect exit_code == if has_news { 3 } else { 0 }
    if has_news { return }

    for name, file in latest {
      expect file is not :write_half
      expect report_of(name.name).starts_with("ok\n") == (file is :write(_, _))
      for tag in 1..=3 {
        expect (holder_of(tag) == name) == not file.gives_up(tag)
        expect report_of(name.name).contains("holds vlan {tag}\n") == not file.gives_up(tag)
      }
    }
  })
}
