// Single runs, with `--once`.
import file_details
import io
import tasks
import server/scenarios {
  CommandResult, HostProcess, main_host, read_file, run_command, start_command, wait, write_file,
}
import /src/main { with_files }
import ./machine {
  as_member, inside, once_command, remove, rename, report_of, resume_switch, run_once, save,
  settings,
}
import ./scene {
  acme_has_own, acme_has_tag, acme_path, bolt_has_tag, bolt_holds, bolt_path, both_have_own,
  conflict, rival_file, whole_roster, with_two_members,
}

fn after_first_run(scene: fn()) {
  with_two_members(() => {
    _ = run_once(0)
    scene()
  })
}

fn expect_just_six_additions(log: Str) {
  expect log.lines().map(line => copy line).sorted()
    == both_have_own.lines().map(setting => "add {setting}").sorted()
}

test "a single run applies the tree, and a second has nothing to do" with scenarios {
  with_two_members(() => {
    expect_just_six_additions(run_once(0))
    expect settings() == both_have_own
    expect report_of("acme").starts_with("ok\n") and report_of("bolt") == "ok\n{bolt_holds}"
    expect run_once(0) == "" and settings() == both_have_own
  })
}

test "a single run exits with 3 for a conflict, even an old one" with scenarios {
  after_first_run(() => {
    save(bolt_path, "port 5 vlan 100 200 201\nend\n")
    conflicts = "acme: {conflict}bolt: {conflict}"
    expect run_once(3) == "add vlan 201 bolt\nadd port 5 vlan 201 bolt\n{conflicts}"
    expect run_once(3) == conflicts
    expect report_of(each("acme", "bolt")).starts_with(conflict)
  })
}

test "a single run exits with 3 for a problem, and applies the other files" with scenarios {
  after_first_run(() => {
    save(bolt_path, "port 5 vlan 200 5000\nend\n")
    save(acme_path, "port 1 vlan 100 101\nend\n")
    _ = run_once(3)
    expect settings().lines().has("port 1 vlan 101 acme")
    expect report_of("bolt").starts_with("problem: ")
      and report_of("bolt").cut('\n').1 == bolt_holds
  })
}

test "a single run exits with 3 for a refusal, and not for an ignored file" with scenarios {
  with_two_members(() => {
    save("in/f2/zed.intent", "port 6\nend\n")
    save("etc/roster", whole_roster.replace(" vlans 100 200-209", ""))
    _ = run_once(3, "--roster etc/roster")
    expect report_of("bolt") == "refused: vlan 200 isn't allowed\nholds port 5\n"

    save("etc/roster", whole_roster)
    expect run_once(0, "--roster etc/roster").contains("ignored f2/zed.intent")
    expect settings() == both_have_own
  })
}

test "a single run on an empty tree makes no setting and no report" with scenarios {
  with_files([], () => {
    as_member(() => for folder in ["in", "out"] { io.make_folders(inside(folder)) })
    expect run_once(0) == "" and settings() == ""
    as_member(() => expect io.list_names("out/reports").is_empty())
  })
}

test "a single run that can't start says why" with scenarios {
  with_two_members(() => {
    expect run_command("typo out --once")
      == CommandResult { exit_code: 1, stderr: "port-intent: \"typo\": no such file or folder\n" }
    expect run_command("in out --once --settle 0s").exit_code == 2
    expect run_once(1, "--roster typo").starts_with("port-intent: roster: ")

    _ = start_command("in out")
    wait(1s)
    expect run_once(1) == "port-intent: another copy is using out\n"
  })
}

test "a single run that can't update a report exits with 1, even if there's a conflict"
    with scenarios {
  with_two_members(() => {
    write_file(each("out/reports", "out/reports/acme.txt/notes"), "")
    if each(false, true) { save(bolt_path, rival_file) }
    log = run_once(1)
    expect log.count("acme: the report can't be written: ") == 1
    expect log.ends_with("port-intent: the reports can't be updated\n")
  })
}

test "a single run doesn't try again if the switch fails or the tree goes away" with scenarios {
  with_two_members(() => {
    program = start_command(once_command)
    wait(500ms)
    reason = each("line 1 isn't a setting", "was moved or removed")
    if reason.starts_with("line") { save("out/switch.conf", "junk") } else { rename("in", "away") }
    expect program.wait_for_exit(1s) == 1 and report_of("acme") == ""
    expect program.stderr().lines() is [line] and line.ends_with(reason)
  })
}

test "a single run frees a tag only after a period, and removes before it adds" with scenarios {
  after_first_run(() => {
    if each(true, false) { remove(acme_path) } else { save(acme_path, "end") }
    save(bolt_path, "port 5 vlan 100 200\nend\n")
    wait(1h)
    program = start_command(once_command)
    wait(990ms)
    expect settings() == both_have_own
    expect program.wait_for_exit(300ms) == 0
    expect program.stderr()
      == "remove port 1 vlan 100 acme\nremove vlan 100 acme\nremove port 1 acme\n"
        + "add vlan 100 bolt\nadd port 5 vlan 100 bolt\n"
  })
}

test "a single run that's stopped ends by its signal" with scenarios {
  with_two_members(() => {
    program = start_command(once_command)
    wait(500ms)
    program.signal(:term)
    expect program.wait_for_exit(1s) == 143 and settings() == ""
  })
}

// Returns a run that has ended by itself within four periods, while `stir` was done over and over.
fn run_once_beside(options: Str, stir: fn()) -> HostProcess {
  program = start_command("{once_command} {options}".trim())
  for _ in 0..20 {
    if program.wait_for_exit(200ms) is not none { return program }
    stir()
  }

  panic("the run didn't end")
}

const unsettled =
  "problem: the file hadn't settled when the run ended; the previous assignments stay\n"

test "a single run waits for a file that's saved meanwhile" with scenarios {
  after_first_run(() => {
    program = start_command(once_command)
    wait(800ms)
    save(bolt_path, "port 5\nend\n")
    wait(990ms)
    expect settings() == both_have_own
    expect program.wait_for_exit(300ms) == 0 and settings() == acme_has_tag
  })
}

test "a member that never stops saving has a problem, and the other files apply" with scenarios {
  after_first_run(() => {
    save(acme_path, "port 1 vlan 100 101\nend\n")
    program = run_once_beside("", () => {
      _ = tasks.map([bolt_path, "in/cole.intent"], path => save(path, "port 6\nend\n"))
    })

    expect program.exit_code() == 3
    expect program.stderr()
      == "add vlan 101 acme\nadd port 1 vlan 101 acme\nbolt: {unsettled}cole: {unsettled}"
    expect report_of("bolt") == "{unsettled}{bolt_holds}" and report_of("cole") == unsettled
    expect report_of("acme").starts_with("ok\n")
  })
}

test "the reports are written even if no file settles" with scenarios {
  with_two_members(() => {
    program = run_once_beside("", () => for path in [acme_path, bolt_path] { save(path, "end") })
    expect program.exit_code() == 3 and report_of(each("acme", "bolt")) == unsettled
  })
}

test "a single run ends though folders keep a deletion from settling" with scenarios {
  after_first_run(() => {
    remove(bolt_path)
    program = run_once_beside("", () => {
      as_member(() => io.make_folders("in/tmp"))
      remove("in/tmp")
    })

    expect program.exit_code() == 3 and settings() == both_have_own
    expect report_of("bolt") == "{unsettled}{bolt_holds}"
  })
}

test "a single run doesn't wait for an ignored file" with scenarios {
  with_two_members(() => {
    (options, path) = each(("", "in/Zed.intent"), ("--roster etc/roster", "in/f2/acme.intent"))
    program = start_command("{once_command} {options}".trim())
    for _ in 0..75 {
      wait(20ms)
      save(path, "end")
    }

    expect program.exit_code() == 0 and settings() == both_have_own
  })
}

test "a single run doesn't wait for a file that stays open" with scenarios {
  after_first_run(() => {
    _ = tasks.all(
      () => as_member(() => {
        file = io.open_to_write(inside(bolt_path))
        file.write_at(0, "port 5         ")
        _ = tasks.sleep(5s)
      }),
      () => run_once(3),
    )

    expect settings() == both_have_own and report_of("bolt").contains("is still open for writing")
  })
}

test "a single run applies nothing if the roster never settles" with scenarios {
  after_first_run(() => {
    remove(bolt_path)
    is_removed = each(false, true)
    program = run_once_beside("--roster etc/roster", () => if is_removed {
      remove("etc/roster")
    } else {
      save("etc/roster", whole_roster)
    })

    expect program.exit_code() == 1 and settings() == both_have_own
    expect program.stderr().ends_with("roster: it didn't settle, so nothing was applied\n")
    expect report_of("bolt") == "ok\n{bolt_holds}"
  })
}

test "a single run follows a roster that's saved meanwhile and strikes a member off"
    with scenarios {
  after_first_run(() => {
    program = start_command("{once_command} --roster etc/roster")
    wait(900ms)
    save("etc/roster", whole_roster.replace("member bolt", "# member bolt"))
    expect program.wait_for_exit(2.5s) == 0 and settings() == acme_has_own
    expect read_file("out/reports/bolt.txt") is none
  })
}

test "a roster that has settled stands if a later save doesn't" with scenarios {
  after_first_run(() => {
    var turn = 0
    program = run_once_beside("--roster etc/roster", () => {
      turn += 1
      if turn == 4 { save(bolt_path, "port 5\nend\n") }
      if turn > 6 {
        save("etc/roster", whole_roster.replace(" vlans 100-109", ""))
      }
    })

    expect program.exit_code() == 0 and settings() == acme_has_tag
    expect program.stderr().ends_with("roster: it hasn't settled; the last good one stands\n")
  })
}

test "a single run waits for a newcomer whose file is away in the middle of a save" with scenarios {
  with_two_members(() => {
    (name, away) = each((bolt_path, "in/f2/bolt.intent~"), ("in/f2", "away"))
    program = start_command(once_command)
    wait(600ms)
    rename(name, away)
    wait(900ms)
    rename(away, name)
    expect program.wait_for_exit(1.5s) == 0 and settings() == both_have_own
  })
}

test "a newcomer is waited for even if its file settled before the roster" with scenarios {
  with_two_members(() => {
    program = start_command("{once_command} --roster etc/roster")
    wait(700ms)
    save("etc/roster", whole_roster)
    wait(700ms)
    rename(bolt_path, "away")
    wait(600ms)
    rename("away", bolt_path)
    expect program.wait_for_exit(1.5s) == 0 and settings() == both_have_own
  })
}

test "a newcomer whose file stays away is forgotten" with scenarios {
  with_two_members(() => {
    program = start_command(once_command)
    wait(600ms)
    remove(bolt_path)
    expect program.wait_for_exit(1.3s) == 0 and settings() == acme_has_own
    expect read_file("out/reports/bolt.txt") is none
  })
}

test "a single run waits for a file that comes just after its last scan" with scenarios {
  with_two_members(() => {
    program = start_command(once_command)
    wait(1.02s)
    save("in/cole.intent", "port 6\nend\n")
    expect program.wait_for_exit(1.3s) == 0 and report_of("cole") == "ok\nholds port 6\n"
  })
}

test "a single run exits with 3 if a member's file may be in a folder that it can't read"
    with scenarios {
  with_two_members(() => {
    (folder, options, exit_code) =
      each(("f3", "", 3), ("lost+found", "", 0), ("f3", "--roster etc/roster", 0))
    write_file("in/{folder}/cole.intent", "port 6\nend\n")
    as_member(() => file_details.chmod(inside("in/{folder}"), 0))
    expect run_once(exit_code, options).contains("the folder f3 can't be read") == (folder == "f3")
    expect settings() == both_have_own
  })
}

test "a single run on an emptied tree exits with 3, unless nobody held or wanted anything"
    with scenarios {
  with_two_members(() => {
    (acme, bolt, first, second) = each(
      ("port 1\nend", "port 2\nend", 0, 3),
      ("port 1\nend", "port 1\nend", 3, 3),
      ("end", "end", 0, 0),
    )

    for (path, text) in [(acme_path, acme), (bolt_path, bolt)] { save(path, text) }
    _ = run_once(first)
    before = settings()
    for path in [acme_path, bolt_path] { remove(path) }
    expect run_once(second).contains("the tree has no member's file at all") == (second == 3)
    expect settings() == before
  })
}

fn expect_bolt_has_acmes_tag() {
  expect settings() == "port 1 acme\n{bolt_has_tag}" and report_of("acme") == "ok\nholds port 1\n"
  expect report_of("bolt") == "ok\nholds port 5\nholds vlan 100\nholds port 5 vlan 100\n"
}

test "whatever fails, a single run ends, 0 means that all was applied, and the next run mends it"
    with scenarios {
  after_first_run(() => {
    save(acme_path, "port 1\nend\n")
    save(bolt_path, rival_file)
    program = start_command(once_command)
    simulate(() => {
      exit_code = program.wait_for_exit(2m)
      expect exit_code is not none
      if exit_code == 0 { expect_bolt_has_acmes_tag() }
    })

    _ = run_once(0)
    expect_bolt_has_acmes_tag()
  })
}

test "a slow first round doesn't use up a single run's time" with scenarios {
  after_first_run(() => {
    save(acme_path, "port 1\nend\n")
    save(bolt_path, rival_file)
    expect main_host().edit_disk(disk => disk.stall(each("out/switch.conf", acme_path)))
    program = start_command(once_command)
    wait(20s)
    resume_switch()
    expect program.wait_for_exit(3s) == 0
    expect_bolt_has_acmes_tag()
  })
}

test "a single run deletes a stray report, and nothing else in that folder" with scenarios {
  with_two_members(() => {
    for name in ["readme.txt", "Notes.txt", "a.md"] { write_file("out/reports/{name}", "") }
    expect_just_six_additions(run_once(0))
    as_member(() => {
      expect io.list_names("out/reports") == ["Notes.txt", "a.md", "acme.txt", "bolt.txt"]
    })
  })
}

test "a first single run gives a port that two members want to neither" with scenarios {
  with_two_members(() => {
    save(bolt_path, "port 1 vlan 200\nend\n")
    _ = run_once(3)
    expect settings() == "vlan 100 acme\nvlan 200 bolt\n"
    expect report_of("acme").lines() == [
      "conflict: port 1 is wanted by acme and bolt; nobody gets it until only one asks",
      "holds vlan 100",
    ]
  })
}
