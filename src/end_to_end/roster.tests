// The running program, with a roster.
import file_details
import io
import tasks
import server/scenarios { HostProcess, read_file, run_command, start_command, wait, write_file }
import ./machine {
  as_member, expect_after_period, inside, lines_of, remove, rename, report_of, resume_switch, save,
  settings, stall_switch, stop,
}
import ./members_model { holder_of }
import ./scene {
  Layout, acme_has_tag, acme_holds, acme_path, bolt_file, bolt_has_tag, bolt_path, both_have_own,
  conflict, expect_acme_kept_tag, rival_file, roster_command, roster_head, whole_roster,
  with_contest, with_two_members,
}

const narrowed_roster = whole_roster.replace("100-109", "101-109")

fn expect_acme_is_refused_100() {
  expect settings() == "port 1 acme\n{bolt_has_tag}"
  expect report_of("bolt") == "ok\nholds port 5\nholds vlan 100\nholds port 5 vlan 100\n"
  expect report_of("acme") == "refused: vlan 100 isn't allowed\nholds port 1\n"
}

test "what the roster doesn't allow is refused, and counts once it does" with scenarios {
  with_contest(roster_command, program => {
    save(acme_path, "port 1 vlan 1 100\nport 48 vlan 101\nend\n")
    wait(5.4s)
    expect report_of("acme")
      == "refused: port 48 isn't allowed\nrefused: vlan 1 isn't allowed\n{conflict}"
        + "holds port 1\nholds vlan 100\nholds vlan 101\nholds port 1 vlan 100\n"
    expect lines_of(program, "acme: refused: vlan 1 isn't allowed").size == 1

    save("etc/roster", whole_roster.replace("1-4", "1-4 9-1000000000"))
    wait(5.4s)
    expect settings().lines().has(each("port 48 acme", "port 48 vlan 101 acme"))
    expect report_of("acme").starts_with("refused: vlan 1 isn't allowed\nconflict")
  })
}

test "at a start with a roster, the holder keeps its tag, and its rival is told" with scenarios {
  with_two_members(() => {
    write_file("out/switch.conf", acme_has_tag)
    save(bolt_path, rival_file)
    program = start_command(roster_command)
    wait(6s)
    expect report_of("bolt") == "{conflict}holds port 5\n"
    expect_acme_kept_tag(program)
  })
}

test "the roster breaks a tie" with scenarios {
  with_two_members(() => {
    save(bolt_path, rival_file)
    _ = start_command(roster_command)
    expect_after_period("port 1 acme\nport 5 bolt\n")
    save("etc/roster", narrowed_roster)
    wait(5.4s)
    expect_acme_is_refused_100()
  })
}

fn expect_taken_back_after_period(program: HostProcess) {
  expect_after_period("port 1 acme\n{bolt_has_tag}")
  expect program.stderr().contains(
    "remove port 1 vlan 100 acme\nremove vlan 100 acme\n"
      + "add vlan 100 bolt\nadd port 5 vlan 100 bolt\n"
  )

  expect_acme_is_refused_100()
}

test "a tag is taken back after a period, even if it was withdrawn during a stop" with scenarios {
  with_contest(roster_command, program => {
    is_stopped = each(false, true)
    if is_stopped { stop(program) }
    save("etc/roster", narrowed_roster)
    expect_taken_back_after_period(if is_stopped { start_command(roster_command) } else { program })
  })
}

fn make_acme_overdue(program: HostProcess) {
  save(acme_path, "port 1 vlan 100\n")
  save("etc/roster", narrowed_roster)
  wait(15s)
  expect settings() == acme_has_tag
  expect report_of("acme").starts_with("problem: f1/acme.intent: it doesn't finish")
  expect report_of("acme").cut('\n').1 == "overdue: vlan 100 isn't allowed\n{conflict}{acme_holds}"
  expect lines_of(program, "acme: overdue: vlan 100 isn't allowed").size == 1
}

test "a tag is overdue while its member's file is unusable" with scenarios {
  with_contest(roster_command, program => {
    make_acme_overdue(program)
    save(acme_path, "port 1 vlan 100\nend\n")
    expect_taken_back_after_period(program)
  })
}

test "a member that's struck off loses everything, however often it saves" with scenarios {
  with_contest(roster_command, program => {
    make_acme_overdue(program)
    save("etc/roster", whole_roster.replace("member acme", "# member acme"))
    for second in 0..11 {
      expect second > 9 or settings() == acme_has_tag
      save(acme_path, "port 1 vlan 100\n")
      wait(1s)
    }

    expect settings() == bolt_has_tag and read_file("out/reports/acme.txt") is none
    expect lines_of(program, "ignored f1/acme.intent").size == 1
  })
}

test "a roster that's missing, cut off, mistaken or open takes nothing away" with scenarios {
  with_contest(roster_command, program => {
    remove("etc/roster")
    save(bolt_path, "port 5 vlan 100 200\nend\n")
    wait(15s)
    expect lines_of(program, "roster:").size == 1 and settings().contains("vlan 200 bolt")

    for at, text in [roster_head, whole_roster.replace("5-8", "8-5")] {
      save("etc/roster", text)
      wait(15s)
      expect lines_of(program, "roster:").size == 2 + at
    }

    as_member(() => {
      file = io.open_to_write("etc/roster")
      file.write_at(0, narrowed_roster)
      _ = tasks.sleep(15s)
    })

    expect lines_of(program, "roster:").size == 4 and lines_of(program, "remove").is_empty()
  })
}

test "it doesn't start with a roster that it can't read or parse" with scenarios {
  with_contest(roster_command, program => {
    stop(program)
    reports = (report_of("acme"), report_of("bolt"))
    for line in [
      "member bolt in f2 ports 8-5",
      "member acme in f3",
      "member bolt in ../f2",
      "member bolt in /f2",
      "member bolt in f2 ports",
      "member bolt in f2 vlans 4000-4095",
    ] {
      save("etc/roster", "{roster_head}{line}\nend\n")
      result = run_command(roster_command)
      expect result.exit_code == 1 and result.stderr.contains(": line 3: ")
    }

    for path in ["etc/typo", "typo/roster", "etc", "."] {
      expect run_command("in out --roster {path}").exit_code == 1
    }

    expect settings() == acme_has_tag and (report_of("acme"), report_of("bolt")) == reports
  })
}

test "no assignment changes until the roster has first settled" with scenarios {
  with_two_members(() => {
    write_file("out/switch.conf", acme_has_tag)
    save(bolt_path, rival_file)
    remove(acme_path)
    _ = start_command(roster_command)
    for _ in 0..10 {
      wait(3s)
      save("etc/roster", whole_roster)
    }

    expect settings() == acme_has_tag and report_of("bolt") == ""
    expect_after_period(bolt_has_tag)
  })
}

test "files that aren't listed are logged once, and change nothing" with scenarios {
  with_contest(roster_command, program => {
    reports = (report_of("acme"), report_of("bolt"))
    save("in/f2/acme.intent", "end")
    save("in/f2/zed.intent", "port 6 vlan 201\nend\n")
    for at in 0..20 { save("in/f2/big{at}.intent", "port 7\nend".pad_end(1 << 20)) }

    wait(15s)
    expect settings() == acme_has_tag and (report_of("acme"), report_of("bolt")) == reports

    save(acme_path, "port 1 vlan 100 102\nend\n")
    for _ in 0..11 {
      save("in/f2/acme.intent", "end")
      wait(500ms)
    }

    expect settings().contains("vlan 102 acme")
    expect lines_of(program, "ignored f2/").size == 22
  })
}

const nested = Layout { acme: "f1/acme", bolt: "f2/bolt" }

// Makes and removes a folder every half second.
fn churn(folder: Str, time: Duration) {
  for _ in 0..time.ms() / 500 {
    as_member(() => io.make_folders(inside(folder)))
    wait(250ms)
    remove(folder)
    wait(250ms)
  }
}

test "a folder that's unreadable or keeps changing holds back no outsider" with scenarios {
  with_contest(roster_command, nested, _ => {
    as_member(() => {
      io.make_folders("in/f3/private")
      file_details.chmod("in/f3/private", 0)
    })

    remove(nested.acme_path())
    folder = each("in/f3/tmp", "in/f1/ac", "in/f1/acme/tmp")
    churn(folder, 4.5s)
    expect settings() == acme_has_tag
    churn(folder, 1s)
    expect settings() == bolt_has_tag
  })
}

test "an absence starts again if the file may have been back between two scans" with scenarios {
  with_contest(roster_command, nested, _ => {
    remove(nested.acme_path())
    wait(1s)
    stall_switch()
    save("in/Stir.intent", "")  // This starts a round, whose push stalls.
    wait(2s)

    // The last of these leaves the tree empty.
    name = each("in/f1/acme", "in/f1", "in/acme.intent", "in/f2")
    if name == "in/acme.intent" {
      save(name, "end")
      remove(name)
    } else {
      rename(name, "away")
      rename("away", name)
    }

    resume_switch()
    wait(4.9s)
    expect settings() == acme_has_tag
    wait(2s)
    expect settings() == bolt_has_tag
  })
}

test "a member whose folder or file is out of place keeps everything" with scenarios {
  with_contest(roster_command, nested, program => {
    upset = each("folder moved", "folder linked", "file moved")
    if upset == "file moved" {
      rename(nested.acme_path(), "in/f1/acme.intent")
    } else {
      rename("in/f1/acme", "outside")
    }

    if upset == "folder linked" {
      as_member(() => file_details.make_symlink("../../outside", "in/f1/acme"))
    }

    wait(15s)
    expect settings() == acme_has_tag and report_of("acme").starts_with("problem: ")
    if upset == "file moved" {
      save("etc/roster", nested.roster().replace("f1/acme", "f1"))
      wait(10.5s)
      expect report_of("acme").starts_with(conflict)
    }

    expect lines_of(program, "remove").is_empty()
  })
}

test "a file at a newly listed place has to last a period of its own" with scenarios {
  with_contest(roster_command, nested, _ => {
    save(nested.acme_path(), "port 1 vlan 100\n")
    save("in/f1/acme.intent", "port 1 vlan 100\nend\n")
    save("etc/roster", nested.roster().replace("100-109", "101-109").replace("f1/acme", "f1"))
    wait(5.2s)
    expect_after_period("port 1 acme\n{bolt_has_tag}")
  })
}

test "a roster that lists nobody who has a file frees nothing" with scenarios {
  with_contest(roster_command, _ => {
    save("etc/roster", "end")
    wait(20s)
    expect settings() == acme_has_tag
    expect report_of("acme").starts_with("problem: the tree has no member's file at all")
  })
}

test "members and the technician who save at once hand over just what was withdrawn"
    with scenarios {
  with_contest(roster_command, program => {
    saves = [
      ("etc/roster", narrowed_roster[..]),
      (acme_path, "port 1 vlan 100 101 200\nend"),
      (bolt_path, "port 5 vlan 100 101 200\nend"),
    ]

    added_before = lines_of(program, "add").size
    _ = tasks.map(saves, ((path, text)) => save(path, text))
    wait(6s)
    expect [100, 101, 200].map(tag => holder_of(tag)) == [:bolt, :acme, :bolt]
    expect lines_of(program, "remove").size == 2
      and lines_of(program, "add").size == added_before + 6
  })
}

test "a member that's moved doesn't get a tag that only its old file asked for" with scenarios {
  with_two_members(() => {
    write_file("in/f3/notes", "")
    write_file("out/switch.conf", both_have_own)
    program = start_command("{roster_command} --settle 1s")
    wait(2s)

    has_new_file = each(true, false)
    save(acme_path, "port 1 vlan 100 300\nend\n")
    if has_new_file { save("in/f3/acme.intent", "port 1 vlan 100\nend\n") }
    wait(2s)
    expect report_of("acme").starts_with("refused: vlan 300 ")

    save("etc/roster", whole_roster.replace("f1", "f3").replace("100-109", "100-109 300"))
    wait(4s)
    expect lines_of(program, "add").is_empty() and lines_of(program, "remove").is_empty()
    expect report_of("acme").starts_with(if has_new_file { "ok\n" } else { "problem: " })
    expect report_of("acme").cut('\n').1 == acme_holds

    save("in/f3/acme.intent", "port 1 vlan 100 300\nend\n")
    wait(1.5s)
    expect settings().lines().has("port 1 vlan 300 acme")
  })
}

test "two members that swap folders only gain what their new files ask for" with scenarios {
  with_two_members(() => {
    program = start_command("{roster_command} --settle 1s")
    wait(2s)
    save("in/f2/acme.intent", "port 1 vlan 100 101\nend\n")
    save("in/f1/bolt.intent", bolt_file)
    save("etc/roster", Layout { acme: "f2", bolt: "f1" }.roster())
    wait(1.5s)
    expect lines_of(program, "add").size == 6
    wait(2.5s)
    expect lines_of(program, "add")[6..] == ["add vlan 101 acme", "add port 1 vlan 101 acme"]
    expect lines_of(program, "remove").is_empty()
    for path in ["f1/acme", "f2/bolt"] {
      expect lines_of(program, "ignored {path}.intent").size == 1
    }

    expect report_of(each("acme", "bolt")).starts_with("ok\n")
  })
}
