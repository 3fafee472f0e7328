// The running program, without a roster.
import io
import tasks
import server/scenarios { CommandResult, read_file, run_command, start_command, wait }
import /src/main { with_files }
import ./machine {
  as_member, inside, remove, rename, report_of, resume_switch, save, settings, stall_switch,
}
import ./scene {
  acme_file, acme_has_own, acme_has_tag, acme_path, bolt_has_tag, bolt_path, both_have_own,
  conflict, expect_acme_kept_tag, rival_file, with_contest, with_two_members,
}

test "an edit reaches the switch after a settle period" with scenarios {
  with_contest(_ => {
    save(acme_path, "port 3\nend")
    wait(4.9s)
    expect settings() == acme_has_tag
    wait(400ms)
    expect settings() == "port 3 acme\n{bolt_has_tag}"
  })
}

test "a tag is freed when its file has been absent for a settle period" with scenarios {
  with_contest(_ => {
    remove(each(acme_path, "in/f1"))
    wait(4.9s)
    expect settings() == acme_has_tag
    wait(400ms)
    expect settings() == bolt_has_tag
  })
}

test "a slow save through a temporary file frees nothing" with scenarios {
  with_contest(program => {
    save("in/f1/acme.intent.tmp", acme_file)
    rename(acme_path, "in/f1/acme.intent~")
    wait(4.9s)
    rename("in/f1/acme.intent.tmp", acme_path)
    expect_acme_kept_tag(program)
  })
}

test "a half-written file frees nothing, however long it stays so" with scenarios {
  with_contest(program => {
    save(acme_path, acme_file.first_bytes(each(0, 6, 13, 14, 16)))
    expect_acme_kept_tag(program)
  })
}

test "a conflict is reported to both members, and logged once for each" with scenarios {
  with_contest(program => {
    expect report_of("acme").starts_with(conflict) and report_of("bolt").starts_with(conflict)
    wait(5m)
    expect program.stderr().count(conflict) == 2
  })
}

test "a file that doesn't parse is reported until it's mended" with scenarios {
  with_contest(program => {
    save(acme_path, "port 1 vlan ten\nend")
    wait(6s)
    expect report_of("acme").starts_with("problem: f1/acme.intent: line 1: a VLAN tag is")
    save(acme_path, acme_file)
    wait(6s)
    expect not report_of("acme").contains("problem")
    expect_acme_kept_tag(program)
  })
}

test "a misnamed file is logged" with scenarios {
  with_contest(program => {
    save("in/Cole.intent", "port 3\nend")
    wait(1s)
    expect program.stderr().contains("ignored Cole.intent: a member's name has only")
    expect_acme_kept_tag(program)
  })
}

test "a file that's only back for an instant between scans isn't absent" with scenarios {
  with_contest(program => {
    (name, away) = each((acme_path, "in/f1/acme.tmp"), ("in/f1", "elsewhere"))
    for _ in 0..10 {
      rename(name, away)
      wait(3s)
      rename(away, name)
    }

    expect_acme_kept_tag(program)
  })
}

test "a file that moves to another folder is still its member's" with scenarios {
  with_contest(program => {
    rename(acme_path, "in/f2/acme.intent")
    wait(1m)
    rename("in/f2", "in/f3")
    expect_acme_kept_tag(program)
  })
}

test "a file that takes a new member's name doesn't hand its tag to a rival" with scenarios {
  with_contest(_ => {
    rename(acme_path, "in/f1/acme-ltd.intent")
    wait(6s)
    expect settings() == "port 1 acme-ltd\nport 5 bolt\n"
    expect report_of("bolt")
      .starts_with("conflict: vlan 100 is wanted by acme-ltd and bolt; nobody")
  })
}

test "another file of the same name can't give a member's tag away" with scenarios {
  with_contest(program => {
    save("in/f2/acme.intent", "end")
    expect_acme_kept_tag(program)
    expect report_of("acme").starts_with("problem: there is more than one file")
  })
}

test "a file that's overwritten in place frees nothing while it's open" with scenarios {
  with_contest(program => {
    as_member(() => {
      file = io.open_to_write(inside(acme_path))
      file.write_at(0, "port 1         ")
      _ = tasks.sleep(2m)
      file.write_at(0, acme_file)
    })

    expect_acme_kept_tag(program)
  })
}

test "a member that never stops saving doesn't hold up the others" with scenarios {
  with_contest(_ => {
    remove(acme_path)
    for _ in 0..300 {
      save("in/f2/cole.intent", "port 3\nend")
      wait(20ms)
    }

    expect settings() == bolt_has_tag
  })
}

test "nothing is freed while the whole tree is away, and a new tree is followed" with scenarios {
  with_contest(program => {
    rename("in", "old")
    expect_acme_kept_tag(program)
    expect program.stderr().count("will try again") == 2  // It was moved, and then it's missing.

    remove("old/f1")
    rename("old", "in")
    wait(7s)
    expect settings() == bolt_has_tag and program.stderr().contains("working again")
  })
}

// Leaves the folders and a file that's ignored, for three settle periods.
fn empty_the_tree() {
  save("in/f1/Old Copy.intent", acme_file)
  remove(acme_path)
  remove(bolt_path)
  wait(15s)
  expect settings() == acme_has_tag
}

test "files that come back to an empty tree one by one lose nothing" with scenarios {
  with_contest(program => {
    empty_the_tree()
    save(bolt_path, rival_file)
    wait(2.5s)
    save(acme_path, acme_file)
    expect_acme_kept_tag(program)
  })
}

test "absence counts from when an empty tree gets a member's file, usable or not" with scenarios {
  with_contest(program => {
    empty_the_tree()
    save(bolt_path, each(rival_file, "port"))
    wait(4.9s)
    expect settings() == acme_has_tag
    wait(400ms)
    expect settings() == bolt_has_tag
    expect program.stderr().contains(
      "remove port 1 vlan 100 acme\nremove vlan 100 acme\nremove port 1 acme\nadd vlan 100 bolt\n"
    )
  })
}

test "the last member leaves by saving a file that asks for nothing" with scenarios {
  with_files([("in/acme.intent", acme_file)], () => {
    _ = start_command("in out")
    wait(6s)
    remove("in/acme.intent")
    wait(2m)
    expect settings() == acme_has_own
    save("in/acme.intent", "end")
    wait(5.3s)
    expect settings() == "" and report_of("acme") == "ok\n"
  })
}

test "a file that came and went during a slow push isn't absent" with scenarios {
  with_contest(program => {
    stall_switch()
    remove(acme_path)
    wait(10s)
    save(acme_path, acme_file)
    remove(acme_path)
    resume_switch()
    wait(4s)
    save(acme_path, acme_file)
    expect_acme_kept_tag(program)
  })
}

test "the output folder may be inside the tree" with scenarios {
  with_two_members(() => {
    command = "in in/state --settle 1s --rescan 1h"
    expect run_command("{command} --once").exit_code == 0
    expect read_file("in/state/switch.conf") == both_have_own
    expect run_command("{command} --once") == CommandResult {}

    program = start_command(command)
    wait(2s)
    save(acme_path, "port 1\nend\n")
    wait(4s)
    expect program.stderr() == "remove port 1 vlan 100 acme\nremove vlan 100 acme\n"
  })
}
