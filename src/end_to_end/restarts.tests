// Starts, stops, crashes and a switch that fails.
import server/scenarios {
  CommandResult, HostProcess, power_loss, run_command, start_command, wait, write_file,
}
import /src/main { with_files }
import ./machine {
  remove, rename, report_of, resume_switch, run_once, save, settings, stall_switch,
}
import ./scene {
  acme_file, acme_has_tag, acme_holds, acme_path, bolt_has_tag, bolt_path, both_have_own, conflict,
  expect_acme_kept_tag, rival_file, with_contest, with_two_members,
}

const brisk_command = "in out --settle 1s --rescan 1h"

test "it doesn't start without its tree, or with a switch that it can't make sense of"
    with scenarios {
  with_files([("in/notes", "")], () => {
    expect run_command("typo out")
      == CommandResult { exit_code: 1, stderr: "port-intent: \"typo\": no such file or folder\n" }
    expect run_command("in out --settle 0s").exit_code == 2

    write_file("out/switch.conf", "vlan 100 acme\nvlan 100 bolt\n")
    expect run_command("in out").stderr == "port-intent: the switch gives vlan 100 to two members\n"
  })
}

test "a port that carries a member's tag at the start is enough to hold both" with scenarios {
  files = [
    ("in/acme.intent", acme_file.bytes),
    ("in/bolt.intent", rival_file.bytes),
    ("out/switch.conf", "port 1 vlan 100 acme\n".bytes),
  ]

  with_files(files, () => { expect_acme_kept_tag(start_command("in out")) })
}

test "a second copy refuses to start" with scenarios {
  with_contest(_ => {
    expect run_command("in out")
      == CommandResult { exit_code: 1, stderr: "port-intent: another copy is using out\n" }
  })
}

test "a start on an empty tree frees nothing, and tells each member why" with scenarios {
  with_contest(first => {
    first.signal(:term)
    _ = first.wait_for_exit(1s)
    for folder in ["f1", "f2"] { rename("in/{folder}", folder) }

    second = start_command("in out")
    wait(15s)
    expect settings() == acme_has_tag
    problem = "problem: the tree has no member's file at all; the previous assignments stay\n"
    expect report_of("acme") == "{problem}{acme_holds}"
    expect report_of("bolt") == "{problem}holds port 5\n"
    expect second.stderr() == "acme: {problem}bolt: {problem}"

    for folder in ["f1", "f2"] { rename(folder, "in/{folder}") }
    expect_acme_kept_tag(second)
    for member in ["acme", "bolt"] { expect report_of(member).starts_with(conflict) }
  })
}

test "SIGTERM lets a push finish" with scenarios {
  with_contest(program => {
    remove(acme_path)
    wait(4s)
    stall_switch()
    wait(2s)
    program.signal(:term)
    wait(1s)
    resume_switch()
    expect program.wait_for_exit(1s) == 143 and settings() == bolt_has_tag
  })
}

test "a restart frees nothing, even if the holder's file is broken or away" with scenarios {
  with_contest(first => {
    report = report_of("bolt")
    first.signal(each(:term, :kill))
    _ = first.wait_for_exit(1s)
    if each(true, false) { save(acme_path, "port 1") } else { remove(acme_path) }
    wait(1h)

    second = start_command("in out")
    wait(4.9s)
    expect report_of("bolt") == report
    save(acme_path, "port 1")
    expect_acme_kept_tag(second)
  })
}

test "whatever fails during a push, only what was given up changes hands" with scenarios {
  with_contest(program => {
    save(acme_path, "port 1 vlan 101\nend")
    save(bolt_path, "port 1 vlan 100\nport 5 vlan 100\nend")
    simulate(() => wait(6s))
    expect settings().contains("port 1 acme\n") and settings().count("\nvlan 100 ") <= 1

    program.signal(:kill)
    power_loss()
    _ = start_command("in out")
    wait(6s)
    expect settings() == "port 1 acme\nvlan 101 acme\nport 1 vlan 101 acme\n{bolt_has_tag}"
    expect report_of("bolt").starts_with("conflict: port 1 is wanted by acme and bolt; acme keeps")
  })
}

test "SIGINT and SIGHUP end the program, and leave a single run nothing to do" with scenarios {
  with_two_members(() => {
    program = start_command(brisk_command)
    wait(2s)
    is_interrupted = each(true, false)
    program.signal(if is_interrupted { :int } else { :hup })
    expect program.wait_for_exit(1s) == if is_interrupted { 130 } else { 129 }
    expect settings() == both_have_own and run_once(0) == ""
  })
}

fn logged_since(program: HostProcess, earlier: Str) -> Text {
  program.stderr().trim_prefix(earlier)
}

test "a line in the switch that isn't a setting stops all pushes until it's deleted"
    with scenarios {
  with_two_members(() => {
    program = start_command(brisk_command)
    wait(2s)
    (report, log) = (report_of("acme"), program.stderr())
    save("out/switch.conf", "{both_have_own}junk\n")
    save(acme_path, "port 1 vlan 100 101\nend\n")
    wait(4s)
    expect settings() == "{both_have_own}junk\n" and report_of("acme") == report
    expect logged_since(program, log).lines() is [line]
      and line.starts_with("will try again: ")
      and line.ends_with("line 7 isn't a setting")

    log_with_failure = program.stderr()
    save("out/switch.conf", both_have_own)
    wait(2s)
    expect logged_since(program, log_with_failure)
      == "add vlan 101 acme\nadd port 1 vlan 101 acme\nworking again\n"
  })
}
