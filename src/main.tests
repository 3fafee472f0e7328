// These tests run the real main on a simulated machine, with the usual settle period of 5 s.
import io
import server/scenarios {
  CommandResult, HostProcess, main_host, read_file, run_command, start_command, wait, write_file,
}

const acme_file = "port 1 vlan 10\nend\n"
const bolt_file = "port 2 vlan 10\nend\n"
const acme_has_tag = "port 1 acme\nvlan 10 acme\nport 1 vlan 10 acme\nport 2 bolt\n"
const bolt_has_tag = "port 2 bolt\nvlan 10 bolt\nport 2 vlan 10 bolt\n"

fn settings() -> Text { read_file("out/switch.conf") else "" }
fn report_of(member: Str) -> Text { read_file("out/reports/{member}.txt") else "" }

// Runs `f` as another program on the machine, such as a member's editor.
fn as_member(f: fn() fails io.Error) {
  main_host().run_function(() => f() catch e { panic("the member's step failed: {e}") })
}

fn save(path: Str, text: Str) { as_member(() => io.save(inside(path), text)) }
fn remove(path: Str) { as_member(() => io.remove_tree(inside(path))) }
fn rename(from: Str, to: Str) { as_member(() => io.rename(inside(from), inside(to))) }

fn inside(path: Str) -> Path {
  here: Path = "."
  here.inside(path) else panic("a test's paths are relative")
}

// Acme holds tag 10, and Bolt would get it the moment that it was free.
fn with_contest(scene: fn(HostProcess)) {
  files = [("in/a/acme.intent", acme_file.bytes), ("in/b/notes", "".bytes)]
  scenarios.run(main, autostart: false, files: files, () => {
    program = start_command("in out")
    wait(6s)
    save("in/b/bolt.intent", bolt_file)
    wait(6s)
    expect settings() == acme_has_tag
    scene(program)
  })
}

// Since the switch is the only record, Acme couldn't have got the tag back if it had lost it.
fn expect_acme_kept_tag(program: HostProcess) {
  wait(2m)
  expect settings() == acme_has_tag and not program.stderr().contains("remove")
}

test "an edit reaches the switch after a settle period" with scenarios {
  with_contest(_ => {
    save("in/a/acme.intent", "port 3\nend")
    wait(4.9s)
    expect settings() == acme_has_tag
    wait(400ms)
    expect settings() == "port 3 acme\n{bolt_has_tag}"
  })
}

test "a tag is freed when its file has been absent for a settle period" with scenarios {
  with_contest(_ => {
    remove(each("in/a/acme.intent", "in/a"))
    wait(4.9s)
    expect settings() == acme_has_tag
    wait(400ms)
    expect settings() == bolt_has_tag
  })
}

test "a slow save through a temporary file frees nothing" with scenarios {
  with_contest(program => {
    save("in/a/acme.intent.tmp", acme_file)
    rename("in/a/acme.intent", "in/a/acme.intent~")
    wait(4.9s)
    rename("in/a/acme.intent.tmp", "in/a/acme.intent")
    expect_acme_kept_tag(program)
  })
}

test "a half-written file frees nothing, however long it stays so" with scenarios {
  with_contest(program => {
    save("in/a/acme.intent", acme_file.first_bytes(each(0, 6, 13, 15)))
    expect_acme_kept_tag(program)
  })
}

test "it doesn't start without its tree, or with a switch that it can't make sense of"
    with scenarios {
  scenarios.run(main, autostart: false, files: [("in/notes", "")], () => {
    expect run_command("typo out")
      == CommandResult { exit_code: 1, stderr: "port-intent: \"typo\": no such file or folder\n" }
    expect run_command("in out --settle 0s").exit_code == 2

    write_file("out/switch.conf", "vlan 10 acme\nvlan 10 bolt\n")
    expect run_command("in out").stderr == "port-intent: the switch gives vlan 10 to two members\n"
  })
}

test "a second copy refuses to start" with scenarios {
  with_contest(_ => {
    expect run_command("in out")
      == CommandResult { exit_code: 1, stderr: "port-intent: another copy is using out\n" }
  })
}

test "a conflict is reported to both members, and logged once for each" with scenarios {
  with_contest(program => {
    conflict = "conflict: vlan 10 is wanted by acme and bolt; acme keeps it\n"
    expect report_of("acme").starts_with(conflict) and report_of("bolt").starts_with(conflict)
    wait(5m)
    expect program.stderr().count(conflict) == 2
  })
}

test "a file that doesn't parse is reported until it's mended" with scenarios {
  with_contest(program => {
    save("in/a/acme.intent", "port 1 vlan ten\nend")
    wait(6s)
    expect report_of("acme").starts_with("problem: a/acme.intent: line 1: a VLAN tag is")
    save("in/a/acme.intent", acme_file)
    wait(6s)
    expect not report_of("acme").contains("problem")
    expect_acme_kept_tag(program)
  })
}

test "a misnamed file is logged" with scenarios {
  with_contest(program => {
    save("in/Cole.intent", "port 3\nend")
    wait(1s)
    expect program.stderr().contains("ignored Cole.intent: a member's name has only")
    expect_acme_kept_tag(program)
  })
}
