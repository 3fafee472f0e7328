// What a test does to the simulated machine that main runs on, and what it looks at there.
import io
import server/scenarios { HostProcess, main_host, read_file, start_command, wait }

pub fn settings() -> Text { read_file("out/switch.conf") else "" }
pub fn report_of(member: Str) -> Text { read_file("out/reports/{member}.txt") else "" }

// Runs `f` as another program on the machine, such as a member's editor.
pub fn as_member(f: fn() fails io.Error) {
  main_host().run_function(() => f() catch e { panic("the member's step failed: {e}") })
}

pub fn save(path: Str, text: Str) { as_member(() => io.save(inside(path), text)) }
pub fn remove(path: Str) { as_member(() => io.remove_tree(inside(path))) }
pub fn rename(from: Str, to: Str) { as_member(() => io.rename(inside(from), inside(to))) }

pub fn inside(path: Str) -> Path {
  here: Path = "."
  here.inside(path) else panic("a test's paths are relative")
}

// Makes every use of the switch wait, until `resume_switch`.
pub fn stall_switch() {
  expect main_host().edit_disk(disk => disk.stall("out/switch.conf"))
}

pub fn resume_switch() { _ = main_host().edit_disk(disk => disk.stall(none)) }

pub fn lines_of(program: HostProcess, prefix: Str) -> List<Text> {
  program.stderr().lines().filter(line => line.starts_with(prefix)).map(line => copy line)
}

pub fn stop(program: HostProcess) {
  program.signal(:term)
  _ = program.wait_for_exit(1s)
}

// Checks that the switch only changes once a period has passed.
pub fn expect_after_period(expected: Str) {
  before = settings()
  wait(4.9s)
  expect settings() == before
  wait(500ms)
  expect settings() == expected
}

pub const once_command = "in out --once --settle 1s --rescan 1h"

// Returns the log of a run, which has to end soon after one period.
pub fn run_once(exit_code: Int, options: Str = "") -> Text {
  program = start_command("{once_command} {options}".trim())
  expect program.wait_for_exit(1.5s) == exit_code
  program.stderr()
}
