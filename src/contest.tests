// A disk on which two members want one tag, for the tests that run the loops without main. Unlike
// the simulated machine of end_to_end/, it lets a test lose events and fail the switch. A change to
// `Fs.files` isn't reported at all.
import io
import system { FakeDisk }
import tasks
import ./controller { Options }
import ./fake_linux { lose_events }
import ./roster_file { Place }

pub const acme_file = "port 1 vlan 10\nend\n"

// Acme holds tag 10, and Bolt would get it the moment that it was free.
pub fn contested_disk() -> FakeDisk {
  var disk = FakeDisk.new()
  disk.files["in/a/acme.intent"] = copy acme_file.bytes
  disk.files["in/b/bolt.intent"] = copy "port 2 vlan 10\nend\n".bytes
  disk.files["lock"] = []
  disk.files["switch"] = copy "port 1 acme\nvlan 10 acme\nport 1 vlan 10 acme\nport 2 bolt\n".bytes
  disk
}

pub fn usual_options() -> Options {
  // A test gives the program a roster by saving one first.
  roster = if io.exists("etc/roster") { Place { folder: "etc", name: "roster" } } else { none }
  Options { intents: "in", reports: "reports", marker: "lock", roster, settle: 5s, rescan: 1m }
}

// Saves a roster that allows Acme these tags, or with none, strikes it off.
pub fn save_roster(acme_tags: Str?, acme_folder: Str = "a") {
  acme = if acme_tags is some(tags) {
    "member acme in {acme_folder} ports 1 vlans {tags}\n"
  } else {
    ""
  }

  io.make_folders("etc")
  io.save("etc/roster", "{acme}member bolt in b ports 2 vlans 10\nend\n")
}

// Runs the program for as long as the scene lasts. That begins at `start`, by when the files have
// usually settled.
pub fn beside(
  program: concurrent fn(Options),
  start: Duration = 10s,
  scene: concurrent fn() fails io.Error,
) {
  options = usual_options()
  _ = tasks.cancel_when(
    () => program(options),
    () => {
      pause(start)
      scene() catch e { panic("the scene failed: {e}") }
    },
  )
}

pub fn pause(time: Duration) { _ = tasks.sleep(time) }
pub fn has_setting(line: Str) -> Bool { io.read_text("switch").lines().has(line) }
pub fn has_tag(member: Str) -> Bool { has_setting("vlan 10 {member}") }

pub fn lose_events_each_second(seconds: Int) {
  for _ in 0..seconds {
    pause(1s)
    lose_events()
  }
}
