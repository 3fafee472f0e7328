// These tests take a single run through lost events and a silent switch. The rest of its tests are
// in end_to_end/.
import io
import system { Disks, FakeLog }
import unix { FakeWatch, Watch }
import ./contest {
  contested_disk, has_setting, has_tag, lose_events_each_second, save_roster, usual_options,
}
import ./switch { Switch }
import ./switch_file { SwitchFile }

with Fs, Disk, Disks, FileInfo, FileControl = contested_disk(),
  Watch = FakeWatch.new(),
  Log = FakeLog.new(),
  Switch = SwitchFile { path: "switch" }

// Returns how a single run ends, and after how many whole seconds.
fn run_once_in_flood(seconds: Int) -> (Outcome, Int) {
  options = usual_options()
  began = Clock.monotonic()
  (ended, _) = tasks.all(
    () => (run(options), (Clock.monotonic() - began).seconds()),
    () => lose_events_each_second(seconds),
  )

  ended
}

test "a flood doesn't delay a single run in which nothing is given up" {
  io.save("in/b/bolt.intent", "port 2 vlan 11\nend")
  expect run_once_in_flood(60) == (:all_well, 5) and has_setting("vlan 11 bolt")
}

test "a single run waits for a short flood to free a tag, and ends during a long one" {
  match each("dropped", "deleted", "withdrawn") {
    "dropped" => io.save("in/a/acme.intent", "port 1\nend")
    "deleted" => io.remove("in/a/acme.intent")
    else => save_roster("11")
  }

  expect run_once_in_flood(60) == (:needs_attention, 15) and has_tag("acme")
  expect run_once_in_flood(3).1 == 8 and has_tag("bolt")
}

test "a single run fails if the switch doesn't answer, and doesn't ask again" {
  io.save("in/b/bolt.intent", "port 2 vlan 11\nend")
  Switch.add.answer_next(:timed_out)
  expect run(usual_options()) fails switch.SwitchError.no_answer
  expect Switch.add.calls.size == 1
}
