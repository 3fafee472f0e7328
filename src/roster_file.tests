import file_details
import system { Disks, FakeDisk, FakeLog }
import unix { FakeWatch, FileInfo }
import ./fake_linux { OtherUser, lose_events }

const wide = "member acme in a vlans 100-109\nend\n"
const narrow = "member acme in a vlans 101-109\nend\n"
const wider = "member acme in a vlans 100-119\nend\n"

fn disk_with_roster() -> FakeDisk {
  var disk = FakeDisk.new()
  disk.files["etc/roster"] = copy wide.bytes
  disk
}

with Fs, Disk, Disks, FileInfo, FileControl = disk_with_roster(),
  Watch = FakeWatch.new(),
  Log = FakeLog.new()

// The roster's file, as a program with or without CAP_LEASE sees it.
data Follower { file: RosterFile, has_lease: Bool }

fn Follower.new(has_lease: Bool) -> Follower {
  place = Place { folder: "etc", name: "roster" }
  Follower { file: RosterFile.open(place, "lock", 5s, :save_again), has_lease }
}

// There's no rescan, so the file is only read when it asks to be.
fn Follower.wait(edit self, time: Duration) {
  end = Clock.monotonic() + time
  while Clock.monotonic() < end {
    due = if @has_lease {
      @file.update()
    } else {
      with FileInfo = OtherUser {} { @file.update() }
    }

    while Clock.monotonic() < min(due else end, end) and not @file.catch_up() {
      _ = tasks.sleep(10ms)
    }
  }
}

fn Follower.has(self, text: Str) -> Bool { @file.roster == roster.parse(text) }

fn Follower.expect_after_period(edit self, text: Str) {
  @wait(4.9s)
  expect not @has(text)
  @wait(400ms)
  expect @has(text) and @file.standing is :confirmed
}

fn settled(has_lease: Bool) -> Follower {
  var follower = Follower.new(has_lease)
  follower.wait(6s)
  follower
}

// Returns the file, still open.
fn overwrite(text: Str) -> io.File {
  file = io.open_to_write("etc/roster")
  file.write_at(0, text)
  file
}

test "the first roster settles after a period, and is only confirmed if Linux says it's closed" {
  (has_lease, standing) = each((true, Standing.confirmed), (false, Standing.unconfirmed))
  var follower = Follower.new(has_lease)
  follower.wait(4.9s)
  expect follower.file.standing is :unsettled
  follower.wait(400ms)
  expect follower.file.standing == standing and Log.lines.is_empty()
}

test "a save takes effect after a period, whichever editor made it" {
  var follower = settled(each(true, false))
  match each("in place", "by rename", "with backup") {
    "in place" => overwrite(narrow).close()
    "by rename" => io.save("etc/roster", narrow)
    else => {
      io.rename("etc/roster", "etc/roster~")
      follower.wait(1s)
      overwrite(narrow).close()
    }
  }

  follower.expect_after_period(narrow)
  expect Log.lines.is_empty()
}

test "a roster that's open for writing is waited for, even if it's a new file" {
  var follower = settled(each(true, false))
  if each(true, false) { io.remove("etc/roster") }
  file = overwrite(narrow)
  follower.wait(1m)
  expect follower.has(wide) and Log.lines is [line] and line.contains("open for writing")
  file.close()
  follower.expect_after_period(narrow)
}

test "a roster that's open for writing and doesn't parse is logged with its mistake" {
  var follower = settled(true)
  _file = overwrite("member Acme")
  follower.wait(1m)
  expect Log.lines is [line] and line.starts_with("roster: roster: line 1: a member's name")
}

test "an unusable roster is logged once each time, and the last good one stands" {
  var follower = settled(true)
  fault = each("missing", "unreadable", "link", "large", "no folder")
  for time in 1..=2 {
    match fault {
      "missing" => io.remove("etc/roster")
      "unreadable" => file_details.chmod("etc/roster", 0)
      "link" => {
        io.rename("etc/roster", "etc/real")
        file_details.make_symlink("real", "etc/roster")
      }
      "large" => io.save("etc/roster", narrow.pad_end(1_048_577))
      else => io.remove_tree("etc")
    }

    follower.wait(1m)
    expect follower.has(wide) and Log.lines.size == time
    expect Log.lines.all(line => line.starts_with("roster: roster can't be read: "))

    io.remove_tree("etc")
    io.make_folders("etc")
    io.save("etc/roster", wide)
    follower.wait(7s)
  }

  io.save("etc/roster", narrow.pad_end(1_048_576))
  follower.expect_after_period(narrow)
}

test "a change and back between two readings starts the period again, unlike a neighbor's" {
  var follower = settled(true)
  io.save("etc/roster", narrow)
  follower.wait(3s)
  for text in [wide, narrow] { io.save("etc/roster", text) }
  follower.wait(3s)
  io.save("etc/other", "")
  follower.wait(1.8s)
  expect follower.has(wide)
  follower.wait(500ms)
  expect follower.has(narrow)
}

test "lost events only delay a roster that takes something away" {
  var follower = settled(true)
  for text in [wider, narrow] {
    io.save("etc/roster", text)
    for _ in 0..6 {
      follower.wait(1s)
      lose_events()
    }

    expect follower.has(wider)
  }

  follower.expect_after_period(narrow)
}

test "a save that wasn't seen to finish can allow more, but has to be made again to allow less" {
  var follower = settled(false)
  io.save("etc/roster", wide)
  follower.wait(6s)
  for text in [wider, narrow] {
    Fs.files["etc/roster"] = copy text.bytes
    lose_events()
    follower.wait(1m)
    expect follower.has(wider)
  }

  expect Log.lines is [line] and line.contains("so close it or save it again")
  io.save("etc/roster", narrow)
  follower.expect_after_period(narrow)
}
