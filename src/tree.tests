import file_details
import system { FakeDisk }

with Fs, Disk, FileInfo, FileControl = FakeDisk.new()

fn put(path: Str, text: Str) { Fs.files["in/{path}"] = copy text.bytes }

fn problem_of(member: Member) -> Text? {
  :unusable(problem) = scan("in").found[member] else return none
  problem.describe(:save_again)
}

test "a member's file is found in any folder" {
  put("acme.intent", "port 1\nend")
  put("floor 2/east/bolt.intent", "end")
  expect scan("in").found.keys() == ["acme", "bolt"]
  expect scan("in").found["acme"] == :complete(Set.of<Item>([:port(1)]))
  expect scan("in").not_found() == :absent
}

test "editors' temporary files and hidden folders are left out" {
  put(
    each("acme.intent~", "acme.intent.tmp", ".#acme.intent", "#acme.intent#", "a/.git/acme.intent"),
    "end",
  )
  expect scan("in") == Scan {}
}

test "a file that isn't named for a member is pointed out" {
  put("a/Acme copy.intent", "end")
  expect scan("in") == Scan { ignored_files: ["a/Acme copy.intent"] }
}

test "a file that doesn't parse is unusable" {
  put("acme.intent", "port 1\n")
  expect problem_of("acme") == "acme.intent: it doesn't finish with the line \"end\""
}

test "a file that's open for writing is unusable until it's closed" {
  put("acme.intent", "port 1\nend")
  file = io.open_to_write("in/acme.intent")
  expect problem_of("acme") == "acme.intent is still open for writing"
  file.close()
  expect problem_of("acme") is none
}

test "neither of two files with one name is used" {
  put("a/acme.intent", "end")
  put("b/acme.intent", "end")
  expect problem_of("acme") == "there is more than one file: a/acme.intent, b/acme.intent"
}

test "a link or a folder in place of a file is unusable, and not absent" {
  put("notes", "end")
  file_details.make_symlink("notes", "in/acme.intent")
  put("bolt.intent/notes", "end")
  expect scan("in").found["acme"] == :unusable(:unreadable("acme.intent", :link))
  expect scan("in").found["bolt"] == :unusable(:unreadable("bolt.intent", :is_folder))
}

test "a file may be as large as the limit, and no larger" {
  put("acme.intent", "end".pad_end(1_048_576))
  put("bolt.intent", "end".pad_end(1_048_577))
  expect problem_of("acme") is none
  expect scan("in").found["bolt"] == :unusable(:unreadable("bolt.intent", :too_large))
}

test "nobody is known to be absent while a folder can't be read" {
  put("a/acme.intent", "end")
  put("b/bolt.intent", "end")
  file_details.chmod("in/a", each(0, 0o111, 0o444))
  expect scan("in").found.keys() == ["bolt"]
  expect scan("in").not_found() == :unusable(:out_of_sight("a"))
}

test "a folder that's too deep isn't searched, and nobody is known to be absent meanwhile" {
  deepest = "d/".repeat(32)
  put("{deepest}acme.intent", "end")
  put("{deepest}more/bolt.intent", "end")
  expect scan("in").found.keys() == ["acme"]
  expect scan("in").not_found() == :unusable(:out_of_sight("{deepest}more"))
  expect scan("in").notices() == ["the folder {deepest}more is more than 32 deep"]
}

table FolderName | text: Str {
  lost_found     | "lost+found"
  capitals       | "Lost+Found"
  longer         | "lost+found2"
  floor          | "floor"
}

table Access | mode: Int {
  open       | 0o755
  closed     | 0
  unlisted   | 0o111
  unentered  | 0o444
}

data Folder { name: FolderName, access: Access }
type Nest = List<Folder> where 1 <= it.size <= 3

test "a file is found or holds things back, unless it's in the top's unreadable lost+found" (
  nest: Nest,
) {
  paths = List.filled_by(nest.size, at => nest[..at + 1].map(folder => folder.name.text).join("/"))
  put("bolt.intent", "end")
  put("{paths[nest.size - 1]}/acme.intent", "end")
  top: Path = "in"
  for at, path in reverse paths {
    file_details.chmod(top.inside(path) else panic("it's relative"), nest[at].access.mode)
  }

  (expected, notices): (Reading, List<Text>) = match nest.find_where(
    folder => folder.access is not :open
  ) {
    none => (:complete(Set()), [])
    some(0) if nest[0].name is :lost_found => (:absent, [])
    some(at) => (:unusable(:out_of_sight(paths[at])), ["the folder {paths[at]} can't be read"])
  }

  expect scan("in").readings(Set.of<Member>(["acme"]))["acme"] == expected
  expect scan("in").notices() == notices
}

test "a missing tree isn't an empty one" {
  expect scan("in") fails io.Error { reason: :missing, .. }
}

test "another user's file is unconfirmed, since Linux doesn't say whether it's open" {
  put("acme.intent", "port 1\nend")
  file_details.chown("in/acme.intent", 1001, none)
  Fs.user = 1000
  expect scan("in").found["acme"] is :unconfirmed(version) and version.contents.keys() == [:port(1)]
}

fn listed_scan() -> Scan {
  scan("in", roster.parse("member acme in f1/acme\nmember bolt in .\nend"))
}

fn acme_reading() -> Reading { listed_scan().readings(Set.of<Member>(["acme"]))["acme"] }

test "with a roster, only the file directly in the listed folder is a member's" {
  put("bolt.intent", "end")
  put("f1/acme/acme.intent", "port 1\nend")
  other = each("acme.intent", "f1/acme.intent", "f1/acme/old/acme.intent", "f1/acme/zed.intent")
  put(other, "end")
  expect listed_scan().found.keys() == ["bolt", "acme"]
  expect acme_reading() == :complete(Set.of<Item>([:port(1)]))
  expect listed_scan().notices() == ["ignored {other}: the roster doesn't list this file"]
}

test "a listed member isn't absent if its folder is missing, unreadable or behind a link" {
  put("bolt.intent", "end")
  put("real/acme/notes", "")
  match each("missing", "file", "link", "link above", "unreadable", "unreadable above") {
    "file" => put("f1/acme", "")
    "link" => {
      io.make_folders("in/f1")
      file_details.make_symlink("../real/acme", "in/f1/acme")
    }
    "link above" => file_details.make_symlink("real", "in/f1")
    "unreadable" => {
      put("f1/acme/acme.intent", "end")
      file_details.chmod("in/f1/acme", each(0, 0o111, 0o444))
    }
    "unreadable above" => {
      put("f1/acme/acme.intent", "end")
      file_details.chmod("in/f1", each(0, 0o111, 0o444))
    }
    else => {}
  }

  expect acme_reading() == :unusable(:no_folder("f1/acme"))
}

test "a listed folder that's too deep, or is an unreadable lost+found, isn't an empty one" {
  folder = each("{"d/".repeat(32)}more", "lost+found")
  put("{folder}/acme.intent", "end")
  put("lost+found/notes", "")
  file_details.chmod("in/lost+found", 0)
  expect scan("in", roster.parse("member acme in {folder}\nend")).readings(Set())["acme"]
    == :unusable(:no_folder(folder))
}

test "a listed member isn't absent while a file of its name is elsewhere" {
  put("bolt.intent", "end")
  put("f1/acme/notes", "")
  expect acme_reading() == :absent
  put("f1/acme.intent", "end")
  expect acme_reading() == :unusable(:misplaced("f1/acme.intent"))
}

test "with a roster, someone else's unreadable folder holds nothing back" {
  put("bolt.intent", "end")
  put("f1/acme/private/notes", "")
  file_details.chmod("in/f1/acme/private", 0)
  expect acme_reading() == :absent
  wishes = Map.of_pairs<Member, Set<Item>>([("bolt", Set.of<Item>([:port(2)]))])
  expect listed_scan().hold_back(listed_scan().found, wishes) == listed_scan().found
  expect listed_scan().notices() == ["the folder f1/acme/private can't be read"]
}

test "a member that isn't listed is absent, unless no listed member has a file" {
  put("zed.intent", "end")
  known = Set.of<Member>(["zed"])
  expect listed_scan().readings(known)["zed"] == :unusable(:empty_tree)
  put("bolt.intent", "end")
  expect listed_scan().readings(known)["zed"] == :absent
}
