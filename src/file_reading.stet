// Reads a file that someone may be writing, which is a member's file or the roster.
import io
import tasks
import ./problem { Problem }
import ./syntax { ParseError }

// Members write these files, so one of them mustn't be able to use up the memory. This has room for
// every tag on each of 48 ports.
const max_file_bytes = 1 << 20

// What one look says about a file that parses as a T.
pub type FileReading<T> = complete(T) | unconfirmed(Version<T>) | absent | unusable(Problem)

// A file that parses, though someone may be halfway through overwriting it. Linux only tells the
// file's owner, or a process with CAP_LEASE, whether it's open for writing.
pub data Version<T> { path: Text, stat: io.Stat, contents: T }

pub type OpenedFile {
  path: Text,
  file: io.File,
  pub readonly has_writer: Bool?,  // Whether it's open for writing, if Linux will say.
}

// Sets `has_unknown_writer` if Linux won't say. A lease on the file would hold up each open for
// 45 s. With no time to wait, the open is tried once, and the reason that it fails with is :busy.
pub fn OpenedFile.new(folder: io.Folder, path: Str, edit has_unknown_writer: Bool) -> OpenedFile {
  (file, has_writer) = tasks.limit_waits(
    0s,
    () => (folder.open(path), folder.is_open_for_writing(path)),
  ) catch e {
    fail Problem.unreadable(path, e.reason)
  }

  if has_writer is none { has_unknown_writer = true }
  OpenedFile { path, file, has_writer }
}

pub fn OpenedFile.parse<T: Owned>(self, parser: fn([u8]) -> T fails ParseError) -> T {
  contents = @file.read_all(max_file_bytes) catch e { fail Problem.unreadable(@path, e.reason) }
  parser(contents) catch mistake { fail Problem.malformed(@path, mistake) }
}

// Returns how far what was parsed from the file can be trusted.
pub fn OpenedFile.reading<T: Owned>(self, take contents: T) -> FileReading<T> {
  match @has_writer {
    some(true) => :unusable(:being_written(@path))
    some(false) => :complete(contents)
    none => {
      stat = @file.stat() catch e { fail Problem.unreadable(@path, e.reason) }
      :unconfirmed(Version { path: @path, stat, contents })
    }
  }
}
