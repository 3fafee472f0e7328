// Why a member's file, or the roster, can't be used.
import system
import ./folders { describe_unread }
import ./syntax

pub type Problem =
  | malformed(path: Text, syntax.ParseError)
  | unreadable(path: Text, system.FsError)
  | being_written(path: Text)
  | maybe_open(path: Text)
  | maybe_open_at_start  // This is only so of the roster.
  | several_files(paths: List<Text>)
  | out_of_sight(folder: Text)
  | maybe_namesake(unread_folder: Text)
  | empty_tree
  | no_folder(folder: Text)
  | misplaced(path: Text)
  | unsettled

// What to do about a file that Linux won't say is closed. Saving it again doesn't help a single
// run, since the next one won't see that save either.
pub table Advice | for_file: Str                    | for_first_roster: Str {
  save_again     | "close it or save it again"      | " until it's saved again"
  use_lease      | "a run with CAP_LEASE is needed" | ", and a run with CAP_LEASE is needed"
}

pub fn Problem.describe(self, advice: Advice) -> Text {
  match self {
    :malformed(path, error) => "{path}: {error}"
    :unreadable(path, reason) => "{path} can't be read: {reason}"
    :being_written(path) => "{path} is still open for writing"
    :maybe_open(path) => "{path} may still be open for writing, so {advice.for_file}"
    :maybe_open_at_start => "it may have been open for writing since before the start, so "
      + "nothing is taken back{advice.for_first_roster}"
    :several_files(paths) => "there is more than one file: {paths.join(", ")}"
    :out_of_sight(folder) => "no file was found, but {describe_unread(folder)}"
    :maybe_namesake(folder) => "nothing can be given up while {describe_unread(folder)}"
    :empty_tree => "the tree has no member's file at all"
    :no_folder(folder) => "the folder {folder} is missing, can't be read or is behind a link"
    :misplaced(path) => "{path} isn't in the folder that the roster lists"
    :unsettled => "the file hadn't settled when the run ended"
  }
}
