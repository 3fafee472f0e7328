// port-intent INTENTS OUT [--roster FILE] [--settle DURATION] [--rescan DURATION] [--once]
//
// Follows the members' files below INTENTS, and keeps the switch's settings in OUT/switch.conf
// and each member's report in OUT/reports.
import cli
import error
import io
import settings
import sockets
import system
import ./daemon
import ./roster_file { Place }
import ./switch { Switch }
import ./switch_file { SwitchFile }

// What's proved of a push holds for every change to the switch.
claim never uses Switch.remove except [switch.push]
claim never uses Switch.add except [switch.push]

// And what's proved of the loop holds for every push.
claim never uses switch.push except [daemon.run]

// Rebuilds a switch's port and VLAN settings from a tree of members' intent files.
data Arguments {
  intents: cli.File,    // the tree of MEMBER.intent files
  out: cli.File,        // the folder for switch.conf and the members' reports
  roster: cli.File?,    // the list of the members, and of what each may have
  settle: Period = 5s,  // how long a file has to stay the same, or stay away, to count
  rescan: Period = 1m,  // how often to read the tree even if no change is reported
  once: Bool,           // apply the tree and exit, with 3 if a member needs attention
}

Arguments is cli.Cli {
  intents as "INTENTS"
  out as "OUT"
  roster as "--roster FILE"
  settle as "--settle DURATION"
  rescan as "--rescan DURATION"
  once as "--once"
}

type Period = Duration where it > 0s, "has to be longer than 0s"

// Call this in `settings.load`, which is how the limits come to allow the roster's folder and no
// other.
fn roster_place() -> Place? {
  file = try cli.given<Arguments>().roster
  (some(folder), some(name)) = (Path.read(file.setting().parent_folder()), file.path().name())
    else fail error.other("roster: {file} isn't a file")
  Place { folder, name: system.decode_file_name(name.bytes) }
}

fn serve(arguments: Arguments) -> u8 {
  intents = arguments.intents.path()
  out = arguments.out.path()
  _ = io.Folder.open_to_read(intents)  // At the start, a missing tree is probably a typing mistake.
  io.make_folders(out)
  lock: Path = "{out}/lock"
  _lock = io.lock(lock, 0s) catch io.Error { reason: :busy, .. } {
    return io.report(1, "port-intent: another copy is using {out.display()}")
  }

  with Switch = SwitchFile { path: "{out}/switch.conf" } {
    daemon.run(daemon.Options {
      intents,
      reports: "{out}/reports",
      marker: lock,
      roster: settings.load(() => roster_place()),
      settle: arguments.settle,
      rescan: arguments.rescan,
      is_once: arguments.once,
    }).exit_code
  }
}

fn main() -> u8 {
  arguments = cli.read<Arguments>("port-intent") catch e { return cli.report(e) }
  (exit_code, received) = sockets.until_signal([:int, :term, :hup], daemon.grace, () => {
    serve(arguments) catch e { io.report(1, "port-intent: {system.unquoted_line("{e}")}") }
  })

  if received is some(signal) { Signals.exit_with_signal(signal) }
  exit_code
}
