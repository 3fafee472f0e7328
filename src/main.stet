// port-intent INTENTS OUT [--roster FILE] [--settle DURATION] [--rescan DURATION] [--once]
//
// Follows the members' files below INTENTS, and keeps the switch's settings in OUT/switch.conf
// and each member's report in OUT/reports.
import cli
import error
import io
import settings
import sockets
import system
import ./controller { Controller, Options }
import ./daemon
import ./ledger { Ledger }
import ./member_files { MemberFiles }
import ./outcome { Outcome }
import ./reports
import ./roster_file { Place, RosterFile }
import ./settle { Settler }
import ./single_run
import ./switch { Switch }
import ./switch_file { SwitchFile }
import ./tree_watch { TreeWatch }

// What's proved of a push holds for every change to the switch.
claim never uses Switch.remove except [switch.push]
claim never uses Switch.add except [switch.push]

// And what's proved of the rounds holds for every push.
claim never uses switch.push except [take_rounds]

// How long a push may go on after the program has been asked to stop.
const grace = 30s

// Rebuilds a switch's port and VLAN settings from a tree of members' intent files.
data Arguments {
  intents: cli.File,    // the tree of MEMBER.intent files
  out: cli.File,        // the folder for switch.conf and the members' reports
  roster: cli.File?,    // the list of the members, and of what each may have
  settle: Period = 5s,  // how long a file has to stay the same, or stay away, to count
  rescan: Period = 1m,  // how often to read the tree even if no change is reported
  once: Bool,           // apply the tree and exit, with 3 if a member needs attention
}

Arguments is cli.Cli {
  intents as "INTENTS"
  out as "OUT"
  roster as "--roster FILE"
  settle as "--settle DURATION"
  rescan as "--rescan DURATION"
  once as "--once"
}

type Period = Duration where it > 0s, "has to be longer than 0s"

// Call this in `settings.load`, which is how the limits come to allow the roster's folder and no
// other.
fn roster_place() -> Place? {
  file = try cli.given<Arguments>().roster
  (some(folder), some(name)) = (Path.read(file.setting().parent_folder()), file.path().name())
    else fail error.other("roster: {file} isn't a file")
  Place { folder, name: system.decode_file_name(name.bytes) }
}

fn serve(arguments: Arguments) -> u8 {
  intents = arguments.intents.path()
  out = arguments.out.path()
  _ = io.Folder.open_to_read(intents)  // At the start, a missing tree is probably a typing mistake.
  io.make_folders(out)
  lock: Path = "{out}/lock"
  _lock = io.lock(lock, 0s) catch io.Error { reason: :busy, .. } {
    return io.report(1, "port-intent: another copy is using {out.display()}")
  }

  options = Options {
    intents,
    reports: "{out}/reports",
    marker: lock,
    roster: settings.load(() => roster_place()),
    settle: arguments.settle,
    rescan: arguments.rescan,
  }

  with Switch = SwitchFile { path: "{out}/switch.conf" } {
    take_rounds(options, arguments.once).exit_code
  }
}

// The claims here are of the order of a round's steps, and hold for both kinds of run.
fn take_rounds(options: Options, is_once: Bool) -> Outcome {
  // There's one ledger, and it starts from what the switch holds.
  claim before Ledger.new(holders) {
    Ledger.new never called and last switch.read_holders returned held and identical(held, holders)
  }

  claim never uses Ledger.new except [Controller.start]

  // The ledger is only ever given readings that have settled.
  claim before Ledger.apply(_, applied) {
    last Settler.settled returned settled and identical(settled, applied)
  }

  // Only `update_ledger` changes who holds what, and it's given the settle period and the real
  // time.
  claim never uses Settler.observe except [Controller.update_ledger]
  claim never uses Ledger.apply except [Controller.update_ledger]
  claim before Controller.update_ledger(_, files, began, _) {
    files.settler.period == options.settle and last Clock.monotonic returned now and now == began
  }

  // What's pushed, and what's reported, is the ledger as it was left then. A single run may add
  // the problems of the files that it has stopped waiting for.
  claim never uses switch.push except [Controller.push]
  claim before switch.push(pushed) {
    last Controller.update_ledger(updated) returned _ and identical(pushed, updated.ledger.holders)
  }

  claim before Ledger.note_unsettled(noted, _) {
    last Controller.update_ledger(updated) returned _ and identical(noted, updated.ledger)
  }

  claim before reports.publish(_, published, _, _) {
    (last Controller.update_ledger(updated) returned _ and identical(published, updated.ledger))
      or (last Ledger.note_unsettled(noted) returned _
        and identical(published, noted)
        and after Ledger.note_unsettled returned _ { Controller.update_ledger never called })
  }

  // No change is taken from the tree's watch without being noted. The roster has its own.
  claim never uses TreeWatch.next except [MemberFiles.take_changes, RosterFile.take_changes]

  // A single run tries nothing again, and only it can say that all is well.
  claim if is_once { daemon.pause_after_failure never called }
  claim if succeeds and result is :all_well { last single_run.run returned :all_well }

  if is_once { return single_run.run(options) }
  daemon.run(options)
  :stopped
}

fn main() -> u8 {
  arguments = cli.read<Arguments>("port-intent") catch e { return cli.report(e) }
  (exit_code, received) = sockets.until_signal([:int, :term, :hup], grace, () => {
    serve(arguments) catch e { io.report(1, "port-intent: {system.unquoted_line("{e}")}") }
  })

  if received is some(signal) { Signals.exit_with_signal(signal) }
  exit_code
}
