# port-intent
This program keeps a shared building's network switch in line with what its members ask for. Each
member has a file in a folder tree, which says which switch ports it wants and which VLAN tags they
carry. The program watches those files, and never gives a port or a tag to two members, even while
one of them is halfway through saving. It runs on Linux, and the switch is simulated by a file.

## Running it
Build it with `stet release -o out/port-intent`. Then give a member a file, and start the program:

    mkdir -p intents/floor1
    printf 'port 1 vlan 100 101\nport 2\nend\n' > intents/floor1/acme.intent
    out/port-intent intents state

It runs until it's stopped, as with Ctrl-C, and only reads `intents`. A file counts once it has
*settled*, which means that it has stayed the same, or stayed away, for a settle period. That's five
seconds by default, and after it you'll find these:
- `state/switch.conf` has the settings, such as `port 1 vlan 100 acme`. It's also the only record of
  who holds what between runs, so members mustn't be able to write in `state`.
- `state/reports/acme.txt` tells Acme what it holds, and of any conflict or mistake in its file.
- Standard error is the technician's log. It has each removal, addition, conflict and problem.

| Option | Default | What it sets |
|-|-|-|
| `--roster` | none | the file that lists the members, and what each may have |
| `--settle` | `5s` | how long a file has to stay the same, or stay away, before that counts |
| `--rescan` | `1m` | how often the tree and the switch are read even if no change is reported |
| `--once` | off | whether to [apply the tree once](#applying-the-tree-once), and exit |

It exits with 1 if it can't start, and with 2 for a wrong command line. Once it's running, it logs a
failure and tries again, unless it has `--once`.

It needn't run as root, but **give it CAP_LEASE,** as with `AmbientCapabilities=CAP_LEASE` in a
systemd unit. Only then does Linux tell it whether another user's file is still open for writing.
Without that it goes by the saves that it sees finish, so a member who gave something up while it
wasn't running is asked to save again, and so is a technician whose roster took something back. The
first time in a run that Linux won't say, the log has a line that names CAP_LEASE. NOTES.md has what
the program can then miss.

## A member's file
`NAME.intent` is the file of the member NAME. Without a roster, it may be in any folder of the tree.
A name has only a-z, 0-9, `-` and `_`. Other files are ignored, and so is anything whose name begins
with a dot.

    # The front desk carries two tags, and port 2 is held with none.
    port 1 vlan 100 101
    port 2
    end

Ports count from 1, and tags go from 1 to 4094. **The last line has to be `end`,** which is how a
half-written file is told from a whole one.

A member keeps a port or a tag for as long as it asks for it. Another member that asks for the same
one gets the rest of its file, and waits. Both of their reports then say so:

    conflict: vlan 100 is wanted by acme and bolt; acme keeps it

A member leaves by deleting its file. But a tree with no member's file at all frees nothing, since
it may be a disk that isn't mounted yet, so the last member leaves by saving a file with only `end`.

## The roster
Without one, anyone who can write in the tree can have any free port or tag. With `--roster FILE`,
the technician says who the members are, where their files are, and what each may have.

    # Nobody may have port 48 or VLAN 1.
    member acme in f1/acme ports 1-4 9 vlans 100-109
    member bolt in f2/bolt ports 5-8 vlans 100 200-209
    end

Comments, the size limit and `end` are as in a member's file. The folder is `.` for the top of the
tree, or a path below it with no part that begins with a dot. `ports` comes before `vlans`, and
leaving either out allows none. A name is listed once. Folders may be shared, and allowances may
overlap.

The roster may be outside the tree, in any folder that the program can read. A save takes effect
after a settle period, and no assignment changes until it has first settled. While it's missing or
unusable, the last good one stands, and a line in the log that begins `roster:` says why. If it
can't be read or doesn't parse at the start, the program exits with 1.

- **Whose file is whose.** Only `NAME.intent` directly in the listed folder counts. Any other is
  logged as ignored, and never opened. A member keeps what it has, with a problem, if its folder is
  missing, unreadable for any reason or behind a link, or its file is only found elsewhere. Such a
  folder holds back nobody else.
- **Refusing.** What's outside a member's allowance makes no conflict, and the rest of its file
  applies. Its report and the log say `refused: vlan 1 isn't allowed`, until the roster allows it.
- **Taking back.** Narrow an allowance, and what the member held outside it is freed. If its file is
  unusable or hasn't settled, it keeps that meanwhile, and is told
  `overdue: vlan 100 isn't allowed`.
- **Striking off.** Delete a member's line, and it counts as absent whatever its file says. It loses
  everything two periods after the save, so long as some listed member has a file.
- **Moving.** List a member in another folder, and it keeps what it holds. From then on it only
  gains what the file in that folder asks for.

NOTES.md has the finer rules.

## Applying the tree once
The running program applies changes by itself. To change the switch only after a review, or from a
nightly job:

    out/port-intent intents state --once

This makes and logs the changes that the running program would, writes the reports, and exits. It
works with all the other options. It takes one settle period, and waits up to three for a file that
keeps changing. That member then keeps what it has, with a problem.

| Exit code | How things stand |
|-|-|
| 0 | Every member has all that its file asks for, and its report begins with `ok`. Ignored files don't matter. |
| 3 | Some member has a problem, a conflict, or something refused or overdue, even if that's old news. Or there's no roster, and a folder can't be read. The log says which. All that could be applied has been. |
| 1 | It couldn't start, read the top folder, or update the switch or a report, or the roster never settled. It says why, and doesn't try again. This comes before 3. |
| 2 | The command line is wrong. |

**Run it as root, or with CAP_LEASE.** It never sees the saves that came before it, so otherwise
another user's file can give nothing up, and another user's roster takes nothing back.

### Previewing a roster
Run once on a copy of the output folder. That changes nothing in `state`, and the program may be
running there meanwhile. The `-L` makes it a real copy even if `state` is a link.

    rm -rf preview && cp -RL state preview
    out/port-intent intents preview --once --roster new-roster
    diff -r state preview

The log has each removal and addition that the new roster would bring, and `preview/reports` has
what each member would be told. Any edits to members' files that are yet to be applied show up too.

## Limits
- **A tie needs both files to settle in one round.** Otherwise the first to settle gets the port or
  the tag. A restart or a single run can break a tie, if one of the files is being saved or is
  unusable just then.
- **Nothing checks who wrote a file.** The tree's permissions have to keep members out of each
  other's files, and out of the roster.
- **The output folder is the program's alone.** It deletes stray reports, so any `NAME.txt` in
  `state/reports` that's no member's. `state` may be a link, but what's in it mustn't be links or
  another user's. Deleting `state/lock` lets a second copy in.
- **Nothing limits a member's files or folders, or how often it writes.** Each folder takes one of
  Linux's watches, and running out of those stops all changes. The log then says
  `too many files are open`, and the limit to raise is `fs.inotify.max_user_watches`.

### What large files cost
A file may be up to 1 MiB, and there's no limit on how many there are. Each scan reads them all, so
large ones cost every member time. These figures are from a machine with four cores, and files that
ask for as much as fits.

| Files of 1 MiB | Peak memory | Delay to another member's change, beyond the settle period |
|-|-|-|
| 1 | 150 MB | 0.5 s |
| 20 | 1.9 GB | 4 to 6 s |

## What's proved
The compiler proves that each decision the program makes keeps the rules below, whatever the input.
The proofs start from what the program has read from the files and heard from Linux. That it reads
and hears those correctly, and that it does get around to deciding, are only tested.

Here a member *asks for* what's in its last usable file to have settled since the program started.
Until there is one, it asks for just what it holds.

**Who gets what**
- No port or tag is given to two members, or to one that didn't ask for it. A port only carries the
  tags of the member that holds it.
- A free port or tag goes to a member if no other asks for it, and to nobody if two do. A request
  that the roster refuses doesn't count. A member that has just been moved gains nothing until its
  new place has settled.
- Whenever the reports are written, two members that ask for the same port or tag each get a line
  about it, unless one was refused or its report can't be saved.

**When a member loses something**
- A member only loses a port or a tag if its file is gone, or is whole and leaves that out, or if
  the roster takes it back or strikes the member off. In each case, its settle period has run first.
  Once a file has settled as gone, or as finished and without a port or a tag, that is freed.
- A member whose file is unusable, or hasn't settled, keeps everything while it's still a member.
- An edit only gives something up if Linux said that nobody is writing the file, or if the program
  saw it closed or renamed into place after the last write that it saw. Any program's close counts.
- Nobody loses a port or a tag while no member's file is found at all, or for a period after the
  program learns that Linux dropped events. Without a roster, nobody loses one while a folder can't
  be read, apart from a `lost+found` in the top folder.
- A period starts again whenever a file reads differently, or the program hears of a change to it.
  Nothing ever shortens one.

**The roster**
- Nobody is given a port or a tag that the roster in effect doesn't allow, and nothing changes hands
  until a roster has settled.
- The roster takes nothing back, and strikes nobody off, until the program has had one that it knew
  to be closed. It only takes back what it doesn't allow, from a member whose file parses.
- A roster that the program has noted as missing, broken or open doesn't replace the last good one.
- In the members' tree, a scan opens no file but those that the roster lists.

**The switch**
- Every removal comes before any addition, and nothing is added until the switch has confirmed the
  removals. Nothing that a member holds is removed.
- If an update of the switch succeeds, the switch has confirmed every change that it needed.
- At the start, every setting that the switch has stays with its member.

**A single run**
- Before it finds that all is well, it checks that each file in its last scan got all that it asks
  for, and that the reports were updated. Without a roster, it checks that every folder was read.
- After its first scan it sets a cutoff, which never moves, and the first scan to begin at or after
  that is its last. It never pauses to try again after a failure.

## What's only tested
- The program reads a member's file and the roster correctly, so a half-written one never counts.
  It knows whose file is whose, which folders to skip, and what a line of the roster allows.
- It watches every folder, and hears of each change under its right path, even if it's far behind.
  So a settle period is really unbroken, for the roster too, and starts again if the tree was empty
  for a moment.
- It wakes when it should, so a change does reach the switch and the reports.
- One member's saves, floods, renames, leases, named pipes and disk errors hold up the others no
  more than NOTES.md allows.
- Without CAP_LEASE, it recognizes a finished save, and doesn't take a move, a namesake's save or an
  unseen write for one.
- It can tell that a roster narrows an allowance or moves a member. A moved member's old file counts
  for nothing afterward, and a member whose folder or file is out of place keeps everything.
- A single run ends as soon as all has settled, its cutoff is three periods away, and its exit code
  is as in the table above. A scan has no time limit, so a mount that has hung holds the run up.
- The reports, the log and `switch.conf` are worded as described, and reports are written and
  removed when they should be.
- Restarts, kills, power cuts and a failing disk give nothing away.

The tests in src/ run on a simulated machine. Those in src/end_to_end run the whole program, and
some compare it with a model of the rules. The scripts in test/ run the built program on real files,
with 4,094 members, with files of the largest size, and with the commands on this page. One script
is skipped without strace, and one unless it's run as root. To run everything, use
`stet prove --thorough` and then `stet test --thorough --scripts`.
