# port-intent
Watches a folder tree in which each member of a building's network has a file that says which switch
ports it wants, and which VLAN tags they carry. It keeps the switch's settings in line with those
files, and never gives a port or a tag to two members. It runs on Linux, and the switch is simulated
by a file.

## Running it
Build it with `stet release -o out/port-intent`, and then:

    mkdir -p intents/floor1
    printf 'port 1 vlan 100 101\nport 2\nend\n' > intents/floor1/acme.intent
    out/port-intent intents state

It runs until it's stopped, and only reads `intents`. After five seconds:
- `state/switch.conf` has the settings, such as `port 1 vlan 100 acme`. It's also the only record of
  who holds what between runs, so members mustn't be able to write in `state`.
- `state/reports/acme.txt` tells Acme what it holds, and of any conflict or mistake in its file.
- Standard error has each removal, addition, conflict and problem, for the technician.

| Option | Default | What it sets |
|-|-|-|
| `--roster` | none | the file that lists the members, and what each may have |
| `--settle` | `5s` | how long a file has to stay the same, or stay away, before that counts |
| `--rescan` | `1m` | how often the tree and the switch are read even if no change is reported |
| `--once` | off | whether to [apply the tree once](#applying-the-tree-once), and exit |

It exits with 1 if it can't start, and with 2 for a wrong command line. Once it's running, it logs a
failure and tries again, unless it has `--once`.

It needn't run as root, but **give it CAP_LEASE,** as with `AmbientCapabilities=CAP_LEASE` in a
systemd unit. Only then does Linux tell it whether another user's file is still open for writing.
Without that it goes by the saves that it sees finish, so a member who gave something up while it
wasn't running is asked to save again, and so is a technician whose roster took something back. The
first time in a run that Linux won't say, the log has a line that names CAP_LEASE. NOTES.md has what
the program can then miss.

## A member's file
`NAME.intent` is the file of the member NAME. Without a roster, it may be in any folder of the tree.
A name has only a-z, 0-9, `-` and `_`. Other files are ignored, and so is anything whose name begins
with a dot.

    # The front desk carries two tags, and port 2 is held with none.
    port 1 vlan 100 101
    port 2
    end

Ports count from 1, and tags go from 1 to 4094. **The last line has to be `end`,** which is how a
half-written file is told from a whole one.

A member keeps a port or a tag for as long as it asks for it. Another member that asks for the same
one gets the rest of its file, and waits. Both of their reports then say so:

    conflict: vlan 100 is wanted by acme and bolt; acme keeps it

A member leaves by deleting its file. But a tree with no member's file at all frees nothing, since
it may be a disk that isn't mounted yet, so the last member leaves by saving a file with only `end`.

## The roster
Without one, anyone who can write in the tree can have any free port or tag. With `--roster FILE`,
the technician says who the members are, where their files are, and what each may have.

    # Nobody may have port 48 or VLAN 1.
    member acme in f1/acme ports 1-4 9 vlans 100-109
    member bolt in f2/bolt ports 5-8 vlans 100 200-209
    end

Comments, the size limit and `end` are as in a member's file. The folder is `.` for the top of the
tree, or a path below it with no part that begins with a dot. `ports` comes before `vlans`, and
leaving either out allows none. A name is listed once. Folders may be shared, and allowances may
overlap.

The roster may be outside the tree, in any folder that the program can read. A save takes effect
after a settle period, and no assignment changes until it has first settled. While it's missing or
unusable, the last good one stands, and a line in the log that begins `roster:` says why. If it
can't be read or doesn't parse at the start, the program exits with 1.

- **Whose file is whose.** Only `NAME.intent` directly in the listed folder counts. Any other is
  logged as ignored, and never opened. A member keeps what it has, with a problem, if its folder is
  missing, unreadable for any reason or behind a link, or its file is only found elsewhere. Such a
  folder holds back nobody else.
- **Refusing.** What's outside a member's allowance makes no conflict, and the rest of its file
  applies. Its report and the log say `refused: vlan 1 isn't allowed`, until the roster allows it.
- **Taking back.** Narrow an allowance, and what the member held outside it is freed. If its file is
  unusable or hasn't settled, it keeps that meanwhile, and is told
  `overdue: vlan 100 isn't allowed`.
- **Striking off.** Delete a member's line, and it counts as absent whatever its file says. It loses
  everything two periods after the save, so long as some listed member has a file.
- **Moving.** List a member in another folder, and it keeps what it holds. From then on it only
  gains what the file in that folder asks for.

NOTES.md has the finer rules.

## Applying the tree once
The running program applies changes by itself. To change the switch only after a review, or from a
nightly job:

    out/port-intent intents state --once

This makes and logs the changes that the running program would, writes the reports, and exits. It
works with all the other options. It takes one settle period, and waits up to three for a file that
keeps changing. That member then keeps what it has, with a problem.

| Exit code | How things stand |
|-|-|
| 0 | Every member has all that its file asks for, and its report begins with `ok`. Ignored files don't matter. |
| 3 | Some member has a problem, a conflict, or something refused or overdue, even if that's old news. Or there's no roster, and a folder can't be read. The log says which. All that could be applied has been. |
| 1 | It couldn't start, read the top folder, or update the switch or a report, or the roster never settled. It says why, and doesn't try again. This comes before 3. |
| 2 | The command line is wrong. |

**Run it as root, or with CAP_LEASE.** It never sees the saves that came before it, so otherwise
another user's file can give nothing up, and another user's roster takes nothing back.

### Previewing a roster
Run once on a copy of the output folder. That changes nothing in `state`, and the program may be
running there meanwhile. The `-L` makes it a real copy even if `state` is a link.

    rm -rf preview && cp -RL state preview
    out/port-intent intents preview --once --roster new-roster
    diff -r state preview

The log has each removal and addition that the new roster would bring, and `preview/reports` has
what each member would be told. Any edits to members' files that are yet to be applied show up too.

## Limits
- **A tie needs both files to settle in one round.** Otherwise the first to settle gets the port or
  the tag. A restart or a single run can break a tie, if one of the files is being saved or is
  unusable just then.
- **Nothing checks who wrote a file.** The tree's permissions have to keep members out of each
  other's files, and out of the roster.
- **The output folder is the program's alone.** It deletes stray reports, so any `NAME.txt` in
  `state/reports` that's no member's. `state` may be a link, but what's in it mustn't be links or
  another user's. Deleting `state/lock` lets a second copy in.
- **Nothing limits a member's files or folders, or how often it writes.** Each folder takes one of
  Linux's watches, and running out of those stops all changes. The log then says
  `too many files are open`, and the limit to raise is `fs.inotify.max_user_watches`.

### What large files cost
A file may be up to 1 MiB, and there's no limit on how many there are. Each scan reads them all, so
large ones cost every member time. These figures are from a machine with four cores, and files that
ask for as much as fits.

| Files of 1 MiB | Peak memory | Delay to another member's change, beyond the settle period |
|-|-|-|
| 1 | 150 MB | 0.5 s |
| 20 | 1.9 GB | 4 to 6 s |

## What's proved
The numbers are those of the rules in NOTES.md. The program works in rounds. Each one scans the
tree, decides who holds what, and pushes that to the switch. Linux also reports changes to it
through a watch.

Three gaps run through these proofs:
- **They start from what the scan, the watch and the parser return.** Which file name is whose, and
  which folders are skipped, are only tested.
- **Nothing proves that a round is quick, or that every folder is watched.** That renames and errors
  in one folder hold up nobody else is only tested.
- **What a member "asks for" is its last usable file to have settled in this run.** Until there is
  one, it asks for just what it holds. So after a start, and with `--once`, a tie can go to the
  member whose file is first to be usable and settled. A move starts that afresh, a period later.

**One holder (1).**
- Each port and tag is assigned to at most one member, which asked for it. A port only carries tags
  of the member that holds it.
- A free port or tag goes to a member exactly when no other asks for it. Refused requests don't
  count, and a member that has just been moved waits until its new place has settled.

**When something is freed (2, 3, 8, 9).**
- A member only loses a port or a tag if that round's scan shows it given up, or the roster takes it
  back. Either way, its settle period had run before the scan began. What's pushed is what that
  round decided, and nothing else changes the switch.
- "Given up" means that the member's file either wasn't found, or parsed and leaves the item out.
  Without a roster, every folder was read too, apart from the top's `lost+found`. A member whose
  file is unsettled or unusable keeps everything.
- Nobody loses a port or a tag until a full period after lost events were last read from the watch.
- Nobody loses anything in a round whose scan found no member's file. That absence starts again
  after the tree was empty between two scans is only tested.
- A file only gives something up if Linux said that it isn't open for writing, or else the watch has
  reported a close or a rename into place since it last reported a write. Any program's close
  counts. That it was of this very file, and not of a namesake in another folder, is only tested.
- Once a file has settled as absent, or as complete and without an item, that item is freed.
- A period only runs on while the scans agree. A change that may affect a file starts its period
  again, once it's read from the watch, and nothing ever shortens a period.
- The watch is read between each scan and its decision. A read only stops when no more comes, at a
  mark that it put at the end of Linux's queue, or at a loss of events. That this brings every
  earlier change, each under its right path, is only tested.

**The roster (10, 11, 12, 15).**
- Nobody is given a port or a tag that the roster in effect doesn't allow, and no holder changes
  until a roster has settled. What a line of the roster allows is only tested.
- An item is only taken back if that roster doesn't allow it, and the member's file parsed and has
  settled. Nothing is taken back, and nobody is struck off, until some roster in this run has been
  confirmed, which means known to be closed, with no events lost for a period.
- The roster in effect only changes to one that's recorded as unchanged for a period, and never
  while the file is recorded as missing or unusable. One that isn't confirmed can't narrow the one
  in effect. Keeping that record from the file and its watch, and telling whether a roster narrows
  another, are only tested.
- A scan opens no file but those at listed places, and takes wishes from no other. That a listed
  member isn't absent while its folder or file is out of place is only tested.
- From a move until something has settled at the new place, a member gains nothing. In that round,
  it only gains what the file there asks for. Telling that a roster moves a member, and that its old
  file counts for nothing in later rounds, are only tested.

**Both are told (4).** If two members ask for the same port or tag, and neither is refused, each
one's own report has that conflict. Whenever the reports are written, every member's is tried, and
unless that fails, its file holds the report. The wording of a conflict, the `refused` and `overdue`
lines, the file's name, and when reports are written or removed are only tested.

**Pushes and starts (5, 6).**
- In a push, removals come before additions, and nothing is added until the switch has confirmed the
  removal of every setting that it shouldn't have. Nothing that a member holds is removed.
- If a push succeeds, the switch has confirmed every change that it needed.
- At the start, every setting that the switch has stays with its member, down to which port carries
  which tag.

**Whose period starts again (part of 7).**
- A change to one member's file starts nobody else's period again. The exception is a move that may
  have left the tree empty, which delays others' deletions. That it's the only one is only tested.
- Lost events don't start the period again for a file that gives nothing up. That such a file gets
  its free tag during a flood of writes is only tested.
- With a roster, a change to a folder or a namesake only starts the period again for a member whose
  file is absent, and belongs in or under that folder or has that name.

**A single run (13, 14).**
- It only finds all to be well if its last push succeeded, and gave each file that its last scan
  found all that it asks for. That's checked on every run. Every report was then updated to match,
  and without a roster, every folder was read.
- That this finding becomes exit code 0, and that the reports then say `ok`, are only tested. So is
  that it exits with 3 if a listed member's folder is missing.
- After its first round it has a cutoff, which never moves, and no round follows one that began at
  the cutoff or later. It never pauses to try again. That the cutoff is three periods away, and that
  each round ends, are only tested. A round has no time limit, so a mount that has hung holds the
  run up for as long as that lasts.

## What's only tested
- Parsing, and so that a half-written file never parses.
- That an absence or an edit has to last an unbroken period even if the program is far behind.
- That a leased file or a named pipe keeps nobody waiting.
- Without CAP_LEASE: that a file that was only moved, or written unseen, doesn't pass for a finished
  save, and that a finished one is recognized.
- That the loop wakes when it should, so that a change reaches the switch and the reports in the
  end.
- The roster's rules as a whole, against a model of them.
- That a single run ends as soon as all has settled, and whether it exits with 1 or 3. Its switch,
  reports and exit code are compared with that model too.
- The switch's file, and what's logged.
- Restarts, kills, power cuts and a failing disk, on a simulated machine.

The scripts in test/ run the built program against real saves of five kinds, against leases, a flood
of writes and a changing roster, and with 4,094 members, a file of the largest size and a roster of
that size. Others try `--once`, the preview's commands as they're written above, and a member that
keeps renaming a large folder or exchanging one with a link. One injects errors into the calls on a
member's folder, and is skipped without strace. One runs it with no capabilities on another user's
files, which stands in for an ordinary user. That one is skipped unless the tests run as root.
