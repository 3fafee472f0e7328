# port-intent
Watches a folder tree in which each member of a building's network has a file that says which switch
ports it wants, and which VLAN tags they carry. It keeps the switch's settings in line with those
files, and never gives a port or a tag to two members. It runs on Linux, and the switch is simulated
by a file.

## Running it
Build it with `stet release -o out/port-intent`, and then:

    mkdir -p intents/floor1
    printf 'port 1 vlan 100 101\nport 2\nend\n' > intents/floor1/acme.intent
    out/port-intent intents state

It runs until it's stopped, and only reads `intents`. After five seconds:
- `state/switch.conf` has the settings, such as `port 1 vlan 100 acme`. It's also the only record of
  who holds what between runs, so members mustn't be able to write in `state`.
- `state/reports/acme.txt` tells Acme what it holds, and of any conflict or mistake in its file.
- Standard error has each removal, addition, conflict and problem, for the technician.

| Option | Default | What it sets |
|-|-|-|
| `--settle` | `5s` | how long a file has to stay the same, or stay away, before that counts |
| `--rescan` | `1m` | how often the tree and the switch are read even if no change is reported |

It exits with 1 if it can't start, and with 2 for a wrong command line. Once it's running, it logs a
failure and tries again.

It needn't run as root, but **give it CAP_LEASE,** as with `AmbientCapabilities=CAP_LEASE` in a
systemd unit. Only then does Linux tell it whether another user's file is still open for writing.
Without that it goes by the saves that it sees finish, so a member who gave something up while it
wasn't running is asked to save again. The first time in a run that Linux won't say, the log has a
line that names CAP_LEASE. NOTES.md has what the program can then miss.

## A member's file
`NAME.intent`, in any folder of the tree, is the file of the member NAME. A name has only a-z, 0-9,
`-` and `_`. Other files are ignored, and so is anything whose name begins with a dot.

    # The front desk carries two tags, and port 2 is held with none.
    port 1 vlan 100 101
    port 2
    end

Ports count from 1, and tags go from 1 to 4094. **The last line has to be `end`,** which is how a
half-written file is told from a whole one.

A member keeps a port or a tag for as long as it asks for it. Another member that asks for the same
one gets the rest of its file, and waits. Both of their reports then say so:

    conflict: vlan 100 is wanted by acme and bolt; acme keeps it

A member leaves by deleting its file. But a tree with no member's file at all frees nothing, since
it may be a disk that isn't mounted yet, so the last member leaves by saving a file with only `end`.

NOTES.md has the finer rules.

## What large files cost
A file may be up to 1 MiB, and there's no limit on how many there are. Each scan reads them all, so
large ones cost every member time. These figures are from a machine with four cores, and files that
ask for as much as fits.

| Files of 1 MiB | Peak memory | Delay to another member's change, beyond the settle period |
|-|-|-|
| 1 | 150 MB | 0.5 s |
| 20 | 1.9 GB | 4 to 6 s |

## What's proved
The numbers are those of the rules in NOTES.md.

**One holder (1).**
- Each port and tag is assigned to at most one member, which asked for it. A port only carries tags
  of the member that holds it.
- A free port or tag goes to a member exactly when no other asks for it.

**Nothing is freed early (2, 3, 8, 9).**
- In a round of the loop, a member only loses a port or a tag if that round's scan shows it given
  up, and its settle period had run before the scan began. What's pushed is the ledger's holders as
  that round left them, and nothing else changes the switch.
- "Given up" means that every folder was read, apart from the top's `lost+found`, and the member's
  file either wasn't found, or parsed and leaves the item out. A member whose file is unsettled or
  unusable keeps everything.
- Nobody loses a port or a tag until a full period after lost events were last read from the watch.
- Nobody loses anything in a round whose scan found no member's file. That absence starts again
  after the tree was empty between two scans is only tested.
- A file only gives something up if Linux said that it isn't open for writing, or else the watch has
  reported a close or a rename into place since it last reported a write. That the close or rename
  was of this very file, and not of one with the same name in another folder, is only tested.
- Once a file has settled as absent, or as complete and without an item, the ledger does free it.
- A period only runs on while the scans agree. Each change that's read from the watch starts the
  periods again that it puts in doubt, and nothing ever shortens one. The watch is read between each
  scan and its decision.

These proofs start from what the walk, the watch and the parser return. Which file name is whose,
which folders are skipped, and that the watch's changes get read in time, are only tested.

**Both are told (4).** If two members' settled files ask for the same port or tag, each one's own
report has that conflict. Whenever the reports are written, every member's is tried, and unless that
fails, its file holds the report. The wording of a conflict, the file's name, and when reports are
written or removed are only tested.

**Pushes and starts (5, 6).**
- In a push, removals come before additions, and nothing is added until the switch has confirmed the
  removal of every setting that it shouldn't have. Nothing that a member holds is removed.
- If a push succeeds, the switch has confirmed every change that it needed.
- At the start, every setting that the switch has stays with its member, down to which port carries
  which tag.

**No delay to others (7).** Taking in a change to one member's file starts nobody else's period
again, and lost events don't start that of a file that gives nothing up. That such a file gets its
free tag during a flood is only tested. So is that one member's moves only delay another's deletion
if they may have left the tree empty.

## What's only tested
- Parsing, and so that a half-written file never parses.
- That a leased file or a named pipe keeps nobody waiting.
- Without CAP_LEASE: that a file that was only moved, or written unseen, doesn't pass for a finished
  save, and that a finished one is recognized.
- That the loop wakes when it should, so that a change reaches the switch and the reports in the
  end.
- The switch's file, and what's logged.
- Restarts, kills, power cuts and a failing disk, on a simulated machine.

The scripts in test/ run the built program against real saves of five kinds, against leases and a
flood of writes, and with 4,094 members and a file of the largest size. One runs it with no
capabilities on another user's files, which stands in for an ordinary user. That one is skipped
unless the tests run as root.
