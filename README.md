# port-intent
Watches a folder tree in which each member of a building's network has a file that says which switch
ports it wants, and which VLAN tags they carry. It keeps the switch's settings in line with those
files, and never gives a port or a tag to two members. It runs on Linux, and the switch is simulated
by a file.

## Running it
Build it with `stet release -o out/port-intent`, and then:

    mkdir -p intents/floor1
    printf 'port 1 vlan 100 101\nport 2\nend\n' > intents/floor1/acme.intent
    out/port-intent intents state

It runs until it's stopped, and only reads `intents`. After five seconds:
- `state/switch.conf` has the settings, such as `port 1 vlan 100 acme`. It's also the only record of
  who holds what between runs, so members mustn't be able to write in `state`.
- `state/reports/acme.txt` tells Acme what it holds, and of any conflict or mistake in its file.
- Standard error has each removal, addition, conflict and problem, for the technician.

| Option | Default | What it sets |
|-|-|-|
| `--settle` | `5s` | how long a file has to stay the same, or stay away, before that counts |
| `--rescan` | `1m` | how often the tree and the switch are read even if no change is reported |

It exits with 1 if it can't start, and with 2 for a wrong command line. Once it's running, it logs a
failure and tries again.

## A member's file
`NAME.intent`, in any folder of the tree, is the file of the member NAME. A name has only a-z, 0-9,
`-` and `_`. Other files are ignored, and so is anything whose name begins with a dot.

    # The front desk carries two tags, and port 2 is held with none.
    port 1 vlan 100 101
    port 2
    end

Ports count from 1, and tags go from 1 to 4094. **The last line has to be `end`,** which is how a
half-written file is told from a whole one.

A member keeps a port or a tag for as long as it asks for it. Another member that asks for the same
one gets the rest of its file, and waits. Both of their reports then say so:

    conflict: vlan 100 is wanted by acme and bolt; acme keeps it

NOTES.md has the finer rules, and the open questions.

## What's proved
- Each port and tag is assigned to at most one member, which asked for it. A port only carries tags
  of the member that holds it.
- A free port or tag goes to a member exactly when no other asks for it.
- A member loses a port or a tag exactly when its file has settled as absent, or as complete and
  without it. If its file is unsettled or unusable, it keeps everything.
- What a scan says of a file only settles after a full period in which no scan said otherwise.
- In a push, removals come before additions, and nothing is added until the switch has confirmed the
  removal of every setting that it shouldn't have. Nothing that a member holds is removed.
- Any two members that ask for the same port or tag are both named in its conflict.

## What's only tested
- Parsing, and telling an absent file from a half-written, open or unreadable one.
- The loop that times the scans and the pushes, and starts a period again when the watch reports a
  change or loses events.
- That a change does reach the switch in the end, the switch's file, and writing the reports.
- Restarts, kills, power cuts and a failing disk, on a simulated machine.

The scripts in test/ run the built program against real saves of five kinds, and with 4,094 members
and a file of the largest size.
