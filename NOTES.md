# Notes
## Rules that always hold
1. No port or VLAN tag belongs to two members, and my ports carry only my tags.
2. Nobody gets my port or tag while I'm saving my file, however my editor does it. I lose one only
   after my file has been gone, or complete and without it, for a full, unbroken settle period,
   however busy the program is, or when the roster takes it back. It only does that while my file
   is usable and has settled.
3. If my file doesn't parse or can't be read, I keep what I had.
4. If another member and I ask for the same port or tag, we're both told. A request that the
   roster refuses doesn't count, and only its own member is told of it.
5. In each push, the switch gets every removal before any addition.
6. A restart, a crash or a power cut doesn't give away what I hold.
7. Nobody's file can keep the program waiting. If my file gives nothing up, another member's flood
   of writes can't keep me from getting a free port or tag. With a roster, nor can renames or errors
   in its folder. Its folders or writes may delay what I give up, since keeping a tag is the safe
   side. A file that gives anything up waits out lost events as a whole, along with what it adds.
8. A tree with no member's file in it never costs me a port or a tag.
9. Lost events never shorten the wait before something of mine is freed.
10. I'm never given a port or a tag that the roster in effect doesn't allow me.
11. A roster that's half-written, broken or missing never takes anything from me.
12. With a roster, a file that isn't at a listed place never gets or frees anything.
13. A run with `--once` always ends by itself, unless a mount has hung. A call on a file there waits
    for as long as Linux does.
14. If it exits with 0, I have all that my file asked for, and my report says so.
15. Once the roster moves me, I gain nothing that only my old file asked for.

## Other rules
### Members' files
- The name is the member, and isn't tied to a user. `acme.intent` renamed to `acme-ltd.intent` is
  one member leaving and another arriving.
- A file gives something up if it asks for less than before, even if that's only a tag that its
  member was waiting for, or was refused.
- A file is unusable if it doesn't parse, can't be read, is over 1 MiB, is a link or isn't a regular
  file, or is open for writing or under a write lease. Its member's last good wishes stand, so it
  can still get a tag that it was waiting for.
- If two members' requests for a free port or tag settle in one round, neither gets it until one
  withdraws.
- A tag stays with its member even if the port that was to carry it was refused.

### Settling
- Any change to a file starts its settle period again. A restart does so for all, and so does a
  failure to read or watch the top folder, during which nothing settles.
- One rescan frees nothing. It only confirms what an earlier one saw, a full settle period before.
- Before each decision, every change that Linux has queued is read. Events are lost if that queue
  overflows, or if a flood never pauses and the program can't open its lock to mark the queue's end.
- Whatever takes something away waits until a period after events were last lost. That's a deleted
  file, a file that gives anything up, a roster that allows less or moves or strikes off a member,
  and the taking back of what's overdue, even from the member that's causing the flood. Any other
  file or roster counts once it has read the same for a period. The log says `events were lost`
  once, and not again until a period has passed with none lost.
- While the tree has no member's file, nobody counts as absent. Each member keeps what it holds and
  what it was waiting for, and has a problem in its report and the log, and no report is removed.
  Absence counts from when a member's file next appears, and starts again if all the files that one
  scan found are moved or removed before the next. An unusable file counts as a member's file, but
  an ignored one doesn't, so striking off the last member that has a file frees nothing.
- A folder below the top is unreadable if it can't be looked up, listed or watched, whatever the
  error, unless Linux has run out of watches. So is one that's more than 32 deep, or whose path has
  about 4,096 bytes or more, and one that keeps being renamed may be. A file that can't be looked up
  counts as such a folder. The log names it, and each scan tries it again.

### Restarts, the switch and the reports
- After a restart, the old reports stand until some file has settled, and so has the roster if
  there is one. A member whose own file hasn't settled by then, or is unusable, asks for just what
  it holds. What it was waiting for is forgotten meanwhile, so that conflict isn't reported.
- A change by hand to switch.conf is undone at the next scan, but is believed if the program wasn't
  running. `port 1 vlan 100 acme` is then enough to give Acme the port and the tag. A line that
  isn't a setting stops all pushes until it's mended or the file is removed. At the start, such a
  line or a second holder makes the program exit.
- Reports are only written after a push has succeeded, and a member's is removed when it leaves.
  They aren't synced, so a power cut can spoil them until the program next runs.
- A conflict among more than five members names four, and counts the rest. The log has a line for
  each of them.
- SIGTERM, SIGINT and SIGHUP let a push finish, for up to 30 seconds. The program then ends by that
  signal, even with `--once`.

### Without CAP_LEASE
Linux then won't say whether another user's file is open for writing, be it a member's or a roster.
- Such a file counts as open from a write until the watch reports a close, or that another file was
  renamed over it. That has to be at the file's own path, and not a namesake's.
- So rules 2 and 11 have a gap. A tag can be freed early if a second program closes or `touch`es a
  file while the first is stalled halfway through overwriting it, or if an editor renames a file
  into place before it has finished.
- If the watch didn't see a save finish, the file can ask for more, or allow more, but is unusable
  if it takes anything away. That's so of a save from before the start, one whose events were lost,
  one that arrived inside a folder, one that moved or met a namesake before a scan had read it, and
  one from before the roster listed that place. The running program asks for it to be saved again,
  and a single run says that a run with CAP_LEASE is needed.
- The roster that's there at the start takes effect, and its folders are believed, but it takes
  nothing back and strikes nobody off until it's saved again.

### Without a roster
- A file may move between folders. One that has a namesake in another folder is unusable, so a
  planted namesake freezes a member's settings, and is taken for its file once it's the only one.
- Links to folders aren't followed, so a file that's only behind one is absent.
- While any folder is unreadable, no file counts as absent, and a file that gives anything up is
  unusable. The exception is an unreadable folder named exactly `lost+found`, directly in the top
  folder. That counts as empty, and isn't logged.
- Any change to a folder starts the settle period again for the absent files.

### With a roster
- A folder in the roster has no empty part, so `f1/` and `f1//acme` are mistakes.
- The roster is unusable whenever a member's file would be, so it mustn't be a link. The log says
  why once that has lasted a period. One that parses but is open for writing at the start is waited
  for.
- When a roster that lists, moves or strikes off a member takes effect, that member's own period
  starts. So such a change takes two periods in all.
- A member that's moved, or struck off and listed again, gains nothing during that period, but its
  old file's conflicts and ties stand. After that, it asks for just what it holds until it has a
  usable file at the new place.
- A listed member whose folder or file is out of place has a report with that problem, even if it
  holds nothing.
- A change to a folder starts the period again for the absent files that belong in or under it. A
  change to a namesake does so only for a listed member whose own file is absent.
- An unlisted member is allowed nothing. Until it has been absent for a period, what it holds is
  overdue, and what it was waiting for is refused. No file or folder of its own delays that.
- An overdue port gains no tag, and an overdue tag no port. The rest of the file applies.

### With `--once`
- Each run is a restart, so it takes a settle period, however old the files are. With no member and
  no roster, there's nothing to wait for.
- It ends once the roster and each member's file have settled, usable or not, and no lost events are
  holding up what's overdue. A file that goes away during the run has to stay away for a period.
- The scan that begins three periods or more after the first is the last. A member whose file or
  absence hasn't settled by then keeps what it has, with a problem.
- The exit code is about the tree as the last scan found it, and the roster in effect. A later save
  of the roster that's unusable or hasn't settled is only logged. In a tree with no member's file,
  an old report that isn't `ok` makes the code 3, even if its member holds nothing.
- If a report can't be written, the switch has already changed, and the other reports are tried.
