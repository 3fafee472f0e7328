# Notes
## Open questions
- **Should a file that swaps one tag for another get the new one during a flood?** It doesn't while
  events are being lost, as a tight loop of renames can bring about, since a file applies as a whole
  and giving up has to wait (rule 9). That's a gap in rule 7. A file that only adds isn't held up.

## Rules that always hold
1. No port or VLAN tag belongs to two members, and my ports carry only my tags.
2. Nobody gets my port or tag while I'm saving my file, however my editor does it. I lose one only
   after my file has been gone, or complete and without it, for a full, unbroken settle period,
   however busy the program is, or when the roster takes it back. It only does that while my file
   is usable and has settled.
3. If my file doesn't parse or can't be read, I keep what I had.
4. If another member and I ask for the same port or tag, we're both told. A request that the
   roster refuses doesn't count, and only its own member is told of it.
5. In each push, the switch gets every removal before any addition.
6. A restart, a crash or a power cut doesn't give away what I hold.
7. Nobody's file can keep the program waiting, and another member's flood of writes can't keep me
   from getting a free port or tag. With a roster, nor can renames or errors in its folder. Its
   folders or writes may delay what I give up, since keeping a tag is the safe side.
8. A tree with no member's file in it never costs me a port or a tag.
9. Lost events never shorten the wait before something of mine is freed.
10. I'm never given a port or a tag that the roster in effect doesn't allow me.
11. A roster that's half-written, broken or missing never takes anything from me.
12. With a roster, a file that isn't at a listed place never gets or frees anything.
13. A run with `--once` always ends by itself, unless a mount has hung. A call on a file there waits
    for as long as Linux does.
14. If it exits with 0, I have all that my file asked for, and my report says so.
15. Once the roster moves me, I gain nothing that only my old file asked for.

## Other rules
- A member can give a port or a tag up by editing its file. A file gives something up if it asks for
  less than before, even if that's only a tag that its member was waiting for.
- One rescan frees nothing. It only confirms what an earlier one saw, a full settle period before.
- The technician's review holds nothing back. Changes apply by themselves.
- If two members' requests for a free port or tag settle in one round, neither gets it until one
  withdraws. A restart forgets such a tie, so a file that then settles first wins it.
- The name is the member, and isn't tied to a user. `acme.intent` renamed to `acme-ltd.intent` is
  one member leaving and another arriving.
- There's no limit on the number of files, or on how often they're written.
- A file is unusable if it doesn't parse, can't be read, is over 1 MiB, is a link or isn't a regular
  file, or is open for writing or under a write lease. Its member's last good wishes stand, so it
  can still get a tag that it was waiting for.
- Linux only tells a file's owner, or a process with CAP_LEASE such as root's, that the file is open
  for writing. Otherwise a file counts as open from a write until the watch reports a close, or that
  another file was renamed over it. That has to be at the file's own path, and not a namesake's. If
  events are lost first, its save counts as one that the watch didn't see finish.
- CAP_LEASE is optional, and rules 2 and 11 have a gap without it. A tag can be freed early if a
  second program closes or `touch`es a file while the first is stalled halfway through overwriting
  it, or if an editor renames a file into place before it has finished.
- If Linux won't tell and the watch didn't see the save finish, a file can ask for more, but can't
  give anything up. That's so of a save from before the program started, one whose events were lost,
  one that arrived inside a folder, and one that moved or met a namesake before a scan had read it.
  If it asks for less it's unusable, and its member is told to save it again.
- Nothing checks who wrote a file. The tree's permissions have to keep members out of each other's
  files, and out of the roster.
- A folder below the top is unreadable if it can't be looked up, listed or watched, whatever the
  error, unless Linux has run out of watches. The log names it, and each scan tries it again. A path
  of about 4,096 bytes is too long to watch. A file that can't be looked up counts as such a folder.
- While the top folder is missing or can't be watched, no change settles.
- While the tree has no member's file at all, nobody counts as absent. Each member keeps what it
  holds and what it was waiting for, and has a problem in its report and the log. No report is
  removed. An unusable file counts as a member's file, and an ignored one doesn't.
- Once a member's file appears in such a tree, the others' absence counts from then. It also starts
  again if all the files that one scan found are moved or removed before the next.
- Before each decision, every change that Linux has queued is read. In a flood that never pauses,
  the program finds the end of the queue by opening and closing its lock. If that fails, as when
  the lock has been deleted, the flood counts as lost events.
- Any change to a file starts its settle period again. A failure to read or watch the top folder, or
  a restart, does so for all.
- Lost events start the period again for a deleted file, and one that gives anything up. Any other
  file counts once it has read the same for a period. The log says `events were lost` once, and not
  again until a period has passed with none lost.
- A file that gives anything up waits out a flood as a whole, along with what it adds.
- After a restart, the old reports stand until some file has settled. A member whose own file hasn't
  settled by then, or is unusable, asks for just what it holds. What it was waiting for is forgotten
  meanwhile, so that conflict is left out of the reports that are written.
- A change by hand to switch.conf is undone at the next scan, but is believed if the program wasn't
  running. `port 1 vlan 100 acme` is then enough to give Acme the port and the tag. A line that
  isn't a setting stops all pushes until it's mended or the file is removed. At the start, such a
  line or a second holder makes the program exit.
- A tag stays with its member even if the port that was to carry it was refused.
- A conflict among more than five members names four, and counts the rest. The log has a line for
  each of them.
- Reports are only written after a push has succeeded, and a member's is removed when it leaves.
- SIGTERM, SIGINT and SIGHUP let a push finish, for up to 30 seconds.

### Without a roster
- A file may move between folders. One that has a namesake in another folder is unusable, so a
  planted namesake freezes a member's settings, and is taken for its file once it's the only one.
- No port or tag is reserved, and anyone who can write in the tree can ask for every free tag under
  new names.
- Links to folders aren't followed, so a file that's only behind one is absent.
- While any folder can't be read, or is more than 32 deep, no file counts as absent, and a file
  that asks for less than before is unusable.
- The exception is an unreadable folder named exactly `lost+found`, directly in the top folder. It
  counts as empty and isn't logged, so a file that's only in there is absent. A readable one is read
  like any other.
- Any change to a folder starts the settle period again for the absent files.

### With a roster
- A folder in the roster has no empty part, so `f1/` and `f1//acme` are mistakes.
- The roster is unusable whenever a member's file would be, so it mustn't be a link. Its folder has
  to be readable too, since that's what is watched. The log says why once that has lasted a period.
- A roster that parses but is open for writing at the start is waited for. The old reports stand
  until a roster has settled.
- A roster takes something away if it allows a member less, moves it or strikes it off. Such a one
  waits out lost events, and is unusable if Linux won't tell and the watch didn't see its save
  finish. One that only adds counts once it has read the same for a period.
- If Linux won't tell about the roster at the start, it takes effect, but takes nothing back and
  strikes nobody off until it's saved again. Its folders are believed meanwhile.
- When a roster that lists, moves or strikes off a member takes effect, that member's own period
  starts. So such a change takes two periods in all. The watch hasn't seen any earlier save there.
- A member that's moved, or struck off and listed again, gains nothing during that period, but its
  old file's conflicts and ties stand. After that, it asks for just what it holds until it has a
  usable file at the new place.
- Only a file at a listed place is a member's file, so any other leaves the tree empty. So striking
  off the last member that has a file frees nothing, until a listed member has one.
- A listed member whose folder is missing, unreadable, more than 32 deep or behind a link has a
  report with that problem, even if it holds nothing. So has one whose file is only elsewhere.
- A change to a folder starts the period again for the absent files that belong in or under it. A
  change to a namesake does so only for a listed member whose own file is absent.
- An unlisted member is allowed nothing. Until it has been absent for a period, what it holds is
  overdue, and what it was waiting for is refused. No file or folder of its own delays that.
- Nothing is taken back until a period after events were last lost, even from a member that's struck
  off and is causing the flood. The rest of the file applies.
- An overdue port gains no tag, and an overdue tag no port.
- Dropping a refused request from a file is asking for less, like dropping any other.

### With `--once`
- Each run is a restart, so it takes a settle period, however old the files are. With no member and
  no roster, there's nothing to wait for.
- It ends once the roster and each member's file have settled, usable or not, and no lost events are
  holding up what's overdue. A file that goes away during the run has to stay away for a period.
- The scan that begins three periods or more after the first is the last. A member whose file or
  absence hasn't settled by then keeps what it has, with a problem.
- If no roster has settled by then, the old reports stand. If one has, a later save that's unusable
  or hasn't settled is only logged, and the exit code goes by the roster in effect.
- Where the running program would ask for a file or the roster to be saved again, a single run says
  that a run with CAP_LEASE is needed. Without it, another user's earlier save frees nothing.
- The exit code is about the tree as the last scan found it.
- In a tree with no member's file, an old report that isn't `ok` makes the exit code 3, even if its
  member holds nothing.
- If a report can't be written, the switch has already changed, and the other reports are tried.
- Reports aren't synced, so a power cut just after a run can spoil them until the next one.
- A signal ends the run as it does the running program, and never with 0.
