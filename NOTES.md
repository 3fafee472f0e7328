# Notes
## Open questions
- **Should the program refuse to run without CAP_LEASE?** We let it run, and go by the watch. But
  the watch doesn't report opens, so it takes any writer's close, or a rename into place, for the
  end of a save. If a second program closes or `touch`es a file while the first is stalled halfway
  through overwriting it, or an editor renames a file into place before it has finished, a tag can
  still be freed early, against rule 2. Nothing that an ordinary user can see tells that from a
  finished save. With CAP_LEASE, on a local disk, it can't happen.
- **Can a member give up a tag by editing its file?** SPEC.md frees a tag only when the file has
  been absent for a settle period, "or after a rescan confirms it's gone". We read "it" as the file
  or the tag. So a tag is also freed when a complete file has left it out for a settle period.
  Otherwise a member would have to delete its file, and lose everything, to change one tag.
- **May one rescan free a tag at once?** We say no, since it could land in the middle of a save. A
  rescan only confirms what an earlier one saw, a full settle period before.
- **Does the technician's review hold a change back?** SPEC.md gives no way to approve one, so
  changes apply by themselves, and the technician reviews the files and the log.
- **Who gets a free port or tag that two members ask for together?** Neither, until one withdraws.
- **Is a file with a new name the same member?** No. The name is the member, so a file may move
  between folders, but `acme.intent` renamed to `acme-ltd.intent` is one member leaving and another
  arriving.
- **May one member's folders delay the others?** They can today. While a folder is unreadable or too
  deep, nobody can give anything up, since a member's real file could be in there. That includes a
  `lost+found` that only root may read. Letting edits through would let an old or planted copy give
  away the real file's tags. While a folder is always changing, no deleted file frees anything.
- **Should a member's writes and files be limited?** They aren't, so rule 7 can be broken. A member
  that writes fast enough makes Linux drop events, which starts everyone's period again, and isn't
  logged. In a tree of 4,000 members, one busy loop held up every change for as long as it ran. We
  wait, since a dropped event could be part of a save. And each scan reads every file: 20 of the
  largest size took 1.9 GB of memory, and delayed another member's change by 5 seconds.
- **Should a member be tied to a folder or a user?** It's only a file name today. So anyone who can
  write in the tree can plant a namesake, which freezes a member's settings, or can ask for every
  free tag under new names. SPEC.md doesn't say how members are told apart.
- **Should a tree that looks empty free everything?** It does, so a disk that isn't mounted yet
  takes every member off the switch. A member whose folder is replaced with a link to it loses
  everything too. The alternative is to wait for the technician.

## Rules that always hold
1. No port or VLAN tag belongs to two members, and my ports carry only my tags.
2. Nobody gets my port or tag while I'm saving my file, however my editor does it. I lose one only
   after my file has been gone, or complete and without it, for a full settle period.
3. If my file doesn't parse or can't be read, I keep what I had.
4. If another member and I ask for the same port or tag, we're both told.
5. In each push, the switch gets every removal before any addition.
6. A restart, a crash or a power cut doesn't give away what I hold.
7. Nobody's file can keep the program waiting, and so hold up my changes.

## Other rules
- A file is unusable if it doesn't parse, can't be read, is over 1 MiB, is a link or isn't a regular
  file, is open for writing or under a write lease, or has a namesake in another folder. Its
  member's last good wishes stand, so it can still get a tag that it was waiting for.
- Linux only tells a file's owner, or a process with CAP_LEASE such as root's, that the file is open
  for writing. Otherwise a file counts as open from a write until the watch reports a close, or that
  another file was renamed over it. That has to be at the file's own path, and not a namesake's.
- If Linux won't tell and the watch didn't see the save finish, a file can ask for more, but can't
  give anything up. That's so of a save from before the program started, one whose events were lost,
  one that arrived inside a folder, and one that moved or met a namesake before a scan had read it.
  If it asks for less it's unusable, and its member is told to save it again.
- Nothing checks who wrote a file. The tree's permissions have to keep members out of each other's
  files. A planted namesake freezes a member's settings, and is taken for the member's file once
  it's the only one.
- Links to folders aren't followed, so a file that's only behind one is absent.
- While any folder can't be read, or is more than 32 deep, no file counts as absent, and a file
  that asks for less than before is unusable.
- While the top folder is missing or can't be watched, no change settles. An empty top folder frees
  everything.
- Any change to a file starts its settle period again. Any change to a folder does so for the absent
  files. Lost events, a failure to read or watch the top folder, or a restart do so for all.
- After a restart, the old reports stand until some file has settled. A member whose own file hasn't
  settled by then, or is unusable, asks for just what it holds. What it was waiting for is forgotten
  meanwhile, so that conflict is left out of the reports that are written.
- A change by hand to switch.conf is undone at the next scan, but is believed if the program wasn't
  running. `port 1 vlan 100 acme` is then enough to give Acme the port and the tag. A line that
  isn't a setting stops all pushes until it's mended or the file is removed. At the start, such a
  line or a second holder makes the program exit.
- A tag stays with its member even if the port that was to carry it was refused.
- No port or tag is reserved. To keep an uplink or VLAN 1 from members, the technician claims it in
  a file of their own.
- A conflict among more than five members names four, and counts the rest. The log has a line for
  each of them.
- Reports are only written after a push has succeeded, and a member's is removed when it leaves.
- SIGTERM, SIGINT and SIGHUP let a push finish, for up to 30 seconds.
