# Reviews
## 2027-01-07, of bc5dd1d
All of this was run on the built program, on ext4, as root unless it says otherwise. Where a case
has a roster, it's this one, outside the tree:

    member acme in f1 ports 1-4 vlans 100-109
    member bolt in f2 ports 5-8 vlans 100 200-209
    end

To "swap a folder N times" is to rename `f2/a` to `f2/b` and back, N times in a tight loop. Bolt can
do that in its own folder, and it took under 0.05 s each time. No events were reported lost.

### Bugs, worst first
**1. A member can get its neighbor's tag, though the neighbor's file was never gone for a period.**
- Input: the roster, and `--settle 2s --rescan 1h`. Acme holds `port 1 vlan 100`, and Bolt waits for
  the tag. `f2/a` has 1,000 empty subfolders. Acme's file is removed, and 0.5 s later Bolt swaps the
  folder 3,000 times. Acme's file comes back unchanged, by a rename, 1 s after it went. It stays for
  0.1 s, goes again, and so on.
- Right: Acme keeps everything. Its longest absence was 1.004 s, and SPEC.md and rule 2 ask for a
  full period. Without the swaps, it did keep everything, for the 45 s that this was tried.
- Seen, in two runs of two: after about 16 s the log has `remove vlan 100 acme`,
  `remove port 1 acme` and `add vlan 100 bolt`, and Acme's report is removed. Acme's file was away
  far more than an editor would leave it, so this should be rare in ordinary use.

**2. README.md's preview changes the real switch if `state` is a link to a folder.**
- Input: `mkdir real; ln -s real state`, and a single run on `state` that gives Acme
  `port 1 vlan 100` and Bolt `port 5 vlan 200`. No copy is running, as with a nightly job.
  `new-roster` lists only Acme. Run the three commands under "Previewing a roster".
- Right: "That changes nothing in `state`", and `diff` shows what the roster would do.
- Seen: Bolt's three settings and its report are gone from `state`. The run exits with 0, and `diff`
  prints nothing, so the roster looks harmless.

**3. A moment's renames by one member stop everyone's changes for minutes, and hold up `--once`.**
- Input: `--settle 1s --rescan 1h`, and `f2/a` has 20,000 empty subfolders. Bolt swaps it 1,000
  times, and stops. Acme then adds the free VLAN 101 to its file.
- Right: Acme has it in about 1.4 s, as it did on the same tree before the swaps. Rule 7 says that
  another member's flood can't keep me from a free tag. With a roster, a folder that keeps changing
  is to hold back only the members that belong in it.
- Seen: Acme waited 225 s with the roster, and 185 s without, and the log gave no reason. With 3,000
  subfolders it was 26 s. With 20,000 empty files in their place, it was 16 s and 2.1 GB.
- With the roster and `--once`, and the swaps 1 s into the run, it had logged nothing when it was
  killed after 280 s. It should wait three periods at most. Without the swaps it took 1.7 s.

**4. `--once` breaks a tie if one of the two files is saved during the run.**
- Input: no roster. Acme has `port 1 vlan 300`, and Bolt `port 5 vlan 300`. Single runs give the tag
  to neither. Run `--once --settle 1s` again, and `touch` Acme's file after 0.5 s.
- Right: nobody gets it. Both files asked for it throughout, and both settled within the run.
  NOTES.md says "neither gets it until one withdraws". A single run is to make the changes that the
  running program would, and that keeps the tie after the same `touch`.
- Seen: `add vlan 300 bolt`, and both reports then say `bolt keeps it`. NOTES.md says that a restart
  forgets what a member was waiting for, but names only the effect on the reports.

### For the owner to decide
- **Should a typo lose a member its tie?** In the tie of bug 4, Acme adds the line `prot 2`. The
  running program keeps the tie, but the next single run gives Bolt the tag, with an `ok` report.
  This is the gap that NOTES.md gives for a restart, and a nightly job meets it every night.
- **Should the program delete files in `reports` that it didn't write?** `readme.txt` and
  `q1-2026.txt` were there before the first run. Both were deleted, with nothing in the log.
- **Should running out of watches stop everyone?** With the roster, and ENOSPC injected by strace as
  the folders were being watched, `--once` applied nothing and exited with 1. It said `too many
  files are open`, which names the wrong limit. Any member can make folders, and nothing limits how
  many. The machine's real limit wasn't tried.
- **Should a second copy be refused once `lock` has been deleted?** After `rm state/lock`, or
  `rm -r state`, a single run went ahead beside the running program.
- **NOTES.md's gaps are as it says, and these can hurt.** Without CAP_LEASE, a `touch` during a
  stalled overwrite gave Acme's tag to Bolt, and a single run freed nothing that an edit gave up.
  Without a roster, a copy in `backup/` froze each member, and then stood in for a deleted file.

### Tried, and found right
- Saves by vim, `sed -i`, a move and back, and a slow rewrite, with a rival waiting, across 91
  kills. Four single runs at once. Standard error full or closed.
- The tree and the roster's folder replaced, or their links repointed, while running. A folder
  renamed, unhidden, exchanged or made readable. Modes 644, 700 and 711, with no capabilities.
- Floods of temporary files, small folders, links, pipes and mode changes beside a member's file.
- Names of 248 bytes, paths of over 6,000, and folders with a line break or invalid UTF-8. The
  output folder inside the tree. A named pipe for a report or the lock. Odd paths and periods.
- The same 1 MiB file twice (0.7 s), the largest port, and 15,000 members with a roster (2.3 s).

A hung mount, a network disk and a real power cut weren't tried.
