# Reviews
Bugs 1, 2, 3, 5 and 6 below have since been fixed. The owner left bug 4 and the other points as
built. README.md gives the main ones under "Limits".

## 2027-01-07, of bc5dd1d
All of this was run on the built program, on ext4, as root unless it says otherwise. Where a case
has a roster, it's this one, outside the tree:

    member acme in f1 ports 1-4 vlans 100-109
    member bolt in f2 ports 5-8 vlans 100 200-209
    end

To "swap a folder N times" is to rename `f2/a` to `f2/b` and back, N times in a tight loop. Bolt can
do that in its own folder, and it took under 0.05 s each time. No events were reported lost.

### Bugs, worst first
**1. A member can get its neighbor's tag, though the neighbor's file was never gone for a period.**
- Input: the roster, and `--settle 2s --rescan 1h`. Acme holds `port 1 vlan 100`, and Bolt waits for
  the tag. `f2/a` has 1,000 empty subfolders. Acme's file is removed, and 0.5 s later Bolt swaps the
  folder 3,000 times. Acme's file comes back unchanged, by a rename, 1 s after it went. It stays for
  0.1 s, goes again, and so on.
- Right: Acme keeps everything. Its longest absence was 1.004 s, and SPEC.md and rule 2 ask for a
  full period. Without the swaps, it did keep everything, for the 45 s that this was tried.
- Seen, in two runs of two: after about 16 s the log has `remove vlan 100 acme`,
  `remove port 1 acme` and `add vlan 100 bolt`, and Acme's report is removed. Acme's file was away
  far more than an editor would leave it, so this should be rare in ordinary use.

**2. README.md's preview changes the real switch if `state` is a link to a folder.**
- Input: `mkdir real; ln -s real state`, and a single run on `state` that gives Acme
  `port 1 vlan 100` and Bolt `port 5 vlan 200`. No copy is running, as with a nightly job.
  `new-roster` lists only Acme. Run the three commands under "Previewing a roster".
- Right: "That changes nothing in `state`", and `diff` shows what the roster would do.
- Seen: Bolt's three settings and its report are gone from `state`. The run exits with 0, and `diff`
  prints nothing, so the roster looks harmless.

**3. A moment's renames by one member stop everyone's changes for minutes, and hold up `--once`.**
- Input: `--settle 1s --rescan 1h`, and `f2/a` has 20,000 empty subfolders. Bolt swaps it 1,000
  times, and stops. Acme then adds the free VLAN 101 to its file.
- Right: Acme has it in about 1.4 s, as it did on the same tree before the swaps. Rule 7 says that
  another member's flood can't keep me from a free tag. With a roster, a folder that keeps changing
  is to hold back only the members that belong in it.
- Seen: Acme waited 225 s with the roster, and 185 s without, and the log gave no reason. With 3,000
  subfolders it was 26 s. With 20,000 empty files in their place, it was 16 s and 2.1 GB.
- With the roster and `--once`, and the swaps 1 s into the run, it had logged nothing when it was
  killed after 280 s. It should wait three periods at most. Without the swaps it took 1.7 s.

**4. `--once` breaks a tie if one of the two files is saved during the run.**
- Input: no roster. Acme has `port 1 vlan 300`, and Bolt `port 5 vlan 300`. Single runs give the tag
  to neither. Run `--once --settle 1s` again, and `touch` Acme's file after 0.5 s.
- Right: nobody gets it. Both files asked for it throughout, and both settled within the run.
  NOTES.md says "neither gets it until one withdraws". A single run is to make the changes that the
  running program would, and that keeps the tie after the same `touch`.
- Seen: `add vlan 300 bolt`, and both reports then say `bolt keeps it`. NOTES.md says that a restart
  forgets what a member was waiting for, but names only the effect on the reports.

### For the owner to decide
- **Should a typo lose a member its tie?** In the tie of bug 4, Acme adds the line `prot 2`. The
  running program keeps the tie, but the next single run gives Bolt the tag, with an `ok` report.
  This is the gap that NOTES.md gives for a restart, and a nightly job meets it every night.
- **Should the program delete files in `reports` that it didn't write?** `readme.txt` and
  `q1-2026.txt` were there before the first run. Both were deleted, with nothing in the log.
- **Should running out of watches stop everyone?** With the roster, and ENOSPC injected by strace as
  the folders were being watched, `--once` applied nothing and exited with 1. It said `too many
  files are open`, which names the wrong limit. Any member can make folders, and nothing limits how
  many. The machine's real limit wasn't tried.
- **Should a second copy be refused once `lock` has been deleted?** After `rm state/lock`, or
  `rm -r state`, a single run went ahead beside the running program.
- **NOTES.md's gaps are as it says, and these can hurt.** Without CAP_LEASE, a `touch` during a
  stalled overwrite gave Acme's tag to Bolt, and a single run freed nothing that an edit gave up.
  Without a roster, a copy in `backup/` froze each member, and then stood in for a deleted file.

### Tried, and found right
- Saves by vim, `sed -i`, a move and back, and a slow rewrite, with a rival waiting, across 91
  kills. Four single runs at once. Standard error full or closed.
- The tree and the roster's folder replaced, or their links repointed, while running. A folder
  renamed, unhidden, exchanged or made readable. Modes 644, 700 and 711, with no capabilities.
- Floods of temporary files, small folders, links, pipes and mode changes beside a member's file.
- Names of 248 bytes, paths of over 6,000, and folders with a line break or invalid UTF-8. The
  output folder inside the tree. A named pipe for a report or the lock. Odd paths and periods.
- The same 1 MiB file twice (0.7 s), the largest port, and 15,000 members with a roster (2.3 s).

A hung mount, a network disk and a real power cut weren't tried.

## 2027-01-07, second review, of 02e8a5b
The code hasn't changed since the review above, so its findings stand, and weren't tried again. This
one ran the built program in the same way, with the same roster. Unless a case says otherwise, Acme
holds `port 1 vlan 100`, and Bolt holds `port 5 vlan 200` and waits for VLAN 100.

### Bugs, worst first
**5. One member can stop everyone's changes, with just a folder and a link in its own folder.**
- Input: the roster, and the default periods. In `f2`, Bolt has an empty folder `.d`, and a link
  `.l` to a folder outside the tree. In a tight loop it renames `.d` to `d` and back, and then `.l`
  to `d` and back. Acme then adds the free VLAN 101 to its file.
- Right: Acme has it after a period. Rule 7 says that another member's flood can't keep me from a
  free tag, and README.md that a folder that's unreadable or behind a link "holds back nobody else".
- Seen: Acme still didn't have it after 120 s, and its report gave no reason. It got it 6 s after
  Bolt stopped. The log had `will try again: "in": access is denied` and `working again` 40 times
  each. `in` is the top folder, which was readable throughout, and no line named Bolt or `f2`.
- If Bolt instead keeps exchanging a folder `d` and a link `l`, by `renameat2` with RENAME_EXCHANGE,
  Acme is shut out even with `--settle 1s`. Ten of ten runs with `--once` then exited with 1 and
  that message. With a second folder in place of the link, Acme waited 1.6 s, and all ten gave 3.
- It takes a tight loop, so it's unlikely by accident: at 100 exchanges a second, Acme waited 1.8 s.
  Unlike bug 3, it needs no large folder, and a round fails instead of being slow.

**6. A disk error in one member's folder stops everyone's changes.**
- Input: the roster, and `--settle 1s`. Acme's file asks for the free VLAN 101 too. Every listing of
  `f2` fails with EIO from the start. The error was injected, and no real disk failed:
  `strace -f -P "$PWD/in/f2" -e inject=getdents64:error=EIO`.
- Right: Acme gets the tag, and Bolt keeps what it has, with a problem. README.md says that an
  unreadable folder "holds back nobody else". `--once` exits with 3, as the top folder can be read.
- Seen: nothing was applied in the 10 s that this ran. The log's only line was `will try again:
  "in": the system reported an error`, which names the wrong folder. `--once` exited with 1, and did
  so for ESTALE too, and without the roster. Nobody lost anything.

### For the owner to decide
- **Should there be a limit on what a member keeps in its folder?** The roster sets none. Bolt made
  100,000 empty files, such as `7.intent`, under 30 nested folders with names of 255 bytes. That's
  3 MB of disk. The program took 3.6 GB and logged 774 MB, and Acme's changes took 8 s with
  `--settle 1s`. Without the suffix, it was 0.9 GB and 6 s.
- **How close is "together" for a tie?** One script wrote two files in a row, each asking for the
  free VLAN 300. On a busy machine, the first got it in 6 runs of 10, and neither in the other 4.
  A `git merge`, or a folder moved in with both files, made a tie every time.
- **Should README.md warn against a single run as root, if the program usually runs as a user?** A
  report that another user owns can't be replaced, even in the program's own folder. Acme's stayed
  `ok` during a conflict, and only the log said so (rule 4). This was tried by `chown` of the
  report, and a run with CAP_LEASE alone.
- **Should `state/reports` be allowed to be a link,** say to a share that members can read? Writes
  through a link that leaves `state` are denied, with advice to edit package.stet. So are those to a
  linked `switch.conf`. README.md says neither.
- **More of the documented gaps can hurt.** Each was tried with `--once`.
  - Without a roster, `f1` was moved out of the tree and a link left in its place. Bolt got Acme's
    tag, and the run exited with 0 and never mentioned the link.
  - With the roster, `acme.intent` was renamed to `Acme.intent`. Bolt got the tag, and the run
    exited with 0. The file was logged as ignored.
  - Without a roster, `acme.intent` was renamed to `acme-ltd.intent`. VLAN 100 went off the switch,
    in a tie with Bolt. It did so too when `switch.conf` was deleted between two runs.

### Tried, and found right
- About 1,300 random bursts of folders made, moved, exchanged, hidden and removed, some while the
  program was suspended. After each, just the tree's folders were watched, and a new file was seen.
- EIO, ESTALE and ENOMEM injected into the calls that read Acme's file and folder: nothing is freed.
- Floods of hidden files, of opens and truncations, and of a member's file exchanged with a pipe or
  a folder. Another member's change took under 2 s, and `--once` ended within 4 s.
- `cp -a`, `chmod -R`, `mv` and `rm -r` of 40,000 folders: another member's change took up to 3.2 s.
- Without CAP_LEASE, saves by `cp -p`, `install`, `tar`, `perl -i` and `mv` from another disk.
- A reader's locks on the switch, a report, a member's file and the roster. An empty `--roster`. A
  top folder that can't be searched. Members named `end`, `vlan` and `-`. CRLF. `nohup`.

Still not tried: a mount, a network disk, a real power cut, and the machine's real limit on watches.
