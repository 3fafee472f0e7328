# Notes
## Open questions
- **Can a member give up a tag by editing its file?** SPEC.md frees a tag only when the file has
  been absent for a settle period, "or after a rescan confirms it's gone". We read "it" as the file
  or the tag. So a tag is also freed when a complete file has left it out for a settle period.
  Otherwise a member would have to delete its file, and lose everything, to change one tag.
- **May one rescan free a tag at once?** We say no, since it could land in the middle of a save. A
  rescan only confirms what an earlier one saw, a full settle period before.
- **Does the technician's review hold a change back?** SPEC.md gives no way to approve one, so
  changes apply by themselves, and the technician reviews the files and the log.
- **Who gets a free port or tag that two members ask for together?** Neither, until one withdraws.
- **Is a file with a new name the same member?** No. The name is the member, so a file may move
  between folders, but `acme.intent` renamed to `acme-ltd.intent` is one member leaving and another
  arriving.

## Rules that always hold
1. No port or VLAN tag belongs to two members, and my ports carry only my tags.
2. Nobody gets my port or tag while I'm saving my file, however my editor does it. I lose one only
   after my file has been gone, or complete and without it, for a full settle period.
3. If my file doesn't parse or can't be read, I keep what I had.
4. If another member and I ask for the same port or tag, we're both told.
5. In each push, the switch gets every removal before any addition.
6. A restart, a crash or a power cut doesn't give away what I hold.
