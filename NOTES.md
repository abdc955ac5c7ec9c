# Notes

## Open questions
None.

## Rules that must always hold
1. A record that was committed is never lost, even if a power cut scrambles the whole group that is
   being written.
2. A commit happens completely or not at all.
3. No journal write shares a group with journal data that is still needed.
4. The journal always has room for a checkpoint, so a card can always be written again.
5. Pages are regrouped only when the recorded write counts predict fewer bystander copies, by
   README.md's rule that the pages of one record are written together. So a group that holds just
   one record's pages, all with the same count, is predicted to cost no copies.
6. Neither `regroup` nor `wipe` changes or loses a record, or changes a write count, wherever the
   power is cut.
7. Scrambled bytes are never given out as a record.
8. A script's line that was cut short never changes a record.
9. `check` and `copy` never change the old card, and `check` exits with 4 just when `list` would.
10. However damaged a card is, and however short its file, a copy's records are exactly as they were
    after one and the same commit. None is cut short or mixed from two versions.
11. A copy that succeeds is durable and has every whole record. For a sound card, that's every
    record, and for a short file, every one that scrambling the missing pages would have left whole.
12. A copy is never more open to other users than its card, at any moment.
13. A `format` or `copy` that fails leaves no new card.
14. Once `wipe` has succeeded, nothing that was deleted or replaced before it is left in the card's
    file, and that is durable.

## Other rules

### Cards
- A card has at most 2^24 pages, since each takes memory. A page has 128 to 65,536 bytes.
- A description's last line needs no newline.
- The journal has an eighth of the groups by default, but from 6 to 128. It has to hold two pages
  and their bystanders, and leave at least one group for records.
- If a `format` or `copy` is killed, the unfinished card counts as damaged or isn't a whole card,
  and has to be removed by hand. If the disk fails so that it can't be removed, the run says so.
- A `format` or `copy` whose report can't be printed, even to a closed pipe, has failed.

### Records and commits
- A key is one word with no control characters, and has to leave room in a page for one byte.
- A key or a value that's spelled like an option, such as `-h`, has to come after `--`.
- A record takes whole pages, each of which spends 38 bytes and a copy of the key.
- A record may have only the pages that `format` prints as "largest record". The journal can take
  that many wherever they lie, so a record can always be replaced or deleted.
- A commit of several records is refused if it and its bystanders don't fit in an empty journal.
  Each bystander counts as a full page there, even if it's short or free.
- A commit that was cut short may have happened or not. If its run was killed, readers may see it
  before it's durable, which it is once the next writer has run.
- A commit that changes nothing isn't counted.
- A group that a power cut scrambled is repaired by the next checkpoint, and is read from the
  journal until then.

### Scripts
- A script is UTF-8. Blank lines and lines that start with # are skipped, `put KEY` alone stores an
  empty value, and deleting a missing record is allowed.
- A mistake anywhere in a script changes nothing, but a commit that fails leaves the earlier ones
  made. A missing last newline is reported ahead of any other mistake.

### Regrouping and `stats`
- A page's write count starts again when it's freed or passes to another record, however often that
  happens, and its first filling isn't counted.
- Write counts never fade, so a page that was hot long ago stays hot.
- A group's prediction is worked out in floating point, so an exact half may be rounded either way.
- A page is gathered only if it's written at least twice as often as some page in its group.
- Pages move in steps, each of which is one entry in the journal and has to pay for itself. So a
  long record may stay where it is if the journal can't take its whole move at once.
- `stats` counts a checkpoint that was cut short, in all its figures, once its bystanders are saved.

### Damage
- A journal with no room for its bystanders, or with a page too long for its slot, counts as damage.
  So does a page at home that's newer than what's left of the journal.
- If a dropped move left a page in two slots, that counts as a page that's newer than the journal.
  One copy is kept, the journal's or else the first, and the other is unreadable.
- If none of the journal's commits can be read, a rescue goes back to the start of the latest round
  that an anchor, an entry or a page at home is from.
- A page that passes its checksum, but has an impossible number or no part of a record, is
  unreadable.
- A file's label ends with the card's description, so a file that lacks the padding after that still
  has its whole label.
- After a kill or a disk failure, a writer that refuses a damaged card, as `wipe` does, has still
  saved the file's bytes again as they were, and cleared the one byte that marks it as unsynced. But
  a file that's cut short is never written.

### Copying
- With GROUPS and no `--journal`, a copy's journal has the default size, and not the old card's.
- A copy gets the card's group and ACL too, and its owner if root makes it, but no set-ID or sticky
  bit. The umask doesn't count. If the card has an ACL and its group can't be kept, only the copy's
  owner is let in.
- `copy` gives up its turn at the old card once it has read it, before it makes the new one.

### Wiping
- `wipe` also removes what's left of a commit that was cut short and didn't happen.
- `wipe` doesn't touch the card's description, so any comments in that stay in the file.
- `wipe` writes the whole journal every time, even on a card that has just been wiped.
- After a wipe, finished or cut short, damage to the journal's first two groups alone costs a record
  only within README.md's limit on a spoiled first commit. Within that limit, a wipe that's cut
  short can change which of the two groups it is whose loss costs the record.
