# Notes

## Open questions
- SPEC.md doesn't say what a description of the groups looks like, or what a record is. Here a group
  is any set of the card's pages, and a record is a key with a value.

## Rules that must always hold
1. A record that was committed is never lost, even if a power cut scrambles the whole group that is
   being written.
2. A commit happens completely or not at all.
3. No journal write shares a group with journal data that is still needed.
4. Pages are regrouped only when the recorded write counts predict fewer bystander copies.
5. Regrouping never changes a record.
6. Scrambled bytes are never given out as a record.
