# neighbors

`neighbors` is for people who have to keep records on cheap memory cards, as a literacy program does
with its learners' lessons. Such a card stores its pages in groups, and if the power fails while one
page is being written, every page in that group can be ruined. So saving one learner's lesson can
destroy those of the learners beside it.

This program keeps records, each a key and a value, so that this doesn't happen. Before it writes to
a group, it saves a copy of the neighboring pages somewhere safe. It can also move the records that
change most often into the same groups, so that there's less to copy, and tell you what that saved.

The card is simulated in one file, so you can cut its power whenever you like. Keep that file on an
ordinary disk, and not on such a card.

## Try it

From this folder, build the program and go to an empty folder.

```sh
stet build -o tmp/neighbors
PATH="$PWD/tmp:$PATH"
cd "$(mktemp -d)"
```

Describe a card that has 1,024 pages in groups of eight, make it, and enter 400 learners. Type what
follows each `$`. The other lines are what's printed.

```console
$ printf 'page-size 512\ngroups 0-1023 of 8\n' > groups
$ neighbors card format groups
card: 1024 pages of 512 bytes in 128 groups
journal: groups 0-15
largest record: 13 pages
$ seq 400 | awk '{ print "put learner" $1 " lesson 1" }' | neighbors card apply
$ neighbors card checkpoint
```

Save a new lesson for learner7, and cut the power while its group is being written. The whole group
is scrambled, but both that lesson and its neighbor's survive.

```console
$ neighbors card put learner7 'lesson 2'
$ neighbors card --cut-power-at 2 checkpoint
neighbors: the power was cut, and group 16 is scrambled
$ neighbors card get learner7
lesson 2
$ neighbors card get learner6
lesson 1
```

Now eight of the learners keep coming back. Move them together, repeat the same lessons, and see how
much copying that has saved.

```console
$ seq 500 | awk '{ print "put learner" ($1 % 8 + 1) * 50 " lesson " $1 }' > lessons
$ neighbors card apply lessons
$ neighbors card regroup
made 7 swaps, for at most 72 page copies
bystander copies if the recorded writes are repeated: 3500 before, 92 after
predicted saving: 3336 copies
$ neighbors card apply lessons
$ neighbors card stats | tail -n 1
copies saved by regrouping: 2078
```

## How it works

A change, or several that belong together, is a *commit*. It first goes to the *journal*, which has
the card's first groups. Each *entry* there starts in a group of its own, so writing a later one
can't destroy an earlier one.

When the journal is full, a *checkpoint* writes each changed page to its *home*, which is its place
in the rest of the card. Before that, it journals the *bystanders*, the untouched pages in the same
groups. The time between two checkpoints is a *round*.

Each page counts the rounds in which it was rewritten. From those counts, `regroup` predicts the
bystander copies, and moves often-written pages together if that saves more than it costs.

## What's proved, and what's only tested

The compiler checks a proof for every input, while a test tries only some. The proofs here are about
pages, and about one operation at a time. They assume that the card reads back what was written and
synced, and that a power cut harms only the groups that were written since the last sync.

### The three promises

1. **Scrambling the whole group being written never loses a committed record. This is proved for
   pages, and only tested for records.** It's proved that a checkpoint saves each bystander as it
   was, writes a group only when the journal has all its pages, and drops the journal only when
   every changed page is home and synced. So a checkpoint that's cut short changes no page. It's
   also proved that a commit which succeeds is synced, and has changed its own pages and no others.
   That these steps add up over many commands and cuts, that the card always opens again, and that
   records are split among pages and found again correctly, is only tested. The tests compare the
   engine with a plain map, and cut the power at every write and sync of a long run, and at random
   on generated cards.
2. **No journal write shares a group with journal data that is still needed. This is proved.** No
   such write touches a group that has one of the current round's entries, or a group outside the
   journal. An entry that's reported as written is synced, and stays whole whatever happens to the
   groups that the round doesn't need.
3. **Pages are regrouped only when recorded write counts predict fewer bystander copies. This is
   proved, but the prediction itself is only tested.** Pages move only by a plan that was approved
   for their recorded counts. Each of its steps lowers the predicted copies, and the whole plan
   lowers them by more than its stated cost. It's only tested that the counts go up when they
   should, that the plan knows which pages are one record, that its cost is right, and that the
   prediction follows the rule below. Nothing is proved of the copies that are really made
   afterward.

### What else is proved

- **Opening.** Pages and entries read back exactly. If a card opens, it has read the latest round
  whose first entry is whole, in order, up to the first entry that's unreadable. It's only tested
  that a card is refused if whole entries follow such a gap.
- **Commits.** A run doesn't use any change of a commit that failed, though the next run may find
  the commit whole. The journal always has room for the next checkpoint, and a commit is never too
  large for it if it changes no more pages than the "largest record" that `format` prints.
- **Moves.** A plan's steps are taken in order, and none after one has failed. Each makes just its
  swaps, and keeps every page's contents and write count.
- **Reading.** A command that opens a card only to read never writes to it or to its file. Which
  commands those are, and that each calls the right operation, is only tested.
- **Rescues.** Without `--rescue`, `copy` makes no card from one that it found damaged. A rescue
  takes the commits of one round, in order, up to the first that's unreadable, and never cuts a
  value short. That rests on finding the damage, noticing each missing page, picking a round that
  isn't too late and taking all of a record's pages from one version, and those are only tested.
- **New cards.** A new card gets the entry without which it can't open only once all its pages are
  synced. A `format` or `copy` that fails after making its file always asks for it to be removed.
- **Wiping.** A wipe overwrites the journal only once every page can be read from its home. One that
  succeeds is synced, has kept every page as it was, and leaves only headers, zeros and the totals
  for `stats` in the journal. It's only tested that nothing old is left in the rest of the file.

### What else is only tested

Take everything else on this page as only tested. That includes the figures of `stats`, the reading
of descriptions and scripts, a copy's permissions, and the speed of large cards. It's also only
tested that commands succeed on a sound card, that `copy` never replaces a file, and that a rescue's
records are all from one commit, whichever groups are scrambled and wherever the file is cut.

No proof covers the file acting as a card. The tests kill the real program, run two commands at
once, simulate a machine that loses power or has a failing disk, and read a card from the first
version. After a kill or a disk failure, a writer first saves the file's bytes again as they are,
and the proofs about writes leave that out.

Some things are checked as the program runs. Each page and entry that's read has to pass a 64-bit
checksum, which scrambled bytes are assumed to fail. On opening, the journal has to have room for
its bystanders, and each page has to be there once and be no newer than the journal. After that, a
page that's read has to have the number and the count that are remembered for it.

## Commands

Every command has the form `neighbors CARD [--cut-power-at N] [--bad-group G]... COMMAND`.

| Command | What it does |
|-|-|
| `format GROUPS [--journal N]` | Makes a new card from a description. Its first N groups are the journal. It never replaces a file |
| `put KEY VALUE`, `get KEY`, `delete KEY`, `list` | Change and read records. `get` prints the exact value and a newline, and `list` sorts by key |
| `apply [SCRIPT]` | Runs lines of `put KEY VALUE` and `delete KEY`, from a file or standard input. Each is a commit, unless several are between the lines `begin` and `commit` |
| `checkpoint` | Writes the journal's pages home now |
| `regroup [--dry-run]` | Moves pages, and prints the predicted saving. No other command moves a page |
| `map` | Prints the write counts of each group that's in use, with a dot for a free page |
| `stats` | Prints the copies that were made, and those that the same checkpoints would have made had no page moved |
| `check` | Prints what's damaged, and how many records are whole |
| `copy NEW [GROUPS] [--journal N] [--rescue]` | Makes a new card with the same records, byte for byte. With `--rescue`, it copies a damaged card's whole records |
| `wipe` | Removes all that's left of deleted records and replaced values from the card's file |

With `--cut-power-at`, the run's Nth write scrambles its whole group, and the run stops there. With
`--bad-group`, the run reads that group of CARD as scrambled, though the file isn't changed. That
works with every command that only reads CARD, including `regroup --dry-run`, and can't be used with
one that writes to it.

The exit code is 1 for a missing record or one that doesn't fit, 2 for wrong input or a failing
file, 3 for a simulated power cut, and 4 for damage that no power cut explains. But damage at the
journal's end looks like a power cut, so it can drop the latest commits, each whole, without a word.
A dropped commit can bring back a deleted record, which `wipe` then keeps.

A script that isn't empty has to end with a newline, or else `apply` exits with 2 and changes
nothing. That catches a script that was cut short within a line. A cut just after a newline is
noticed only between `begin` and `commit`.

A description puts each page in exactly one group. Groups may differ in size, and are numbered from
0 in the order given.

```text
page-size 512
groups 0-63 of 8    # Eight groups, each of eight pages in a row.
group 64 66 68-69   # One group, whose pages needn't be side by side.
group 65 67
```

Every run reads and checks the whole card, which takes about 40 ms for 64 MiB, so use `apply` for
many changes. Memory is about 100 bytes for each page, and 200 for each record. On top of that, a
checkpoint can take twice the journal's size, `apply` and `list` hold their whole text, and `check`
and `copy` hold every record.

Runs take turns at a card: one that writes waits for all others, and ones that read wait only for a
writer. So readers that keep overlapping can keep a writer waiting for as long as they keep coming.

`list` shows control characters, direction marks such as U+200F, and bytes that aren't UTF-8 as
U+FFFD, so only `get` and `copy` are exact.

## Checking, copying and rescuing

Only `check` and `copy --rescue` can use a damaged card. Every other command refuses all of it, even
if only a free page is bad. `check` exits with 4 just when they would, and prints lines like these.
A sound card, as after any power cut, gets only the last.

```text
file cut short
journal damaged: recent commits may be lost
unreadable pages in group 9: 3
broken: ben
whole records: 4
```

The card's file begins with a *label*, which holds its description. A file that has its whole label
but is shorter than its card is damaged, whichever pages are missing, and each page that's partly or
wholly missing is read as scrambled. A file that's too long isn't a card, and is refused with 2.

A damaged journal is read up to its first unreadable entry, and the commits from there on are
dropped, each whole. Its first two groups hold no commits. A page is unreadable if the journal
doesn't have it, and at home it's scrambled or may be newer than the commits that are kept. Free
pages count too. A record is broken if one of its pages is missing. There are five limits:

- A label that's damaged or cut puts the card beyond rescue. Even with GROUPS, it's refused with 2.
- A page doesn't say whether it's its record's last. So while any page is unreadable, a record whose
  last readable page is exactly full is broken too.
- A record with no readable page can't be named.
- Two bad groups in the journal can cost records that are intact at home, even with no power cut. If
  they held all that showed that the last checkpoint finished, the pages that it changed are
  unreadable.
- If a power cut spoils the first commit after a checkpoint, and one or both of the journal's first
  two groups are damaged before the next commit, nothing may be left to show that the checkpoint
  finished. The pages that it changed are then unreadable, since trusting them could mix two
  commits.

`copy` makes NEW as `format` would, and prints what `format` prints and then what `check` prints for
the old card. Without GROUPS, NEW has the old card's description and, unless `--journal` is given,
its journal's size. Records fill its pages from the first, in `list`'s order, and all its counts
start at 0. If a record doesn't fit, `copy` names the first such key and exits with 1. It never
replaces a file, `--cut-power-at` counts its writes to NEW, and a failure or a cut leaves no NEW.

NEW gets the old card's permissions, except that its owner can always read and write it. If you may
not give it the old card's group, its group and others get only what the old card gives to both. If
its disk ignores modes and would let more users in, `copy` exits with 2. The permissions of the
folders that the two are in aren't compared.

## Wiping

Deleted records and replaced values stay in the card's file, mostly in old entries of the journal,
even after a checkpoint. Once `wipe` has exited with 0, the file holds nothing of them, neither key
nor value, and that's durable. No other command wipes.

**That's about the file's bytes, and not about the disk beneath it.** A file system or a drive may
keep old blocks, and `wipe` can't reach those, or any backup or copy of the file.

It works in place: it makes a checkpoint, whose bystanders are counted as usual, and then overwrites
the whole journal. It isn't a commit, and changes no record and no write count. If it's cut short or
fails, no record is lost, but old bytes may be left, so run it again. It refuses a damaged card,
which keeps all that it had: use `copy --rescue`, and pass on only the new card.

## What `regroup` predicts

The counts can't say which pages changed together, so it uses one rule: **the pages of one record
are written together.** A record writes a group in as many rounds as the highest count among its
pages there, and different records are taken to be independent. So in R rounds, as many as were
recorded, a group is written in

    W = R × (1 − the product, over its records, of (1 − that highest count / R))

of them. Its predicted copies are the sum, over its pages in use, of W less the page's own count,
rounded to the nearest whole number.

Different records that always change together, or a record whose pages take turns, can still mislead
the prediction. `regroup` can then add copies, and `stats` shows a loss.

## What `stats` counts

- *Bystander copies* are the pages in use that checkpoints have journaled as bystanders.
- *Bystander copies had no page moved* adds up, for each of this card's rounds, the pages in use
  that no commit changed in that round, but that on the new card shared a group with one that was
  changed.
- *Copies saved by regrouping* is the second less the first, and less the pages in use that were
  moved. So it's negative just after a first regrouping.

The second is exactly what a card that's never regrouped would copy **if it made its checkpoints at
the same moments**. Left to itself it wouldn't, so the real saving can be more or less. Scattered
pages fill the journal sooner, which makes more checkpoints, while `regroup` makes some of its own.

## Reading the code

Start at src/pager.stet and its parts: committing.stet, checkpointing.stet, regrouping.stet and
salvaging.stet. Below it are journal.stet, with parts for writing, wiping and reading, and
card.stet. Above it are records.stet and its part examining.stet, and then main.stet. The card's
file is in card_file.stet and label.stet, and plans come from forecast.stet, gather.stet and
draft.stet.

The claims' terms are in card.stet, journal_on_card.stet and durability.stet, and their lemmas are
in src/proofs/. `stet doc FILE --code` leaves the proofs out. A module's own tests are beside it.
The tests of whole commands are in src/command_tests/, and those of the whole engine are in
src/engine_tests/, with a file for each subject. The scripts in test/ run the built program.
