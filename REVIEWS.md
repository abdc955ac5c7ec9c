# Reviews

## 2027-01-08: the whole program, after `wipe` was added

One bug, of speed. I saw no lost, mixed or wrong record, and no panic, beyond the known gaps below.

### Bug: `regroup` takes many minutes to plan on a card with large groups

The input is a nearly full card of 4 GiB with groups of 4 MiB, a size that real SD cards have, and the
default journal. It has 140,000 learners of 23 KB, all rewritten once, and 10,000 of them twice.
Making it takes about five minutes.

```sh
printf 'page-size 512\ngroups 0-8388607 of 8192\n' > groups
neighbors card format groups
for v in a b; do
  python3 -c "for r in range(140000): print(f'put learner{r} ' + '$v' * 23000)" | neighbors card apply
  neighbors card checkpoint
done
python3 -c "for i in range(10000): print(f'put learner{i * 7919 % 140000} ' + '%05d' % i * 4600)" |
  neighbors card apply
time neighbors card regroup --dry-run
```

- **Right answer:** a plan within seconds. The input is within every limit, a dry run copies nothing,
  and README.md gives no warning. `stats` takes about 2 s on this card, and `check` takes 8 s.
- **What it did:** it took **686 s**, all of it processor time, and then printed `would make 125734
  swaps`. It keeps its turn at the card meanwhile, so a `put` has to wait.
- **Other sizes:** at half the size (pages 0-4194303, 70,000 learners, 5,000 rewrites), I stopped it
  after 300 s. The full size took 93 s after 2,000 rewrites, and 56 s with groups of 512 pages.

### Known gaps that could hurt a user, for the owner to decide

README.md or NOTES.md gives each of these, so I don't count them as bugs. The examples use
`page-size 128`, `groups 0-63 of 4` and `--journal 8`.

1. **A script that's cut short can change the wrong record.** With `ann` and `anna` on the card,
   `printf 'delete anna\n' | head -c 10 | neighbors card apply` deletes `ann`, and exits with 0.
2. **Damage at the journal's end can bring a deleted learner back, and `wipe` then keeps him.** Apply
   `put ann 1`, `put ben 4` and `delete ben`, and scramble group 4. `check` calls the card sound,
   `wipe` exits with 0, and `ben` is still in the file. You accepted dropped commits before `wipe`
   existed.
3. **Two bad journal groups can cost records that are intact at home, with no power cut.** Put two
   records and make a checkpoint. With `--bad-group 0 --bad-group 2`, `check` finds no whole record
   and names neither, though their own group is unharmed.
4. **A bad group of free pages can cost a record.** Put `ann` with 87 bytes, which just fill a page,
   and make a checkpoint. With `--bad-group 15`, which is unused, a rescue leaves `ann` out as broken.
5. **A file that lacks just its last byte can't be rescued.** `copy --rescue` exits with 2.
6. **`put anna -h` exits with 0 and stores nothing,** since it's taken as a call for help. A script
   that passes on a learner's text without `--` wouldn't notice.
7. **`regroup` can make a card worse.** Put k0 to k11, and for 30 rounds rewrite k0-k2, k4-k6 and
   k8-k10 in turn. It predicts a saving of 98 copies. The same rounds then take 40 copies, up from
   30, and the move takes 17.

No page mentions this one: `copy` of a card with mode 600 makes one with mode 644, as `format` would,
so other users of the machine can read the learners' records.

### What I tried

- About 2,400 random runs of up to 90 commands against a plain map, on even, uneven and interleaved
  groups. They mixed commits, checkpoints, regroupings and wipes with power cuts, bad groups, rescues
  and real damage to the journal, and searched the file after each wipe.
- Persian and Sinhala keys, values with any bytes or spelled like options, and the longest key and
  value. Also 2^24 groups of one page, journals of up to 65,536 groups, and records of 1,000 pages.
- Cards reached by links, cut short, or replaced while in use (the writers fail with a message).
  Also piping `list` into `apply`, closed and full outputs, signals, and six callers at once.

## 2027-01-08: a second look, where the first review didn't go

The code is the same, so all of the above still stands. I found one more bug, a small one, and saw no
lost, mixed or wrong record and no panic, beyond the known gaps.

### Bug: a `format` that can't print its report fails, but leaves the card

```sh
printf 'page-size 128\ngroups 0-63 of 4\n' > groups
neighbors card format groups > /dev/full    # As when a script's log is on a full disk.
neighbors card format groups
```

- **Right answer:** the first run exits with 2 and leaves no card, so the second succeeds. NOTES.md
  says of `format` and `copy` that "if one fails or its power is cut, it removes the new card", and
  `copy` does so in this very case.
- **What it did:** the first run said `"standard output": the disk is full` and exited with 2, but
  left a sound, empty card. The second exited with 2 and `"card": it already exists`. No record is lost.

### More gaps that could hurt a user, for the owner to decide

1. **Readers can keep a writer out for as long as they keep coming.** NOTES.md says that runs take
   turns, but also that a writer "waits for all others", so I don't count it as a bug. Here, a `put`
   that takes 0.02 s alone took **180 s**, and got in only when the readers stopped. After 10 s it
   said that it was waiting for the lock. On a card of 256 MiB, two readers were sometimes enough.

   ```sh
   printf 'page-size 512\ngroups 0-131071 of 8\n' > groups
   neighbors card format groups && neighbors card put ann 1
   for i in 1 2 3 4; do
     timeout 180 sh -c 'while :; do neighbors card get ann; done' > /dev/null &
     sleep 0.03
   done
   time neighbors card put ben 1
   ```

2. **One bad byte in the file's label puts every record beyond rescue.** After
   `printf X | dd of=card bs=1 seek=40 conv=notrunc`, `check` and `copy new groups --rescue` both
   exit with 2 and `isn't a whole card`, though every page is intact and GROUPS is given. README.md
   asks for an ordinary disk, but doesn't name this limit.
3. **`list` shows direction marks as U+FFFD,** such as U+200F, which Arabic, Hebrew and Persian text
   may have. NOTES.md names only control characters and bytes that aren't UTF-8. `get` and `copy` are
   exact, but a card that's rebuilt from `list` through `apply` has altered values.

### What I tried

- 600 random histories in which a card passed through builds of up to three of five earlier commits,
  with cuts and regroupings, and pages of odd sizes. Today's program listed, checked, rescued and
  wiped it at each stage, against a plain map and a search of the file.
- About 1,400 runs of the built program in which one real read, write, sync or lock failed or got a
  signal, at each such call of eight commands. Then a wipe of whatever was left.
- A flipped bit in each of a small card's 10,240 bytes, with `list`, `check` and a rescue after each.
- 500 random histories on uneven groups, for the figures. No total in `stats` fell, and the saving was
  0 until a page moved. Each of 771 regroupings matched its dry run, kept within its stated cost,
  and left nothing for a second one to do.
- Every Unicode character but NUL in a value, by `put` and, but for the newline, by `apply`. Also
  descriptions with CR LF and a byte order mark, input from pipes, closed standard input and error,
  and cards named like commands or with bytes that aren't UTF-8.
- Two copies, a `format` and a `put` racing for one new name, and a `put` waiting on a copy that fails.
- Speed, with up to 2 million records, skewed writes, groups of 4 to 64 pages, interleaved groups and
  a journal of 131,072 groups. No regrouping took over 9 s, and no run over 24 s.
