# Reviews

## 2027-01-08: the whole program, after `wipe` was added

One bug, of speed. I saw no lost, mixed or wrong record, and no panic, beyond the known gaps below.

### Bug: `regroup` takes many minutes to plan on a card with large groups

The input is a nearly full card of 4 GiB with groups of 4 MiB, a size that real SD cards have, and the
default journal. It has 140,000 learners of 23 KB, all rewritten once, and 10,000 of them twice.
Making it takes about five minutes.

```sh
printf 'page-size 512\ngroups 0-8388607 of 8192\n' > groups
neighbors card format groups
for v in a b; do
  python3 -c "for r in range(140000): print(f'put learner{r} ' + '$v' * 23000)" | neighbors card apply
  neighbors card checkpoint
done
python3 -c "for i in range(10000): print(f'put learner{i * 7919 % 140000} ' + '%05d' % i * 4600)" |
  neighbors card apply
time neighbors card regroup --dry-run
```

- **Right answer:** a plan within seconds. The input is within every limit, a dry run copies nothing,
  and README.md gives no warning. `stats` takes about 2 s on this card, and `check` takes 8 s.
- **What it did:** it took **686 s**, all of it processor time, and then printed `would make 125734
  swaps`. It keeps its turn at the card meanwhile, so a `put` has to wait.
- **Other sizes:** at half the size (pages 0-4194303, 70,000 learners, 5,000 rewrites), I stopped it
  after 300 s. The full size took 93 s after 2,000 rewrites, and 56 s with groups of 512 pages.

### Known gaps that could hurt a user, for the owner to decide

README.md or NOTES.md gives each of these, so I don't count them as bugs. The examples use
`page-size 128`, `groups 0-63 of 4` and `--journal 8`.

1. **A script that's cut short can change the wrong record.** With `ann` and `anna` on the card,
   `printf 'delete anna\n' | head -c 10 | neighbors card apply` deletes `ann`, and exits with 0.
2. **Damage at the journal's end can bring a deleted learner back, and `wipe` then keeps him.** Apply
   `put ann 1`, `put ben 4` and `delete ben`, and scramble group 4. `check` calls the card sound,
   `wipe` exits with 0, and `ben` is still in the file. You accepted dropped commits before `wipe`
   existed.
3. **Two bad journal groups can cost records that are intact at home, with no power cut.** Put two
   records and make a checkpoint. With `--bad-group 0 --bad-group 2`, `check` finds no whole record
   and names neither, though their own group is unharmed.
4. **A bad group of free pages can cost a record.** Put `ann` with 87 bytes, which just fill a page,
   and make a checkpoint. With `--bad-group 15`, which is unused, a rescue leaves `ann` out as broken.
5. **A file that lacks just its last byte can't be rescued.** `copy --rescue` exits with 2.
6. **`put anna -h` exits with 0 and stores nothing,** since it's taken as a call for help. A script
   that passes on a learner's text without `--` wouldn't notice.
7. **`regroup` can make a card worse.** Put k0 to k11, and for 30 rounds rewrite k0-k2, k4-k6 and
   k8-k10 in turn. It predicts a saving of 98 copies. The same rounds then take 40 copies, up from
   30, and the move takes 17.

No page mentions this one: `copy` of a card with mode 600 makes one with mode 644, as `format` would,
so other users of the machine can read the learners' records.

### What I tried

- About 2,400 random runs of up to 90 commands against a plain map, on even, uneven and interleaved
  groups. They mixed commits, checkpoints, regroupings and wipes with power cuts, bad groups, rescues
  and real damage to the journal, and searched the file after each wipe.
- Persian and Sinhala keys, values with any bytes or spelled like options, and the longest key and
  value. Also 2^24 groups of one page, journals of up to 65,536 groups, and records of 1,000 pages.
- Cards reached by links, cut short, or replaced while in use (the writers fail with a message).
  Also piping `list` into `apply`, closed and full outputs, signals, and six callers at once.
