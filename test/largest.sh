#!/bin/sh
# Runs a card with the most pages that a description may have, which is a file of 2 GiB.
set -eu

if [ "$(df -Pk . | awk 'NR == 2 { print $4 }')" -lt 3000000 ]; then
  echo "this needs 3 GB of disk" > "$SKIP_FILE"
  exit 0
fi

printf 'page-size 128\ngroups 0-16777215 of 8\n' > groups
"$PROGRAM" card format groups | grep -q 'largest record: 122 pages'

# A record of the largest size, a hundred thousand small ones, and then forty that change often.
awk 'BEGIN {
  printf "put big "; for (n = 0; n < 122 * 87; n++) printf "x"; print ""
  for (n = 0; n < 100000; n++) {
    if (n % 200 == 0) print "begin"
    print "put k" n " old"
    if (n % 200 == 199) print "commit"
  }
  for (n = 0; n < 1000; n++) print "put k" (n % 40) * 2000 " " n
}' | "$PROGRAM" card apply

"$PROGRAM" card list > before
test "$(wc -l < before)" -eq 100001
"$PROGRAM" card regroup | grep -q '^made'
"$PROGRAM" card list | cmp - before

"$PROGRAM" card put leaver 'lesson 4'
"$PROGRAM" card delete leaver
grep -qaF leaver card
"$PROGRAM" card wipe
if grep -qaF leaver card; then exit 1; fi

# It's rescued to a small card and copied back, so that there's only one large file at a time.
test "$("$PROGRAM" card check)" = 'whole records: 100001'
printf 'page-size 256\ngroups 0-131071 of 8\n' > fewer
"$PROGRAM" card --bad-group 0 --bad-group 1 copy small fewer --rescue | grep -q '^journal damaged'
rm card
"$PROGRAM" small copy card groups | grep -q 'whole records: 100001'
"$PROGRAM" card list | cmp - before

# Its records are all in the first 32 MiB. With pages missing, the one whose last is full is in doubt.
rm small
truncate -s 32M card
"$PROGRAM" card copy small fewer --rescue > findings
grep -q '^file cut short' findings
grep -v '^big ' before > whole
"$PROGRAM" small list | cmp - whole
rm card small
