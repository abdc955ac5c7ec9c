#!/bin/sh
# Tests the output and exit codes of the built program, $PROGRAM. It runs in an empty folder.
set -eu

# Runs a command, saves what it prints in the files out and err, and checks its exit code.
expect_exit() {
  expected_code=$1
  shift
  code=0
  "$@" > out 2> err || code=$?
  if [ "$code" != "$expected_code" ]; then
    echo "$*: expected exit code $expected_code, but got $code: $(cat err)"
    exit 1
  fi
}

expect_text() {
  grep -qF -- "$2" "$1" || { echo "expected '$2' in $1, but got: $(cat "$1")"; exit 1; }
}

printf 'page-size 512\ngroups 0-1023 of 8\n' > groups
expect_exit 0 "$PROGRAM" card format groups
expect_exit 0 "$PROGRAM" card put ama 'lesson 3'
expect_exit 0 "$PROGRAM" card checkpoint
expect_exit 0 "$PROGRAM" card get ama
expect_text out 'lesson 3'

expect_exit 1 "$PROGRAM" card get bo
expect_exit 2 "$PROGRAM" missing list
expect_text err 'no such file or folder'

# A copy keeps the bytes that `list` would alter.
expect_exit 0 "$PROGRAM" card put raw "$(printf 'a\377\nb')"
mkdir elsewhere
expect_exit 0 "$PROGRAM" card copy elsewhere/spare
expect_exit 0 "$PROGRAM" elsewhere/spare get raw
printf 'a\377\nb\n' | cmp - out

# A copy has its card's mode, whatever the umask, even if the card is reached by a link.
ln -s card link
chmod 440 card
expect_exit 0 sh -c 'umask 077 && "$PROGRAM" link copy private'
test "$(ls -l private | cut -c 1-10)" = -rw-r-----
chmod 644 card

expect_exit 4 "$PROGRAM" card --bad-group 127 check
expect_text out 'unreadable pages in group 127: 8'

if [ -c /dev/full ]; then
  expect_exit 2 sh -c '"$PROGRAM" card copy unreported > /dev/full'
  test ! -e unreported
  expect_exit 2 sh -c '"$PROGRAM" unreported format groups > /dev/full'
  test ! -e unreported || { echo "a format that failed left its card"; exit 1; }
fi

expect_exit 0 "$PROGRAM" --help
expect_text out usage
