#!/bin/sh
# Tests the output and exit codes of the built program, $PROGRAM. It runs in an empty folder.
set -eu

# Runs a command, saves what it prints in the files out and err, and checks its exit code.
expect_exit() {
  expected_code=$1
  shift
  code=0
  "$@" > out 2> err || code=$?
  if [ "$code" != "$expected_code" ]; then
    echo "$*: expected exit code $expected_code, but got $code: $(cat err)"
    exit 1
  fi
}

expect_text() {
  grep -qF -- "$2" "$1" || { echo "expected '$2' in $1, but got: $(cat "$1")"; exit 1; }
}

# Saves the program's first message in err, and stops it before its tables can fill memory.
first_message() {
  rm -f messages
  mkfifo messages
  "$PROGRAM" "$@" > out 2> messages &
  running=$!
  timeout 15 head -n 1 messages > err || true
  kill "$running" 2> /dev/null || true
  wait "$running" 2> /dev/null || true
}

printf 'a b\nb c\n' > line
expect_exit 0 "$PROGRAM" summary line
expect_text out '3 routers and 2 links'

printf 'x y\n' >> line
expect_exit 1 "$PROGRAM" trace line a y
expect_text out 'Dropped at a'

# The shell empties the list before it's read, and a refusal leaves the pipe empty.
"$PROGRAM" landmarks line > mine
expect_exit 2 sh -c '"$0" landmarks line --at-file mine --add y > mine' "$PROGRAM"
expect_text err 'mine: the list of landmarks is empty'
expect_exit 2 sh -c '"$0" landmarks line -k 9 | "$0" summary line --at-file -' "$PROGRAM"
expect_text err '-: the list of landmarks is empty'
expect_exit 0 sh -c '"$0" landmarks line -k 0 | "$0" summary line --at-file -' "$PROGRAM"
expect_text out 'Landmarks: 0'

if [ -w /dev/full ]; then
  expect_exit 3 sh -c '"$0" summary line > /dev/full' "$PROGRAM"
  expect_text err 'the output is incomplete'
fi

# compare refuses a count before it starts on any of the others.
"$PROGRAM" generate grid 160000 > city
expect_exit 2 "$PROGRAM" compare city -k 1 -k 160001
expect_text err "can't be more than the 160000 routers"

first_message compare city -k 400 -k 1
expect_text err 'with 1 landmark, the tables may need about 32 GB'

# There are enough of these landmarks, but they all stand along one edge.
first_message summary city $(seq -f '--at r%g' 0 399)
expect_text err 'with 400 landmarks, the tables may need about'

first_message summary city --pick hubs -k 2
expect_text err 'with 2 landmarks, the tables may need about'

# The warning for a changed set has to wait for the picking.
first_message summary city -k 4 --add r5
expect_text err 'with 5 landmarks, the tables may need about'

first_message table city r0 --at r0 --at r1
expect_text err 'with 2 landmarks, the tables may need about'

# The warning is for the set that tables are built for, and not for the one that it started as.
"$PROGRAM" landmarks city > usual
cut -d ' ' -f 1 usual > names
echo r0 > one
expect_exit 0 "$PROGRAM" table city r0 -k 0 $(sed 's/^/--add /' names)
[ ! -s err ] || { echo "these tables are small, but got: $(cat err)"; exit 1; }

for command in summary change; do
  first_message $command city $(sed '1d; s/^/--drop /' names)
  expect_text err 'with 1 landmark, the tables may need about'
done

first_message change city --at-file one $(sed '/^r0$/d; s/^/--add /' names)
expect_text err 'with 1 landmark, the tables may need about 49 GB'

first_message compare city --at-file usual --at-file one
expect_text err 'with 1 landmark, the tables may need about 49 GB'

expect_exit 0 "$PROGRAM" landmarks city --at-file one
expect_text out 'r0 # nearest to 160,000 routers'
[ ! -s err ] || { echo "landmarks builds no tables, but got: $(cat err)"; exit 1; }

# It's the landmarks that balancing adds that take these tables over 4 GB.
"$PROGRAM" generate internet 400000 > internet
first_message summary internet -k 51000
expect_text err 'with 52,197 landmarks, the tables may need about 4 GB'

expect_exit 2 "$PROGRAM" summary missing
expect_text err 'no such file or folder'

expect_exit 0 "$PROGRAM" --help
expect_text out usage
