#!/bin/sh
# Tests the output and exit codes of the built program, $PROGRAM. It runs in an empty folder.
set -eu

# Runs a command, saves what it prints in the files out and err, and checks its exit code.
expect_exit() {
  expected_code=$1
  shift
  code=0
  "$@" > out 2> err || code=$?
  if [ "$code" != "$expected_code" ]; then
    echo "$*: expected exit code $expected_code, but got $code: $(cat err)"
    exit 1
  fi
}

expect_text() {
  grep -qF -- "$2" "$1" || { echo "expected '$2' in $1, but got: $(cat "$1")"; exit 1; }
}

cat > in <<'END'
{"id":"a","merchant":"gym","customer":"ada","status":"active","starts_on":"2026-06-10","price_kobo":300000,"every_months":1}
{"id":"b","merchant":"gym","customer":"obi","status":"active","starts_on":"2026-12-31","price_kobo":300000,"every_months":1}
END

mkdir results
expect_exit 0 "$PROGRAM" in --cutover 2027-03-01 --out results
expect_text out '1 enrolled, 1 held for approval, 0 left behind, 1 plan'
expect_text results/enrollments.jsonl '"agreement":"a"'
expect_text results/held.jsonl '"agreement":"b"'

# A follow-up only reads the run before, and needs nothing of it but its record.
echo '{"agreement":"b","answer":"approved","on":"2027-03-10"}' > answers
follow_up() { "$PROGRAM" in --cutover 2027-03-01 --today 2027-03-10 "$@"; }
mkdir first
cp results/record.bin first
expect_exit 0 follow_up --after first/ --answers answers --out second
expect_text out '1 approved, 0 declined, 0 overdue, 1 moved before, 0 to check'
cmp results/held.jsonl second/enrollments.jsonl
expect_exit 3 follow_up --after first --answers answers --out first
expect_exit 2 follow_up --after first --answers first --out refused
expect_exit 2 follow_up --after nowhere --answers answers --out refused
cmp results/record.bin first/record.bin
test "$(ls -A first)" = record.bin

# Only their owner can read the results, whatever the umask.
(umask 000 && expect_exit 0 "$PROGRAM" in --cutover 2027-03-01 --out private)
for file in private/*; do
  case $(ls -l "$file") in
    -rw-------*) ;;
    *) echo "others can read $file"; exit 1 ;;
  esac
done

# Neither earlier results nor the export itself can be replaced.
expect_exit 3 "$PROGRAM" in --cutover 2027-03-01 --out results
expect_exit 3 "$PROGRAM" in --cutover 2027-03-01 --out in

# The exit code says whether the results were saved, even if the summary can't be printed.
expect_exit 0 sh -c '"$PROGRAM" in --cutover 2027-03-01 --out unprinted >&-'
expect_text err "the results were saved, but the summary couldn't be printed"
expect_text unprinted/enrollments.jsonl '"agreement":"a"'

cat in in > twice
expect_exit 1 "$PROGRAM" - --cutover 2027-03-01 --out refused < twice
expect_text err 'line 3: the id "a" is also on line 1'
test ! -e refused

expect_exit 2 "$PROGRAM" missing --cutover 2027-03-01 --out refused
expect_text err 'no such file or folder'

expect_exit 0 "$PROGRAM" --help
expect_text out usage
