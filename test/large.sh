#!/bin/sh
# Runs a large export through the built program, $PROGRAM, then its follow-ups, and then the largest
# terms.
set -eu

count=${AGREEMENTS:-100000}
awk -v count="$count" 'BEGIN {
  for (i = 0; i < count; i++) {
    printf "{\"id\":\"a%d\",\"merchant\":\"m%d\",\"customer\":\"c%d\",", i, i % 200, i
    printf "\"status\":\"%s\",", i % 10 ? "active" : "canceled"
    printf "\"starts_on\":\"2026-12-%02d\",\"price_kobo\":%d,", i % 31 + 1, (i % 3 + 1) * 150000
    printf "\"billed_through\":\"2027-%s\",", i % 31 ? sprintf("03-%02d", i % 31) : "02-28"
    printf "\"every_months\":1,\"pauses\":[{\"from\":\"2027-06-01\",\"through\":\"2027-07-31\"}],"
    printf "\"discounts\":[{\"from\":\"2027-01-01\",\"through\":\"2027-04-30\",\"percent\":15}]}\n"
  }
}' > many

expect_lines() {
  actual=$(wc -l < "$1")
  [ "$actual" -eq "$2" ] || { echo "expected $2 lines in $1, but got $actual"; exit 1; }
}

# Only the active agreements on the 29th, 30th and 31st have to move.
held=$(grep active many | grep -cE '2026-12-(29|30|31)')
"$PROGRAM" many --cutover 2027-03-01 --out out --expect "$count"
expect_lines out/held.jsonl "$held"
expect_lines out/approvals.csv $((held + 1))
expect_lines out/enrollments.jsonl $((count - count / 10 - held))
expect_lines out/left_behind.csv $((count / 10 + 1))

# Everybody answers. Those on the 29th decline, those on the 30th approve, and the rest are too late.
awk -v count="$count" 'BEGIN {
  for (i = 0; i < count; i++) {
    printf "{\"agreement\":\"a%d\",\"answer\":\"%s\",", i, i % 31 == 28 ? "declined" : "approved"
    printf "\"on\":\"2027-%s\"}\n", i % 31 == 30 ? "04-01" : "03-10"
  }
}' > answers
follow_up() {
  "$PROGRAM" many --cutover 2027-03-01 --expect "$count" --answers answers --today 2027-04-01 "$@"
}

approved=$(grep active many | grep -c 2026-12-30)
follow_up --after out --out second
expect_lines second/enrollments.jsonl "$held"
expect_lines second/waived.csv $((held - approved + 1))
expect_lines second/held.jsonl 0
expect_lines second/to_check.csv 1

follow_up --after second --out third
expect_lines third/enrollments.jsonl 0
expect_lines third/plans.jsonl 0
expect_lines third/to_check.csv 1

# Those on the 31st get a new price, and those on the 30th are canceled. Just one run lists them.
on_day() { grep active many | grep -c "2026-12-$1"; }
follow_changed() {
  "$PROGRAM" changed --cutover 2027-03-01 --answers answers --today 2027-04-01 --compare 1 "$@"
}

sed -e '/2026-12-31/s/"price_kobo":/&9/' -e '/2026-12-30/s/active/canceled/' many > changed
follow_changed --after out --out listed
test "$(grep -c ',new_terms$' listed/to_check.csv)" -eq "$(on_day 31)"
test "$(grep -c ',unbilled$' listed/to_check.csv)" -eq "$(on_day 30)"
follow_changed --after listed --out listed_once
expect_lines listed_once/to_check.csv 1

# Everybody is made yearly. That's refused for those who are held, and listed once they're moved.
sed 's/"every_months":1/&2/' many > changed
code=0
follow_changed --after out --out yearly 2> err || code=$?
test "$code" -eq 1
expect_lines err $((held + 1))
follow_changed --after second --out yearly
test "$(grep -c ',changed$' yearly/to_check.csv)" -eq $((count - count / 10))

# With --open-plans and free bridges, fixed terms of any length need no more plans.
awk '{ sub(/}$/, ",\"cycles\":" NR % 48 + 4 "}"); print }' many > fixed
"$PROGRAM" many --cutover 2027-03-01 --bridge free --compare 1 --out endless
"$PROGRAM" fixed --cutover 2027-03-01 --bridge free --compare 1 --out open --open-plans
cmp endless/plans.jsonl open/plans.jsonl
test "$(grep -c ends_on open/enrollments.jsonl)" -eq $((count - count / 10))

# A pipe that loses just the last line is refused.
code=0
sed '$d' many | "$PROGRAM" - --cutover 2027-03-01 --out short --expect "$count" 2> err || code=$?
test "$code" -eq 1
test ! -e short
grep -qxF "rebill: --expect is $count, but the export has $((count - 1))" err

# The highest price, for nearly the whole calendar, with 2,000 discounts.
awk 'BEGIN {
  printf "{\"id\":\"a\",\"merchant\":\"m\",\"customer\":\"c\",\"status\":\"active\","
  printf "\"starts_on\":\"2027-03-31\",\"price_kobo\":999999999999999,\"every_months\":1,"
  printf "\"cycles\":95000,\"discounts\":["
  for (year = 3000; year < 5000; year++) {
    printf "%s{\"from\":\"%d-01-01\",\"through\":\"%d-01-31\",\"percent\":100}", comma, year, year
    comma = ","
  }
  print "]}"
}' > long
"$PROGRAM" long --cutover 2027-03-01 --out longest --compare 120000

# Both engines come to 93,000 times the price.
total=92999999999999907000
tail -n 1 longest/comparison.csv | grep -q ",$total,$total\$"

# Its bridge is paid for, so it keeps its own plan.
"$PROGRAM" long --cutover 2027-03-01 --out longest_open --open-plans
cmp longest/plans.jsonl longest_open/plans.jsonl
