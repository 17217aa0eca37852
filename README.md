# rebill

Moves recurring billing agreements from an engine with custom terms to one with shared plans of fixed-price phases. It works out what each agreement would still have charged, cuts that into phases, shares identical plans, and adds a short bridge where a billing day has to move. An agreement that would charge earlier or more than before is held for its customer's approval, and a follow-up run takes the answers back in.

NOTES.md says how both engines work, as the owner has settled it.

## Running it

    stet release -o out/rebill
    out/rebill sample/agreements.jsonl --cutover 2027-03-01 --expect 5 --out out/results

That prints `3 enrolled, 1 held for approval, 1 left behind, 2 plans`.

| Option | Meaning |
|-|-|
| `--cutover DATE` | The first day on which the old engine makes no charges. |
| `--out FOLDER` | A new or empty folder, in one that exists. It can't be `.` or a link. The results appear in it all at once. |
| `--expect N` | The old engine's own count of agreements, from 1 up, including canceled and finished ones, and those moved before. An export with more or fewer is refused. Every line that isn't blank counts, even a bad one. Without it, an export that's cut off between lines passes for a whole one. |
| `--billing-days 1,15` | The new platform's billing days. The default is 1 to 28. |
| `--bridge prorated` or `free` | What a bridge costs. The default is `prorated`. |
| `--open-plans` | Fixed terms share the plans that have no end (see below). |
| `--compare 12` | How many upcoming cycles to compare. |
| `--after FOLDER`, `--answers FILE`, `--today DATE` | Together, these make a follow-up (see below). The folder has the latest run's results, and is only read. |

Name `-` as the export to read standard input. The exit code is 0 if the results were saved, even with some agreements held. It's 1, and nothing is written, if the export has bad lines, which are all listed, has no agreements, or doesn't match `--expect`. It's 2 for a wrong command line or an export that can't be read, and 3 if the results can't be saved. A million agreements take about 10 seconds and 1.5 GB of memory. If all of them are held, or a follow-up enrolls them all, it's about 20 seconds and 2.3 GB. One agreement's time grows with the square of its price changes: 2,000 separate discounts take 0.1 seconds, and 32,000 take 30.

## The export
Each line is a JSON object. Dates are written as 2027-03-01, and each cycle is charged on its first day.

| Field | Meaning |
|-|-|
| `id`, `merchant`, `customer` | Names. No two agreements may have the same `id`. |
| `status` | `"active"` or `"canceled"`. |
| `starts_on` | The first day of service. |
| `price_kobo` | The price of a cycle, in whole kobo. |
| `every_months` | The length of a cycle, from 1 to 12. |
| `trial_days` (optional) | Free days before the first cycle. |
| `billing_day` (optional) | By default, the day of the first charge. Give it if that charge fell at the end of a short month, as with 31 for April 30. |
| `cycles` (optional) | The length of a fixed term, counted from the first charge, with any paused cycles. |
| `pauses` (optional) | A list of `{"from", "through"}`. A cycle that starts in a pause is free. With no `through`, it never ends. |
| `discounts` (optional) | The same, with either `"percent"` or `"kobo"` off each cycle that starts in it. |
| `billed_through` (optional) | The last day that the old engine has covered, counting the whole trial and any free cycles that began before it stopped. |

An active agreement's `billed_through` has to be the day before the first cycle that starts on or after the cutover, even if its service hasn't begun. If a fixed term has no such cycle, it has to be the term's last day. If an earlier run enrolled the agreement, it can also be the day before the first billed day that it was enrolled with. Any other date makes the line bad. A canceled agreement's has to be a real date, but isn't compared.

**If `billed_through` is missing or `null`, nothing is checked.** Every cycle before the cutover is then taken as billed, and no later one, so a wrong cutover leaves days unbilled, or bills them twice, with no warning.

## The results
| File | What it holds |
|-|-|
| plans.jsonl | Each plan once, including those of held agreements, unless an earlier run listed it. A phase with no `cycles` lasts forever, or until an enrollment's `ends_on`. |
| enrollments.jsonl | The enrollments to import now, and only once. Each has a plan and its start, and any trial, bridge and last day. |
| held.jsonl | The same for held agreements. Don't import it. A follow-up enrolls them. |
| approvals.csv | Whom to ask, by when, and why. |
| comparison.csv | Upcoming charges under both engines, with the last day that each covers, and running totals. |
| left_behind.csv | Canceled and finished agreements. |
| record.bin | All that the next run needs of this one and those before it. |

In the CSV files, a name has one ' before it if a spreadsheet would run it, like `=1+1`, or change it as a number, like `007`. So does a name that's just an English month and a run of digits, in either order and any case, like `MAR12`, `SEP-2` or `12 June`. The month is whole, its first three letters, or Sept, and between the two is nothing, or one space, hyphen or slash. `gym-3`, `May` and `Mark12` aren't marked. **Nor is any other date that spells its month,** such as `12-Mar-2027` or `12 mars`, so a spreadsheet may still change that. The other files have every name as it came.

## When a billing day moves
It moves forward to the nearest billing day. Chidi, in the sample, pays ₦15,000 on the last day of each month. His bridge is March 31, which is one of that cycle's 30 days and costs ₦500, and his plan starts on April 1. By then he has paid ₦15,500 where he would have paid ₦15,000, so he's held.

The same share of each later cycle's price moves to the charge before it. So a steady price stays the same, a cycle that straddles the edge of a pause or a discount gets a price between the two, and a fixed term's last cycle is shorter and cheaper.

With `--bridge free`, the bridge costs nothing and each charge keeps its amount but comes later, so nobody is held.

## Fewer plans for fixed terms
A fixed term's plan usually ends with it, so seven months left and eight make two plans. With `--open-plans`, it gets the plan that it would get with no `cycles`, under the same id, which may have phases that this customer never reaches. Its enrollment keeps its `ends_on`, after which the new platform starts no cycle. Its charges, its comparison and whether it needs approval stay the same, and the plans that are no longer needed aren't listed or counted. But a follow-up takes any change of plan as a change of terms, even one in a phase that the customer never reaches, and an earlier approval then no longer counts.

**A fixed term keeps its own plan if the open one would charge more for its last cycle.** That's nearly every one whose day moves with a prorated bridge. Its last cycle is shorter and cheaper, and the new platform would charge the open plan's whole price for it. With a free bridge every fixed term shares, including one that gets it in a follow-up.

## Follow-up runs
Nobody bills a held agreement until a follow-up enrolls it. Take a fresh, whole export, and put the customers' answers in a file, with `"approved"` or `"declined"` on each line:

    {"agreement":"gym-3","answer":"approved","on":"2027-03-10"}

The file may be empty, or repeat old answers. Keep the first run's `--cutover`, `--billing-days`, `--bridge` and choice of `--open-plans`, whatever the date is by then, and name the latest run's folder:

    out/rebill sample/agreements.jsonl --cutover 2027-03-01 --expect 5 --out out/second \
      --after out/results --answers sample/answers.jsonl --today 2027-03-10

That prints:

    1 enrolled, 0 held for approval, 1 left behind, 0 plans
    1 approved, 0 declined, 0 overdue, 3 moved before, 0 to check

The approved, declined and overdue are among the enrolled. Import each run's plans.jsonl and enrollments.jsonl whole, and see to its to_check.csv.

**Two follow-ups of one folder know nothing of each other, so only one may be imported.** Make the next follow-up from that one.

Each agreement takes the first of these that fits:
1. An earlier run enrolled it. It's moved before, and is left out of the six usual files.
2. It's canceled or finished, so it's left behind.
3. It needs no approval, so it's enrolled.
4. Its answer is approved, so it's enrolled as it was held.
5. Its answer is declined, or today is after its `approve_by`. It's enrolled, and compared, as with `--bridge free`.
6. It's held.

Its answer is the latest that counts, and a decline wins a tie. An approval dated after `approve_by` doesn't count. An approval also covers only what was asked. So if the run before didn't hold the agreement with just this plan and enrollment, approvals dated up to today don't count, now or in later runs.

**A held agreement's first billed day can't move,** or days would be billed twice or never. If the run before held it and it's still active, the date that its `billed_through` would have to be must still be the day before that run's `approve_by`. That goes even if it has no such field, is now finished or hasn't begun. Otherwise its line is bad, and the message gives its id and both last covered days. To go on, put its dates back in the export, let a follow-up move it, and then change it on the new platform.

**A decline that comes after its agreement was enrolled has to be dealt with on the new platform.** It has no effect here, and isn't listed.

| A follow-up also writes | Reason | Meaning |
|-|-|-|
| waived.csv | `declined`, or else `overdue` | It got a free bridge. `waived_kobo` is the paid bridge's price, or 0 for a fixed term, whose total doesn't change. |
| to_check.csv | `canceled` | It was moved before, and is now canceled. |
| | `changed` | It was moved before, and with the same kind of bridge would no longer get the same plan and enrollment. |
| | `ask` | It's held with terms that the run before didn't hold it with, so its customer has to be asked. |
| | `new_terms` | The run before held it, and this one enrolls it, but with a prorated bridge it would no longer get the plan and enrollment that were held. Its customer was last asked about other terms. Only this run lists it. |
| | `unbilled` | The run before held it, it's now canceled, and today is on or after that run's `approve_by`. It's left behind, and nobody billed it from that day on. The export doesn't say when it was canceled, so it may owe nothing. Only this run lists it. |

A follow-up exits with 1, writes nothing and lists each answer that's malformed, dated after today or for an id that the export lacks, and each earlier agreement that's missing, or was canceled and is active again. It exits with 2 if the answers can't be read, if the cutover, billing days, bridge or choice of `--open-plans` differ from the run before's, if `--today` goes backward, or if that run's record is damaged or missing, as it is in a folder from before there were follow-ups. A record from before there was an `--open-plans` counts as a run without it. A build from before then can't read a newer record, and calls it damaged.

## What's proved, and what's tested
The proofs cover the plans, enrollments and decisions that the program works out. Reading its input, and writing plans.jsonl and the CSV files, are only tested, as the last list says.

Here, the old charges are those of the agreement as it is in this run's export. So a price that rises between two exports doesn't count as paying more.

**Proved of an agreement's plan and enrollment,** over its whole life, held or not, with or without `--open-plans`:
- The enrollment names the agreement's id, merchant and customer, and the id of its own plan. That plan is the same merchant's, and its cycles are as long as before.
- The new platform's first billed day is the start of the first cycle that the old engine didn't bill. A bridge ends on the day before the plan starts.
- A fixed term ends on the same day as before, and just the term's cycles start by then. Without `--open-plans`, its plan has no others.
- The trial has just the free days that were left at the cutover, and billing starts on the day after it.
- If the old billing day is allowed, no charge's date or amount changes, and nobody is held. Otherwise it moves forward to the next day that's allowed.
- With a free bridge, no amount changes, and nobody is held.
- No kobo is added or lost. After each new charge for a cycle, the customer has paid for as many old cycles, with their pauses and discounts, plus a share of the next one, if there is one. The share is the bridge's part of the first cycle, in days, and its price is rounded down. With a free bridge there's no share. So a fixed term costs exactly what was left to pay.
- An agreement needs approval if, and only if, a cycle costs more than the one that it replaces, or there's a day by which the customer has paid more in all than they would have.
- `--open-plans` changes nothing for an agreement with no fixed term. For a fixed term with the same kind of bridge, it changes only the plan. That doesn't mean that a follow-up decides the same, since a changed plan voids an approval.

**Proved of each line of the export:**
- A canceled agreement is always left behind, unless it was moved before. Any other is left behind only if its last cycle started before the cutover.
- If an active agreement has `billed_through` and is enrolled or held, its bridge or else its plan starts on the very next day. If it's left behind instead, its term ended on that day.
- A line that isn't blank is either accepted, under an id that no earlier line had, or stops the whole run. Either way, it counts once toward `--expect`. A blank line doesn't count.
- A line that can be read as an agreement stops the run only for one of these reasons:
  - It repeats an id, or is active again after it was canceled.
  - Its `billing_day` or `billed_through` doesn't fit.
  - The run before held it, and its dates now give another last covered day.
  - Its fixed term, or else its next cycle, ends after 9999-12-31.
  - A different plan has its plan's id.
- An enrolled agreement adds its enrollment to enrollments.jsonl as one line of JSON, and a held one does so to held.jsonl. Nothing else is added to either file.
- A plan's id is made from its merchant and all of its terms, and the record has each enrollment's own plan under that id. That two different plans don't get the same id is checked on every line.

**Proved of a follow-up,** given the record and the answers that it has loaded:
- It only follows a record with the same choice of `--open-plans`.
- An agreement that the record has as enrolled is never enrolled again. Just those count as moved before.
- For those, a `billed_through` on the day before the first billed day that they were enrolled with never stops the run. With any other date, the agreement is refused or marked for to_check.csv.
- Each agreement that's enrolled goes in the record. The record never forgets an agreement, or that it was enrolled or canceled, and it reads back as it was written. So nobody is enrolled twice, if each run is given the latest record. Nothing checks that it's the latest.
- An agreement that wasn't moved before takes the first of cases 2 to 6 above that fits. In a first run, one that needs approval is always held.
- If the run before held an agreement that's still active, it's enrolled or held with the same first billed day, or else its term now ends on the day before that. Only the run before is looked at, so this doesn't cover one that's left behind as finished and later renewed.
- Nobody is enrolled to pay earlier or more, unless the run before held them with just that enrollment and plan id, and they have an approval that's dated by its first billed day, and after any decline.
- An agreement is marked `new_terms` if, and only if, the run before held it, this one enrolls it, and the run's own kind of bridge would now give it another enrollment or plan id. Any other that goes from held to enrolled gets just what was held, unless it's declined or overdue.
- An agreement is marked `unbilled` if, and only if, the run before held it, it's now canceled, and the first billed day that was held has come.
- If a follow-up holds terms that the run before didn't, approvals dated up to today don't count for those terms, then or later.
- An export is accepted only if it has every earlier agreement and every id in the answers, and no answer was found to be bad.

An answer doesn't name its terms, so nothing shows which ones the customer saw. A late reply about old terms counts for the new ones, and for terms that a first run held, no approval is too old.

**Proved of a whole run:** it saves its results only if at least one agreement was enrolled, held, left behind or moved before, and with `--expect N`, only if those come to exactly N.

**Only tested:**
- Reading the command line, and handing the cutover and the other options to the rules above.
- Splitting the export into lines, reading each as an agreement, and which spellings count as the same id.
- Reading the answers, matching each to its agreement, and finding the bad ones.
- That a follow-up starts from the record in the `--after` folder, can read one from an earlier build, and notices one that's damaged.
- plans.jsonl, which takes the prices to the new platform: that it lists each plan that's needed, with the right phases, and in a follow-up just the new ones.
- The CSV files, including that approvals.csv lists everybody who's held, with the right date and reasons, that to_check.csv has a row for each agreement that's marked for it, and which names get a '.
- When an agreement that was moved before is `canceled` or `changed`, apart from the rule above for its `billed_through`.
- The summary, the messages and the exit codes.
- That `billed_through` and `--expect` change no file and no summary when they pass.
- The hash that makes a plan's id, and that agreements with the same terms share a plan.
- That with `--open-plans` a fixed term ends up under the same plan id as it would with no `cycles`, unless that would change a charge.
- That a sound export's results are saved, who can read them, and that a crash leaves all of them or none.
- That no input makes the program panic or hang. The ranges of amounts and shares are checked at run time.

src/engines.tests compares whole runs with a day-by-day model of both engines, and src/chain.tests compares chains of runs with a model of the follow-up rules. The proofs and the models all take the old engine to work as NOTES.md says. Without `billed_through`, they also take it to have stopped at the cutover.
