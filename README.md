# rebill

rebill is a command for a payments company that's replacing its billing engine. The old engine let each customer have their own terms. The new platform has shared plans, which are made of phases with fixed prices, and it bills only on the 1st to the 28th of a month.

rebill reads an export of the old engine's agreements, and works out what each would still have charged, with its trial, pauses and discounts. It then writes the plans to import, and an *enrollment* for each agreement, which puts its customer on a plan from the right day. The aim is that no day is billed twice or left out, and that nobody pays earlier or more without agreeing to it. Amounts are whole kobo, and 100 kobo make ₦1.

NOTES.md has the rules that must always hold, and says how both engines work.

## A first run
sample/agreements.jsonl is an export with five agreements. This is Chidi's, who pays ₦15,000 on the last day of each month:

    {"id":"gym-3","merchant":"Lekki Fitness","customer":"Chidi","status":"active","starts_on":"2026-12-31","price_kobo":1500000,"every_months":1,"billed_through":"2027-03-30"}

Say that the old engine makes its last charges on February 28, 2027. Then March 1, the first day on which it makes none, is the *cutover*. From the top of this project, build the program and run it with that date:

    stet release -o out/rebill
    out/rebill sample/agreements.jsonl --cutover 2027-03-01 --expect 5 --out out/results

It writes its results to the new folder out/results, and prints this:

    3 enrolled, 1 held for approval, 1 left behind, 2 plans

Ada, Bola and Efe are *enrolled*, so you can import plans.jsonl and enrollments.jsonl now. Dayo has canceled, and is *left behind*.

Chidi has paid through March 30, and his next charge would have been on March 31. The new platform doesn't bill on that day, so his plan starts on April 1. March 31 becomes a *bridge*, which is a short period with a charge of its own. It's one of that cycle's 30 days, so it costs ₦500.

By April 1, he would then have paid ₦15,500 in place of ₦15,000. That's paying earlier, so his enrollment is *held* until he approves it, and approvals.csv says to ask him by March 31:

    gym-3,Lekki Fitness,Chidi,2027-03-31,earlier,Pays 1550000 kobo by 2027-04-01 in place of 1500000.

## A follow-up
Nobody bills a held agreement until a later run, called a *follow-up*, enrolls it. Put the customers' answers in a file, with `"approved"` or `"declined"` on each line. sample/answers.jsonl has Chidi's:

    {"agreement":"gym-3","answer":"approved","on":"2027-03-10"}

Take a fresh, whole export, so that any cancellation since the last run is seen. Then name the latest run's folder, the answers and today's date. Here, the export hasn't changed:

    out/rebill sample/agreements.jsonl --cutover 2027-03-01 --expect 5 --out out/second \
      --after out/results --answers sample/answers.jsonl --today 2027-03-10

That prints this:

    1 enrolled, 0 held for approval, 1 left behind, 0 plans
    1 approved, 0 declined, 0 overdue, 3 moved before, 0 to check

Chidi is now enrolled. If he had declined, or was *overdue* because his date had passed with no answer, he would have been enrolled with a free bridge. So the approved, declined and overdue are all among the enrolled. The three that the first run enrolled are *moved before*, and aren't enrolled again.

Import each run's plans.jsonl and enrollments.jsonl whole, and see to each row of its to_check.csv. Make further follow-ups, each from the one before, until nobody is held. Keep the first run's `--cutover`, `--billing-days`, `--bridge` and choice of `--open-plans`, whatever the date is by then. The file of answers may be empty, or repeat old answers.

Read [the limits](#limits) before you use it on real agreements.

## Options and exit codes
| Option | Meaning |
|-|-|
| `--cutover DATE` | This is the first day on which the old engine makes no charges. |
| `--out FOLDER` | The results appear in this folder all at once. It has to be new or empty, and in one that exists. It can't be `.` or a link. |
| `--expect N` | This is the old engine's own count of agreements, from 1 up, including canceled and finished ones, and those moved before. An export with more or fewer is refused. Every line that isn't blank counts, even a bad one. |
| `--billing-days 1,15` | These are the new platform's billing days. The default is 1 to 28. |
| `--bridge prorated` or `free` | This says what a bridge costs. The default is `prorated`. |
| `--open-plans` | Fixed terms share the plans that have no end (see below). |
| `--compare 12` | This many upcoming cycles are compared. The default is 12. |
| `--after FOLDER`, `--answers FILE`, `--today DATE` | Together, these make a follow-up. The folder has the latest run's results, and is only read. |

Name `-` as the export to read standard input.

| Exit code | Meaning |
|-|-|
| 0 | The results were saved, even if some agreements are held. |
| 1 | Nothing was written, and every problem is listed. The export has bad lines, has no agreements, or doesn't match `--expect`. In a follow-up, an earlier agreement may also be missing, or active again after it was canceled, or an answer may be malformed, dated after today or for an id that the export lacks. |
| 2 | The command line is wrong, or the export can't be read. In a follow-up, it can also be that the answers can't be read, the record of the run before is missing or damaged, an option that has to be kept was changed, or `--today` went backward. |
| 3 | Saving the results failed. |

## The export
Each line is one agreement, as a JSON object. Dates are written as 2027-03-01. A *cycle* is the period that one charge pays for, and it's charged on its first day.

| Field | Meaning |
|-|-|
| `id`, `merchant`, `customer` | These are names. No two agreements may have the same `id`. |
| `status` | This is `"active"` or `"canceled"`. |
| `starts_on` | This is the first day of service. |
| `price_kobo` | Each cycle costs this many kobo. |
| `every_months` | Each cycle lasts this many months, from 1 to 12. |
| `trial_days` (optional) | This many free days come before the first cycle. |
| `billing_day` (optional) | Cycles start on this day of the month, which by default is that of the first charge. Give it if that charge fell at the end of a short month, as with 31 for April 30. |
| `cycles` (optional) | The agreement has a *fixed term* of this many cycles, counted from the first charge, with any paused ones. It's *finished* if the last of them started before the cutover. |
| `pauses` (optional) | This is a list of `{"from", "through"}`. A cycle that starts in a pause is free. With no `through`, the pause never ends. |
| `discounts` (optional) | This is the same kind of list. Each takes either `"percent"` or `"kobo"` off every cycle that starts in it. |
| `billed_through` (optional) | This is the last day that the old engine has covered, counting the whole trial and any free cycles that began before it stopped. The day after it is the new platform's *first billed day*. |

An active agreement's `billed_through` has to be the day before the first cycle that starts on or after the cutover, even if its service hasn't begun. If a fixed term has no such cycle, it has to be the term's last day. If an earlier run enrolled the agreement, it can also be the day before the first billed day that it was enrolled with. Any other date makes the line bad. A canceled agreement's has to be a real date, but isn't compared.

## The results
| File | What it's for |
|-|-|
| plans.jsonl | It lists each plan once, including those of held agreements, unless an earlier run listed it. A phase with no `cycles` lasts forever, or until an enrollment's `ends_on`. |
| enrollments.jsonl | Import these enrollments now, and only once. Each has a plan and its start, and any trial, bridge and last day. |
| held.jsonl | These are the held agreements' enrollments. Don't import them, since a follow-up enrolls them. |
| approvals.csv | It says whom to ask, and why. An approval is needed by `approve_by`, which is the first billed day. |
| comparison.csv | It shows the upcoming charges under both engines, with the last day that each covers, and running totals. |
| left_behind.csv | It lists the canceled and finished agreements. |
| record.bin | This is the *record*, which has all that the next run needs of this one and those before it. |

In the CSV files, a name has one ' before it if a spreadsheet would run it, like `=1+1`, or change it as a number, like `007`. So does a name that's just an English month and a run of digits, in either order and any case, like `MAR12`, `SEP-2` or `12 June`. The month is whole, its first three letters, or Sept, and between the two is nothing, or one space, hyphen or slash. `gym-3`, `May` and `Mark12` aren't marked. The other files have every name as it came.

## When a billing day moves
If the new platform doesn't have an agreement's billing day, that moves forward to the nearest one that it has, and a bridge covers the days in between. A prorated bridge costs its share of that cycle's price. Both engines charge in advance, so the customer has then for a while paid more than they would have, and nearly every such agreement is held.

The same share of each later cycle's price moves to the charge before it. So a steady price stays the same, a cycle that straddles the edge of a pause or a discount gets a price between the two, and a fixed term's last cycle is shorter and cheaper.

With `--bridge free`, the bridge costs nothing and each charge keeps its amount but comes later, so nobody is held.

## Fewer plans for fixed terms
A fixed term's plan usually ends with it, so seven months left and eight make two plans. With `--open-plans`, it gets the plan that it would get with no `cycles`, under the same id, which may have phases that this customer never reaches. Its enrollment keeps its `ends_on`, after which the new platform starts no cycle. Its charges, its comparison and whether it needs approval stay the same, and the plans that are no longer needed aren't listed or counted.

**A fixed term keeps its own plan if the open one would charge more for its last cycle.** That's nearly every one whose day moves with a prorated bridge. Its last cycle is shorter and cheaper, and the new platform would charge the open plan's whole price for it. With a free bridge every fixed term shares, including one that gets it in a follow-up.

## How a follow-up decides
Each agreement takes the first of these that fits:
1. An earlier run enrolled it. It's moved before, and appears only in record.bin, and perhaps in to_check.csv.
2. It's canceled or finished, so it's left behind.
3. It needs no approval, so it's enrolled.
4. Its answer is approved, so it's enrolled as it was held.
5. Its answer is declined, or today is after its `approve_by`. It's enrolled, and compared, as with `--bridge free`.
6. It's held.

Its answer is the latest that counts, and a decline wins a tie. An approval dated after `approve_by` doesn't count. An approval also covers only what was asked. So if the run before didn't hold the agreement with just this plan and enrollment, approvals dated up to today don't count, now or in later runs.

**A held agreement's first billed day can't move,** or days would be billed twice or never. If the run before held it and it's still active, the date that its `billed_through` would have to be must still be the day before that run's `approve_by`. That goes even if it has no such field, is now finished or hasn't begun. Otherwise its line is bad, and the message gives its id and both last covered days. To go on, put its dates back in the export, let a follow-up move it, and then change it on the new platform.

A follow-up also writes two more files, and each of their rows gives a reason.

| File | Reason | Meaning |
|-|-|-|
| waived.csv | `declined`, or else `overdue` | It got a free bridge. `waived_kobo` is the paid bridge's price, or 0 for a fixed term, whose total doesn't change. |
| to_check.csv | `canceled` | It was moved before, and is now canceled. |
| | `changed` | It was moved before, and with the same kind of bridge would no longer get the same plan and enrollment. |
| | `ask` | It's held with terms that the run before didn't hold it with, so its customer has to be asked. |
| | `new_terms` | The run before held it, and this one enrolls it, but with a prorated bridge it would no longer get the plan and enrollment that were held. Its customer was last asked about other terms. Only this run lists it. |
| | `unbilled` | The run before held it, it's now canceled, and today is on or after that run's `approve_by`. It's left behind, and nobody billed it from that day on. The export doesn't say when it was canceled, so it may owe nothing. Only this run lists it. |

## Limits
**What's taken on trust**
- Without `--expect`, an export that's cut off between lines passes for a whole one.
- Answers that are cut off between lines pass for whole ones, and `--today` is taken on trust.
- If `billed_through` is missing or `null`, the cutover isn't checked. Every cycle before it is taken as billed, and no later one, so a wrong cutover leaves days unbilled, or bills them twice, with no warning.
- A renewal, which gives a finished agreement a longer term, needn't keep its last covered day. Only a true `billed_through` catches a renewal that bills days twice or never.
- A discount that's exported twice counts twice.
- Nothing checks that `--after` names the latest run. Two follow-ups of one folder know nothing of each other, so import only one, and make the next follow-up from that one.

**Approvals**
- An approval dated on the day of an `ask` doesn't count.
- An answer doesn't name its terms, so nothing shows which ones the customer saw. A late reply about old terms counts for the new ones, and for terms that a first run held, no approval is too old.
- Paying more is judged by this run's export alone, so a price that rises between two exports doesn't count as paying more.
- A decline that comes after its agreement was enrolled has no effect here, and isn't listed. It has to be dealt with on the new platform.
- With `--open-plans`, a follow-up takes any change of plan as a change of terms, even one in a phase that the customer never reaches. An earlier approval then no longer counts.

**The results**
- to_check.csv doesn't show a second change, or a change back.
- `waived_kobo` is the bridge's price even if a pause with no end means that nothing is lost.
- A name that spells a date in any other way than those above, such as `12-Mar-2027` or `12 mars`, gets no ', so a spreadsheet may still change it.
- Exit code 3 can leave whole results, so look in the folder before you run again.
- A folder from before there were follow-ups has no record, and can't be followed. A record from before there was an `--open-plans` counts as a run without it. A build from before then can't read a newer record, and calls it damaged.

**Size and time**
- 100,000 monthly agreements give comparison.csv 1,200,001 rows, which is too many for Excel, unless `--compare` is smaller.
- A million agreements take about 10 seconds and 1.5 GB of memory. If all of them are held, or a follow-up enrolls them all, it's about 20 seconds and 2.3 GB.
- One agreement's time grows with the square of its price changes. 2,000 separate discounts take 0.1 seconds, and 32,000 take 30.

## What's proved, and what's tested
What's proved holds for every input, while a test tries only some. The proofs cover the plans, enrollments and decisions that the program works out. Reading its input, and writing plans.jsonl and the CSV files, are only tested, as the last list says.

Here, the old charges are those of the agreement as it is in this run's export.

**Proved of an agreement's plan and enrollment,** over its whole life, held or not, with or without `--open-plans`:
- The enrollment names the agreement's id, merchant and customer, and the id of its own plan. That plan is the same merchant's, and its cycles are as long as before.
- The new platform's first billed day is the start of the first cycle that the old engine didn't bill. A bridge ends on the day before the plan starts.
- A fixed term ends on the same day as before, and just the term's cycles start by then. Without `--open-plans`, its plan has no others.
- The trial has just the free days that were left at the cutover, and billing starts on the day after it.
- If the old billing day is allowed, no charge's date or amount changes, and nobody is held. Otherwise it moves forward to the next day that's allowed.
- With a free bridge, no amount changes, and nobody is held.
- No kobo is added or lost. After each new charge for a cycle, the customer has paid for as many old cycles, with their pauses and discounts, plus a share of the next one, if there is one. The share is the bridge's part of the first cycle, in days, and its price is rounded down. With a free bridge there's no share. So a fixed term costs exactly what was left to pay.
- An agreement needs approval if, and only if, a cycle costs more than the one that it replaces, or there's a day by which the customer has paid more in all than they would have.
- `--open-plans` changes nothing for an agreement with no fixed term. For a fixed term with the same kind of bridge, it changes only the plan. That doesn't mean that a follow-up decides the same, since a changed plan voids an approval.

**Proved of each line of the export:**
- A canceled agreement is always left behind, unless it was moved before. Any other is left behind only if its last cycle started before the cutover.
- If an active agreement has `billed_through` and is enrolled or held, its bridge or else its plan starts on the very next day. If it's left behind instead, its term ended on that day.
- A line that isn't blank is either accepted, under an id that no earlier line had, or stops the whole run. Either way, it counts once toward `--expect`. A blank line doesn't count.
- A line that can be read as an agreement stops the run only for one of these reasons:
  - It repeats an id, or is active again after it was canceled.
  - Its `billing_day` or `billed_through` doesn't fit.
  - The run before held it, and its dates now give another last covered day.
  - Its fixed term, or else its next cycle, ends after 9999-12-31.
  - A different plan has its plan's id.
- An enrolled agreement adds its enrollment to enrollments.jsonl as one line of JSON, and a held one does so to held.jsonl. Nothing else is added to either file.
- A plan's id is made from its merchant and all of its terms, and the record has each enrollment's own plan under that id. That two different plans don't get the same id is checked on every line.

**Proved of a follow-up,** given the record and the answers that it has loaded:
- It only follows a record with the same choice of `--open-plans`.
- An agreement that the record has as enrolled is never enrolled again. Just those count as moved before.
- For those, a `billed_through` on the day before the first billed day that they were enrolled with never stops the run. With any other date, the agreement is refused or marked for to_check.csv.
- Each agreement that's enrolled goes in the record. The record never forgets an agreement, or that it was enrolled or canceled, and it reads back as it was written. So nobody is enrolled twice, if each run is given the latest record.
- An agreement that wasn't moved before takes the first of cases 2 to 6 that fits, as listed under "How a follow-up decides". In a first run, one that needs approval is always held.
- If the run before held an agreement that's still active, it's enrolled or held with the same first billed day, or else its term now ends on the day before that. Only the run before is looked at, so this doesn't cover one that's left behind as finished and later renewed.
- Nobody is enrolled to pay earlier or more, unless the run before held them with just that enrollment and plan id, and they have an approval that's dated by its first billed day, and after any decline.
- An agreement is marked `new_terms` if, and only if, the run before held it, this one enrolls it, and the run's own kind of bridge would now give it another enrollment or plan id. Any other that goes from held to enrolled gets just what was held, unless it's declined or overdue.
- An agreement is marked `unbilled` if, and only if, the run before held it, it's now canceled, and the first billed day that was held has come.
- If a follow-up holds terms that the run before didn't, approvals dated up to today don't count for those terms, then or later.
- An export is accepted only if it has every earlier agreement and every id in the answers, and no answer was found to be bad.

**Proved of a whole run:** it saves its results only if at least one agreement was enrolled, held, left behind or moved before, and with `--expect N`, only if those come to exactly N.

**These are only tested:**
- Reading the command line, and handing the cutover and the other options to the rules above.
- Splitting the export into lines, reading each as an agreement, and which spellings count as the same id.
- Reading the answers, matching each to its agreement, and finding the bad ones.
- That a follow-up starts from the record in the `--after` folder, can read one from an earlier build, and notices one that's damaged.
- plans.jsonl, which takes the prices to the new platform: that it lists each plan that's needed, with the right phases, and in a follow-up just the new ones.
- The CSV files, including that approvals.csv lists everybody who's held, with the right date and reasons, that to_check.csv has a row for each agreement that's marked for it, and which names get a '.
- When an agreement that was moved before is `canceled` or `changed`, apart from the rule above for its `billed_through`.
- The summary, the messages and the exit codes.
- That `billed_through` and `--expect` change no file and no summary when they pass.
- The hash that makes a plan's id, and that agreements with the same terms share a plan.
- That with `--open-plans` a fixed term ends up under the same plan id as it would with no `cycles`, unless that would change a charge.
- That a sound export's results are saved, who can read them, and that a crash leaves all of them or none.
- That no input makes the program panic or hang. The ranges of amounts and shares are checked at run time.

src/engines.tests compares whole runs with a day-by-day model of both engines, and src/chain.tests compares chains of runs with a model of the follow-up rules. The proofs and the models all take the old engine to work as NOTES.md says. Without `billed_through`, they also take it to have stopped at the cutover.

## Working on it
To read the code, start with src/migration.stet, which moves one agreement, and then src/decision.stet, which adds the run before and the answers. src/batch.stet takes a whole export through those, into the record and the reports.

A module's own tests are beside it. src/end_to_end/ runs the whole command on a simulated machine, with a file for each subject, and the scripts in test/ run the built program. These two commands check everything:

    stet prove --thorough
    stet test --thorough --scripts
