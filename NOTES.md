# Notes

## Open questions
**Should a renewal have to keep its last covered day, as a held agreement does?** We assume not, since answer 13 leaves that to `billed_through`. But it's a way around rule 14. Chidi is held, covered through March 30. The next export cuts his term to end on that day, so he's left behind as finished. If the one after that has no term, no `billed_through` and a `starts_on` of 2026-12-01, he's enrolled from March 1 with no warning, and pays again for 30 days.

## Settled questions
SPEC.md describes neither engine in detail. These are the owner's answers.

1. **A paid bridge counts as charging earlier.** Both engines charge in advance, so after a paid bridge the customer has for a while paid more than they would have, and nearly every agreement whose day moves is held. A free bridge isn't the default. It asks nobody, since no charge grows or comes sooner, even where a full price then covers a last cycle of one day, or days that were paused.
2. **The old engine stops at the cutover for held agreements too,** so a follow-up must keep the first run's cutover. The date by which approval is needed can be the cutover itself. A follow-up moves an agreement that isn't approved by its date with a free bridge.
3. **The old engine has made every charge that was due before the cutover, and makes none from that day on.** Arrears and failed payments aren't moved.
4. **The new platform bills on the 1st to the 28th,** unless `--billing-days` gives fewer.
5. **Pauses and discounts cover whole cycles.** A pause moves no dates. Overlapping discounts add up, and are rounded in the customer's favor.
6. **Every cycle is 1 to 12 months long.** There are no weekly or daily agreements.
7. **One export can't show a cancellation that came after it.** So an approved agreement is enrolled by a follow-up, on a fresh export.
8. **A customer can have two agreements with the same merchant and terms.** If their ids differ, both are enrolled.
9. **The new platform only bills, and doesn't decide who gets service.** It isn't told of days that are already paid for, so an agreement in its last cycle is left behind as finished, with up to a year still to run.
10. **The new platform charges a phase's whole price when `ends_on` cuts its cycle short.**
11. **The new platform accepts dates that have passed, and makes the missed charges.**
12. **The new platform starts no cycle after an enrollment's `ends_on`,** whatever its plan says.
13. **A finished agreement can be given a longer term between runs.** That's a renewal, and it's enrolled or held like any other. If days went unbilled in between, only `billed_through` shows that, and stops the run.
14. **A decline that comes after its agreement was enrolled isn't listed.** It has to be dealt with on the new platform.
15. **With `--open-plans`, a fixed term keeps its own plan wherever the open one would change a charge.** After a paid bridge its last cycle is shorter and cheaper, and the open plan would charge a whole price for it (answer 10).

The owner has also accepted the review's seven fixes, and the rules below for "earlier" and for repeated ids.

## Rules that must always hold
1. No day of service is billed twice or left out. The new platform starts on the day after the old engine's last billed day, and a fixed term ends on the day that it always would have.
2. Amounts are whole kobo, and moving a date neither adds a kobo nor loses one.
3. A customer keeps the trial, pauses and discounts that they were promised.
4. A canceled or finished agreement never restarts. A renewal isn't a restart.
5. Nobody is enrolled to pay earlier or more than before, unless they approved just those terms in time. "Before" is what the old engine would charge by this run's export.
6. Each run accounts for every agreement exactly once: enrolled, held, left behind or moved before.
7. Agreements share a plan only if its merchant and all of its terms are the same.
8. If an active agreement has `billed_through` and the run saves its results, the new platform's first billed day is the very next day, or else the agreement's term ended on that day, or it was moved before and is listed as `changed`.
9. A run that saves its results has accounted for at least one agreement, and with `--expect N`, for exactly N.
10. An export that passes the checks of `billed_through` and `--expect` gives the same files and summary as it would without them.
11. Along a chain of runs, no agreement is enrolled twice.
12. `--open-plans` changes only which plan a fixed term gets. An agreement with no fixed term gets the same plan and enrollment either way, and without the option, a fixed term's plan ends with its term.
13. Every run in a chain makes the same choice of `--open-plans`. A record from before that option counts as a run without it.
14. A held agreement's first billed day never moves from one run to the next.
15. If a held agreement is enrolled on other terms, or canceled once its first billed day has come, to_check.csv says so. A free bridge in place of the paid one isn't other terms.
16. A folder that an earlier build could follow can still be followed.

## Other rules
- `"canceled"` means that nothing more is charged. A cancellation that's set for later has to be exported as an active agreement with `cycles`.
- One bad line stops the whole run, and an unknown field makes a line bad. So does a name that's blank, or has control characters or outer spaces. Blank lines are skipped.
- Two ids are the same if they differ only in invisible marks, in the kind or number of spaces between words, or in how an accent is encoded. Case counts. Every name is written out as it came, and merchants are compared byte for byte.
- An amount has at most 15 digits, and a percentage at most two decimal places. Discounts never take a price below 0.
- A `through` of 9999-12-31 means no end. An agreement is refused if its fixed term, or else its next cycle, ends after that. The comparison stops at that date, and leaves a later last day blank.
- If the right `billed_through` would be outside the years 0 to 9999, any that's given is refused, and the message says so in place of a date.
- A pause with no end becomes a free phase with no end. Resuming it takes a new plan.
- The bridge's share of a price is rounded down, and the rest goes in the next charge.
- With a free bridge, pauses and discounts move later along with the cycles, and a fixed term's shorter last cycle keeps its full price.
- An option that's given twice is refused. So is an `--expect` that's too large for a 64-bit integer.
- With `--expect`, an export that has no agreements gets both messages.
- `--billing-days 28` by itself is refused, since a bridge from January 31 would cover a whole cycle.
- A plan's id comes from its merchant and its terms, so it's the same in every run. If two different plans in one export had the same id, the later one's line would be bad.
- approvals.csv says "earlier" if the customer has paid more in all by any day, and "more" if any cycle costs more than the one that it replaces. Its detail gives the first such day, and the first such cycle.
- Results are in the export's order, and only their owner can read the files.
- The CSV files start with a byte-order mark, for Excel.

### In a follow-up
- The answers are read like the export. Blank lines are skipped, and an unknown field, or an id that the export couldn't have, makes a line bad.
- A run goes by its own file of answers. The record keeps no answers, but only the date up to which approvals no longer count.
- Billing days are the same if they're the same days, in any order.
- An id that's spelled another way, but is still the same id, doesn't make an enrollment a different one. Any change to the customer's name does.
- An agreement that was moved before is compared with what it was enrolled with, so it's in to_check.csv in every run until the export agrees again. If it's now finished, it's `changed`. Its line still has to be a good one.
- A held agreement whose dates have moved gets the message for that, even if its `billed_through` is wrong too.
- An agreement that was canceled after it was moved can't be active again either.
- An id on a bad line isn't also reported as missing, so long as the line is JSON and has an `id`.
- A plan's id can't be that of a different plan in an earlier run either.
- With `--open-plans`, a pause or a discount after the end of a fixed term can change its plan. That's a change of terms like any other, though the customer never reaches it: it's `changed` if it was moved before, and `ask` if it's held.
