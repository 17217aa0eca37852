# Notes

## Open questions
**Does the new platform accept an enrollment whose dates have passed, and make the charges that it missed?** We assume so. A bridge can be one day long, so an agreement that's moved after its deadline (answer 2) may have a plan that has already started. If the platform skips those charges, the move has to be made by the deadline.

## Settled questions
SPEC.md describes neither engine in detail. These are the owner's answers.

1. **A paid bridge counts as charging earlier.** Both engines charge in advance, so after a paid bridge the customer has for a while paid more than they would have, and nearly every agreement whose day moves is held. A free bridge isn't the default. It asks nobody, since no charge grows or comes sooner, even where a full price then covers a last cycle of one day, or days that were paused.
2. **The old engine stops at the cutover for held agreements too,** so a second run must keep the first one's cutover. The date by which approval is needed can be the cutover itself. An agreement that isn't approved by its date is moved with `--bridge free`, in a run of its own. README.md has the steps.
3. **The old engine has made every charge that was due before the cutover, and makes none from that day on.** Arrears and failed payments aren't moved.
4. **The new platform bills on the 1st to the 28th,** unless `--billing-days` gives fewer.
5. **Pauses and discounts cover whole cycles.** A pause moves no dates. Overlapping discounts add up, and are rounded in the customer's favor.
6. **Every cycle is 1 to 12 months long.** There are no weekly or daily agreements.
7. **One export can't show a cancellation that came after it.** So an approved line is taken from a run on a fresh export, just before it's imported. That run also lists the enrollments that were imported already, which mustn't be imported again. README.md has the steps.
8. **A customer can have two agreements with the same merchant and terms.** If their ids differ, both are enrolled.
9. **The new platform only bills, and doesn't decide who gets service.** It isn't told of days that are already paid for, so an agreement in its last cycle is left behind as finished, with up to a year still to run.
10. **The new platform charges a phase's whole price when `ends_on` cuts its cycle short.**

The owner has also accepted the review's seven fixes, and the rules below for "earlier" and for repeated ids.

## Rules that must always hold
1. No day of service is billed twice or left out. The new platform starts on the day after the old engine's last billed day, and a fixed term ends on the day that it always would have.
2. Amounts are whole kobo, and moving a date neither adds a kobo nor loses one.
3. A customer keeps the trial, pauses and discounts that they were promised.
4. A canceled or finished agreement never restarts.
5. Nobody is charged earlier or more than before without being asked. Such an agreement is held, and isn't among the enrollments.
6. Every agreement is accounted for exactly once: enrolled, held or left behind.
7. Agreements share a plan only if its merchant and all of its terms are the same.
8. If an active agreement has `billed_through` and the run saves its results, the new platform's first billed day is the very next day, or else the agreement's term ended on that day.
9. A run that saves its results has accounted for at least one agreement, and with `--expect N`, for exactly N.
10. An export that passes the checks of `billed_through` and `--expect` gives the same files and summary as it would without them.

## Other rules
- `"canceled"` means that nothing more is charged. A cancellation that's set for later has to be exported as an active agreement with `cycles`.
- One bad line stops the whole run, and an unknown field makes a line bad. So does a name that's blank, or has control characters or outer spaces. Blank lines are skipped.
- Two ids are the same if they differ only in invisible marks, in the kind or number of spaces between words, or in how an accent is encoded. Case counts. Every name is written out as it came, and merchants are compared byte for byte.
- An amount has at most 15 digits, and a percentage at most two decimal places. Discounts never take a price below 0.
- A `through` of 9999-12-31 means no end. An agreement is refused if its fixed term, or else its next cycle, ends after that. The comparison stops at that date, and leaves a later last day blank.
- If the right `billed_through` would be outside the years 0 to 9999, any that's given is refused, and the message says so in place of a date.
- A pause with no end becomes a free phase with no end. Resuming it takes a new plan.
- The bridge's share of a price is rounded down, and the rest goes in the next charge.
- With a free bridge, pauses and discounts move later along with the cycles, and a fixed term's shorter last cycle keeps its full price.
- An option that's given twice is refused. So is an `--expect` that's too large for a 64-bit integer.
- With `--expect`, an export that has no agreements gets both messages.
- `--billing-days 28` by itself is refused, since a bridge from January 31 would cover a whole cycle.
- A plan's id comes from its merchant and its terms, so it's the same in every run. If two different plans in one export had the same id, the later one's line would be bad.
- approvals.csv says "earlier" if the customer has paid more in all by any day, and "more" if any cycle costs more than the one that it replaces. Its detail gives the first such day, and the first such cycle.
- Results are in the export's order, and only their owner can read the files.
- The CSV files start with a byte-order mark, for Excel. In them, a name that a spreadsheet would run or change, such as =1+1 or 007, has a ' before it.
