# Notes

## Open questions
SPEC.md describes neither engine in detail. These are the guesses that move money, for the owner to confirm.

1. **Does a paid bridge count as charging earlier?** We say yes. Both engines charge in advance, so after a paid bridge the first full charge falls before the old engine's second one, and for a while the customer has paid more than they would have. So nearly every agreement whose day moves is held. `--bridge free` avoids that: each charge keeps its amount and comes later, at the merchant's cost. It isn't the default, as it could be read as leaving the bridge's days out. It also asks nobody, though a full price can then cover a last cycle of one day, or days that were paused. The alternative is to hold those too.
2. **What happens to a held agreement that isn't approved in time?** We enroll nothing, and give the date by which approval is needed. That can be the cutover itself. After that date, nobody bills it, and a second run with a later cutover takes the missed cycles as paid. The alternative is to keep it on the old engine until it's approved.
3. **Has the old engine made every charge that was due before the cutover, and will it make none from that day on?** We assume both. Arrears and failed payments aren't moved.
4. **Which billing days does the new platform have?** We assume the 1st to the 28th, unless `--billing-days` gives fewer.
5. **How did the old engine apply pauses and discounts?** We assume that they cover whole cycles, that a pause moves no dates, and that overlapping discounts add up and are rounded in the customer's favor.
6. **Did it have weekly or daily agreements?** We assume that every cycle is 1 to 12 months long.
7. **Is the export complete, and does nothing change after it's made?** We assume both. One that's empty, or cut off between lines, is accepted, so compare the summary with the old engine's count. An agreement that's canceled after the export would restart if its line were imported, and a held line may wait for weeks. The alternatives are an expected count, and a check of each status at import.
8. **Can a customer have two agreements with the same merchant and terms?** We say yes if their ids differ, and enroll both. The alternative is to refuse the second as a copy.
9. **Does the new platform decide who gets service?** We assume that it only bills. It isn't told of days that are already paid for, so an agreement in its last cycle is left behind as finished, with up to a year still to run. The alternative is a free enrollment for those days.
10. **Does the new platform charge a phase's whole price when `ends_on` cuts its cycle short?** We assume so. If it prorates that cycle itself, the merchant would be underpaid.

## Rules that must always hold
1. No day of service is billed twice or left out. The new platform starts on the day after the old engine's last billed day, and a fixed term ends on the day that it always would have.
2. Amounts are whole kobo, and moving a date neither adds a kobo nor loses one.
3. A customer keeps the trial, pauses and discounts that they were promised.
4. A canceled or finished agreement never restarts.
5. Nobody is charged earlier or more than before without being asked. Such an agreement is held, and isn't among the enrollments.
6. Every agreement is accounted for exactly once: enrolled, held or left behind.
7. Agreements share a plan only if its merchant and all of its terms are the same.
8. If an active agreement has `billed_through` and the run saves its results, the new platform's first billed day is the very next day, or else the agreement's term ended on that day.
9. A run that saves its results has accounted for at least one agreement, and with `--expect N`, for exactly N.
10. An export that passes the checks of `billed_through` and `--expect` gives the same files and summary as it would without them.

## Other rules
- `"canceled"` means that nothing more is charged. A cancellation that's set for later has to be exported as an active agreement with `cycles`.
- One bad line stops the whole run, and an unknown field makes a line bad. So does a name that's blank, or has control characters or outer spaces. Blank lines are skipped.
- Two ids are the same if they differ only in invisible marks, in the kind or number of spaces between words, or in how an accent is encoded. Case counts. Every name is written out as it came, and merchants are compared byte for byte.
- An amount has at most 15 digits, and a percentage at most two decimal places. Discounts never take a price below 0.
- A `through` of 9999-12-31 means no end. An agreement is refused if its fixed term, or else its next cycle, ends after that. The comparison stops at that date, and leaves a later last day blank.
- If the right `billed_through` would be outside the years 0 to 9999, any that's given is refused, and the message says so in place of a date.
- A pause with no end becomes a free phase with no end. Resuming it takes a new plan.
- The bridge's share of a price is rounded down, and the rest goes in the next charge.
- With a free bridge, pauses and discounts move later along with the cycles, and a fixed term's shorter last cycle keeps its full price.
- An option that's given twice is refused.
- `--billing-days 28` by itself is refused, since a bridge from January 31 would cover a whole cycle.
- A plan's id comes from its merchant and its terms, so it's the same in every run. If two different plans in one export had the same id, the later one's line would be bad.
- approvals.csv says "earlier" if the customer has paid more in all by any day, and "more" if any cycle costs more than the one that it replaces. Its detail gives the first such day, and the first such cycle.
- Results are in the export's order, and only their owner can read the files.
- The CSV files start with a byte-order mark, for Excel. In them, a name that a spreadsheet would run or change, such as =1+1 or 007, has a ' before it.
