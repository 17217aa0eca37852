# Notes

README.md explains the terms that are used here, and lists the program's limits.

## Rules that must always hold
1. No day of service is billed twice or left out. The new platform starts on the day after the last one that the old engine covered, and a fixed term ends on the day that it always would have. A run is refused if an active agreement's `billed_through` says otherwise, or if the run before held it and its first billed day would move. An agreement that was moved before can instead be listed as `changed`.
2. Amounts are whole kobo, and moving a date neither adds a kobo nor loses one.
3. A customer keeps the trial, pauses and discounts that they were promised.
4. A canceled or finished agreement never restarts. A renewal isn't a restart.
5. Nobody is enrolled to pay earlier or more than before, unless they approved just those terms in time. "Before" is what the old engine would charge by this run's export.
6. A run that saves its results accounts for each agreement exactly once, as enrolled, held, left behind or moved before. There's at least one, and with `--expect N` there are exactly N.
7. Along a chain of runs, no agreement is enrolled twice.
8. If a held agreement is enrolled on other terms, or canceled once its first billed day has come, to_check.csv says so. A free bridge in place of the paid one isn't other terms.
9. Agreements share a plan only if its merchant and all of its terms are the same.
10. Every run in a chain makes the same choice of `--open-plans`. The option chooses a fixed term's plan, and changes none of its charges under the same kind of bridge. But a changed plan is a change of terms, even in a phase that the customer never reaches. So with the option, changing a pause or a discount after the term's end can void an approval, or list an agreement that was moved before as `changed`.
11. A follow-up can read the record that any earlier build wrote.

## Other rules

### The old engine
- It charges in advance, for cycles of 1 to 12 months. There are no weekly or daily agreements.
- It has made every charge that was due before the cutover, and makes none from that day on, even for a held agreement. Arrears and failed payments aren't moved.
- Pauses and discounts cover whole cycles, and a pause moves no dates. Overlapping discounts add up, are rounded in the customer's favor, and never take a price below 0.
- `"canceled"` means that nothing more is charged. A cancellation that's set for later has to be exported as an active agreement with `cycles`.
- A customer can have two agreements with the same merchant and terms. If their ids differ, both are moved.

### The new platform
- It charges in advance too, on the 1st to the 28th, unless `--billing-days` gives fewer.
- It only bills, and doesn't decide who gets service. It isn't told of days that are already paid for, so an agreement in its last cycle is left behind as finished, with up to a year still to run.
- It starts no cycle after an enrollment's `ends_on`, whatever the plan says. If `ends_on` cuts a cycle short, it still charges the phase's whole price.
- It accepts dates that have passed, and makes the missed charges.

### The export and the options
- Blank lines are skipped. An unknown field makes a line bad, and so does a name that's blank, or has control characters or outer spaces.
- Two ids are the same if they differ only in invisible marks, in the kind or number of spaces between words, or in how an accent is encoded. Case counts. Merchants are compared byte for byte.
- An amount has at most 15 digits, and a percentage at most two decimal places.
- A `through` of 9999-12-31 means no end. The comparison stops at that date, and leaves a later last day blank.
- If the right `billed_through` would be outside the years 0 to 9999, any that's given is refused, and the message says so in place of a date.
- An option that's given twice is refused. So is an `--expect` that's too large for a 64-bit integer.
- With `--expect`, an export that has no agreements gets a message for that, and another for the count.
- `--billing-days 28` by itself is refused, since a bridge from January 31 would cover a whole cycle.

### Plans, bridges and results
- A plan's id is the same in every run. If a different plan already has it, in this run or an earlier one, the line is bad.
- A pause with no end becomes a free phase with no end. Resuming it takes a new plan.
- What's left when the bridge's share of a price is rounded down goes in the next charge.
- With a free bridge, pauses and discounts move later along with the cycles. Nobody is asked, even where a full price then covers a last cycle of one day, or days that were paused.
- approvals.csv says "earlier" if the customer has paid more in all by any day, and "more" if any cycle costs more than the one that it replaces. Its detail gives the first such day, and the first such cycle. Its `approve_by` can be the cutover itself.
- Results are in the export's order, and only their owner can read the files.
- The CSV files start with a byte-order mark, for Excel.

### In a follow-up
- The answers are read like the export. Blank lines are skipped, and an unknown field, or an id that the export couldn't have, makes a line bad.
- A run goes by its own file of answers. The record keeps no answers, but only the date up to which approvals no longer count.
- Billing days are the same if they're the same days, in any order.
- An id that's spelled another way, but is still the same id, doesn't make an enrollment a different one. Any change to the customer's name does.
- A finished agreement that's given a longer term is a renewal, and is enrolled or held like any other.
- An agreement that was moved before is compared with what it was enrolled with, so it's in to_check.csv in every run until the export agrees again. If it's now finished, it's `changed`. Its line still has to be a good one, and once it's canceled it can't be active again.
- A held agreement whose dates have moved gets the message for that, even if its `billed_through` is wrong too.
- An id on a bad line isn't also reported as missing, so long as the line is JSON and gives its `id` once, as a string. An `id` that's a number, or is given twice, is also reported as missing.
