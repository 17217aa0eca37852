# Reviews

## 2027-01-08, of commit 0f8b578
One small bug was found, and no wrong charge, date or plan.

Below, Chidi is this line, and the cutover is 2027-03-01. A first run holds him, to approve by March 31.

    {"id":"a","merchant":"M","customer":"C","status":"active","starts_on":"2026-12-31","price_kobo":1500000,"every_months":1}

### What was tried
- A separate model agreed with every file but the record, on 32 chains of four runs, or 106,240 lines in all. They had both bridges, five sets of billing days, month ends, trials, pauses, discounts, answers and changed terms, with and without `--open-plans`.
- Odd input: repeated and unknown fields, nulls, odd numbers and dates, Windows files, invisible marks, names like formulas, the years 0 and 9999, and other spellings of the options.
- Files: an export or a record that's cut short, an export that's replaced or emptied while it's read, links, pipes, the results fed back in, `--out` inside `--after`, six runs into one folder, and a save that fails or is killed. None left partial results.
- A million agreements, each held with its own plan, took 17 s and 3.3 GB. Their follow-ups, with a million answers, took 6 to 21 s.

### Bugs
**1. A name that a spreadsheet takes for a date isn't marked in the CSV files, if it spells the month.**
- Input: Chidi, with the id `MAR12` or `SEP-2`, or the customer `June 12`.
- Right answer: `'MAR12`, and so on. NOTES.md says that a name that a spreadsheet would run or change has a ' before it. Whoever collects the answers takes the ids from approvals.csv.
- What it did: approvals.csv has `MAR12,M,…` and `SEP-2,M,June 12,…`, and left_behind.csv does likewise, though `007` and `1-2` are marked. There was no spreadsheet to open them in here, but `stet doc csv.Writer.for_people` says that a bare MAR12 is read as a date.

### For the owner to decide
Each of these was seen. They follow the tickets or NOTES.md, but could hurt somebody.

1. **An approval doesn't say which terms it's for.** Raise Chidi's price to ₦90,000 in a follow-up on March 5, which lists him as `ask`. If his reply to the first request, for a ₦500 bridge, is dated March 6, he's enrolled with a ₦3,000 bridge. And for terms that a first run held, no approval is too old: one dated 1970-01-01 counts. So if a chain is started again with other terms, the old answers approve them. Should an answer name its terms?
2. **A price that rises between exports needs no approval.** "More than before" is judged by the latest export alone. Hold Chidi at ₦15,000, and follow up with ₦90,000. If he has declined, or it's after March 31, he's enrolled at ₦90,000 a month with a free bridge, and to_check.csv is empty. Should that be listed?
3. **Following the same folder twice enrolls people twice,** if both results are imported. Both runs exit with 0, with no warning. README.md gives this limit, and rerunning the last command with only a new `--out` meets it.
4. **A held agreement that's then canceled is never billed for the days in between.** Chidi approves on March 10, and is canceled by the next follow-up, on June 1. He's left behind like any other, and nothing says that any service from March 31 on went unbilled. Should to_check.csv list it?
5. **`--open-plans` can void an approval, over days that the customer never reaches.** Give Chidi `"starts_on":"2027-03-31","cycles":3`, which ends on June 29, and a pause from June 1 through July 15. He approves on March 10, and the fresh export has the pause through August 15. Without the option he's enrolled as approved. With it he's asked again, or from April 1 he's `overdue` and gets a free bridge. NOTES.md's last line allows this, but its rule 12 says that only the plan changes.
6. **`waived_kobo` can show money that nobody lost.** Start Chidi on 2026-12-02, pause him for good from 2027-06-01, use `--billing-days 1`, and let him become overdue. waived.csv says 1451612, yet he pays 4500000 in all with either bridge. A fixed term shows 0 for that reason.
7. **`--today` is taken on trust.** A slip such as 2072-03-10 gives a free bridge to everybody who hasn't answered, and that folder can't be followed with the real date.
8. **Only the summary's count of plans has commas,** as in `200000 held for approval, 0 left behind, 200,000 plans`. A script that splits it at commas would misread that.

These behave as README.md says, and the owner has already ruled on them: a wrong cutover or a renewal without `billed_through`, a short export without `--expect`, and a decline after enrollment. Fixed terms with a paid bridge still get a plan each, which is the open question in NOTES.md.
