# Reviews

## 2027-01-08, of commit 0f8b578
One small bug was found, and no wrong charge, date or plan.

Below, Chidi is this line, and the cutover is 2027-03-01. A first run holds him, to approve by March 31.

    {"id":"a","merchant":"M","customer":"C","status":"active","starts_on":"2026-12-31","price_kobo":1500000,"every_months":1}

### What was tried
- A separate model agreed with every file but the record, on 32 chains of four runs, or 106,240 lines in all. They had both bridges, five sets of billing days, month ends, trials, pauses, discounts, answers and changed terms, with and without `--open-plans`.
- Odd input: repeated and unknown fields, nulls, odd numbers and dates, Windows files, invisible marks, names like formulas, the years 0 and 9999, and other spellings of the options.
- Files: an export or a record that's cut short, an export that's replaced or emptied while it's read, links, pipes, the results fed back in, `--out` inside `--after`, six runs into one folder, and a save that fails or is killed. None left partial results.
- A million agreements, each held with its own plan, took 17 s and 3.3 GB. Their follow-ups, with a million answers, took 6 to 21 s.

### Bugs
**1. A name that a spreadsheet takes for a date isn't marked in the CSV files, if it spells the month.**
- Input: Chidi, with the id `MAR12` or `SEP-2`, or the customer `June 12`.
- Right answer: `'MAR12`, and so on. NOTES.md says that a name that a spreadsheet would run or change has a ' before it. Whoever collects the answers takes the ids from approvals.csv.
- What it did: approvals.csv has `MAR12,M,…` and `SEP-2,M,June 12,…`, and left_behind.csv does likewise, though `007` and `1-2` are marked. There was no spreadsheet to open them in here, but `stet doc csv.Writer.for_people` says that a bare MAR12 is read as a date.

### For the owner to decide
Each of these was seen. They follow the tickets or NOTES.md, but could hurt somebody.

1. **An approval doesn't say which terms it's for.** Raise Chidi's price to ₦90,000 in a follow-up on March 5, which lists him as `ask`. If his reply to the first request, for a ₦500 bridge, is dated March 6, he's enrolled with a ₦3,000 bridge. And for terms that a first run held, no approval is too old: one dated 1970-01-01 counts. So if a chain is started again with other terms, the old answers approve them. Should an answer name its terms?
2. **A price that rises between exports needs no approval.** "More than before" is judged by the latest export alone. Hold Chidi at ₦15,000, and follow up with ₦90,000. If he has declined, or it's after March 31, he's enrolled at ₦90,000 a month with a free bridge, and to_check.csv is empty. Should that be listed?
3. **Following the same folder twice enrolls people twice,** if both results are imported. Both runs exit with 0, with no warning. README.md gives this limit, and rerunning the last command with only a new `--out` meets it.
4. **A held agreement that's then canceled is never billed for the days in between.** Chidi approves on March 10, and is canceled by the next follow-up, on June 1. He's left behind like any other, and nothing says that any service from March 31 on went unbilled. Should to_check.csv list it?
5. **`--open-plans` can void an approval, over days that the customer never reaches.** Give Chidi `"starts_on":"2027-03-31","cycles":3`, which ends on June 29, and a pause from June 1 through July 15. He approves on March 10, and the fresh export has the pause through August 15. Without the option he's enrolled as approved. With it he's asked again, or from April 1 he's `overdue` and gets a free bridge. NOTES.md's last line allows this, but its rule 12 says that only the plan changes.
6. **`waived_kobo` can show money that nobody lost.** Start Chidi on 2026-12-02, pause him for good from 2027-06-01, use `--billing-days 1`, and let him become overdue. waived.csv says 1451612, yet he pays 4500000 in all with either bridge. A fixed term shows 0 for that reason.
7. **`--today` is taken on trust.** A slip such as 2072-03-10 gives a free bridge to everybody who hasn't answered, and that folder can't be followed with the real date.
8. **Only the summary's count of plans has commas,** as in `200000 held for approval, 0 left behind, 200,000 plans`. A script that splits it at commas would misread that.

These behave as README.md says, and the owner has already ruled on them: a wrong cutover or a renewal without `billed_through`, a short export without `--expect`, and a decline after enrollment. Fixed terms with a paid bridge still get a plan each, which is the open question in NOTES.md.

## 2027-01-08, a second review, of commit 1c37bd6
One very small bug was found, in the messages of a refused run. No charge, date or plan differed from what README.md says, but see the first two points for the owner. Chidi and the cutover are as above.

### What was tried
- The build from before `--open-plans` (fc3af38) wrote the same files, but for the record, on four chains of four runs with 5,000 agreements each. Today's build followed its records. Shuffling the export, and shuffling and doubling the answers, changed only the order of the results.
- Of 300,000 lines with a byte or two changed, 8,355 were accepted. All of those were sound, and gave the same files once another JSON library had read and rewritten them.
- Each call that a follow-up makes to open, read, write, sync or rename a file was made to fail or be interrupted, in 1,920 runs. The results were always whole or absent, and whole after exit code 0.
- Odd names for the folders, names with quotes, signs and separators in the CSV files, and answers that are piped, cut short or in UTF-16.
- A million agreements with `--compare 48` took 33 s and 6.5 GB. A million bad lines, missing ids or answers for one id each took under 3 s, as did a whole export on one line.

### Bugs
**1. A follow-up reports an id on a bad line as missing too, if the id is a number or is given twice.**
- Input: hold Chidi with `"id":"123"`. Follow up with `"id":123`, or with `"id":"123"` twice in the line, and an answer for `"123"`.
- Right answer: just the bad line is listed. NOTES.md says that its id isn't also reported as missing, so long as the line is JSON and has an `id`.
- What it did: it rightly listed the line, exited with 1 and wrote nothing. But it added `the id "123" was in an earlier run, but is missing from the export`, and that the export has no agreement for the answer.

### For the owner to decide
Each of these was seen. They follow the tickets or NOTES.md, but could hurt somebody.

1. **A held agreement's first billed day can move between exports, so days are billed twice or not at all.** Hold Chidi with `"billed_through":"2027-03-30"`. Say that his merchant then moves him to the 1st, so the fresh export has `"starts_on":"2026-12-01"`, with no `billed_through` or with 2027-02-28. He's enrolled from March 1 with no approval, and pays again for March 1 to 30. to_check.csv is empty, though the run before had him starting on March 31. With `"every_months":12` and no `billed_through` instead, he's an ordinary `ask` that starts on December 31, and nine months go unbilled. Only a `billed_through` that's kept as it was stops the run. Should a follow-up refuse or list a first billed day that has moved?
2. **Answers that are cut off between lines pass for whole ones,** since nothing like `--expect` covers them. If Chidi approves on March 5 and declines on March 8, and the last line is lost, he's enrolled with the paid bridge. If a command that pipes in the answers fails, everybody who's past `approve_by` gets a free bridge. Both exit with 0.
3. **to_check.csv doesn't show what's new since the last run.** Enroll somebody at ₦15,000, and follow up with ₦20,000, then ₦5,000, then ₦15,000. The first two give the same `changed` row, and the third gives none. Whoever made the first change on the new platform gets no sign of the others, so the customer stays at ₦20,000. A `canceled` row comes back in every run, so new ones are mixed with those that were dealt with.
4. **One agreement that was moved before can stop everybody's follow-up.** Enroll one from 2026-06-10 with `"billed_through":"2027-03-09"`, and then make it yearly. That date is still true, but the run exits with 1 and asks for 2027-06-09, in place of listing it as `changed`.
5. **An approval on the day of an `ask` is dropped without a word.** Correct Chidi's name in a follow-up on March 10, and let him approve that afternoon. He stays held, isn't an `ask` again, and ends up `overdue`. If the `ask` is on March 31, approvals.csv says to approve by that day, though no approval can count.
6. **comparison.csv is too long for Excel at the size of the book in the tickets.** 100,000 monthly agreements give 1,200,001 rows by default, and a sheet holds 1,048,576. There was no spreadsheet here to open it in.
7. **A discount that's exported twice counts twice.** Two copies of the same 50% discount with no end make a plan that's free forever, with no warning.
8. **Exit code 3 can leave whole results.** If the very last sync to disk fails, it says that it couldn't save the results, yet the folder has them all. Anything that imports each folder as it appears would take both that one and a rerun's.
