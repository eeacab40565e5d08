# Reviews

## 2027-01-07, at 95d8a7e
**No bug found.**

### What was tried
- A separate model in exact fractions, on 600 random surveys with night shifts, holidays, a new year, a leap day and shuffled rows, merged and not. All 96,578 rows agreed: estimates, errors and margins in the CSV and in `--format groups`, and the CSV's days and notes. In all three formats, `--all-lakes` only added to the end.
- Odd files: a byte-order mark, CR and CR LF, UTF-16, ditto marks, ragged rows, empty files, a file pasted twice or cut short, links, and one survey inside another. Odd names, dates, times and numbers, and both limits on `hours`.
- Options in any order or repeated, output that's full or closed, and a chain with an unsampled lake. 500 lakes with 10,000 species take under 5 s in each format, with both options.

### For the owner to decide
These follow the rules as they were asked for, or could fairly be wanted, but could hurt a user. The worst are first. Unless it says otherwise, an example has one shift, 08:00 to 18:00. "The small survey" runs from 2026-06-01 to 06-05, and counts 2 anglers on the 1st and 4 on the 2nd. Each of those days has one finished 2-hour trip of one angler, and the first kept a bass. It gives 150 hours and 25 bass.

README.md doesn't warn of these:

1. **A merged margin is too narrow when a busy month's lone day joins a well-sampled month.** That day carries half of the estimate, but the degrees of freedom count every day alike, as the ticket asked. Weekdays averaged 20 anglers in June and 10 in July (gamma, with a standard deviation of half the mean), in 2,000 surveys for each case. With one June day and 2, 4 or 8 July days, the "95%" margin for hours reached the truth **93%, 84% and 78%** of the time. README.md's 96% to 99% is for two planned days in each group. Merging can even give an error below the unmerged lower bound. For June and July 2026, count 10 on June 1, and 5 and 15 by turns on July's first eight weekdays: "at least 434.7" becomes 409.5. Should the margin allow for unequal weights, or should this be a stated limit?
2. **A shift typed on a 12-hour clock becomes a night shift.** In the small survey, `8:00,6:00` is taken as 22 hours, and gives 330 hours and 55 bass with no warning. No report shows the shifts. Should one?
3. **A rate from one day's interviews still gets a margin if the other days counted nobody.** In the small survey, count 0 on the 2nd and remove its interview. Bass is 25.00 ±317.65, with no `one_interview_day`. The claims intend this, but "Reading the report" says that such an error is unknown. Which should change?
4. **A file that's cut short can pass.** If counts.csv ends in `40` and is cut to `4`, the small survey gives 150 hours in place of 1,050. Rows lost from catches.csv become trips with no catch.
5. **A misspelled optional column means "all".** With `day type` for `day_type`, a lone weekday shift is applied to weekends too, with no warning. It's noticed only if the rows then clash.
6. **A file linked from outside the folder is refused,** with exit 2 and advice to edit package.stet. So surveys can't share a holidays.csv that way. A link to the whole folder works.

README.md or NOTES.md names these, and the report doesn't warn of the first four:

7. **Lakes visited on the same days.** Five lakes whose daily swings were mostly shared were visited on the same four days. The margin for all lakes reached the truth in **71%** of 500 surveys. The dates are in counts.csv, so should the report say when they coincide?
8. **Two of three shifts, both drawn by their probabilities.** With 0.1, 0.2 and 0.7, and 10 anglers in each 4-hour shift, a day averages 100.7 hours for a true 120. That's 16% low, where README.md's examples go to 7%.
9. **Slips that pass.** In the small survey, a first trip of 20 minutes typed as `20` gives 2.5 bass in place of 64.3. A holiday typed as 2025-06-03 beside 2026-01-01 leaves June 3 a weekday.
10. **A few days with most of the fishing.** With three days in each of two groups, and a standard deviation of 1.8 times the mean, margins reached the truth 84% of the time.
11. **Counts of nobody outweigh fish that were seen.** With both counts 0, the small survey gives 0.0 ±0.0 bass for all 5 days. It has notes that say so.
12. **A lake that doesn't list a species can cost it its margin.** Add a lake with one count of nobody to the small survey, and bass for all lakes has an error of "at least 25.0" and no margin. This is the open question in NOTES.md.

## 2027-01-07, again, at fca758a
**One bug found.** It takes a hand-typed file and is rare, but it loses data with no warning. "The small survey" is the one above, with lake L and shift D.

### Bug: ditto marks still swallow a row if it's next to a note of two lines
Give the small survey this counts.csv, which has a third day, and two ditto marks for the clerk:

    lake,date,shift,time,anglers,notes,clerk
    L,2026-06-01,D,09:00,2,,Ann
    L,2026-06-02,D,09:00,4,"windy
    then calm","
    L,2026-06-03,D,09:00,30,,"

- **The right answer** is to refuse line 3 and exit with 1, as it does when the note is on one line, or else to give 600 hours, as it does with `Ann` for each ditto mark. The file is valid CSV, and passes the test for commas that NOTES.md describes. But rule 6 says that no row is silently dropped, and README.md that nothing typed in an ignored column changes a figure.
- **The program** leaves out June 3, gives **150 hours** for all 5 days, and exits with 0.

It also happens if the note follows the second ditto mark, in a later column of that row. And it happens in catches.csv, where losing a row of 3 bass for June 2 gave 25 bass in place of 175. Ditto marks that are escaped as a spreadsheet saves them (`""""`) are read rightly.

### What was tried
- About 9,700 files with quotes and notes in two or three ignored columns. Nine lost a row, and the rest were refused or right.
- 1,500 random schedules of nights, with 00:00 and 24:00 at either end, across holidays and a new year, merged and not. Hours and catch all agreed with a count of the minutes covered.
- Every possible draw of two shifts over two and four days, with and without interviews, against a known total.
- Odd folder names, `..` through a link, a named pipe for a file, and the CSV report fed back in as each file. Headers that are blank or differ only in case or spaces, accents and invisible characters in names, and line numbers after notes of several lines.
- One busy lake in place of many small ones. 109,500 interviews take 3 s with 60 species and 14 s with 300. An unlikely 2,000 take 93 s. A million blank rows, 16,384 columns and 474,500 mistakes each take under a second.

### For the owner to decide
These follow the rules as they stand, but could hurt a user. The worst are first, and the twelve above are still open.

13. **A borrowed rate leans toward the shift that's drawn most often.** Take five weekdays with two 6-hour shifts and 10 anglers in each, who keep 1.5 fish an hour in the morning and 0.5 in the afternoon, or 600 in all. Four days are sampled, and 30% of visits get no interview. Over all the draws that give an estimate, it averages 600 if mornings have a probability of 0.5, but **547 with 0.2, 529 with 0.1 and 653 with 0.8**. With no interviews missed, it's always 600. The ticket on merging kept this pooling, and such rows have `borrowed_rate`. But rule 5 says that a seldom drawn shift doesn't tilt the totals, and README.md names no such tilt. Should the pool allow for the shifts' chances, or should this be a stated limit?
14. **A count after midnight that has its calendar date becomes a second sampled day.** With a shift of 22:00 to 04:00, count 4 at 23:00 on June 1, and 2 at 01:00 on June 2. That one night gets 90.0 ±381.2 hours, where its error should be unknown. On Friday, June 5, in a season to June 7, it turns "only 5 of 7" days into "all 7", though no weekend night was sampled. Only NOTES.md says to use the date on which the shift started. Should README.md tell the clerks?
15. **A misnamed holidays.csv means no holidays.** With June 2 as a holiday, the small survey gives 120 hours and no margin. If the file is called holiday.csv, it gives 150 and a margin. The text report says that the holidays were "none", but the CSV has no sign of it.
16. **Hours that are in no shift are left out of a `complete` total.** Shifts of 08:00 to 12:00 and 17:00 to 18:00, at 0.5 each, give the small survey 120 hours, with no note of the gap. NOTES.md has this rule, but README.md doesn't.
17. **Files that are replaced during a run can be mixed.** A run was held at interviews.csv while the first count became 20 and its catch 3. It gave 150 hours and 75 bass, where the old survey has 150 and 25, and the new one 600 and 750.
18. **A subtotal in catches.csv counts as a species.** A row for `all species` beside the bass doubles the total. The text report then has two rows called `Kept: all species`, with 50.0 and 25.0.
