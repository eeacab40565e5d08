# Notes

## Rules that must always hold
1. Every day of a lake's season is in exactly one sampling group, merged or not. A merged group replaces its months, and every rule for a group applies to it, and not to them.
2. An interview with no catch always counts toward effort, so it never raises the catch of a group, or of a season whose groups stay the same. It may when it changes what's merged. That effort is the fishing time that catch is divided by, and no trip is too short for it.
3. A group with no samples is reported as unestimated, never as zero, and a total that leaves it out says so, for a season or for all lakes.
4. A group with a single sampled day never claims zero error, and nor does a total that includes it.
5. A shift that is seldom drawn, or a long trip that is often met, doesn't tilt the totals. This takes a day's further shifts, after its first, to be drawn with equal chances. The one exception is a borrowed catch rate, which leans toward the shift that's drawn most often.
6. No row of the survey is silently dropped or counted twice, and nothing typed in an ignored column changes a figure. A row that can't be used stops the report, and is named. The one exception is ditto marks in a row that also lacks a cell, which README.md gives as a limit.
7. No hour of the season is estimated twice.
8. Every warning that the text report gives a group is on that group's rows in the CSV, for the measures that it's about, and on the `season` and `all_lakes` rows that add them up.
9. No error of 0.00 appears in the CSV without a warning.
10. Merging never changes a season's hours fished, beyond rounding, or the days that they cover.
11. With `--merge-thin`, a lake with two sampled days of each type has a margin for its season's hours. With interviews on two days of each type, it has one for every season figure.
12. The report is always the one that the options asked for, and `--all-lakes` only adds to its end.
13. Each lake is added into the total for all lakes exactly once. A lake that doesn't list a species adds zero to it, but its gaps and unknown error still count, as if it listed the species and none was caught.
14. No group has more degrees of freedom than its sampled days less one, so a merged group's effective days never narrow a margin.

## Other rules
- Names of lakes, shifts, interviews and species match whatever their case. A species is reported as it was first spelled, and only at lakes where catches.csv names it and in the total for all lakes.
- A lake has one season, and the holidays apply to every lake.
- A holidays.csv that's a broken link, or is named in capitals on a disk where case matters, stops the run as any unreadable file does.
- A holiday or a row of shifts.csv that matches no day of a season is allowed and has no effect, and so is a repeated holiday.
- A day's shifts can't overlap. Every row of shifts.csv that matches a group applies to it, and none overrides another.
- Counts at 24:00 and 00:00 are the same count, unless the shift lasts all day.
- A day's probabilities may add up to anything from 0.99 to 1.01, and are scaled to 1. They're rounded to six places.
- These rows are refused: a count outside its season or its shift, an interview in a shift with no count, a catch with no interview, an interview with no anglers or no hours, and a second row for the same lake, shift, count, interview or catch.
- A lone CR in a quoted cell counts as a line break.
- A header of several lines can look wider than its rows. So unless a row of one line has as many cells, a whole row is taken to have only the header's cells up to its first line break, or the required columns and one more if that's larger.
- Mistakes are listed for one file at a time, and a row that isn't valid CSV ends that list.
- A merged group has one note for each shift whose night is shortened, even if its months write that shift's name in different capitals.
- A merged group of more than 120 months is set apart in the table of samples, under the headings again, so that its label doesn't widen every other row.
