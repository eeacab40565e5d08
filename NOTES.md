# Notes

## Open questions about the spec
- **Do fish bite much better at some times of day?** An interview's fish all go to the shift that it's in, even those caught in an earlier one. If fish bite three times as fast before 14:00, unfinished trips put a simulated fishery's catch about 20% high. The files don't say when a fish was caught. Clerks could record only the hours and fish since their shift began, which would need no change here.
- **Do any clerks interview only anglers who have finished?** A shift's hours all get the rate of the trips that ended in it. If trips span shifts, and the long ones catch faster, that comes out low: by 4% to 7% in a simulated fishery, and by about 2% or less once unfinished trips are asked too. Pooling a group's rates might cure it, but would change every catch figure, so we keep a rate for each shift.
- **What does it mean for an interview to "count toward effort"?** Hours fished are expanded from the counts, as is usual in a roving survey, and adding the interviews' hours would count those anglers twice. So we take it to mean that the interview's hours are always in the fishing time that catch is divided by. An interview in a shift whose counts were all zero adds no hours fished, and the text report points it out. If all of a group's counts were zero, its catch is 0 even though a clerk saw fish.
- **Should very short unfinished trips be dropped?** Many departments drop those under half an hour, but that would drop interviews with no catch. We keep them, with less weight.
- **What error should a group with one sampled day have?** We say that it's unknown, and that the season's error is "at least" that of the other groups. We don't borrow a variance from another month.
- **What if a night shift ends after the next day's first shift starts?** That can happen where the next day is in another group, as on a Friday night. We leave the shared time to the next day, shorten the night to match and say so in the text report. That takes the night's last hours to be as busy as the rest of it. We could refuse such shifts, but that would rule out a schedule that follows the sunrise.
- **How is a day's second shift drawn?** We take it to be drawn with equal chances from those that are left. If it's drawn by its probability too, a day is tilted: from 7% low to 3% high in two examples with three shifts.
- **Should unlikely entries be refused?** The spec sets no limits, so we accept a misspelled species, which gets its own rows. The text report lists the interview hours, holidays and species that it used.
- **What are the types of day?** We use two: weekdays, and weekends together with holidays.

## Rules that must always hold
1. Every day of a lake's season is in exactly one sampling group.
2. An interview with no catch always counts toward effort, so it never raises a catch estimate.
3. A group with no samples is reported as unestimated, never as zero, and a season total that leaves it out says so.
4. A group with a single sampled day never claims zero error, and nor does a total that includes it.
5. A shift that is seldom drawn, or a long trip that is often met, doesn't tilt the totals.
6. No row of the survey is silently dropped or counted twice. A row that can't be used stops the report, and is named.
7. No hour of the season is estimated twice.
8. Every warning that the text report gives a group is on that group's rows in the CSV, for the measures that it's about, and on the season rows that add them up.
9. No error of 0.00 appears in the CSV without a warning.

## Other rules
- Names of lakes, shifts, interviews and species match whatever their case. A species is reported as it was first spelled, and only at lakes where catches.csv names it.
- A lake has one season, and the holidays apply to every lake.
- A holidays.csv that's a broken link, or is named in capitals on a disk where case matters, stops the run as any unreadable file does.
- A holiday or a row of shifts.csv that matches no day of a season has no effect, and nor does a repeated holiday. They're allowed, so long as some holiday is in a season's year.
- A day's shifts can't overlap, and hours that are in no shift aren't estimated. Every row of shifts.csv that matches a group applies to it, and none overrides another.
- A shift that ends before it starts runs past midnight. Its counts and interviews have the date on which it started. Counts at 24:00 and 00:00 are the same count, unless the shift lasts all day.
- A day's probabilities may add up to anything from 0.99 to 1.01, and are scaled to 1. They're rounded to six places, and hours to four.
- These rows are refused: a count outside its season or its shift, an interview in a shift with no count, a catch with no interview, an interview with no anglers or no hours, and a second row for the same lake, shift, count, interview or catch.
- A quoted cell may have several lines, but its row is refused if two of them have the commas of a whole row, as happens between two ditto marks.
- No two columns of a file may have the same name, even if they're ignored.
- Mistakes are listed for one file at a time, and a row that isn't valid CSV ends that list.
- A group in which nobody was counted has a catch of zero, even with no interviews.
- Two or more sampled days that agree exactly give an error of zero, and both reports warn of it.
