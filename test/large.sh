#!/bin/sh
# Runs the built program on a whole state's survey, and on the most extreme values that it accepts.
set -eu

expect_line() {
  grep -qxF -- "$1" out || { echo "expected the line '$1', but got: $(head -5 out)"; exit 1; }
}

# A year at each lake, with 8 sampled days a month, 10 interviews a day and 20 species.
mkdir state
awk -v lakes="${LAKES:-500}" 'BEGIN {
  print "lake,first_day,last_day" > "state/lakes.csv"
  print "shift,start,end,probability\nAM,06:00,14:00,0.5\nPM,14:00,22:00,0.5" > "state/shifts.csv"
  print "lake,date,shift,time,anglers" > "state/counts.csv"
  print "lake,date,shift,interview,anglers,hours,trip" > "state/interviews.csv"
  print "lake,date,interview,species,kept,released" > "state/catches.csv"
  for (lake = 1; lake <= lakes; lake++) {
    print "Lake " lake ",2026-01-01,2026-12-31" > "state/lakes.csv"
    for (month = 1; month <= 12; month++) for (day = 1; day <= 8; day++) {
      visit = sprintf("Lake %d,2026-%02d-%02d", lake, month, day)
      print visit ",AM,07:00,4\n" visit ",AM,11:00,6" > "state/counts.csv"
      for (id = 1; id <= 10; id++) {
        print visit ",AM," id ",1,2,unfinished" > "state/interviews.csv"
        if (id > 5) print visit "," id ",Fish " (day * 5 + id) % 20 ",1,2" > "state/catches.csv"
      }
    }
  }
}'
"$PROGRAM" state --format csv > out

# Each day has 5 anglers for 16 hours, who keep a quarter of a fish an hour.
expect_line 'Lake 1,season,,,hours,,complete,29200.00,0.00,0.00,,365,365,same_hours zero_error'
test "$(grep -c ',season,,,kept,,complete,7300.00,' out)" = "${LAKES:-500}"

# Every lake is added in, even if no two of them list the same species.
mkdir chain
cp state/*.csv chain
awk -F, -v OFS=, 'NR > 1 { $4 = $4 " of " $1 } 1' state/catches.csv > chain/catches.csv
"$PROGRAM" chain --format csv --all-lakes > out
days=$((365 * ${LAKES:-500}))
expect_line ",all_lakes,,,hours,,complete,$((80 * days)).00,0.00,0.00,,$days,$days,same_hours zero_error"
grep -q "^,all_lakes,,,kept,,complete,$((20 * days)).00," out
test "$(grep -c '^,all_lakes,' out)" = $((3 + 40 * ${LAKES:-500}))

# With interviews in December alone, each lake's year is merged into two groups.
for file in interviews catches; do
  grep -E '^lake,|,2026-12-' "state/$file.csv" > december
  mv december "state/$file.csv"
done
"$PROGRAM" state --format csv --merge-thin > out
test "$(grep -c ',season,,,kept,,complete,7300.00,' out)" = "${LAKES:-500}"
test "$(grep -c '^Lake 1,group,.*,hours,' out)" = 2

mkdir extreme
cat > extreme/lakes.csv <<END
lake,first_day,last_day
Sea,0000-01-01,9999-12-31
END
cat > extreme/shifts.csv <<END
shift,start,end,probability
Rare,00:00,23:59,0.000001
Usual,23:59,24:00,1
END
cat > extreme/counts.csv <<END
lake,date,shift,time,anglers
Sea,9999-12-30,Rare,00:00,4294967295
Sea,9999-12-31,Usual,24:00,4294967295
END
cat > extreme/interviews.csv <<END
lake,date,shift,interview,anglers,hours,trip
Sea,9999-12-30,Rare,1,1,0.0001,unfinished
Sea,9999-12-31,Usual,1,4294967295,24,finished
END
cat > extreme/catches.csv <<END
lake,date,interview,species,kept,released
Sea,9999-12-30,1,Cod,4294967295,4294967295
END
"$PROGRAM" extreme > out
expect_line 'Sea: 0000-01-01 to 9999-12-31, 3,652,425 days'
if grep -E 'NaN|Infinity' out; then exit 1; fi

# One more count in every year makes a merge that passes over thousands of unsampled months.
awk 'BEGIN { for (year = 0; year < 9999; year++) printf "Sea,%04d-06-01,Rare,00:00,1\n", year }' \
  >> extreme/counts.csv
"$PROGRAM" extreme --merge-thin --all-lakes > out
test "$(grep -c '^Hours fished .*±' out)" = 2
if grep -E 'NaN|Infinity' out; then exit 1; fi
