#!/bin/sh
# Runs the built program, $PROGRAM, on a log far longer than any real one.
set -eu

cat > contract <<'END'
moments notice
periods loading, rain
clause 1: allow 100 days
clause 2: start at notice
clause 3: stop at end of loading
clause 4: excuse rain until the allowance is spent
clause 5: demurrage USD 1 per minute
END

# Ten years of January, in reverse order. Every ten minutes, two showers overlap and cover five.
awk 'BEGIN {
  print "event,from,to"
  print "notice,2027-01-01 00:00,"
  print "loading,2027-01-01 00:00,2037-01-01 00:00"
  for (year = 2036; year >= 2027; year--) for (day = 31; day >= 1; day--)
    for (hour = 23; hour >= 0; hour--) for (minute = 50; minute >= 0; minute -= 10) {
      at = sprintf("%d-01-%02d %02d", year, day, hour)
      printf "rain,%s:%02d,%s:%02d\n", at, minute + 2, at, minute + 5
      printf "rain,%s:%02d,%s:%02d\n", at, minute, at, minute + 3
    }
}' > log.csv

"$PROGRAM" contract log.csv > out

# Half of the first January is excused, and after that the excuse has lapsed. The call is 3,653
# days, so the overrun is 3,653 - 15.5 - 100 days.
grep -q '^Allowance spent  Mon 2027-04-26 12:00$' out
tail -n 1 out | grep -qF 'The charterer owes USD 5,094,000.00 in demurrage, for 84900:00'
"$PROGRAM" --deductions contract log.csv > out
grep -q '^Total deducted    372:00$' out

# With a remark of two lines on every row, and a time after it, only the notes change.
awk 'NR == 1 { print $0 ",remarks,entered"; next }
  { print $0 ",\"hatches closed\nmaster informed\",2037-01-01 00:00" }' log.csv > remarks.csv
"$PROGRAM" --deductions contract remarks.csv > noted
grep -v 'of the log were read as one row' noted | diff out -
grep '^Note:' noted > notes
[ "$(wc -l < notes)" -eq 89283 ]
head -n 1 notes | grep -qF 'more than 21 days, from 2027-01-01 00:00 to 2037-01-01 00:00.'
tail -n 1 notes | grep -qF 'lines 178564 to 178565 of the log were read as one row.'

# At a third, that January counts 15.5 + 15.5 / 3 days, and the other nine have 15.5 days each at
# 59/60. The overrun is 3,653 days, less 15.5 * 2/3, less 139.5 / 60, less 100.
sed 's|excuse rain|count rain at 1/3|' contract > in-part
echo 'clause 6: count rain at 59/60' >> in-part
"$PROGRAM" in-part log.csv > out
grep -q '^Allowance spent  Wed 2027-04-21 08:00$' out
tail -n 1 out | grep -qF 'The charterer owes USD 5,098,092.00 in demurrage, for 84968:12:00'

# Both clauses apply in that first January, and only the lower share takes anything off.
"$PROGRAM" --deductions in-part log.csv > out
grep -q '^4 (1/3)         248:00:00$' out
grep -q '^6 (59/60)        55:48:00$' out
grep -q '^Total deducted  303:48:00$' out

# The whole calendar, at a second a minute.
cat > longest <<'END'
clause 1: allow 1 minute
clause 2: start at 0000-01-01 00:00
clause 3: stop at 9999-12-31 23:59
clause 4: count 0000-01-01 00:00 to 9999-12-31 23:59 at 1/60
clause 5: demurrage USD 60 per minute
END
echo 'event,from,to' > empty.csv
"$PROGRAM" longest empty.csv > out
tail -n 1 out | grep -qF 'The charterer owes USD 5,259,491,939.00 in demurrage, for 1460969:58:59'
"$PROGRAM" --deductions longest empty.csv > out
grep -q '^Total deducted  86197229:59:01$' out

# With two excuses as well, the calendar still comes off just once.
echo 'clause 6: excuse 0000-01-01 00:00 to 9999-12-31 23:59' >> longest
echo 'clause 7: excuse 0000-01-01 00:00 to 9999-12-31 23:59' >> longest
"$PROGRAM" --deductions longest empty.csv > out
grep -q '^Total deducted  87658199:59:00$' out
