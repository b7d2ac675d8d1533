#!/bin/sh
# Runs the built program, $PROGRAM, on a log far longer than any real one.
set -eu

cat > contract <<'END'
moments notice
periods loading, rain
clause 1: allow 100 days
clause 2: start at notice
clause 3: stop at end of loading
clause 4: excuse rain until the allowance is spent
clause 5: demurrage USD 1 per minute
END

# Ten years of January, in reverse order. Every ten minutes, two showers overlap and cover five.
awk 'BEGIN {
  print "event,from,to"
  print "notice,2027-01-01 00:00,"
  print "loading,2027-01-01 00:00,2037-01-01 00:00"
  for (year = 2036; year >= 2027; year--) for (day = 31; day >= 1; day--)
    for (hour = 23; hour >= 0; hour--) for (minute = 50; minute >= 0; minute -= 10) {
      at = sprintf("%d-01-%02d %02d", year, day, hour)
      printf "rain,%s:%02d,%s:%02d\n", at, minute + 2, at, minute + 5
      printf "rain,%s:%02d,%s:%02d\n", at, minute, at, minute + 3
    }
}' > log.csv

"$PROGRAM" contract log.csv > out

# Half of the first January is excused, and after that the excuse has lapsed. The call is 3,653
# days, so the overrun is 3,653 - 15.5 - 100 days.
grep -q '^Allowance spent  Mon 2027-04-26 12:00$' out
tail -n 1 out | grep -qF 'The charterer owes USD 5,094,000.00 in demurrage, for 84900:00'
