#!/bin/sh
# Runs far more districts and exemptions than any real property has through the built program.
. test/common.sh

# Each of 10,000 districts asks for 1 mill of a 5,000-mill ceiling, and so is charged half a mill.
# The 1,000 exemptions take all the value from the first 1,000 districts.
awk 'BEGIN {
  printf "{\"property\":{\"market_value\":1000000000,\"exemptions\":["
  for (i = 0; i < 1000; i++)
    printf "%s{\"name\":\"e%d\",\"takes_off\":{\"percent\":100},\"covers\":[{\"district\":\"d%d\"}]}", (i ? "," : ""), i, i
  printf "]},\"area\":{\"rate_ceiling\":5000,\"districts\":["
  for (i = 0; i < 10000; i++)
    printf "%s{\"name\":\"d%d\",\"levies\":[{\"name\":\"General\",\"rate\":1,\"is_under_ceiling\":true}]}", (i ? "," : ""), i
  printf "]},\"proposal\":{\"district\":\"d9999\",\"levy\":{\"name\":\"New\",\"rate\":10000,\"is_under_ceiling\":true}}}"
}' > large.json

# The proposal halves every other rate again, so 9,000 districts each lose $250,000, and it's
# charged 2,500 mills itself.
"$PROGRAM" large.json > report
grep -qF 'would add $250,000,000.00' report
"$PROGRAM" --json large.json > report.json
grep -qF '"total": 4500000000.00' report.json
grep -qF '"cost": 250000000.00' report.json

# The same assessment, made of a capped one and improvements, gives the same bills.
sed 's/"market_value":1000000000/"market_value":2e9,"last_assessment":5e8,"improvements":4e8/
  s/"rate_ceiling"/"assessment_cap":20,&/' large.json > improved.json
"$PROGRAM" improved.json > improved
grep -qF 'That includes $400,000,000.00 for improvements.' improved
"$PROGRAM" --json improved.json | cmp - report.json

# The report is larger than a pipe holds, so a reader that stops early loses the rest of it.
{ "$PROGRAM" large.json 2> err || echo $? > code; } | head -n 1 > first_line
echo 3 | diff - code
grep -qF 'Market value' first_line
grep -qF 'the output is incomplete' err

# One levy replaces 10,000 of a thousandth of a mill each, and half of those expire. Each has an
# exemption of its own, which is lost. "All" names every one, and so is carried over.
awk 'BEGIN {
  printf "{\"property\":{\"market_value\":4000000,\"exemptions\":["
  for (i = 0; i < 10000; i++)
    printf "{\"name\":\"e%d\",\"takes_off\":{\"percent\":25},\"covers\":[{\"district\":\"d\",\"levy\":\"l%d\"}]},", i, i
  printf "{\"name\":\"All\",\"takes_off\":{\"percent\":50},\"covers\":["
  for (i = 0; i < 10000; i++) printf "%s{\"district\":\"d\",\"levy\":\"l%d\"}", (i ? "," : ""), i
  printf "]}]},\"area\":{\"districts\":[{\"name\":\"d\",\"levies\":["
  for (i = 0; i < 10000; i++)
    printf "%s{\"name\":\"l%d\",\"rate\":0.001,\"is_under_ceiling\":true}", (i ? "," : ""), i
  printf "]}]},\"proposal\":{\"district\":\"d\",\"levy\":{\"name\":\"New\",\"rate\":10,\"is_under_ceiling\":true},\"replaces\":["
  for (i = 0; i < 10000; i++)
    printf "%s{\"levy\":\"l%d\",\"expires\":%s}", (i ? "," : ""), i, (i % 2 ? "true" : "false")
  printf "]}}"
}' > replacement.json

"$PROGRAM" replacement.json > report
grep -qF "If it passes, you'd pay \$10,000.00 more than" report
grep -qF "If it fails, you'd pay \$5,000.00 less than" report
test "$(grep -c "wouldn't cover the new levy" report)" = 10000
