#!/bin/sh
# Runs the built program, $PROGRAM, on a parliament of 20,000 members in 400 regions.
set -e

# Members alternate among the regions. In the first 150 regions all vote yes, and in the rest all
# vote no, so 51 more regions have to be won, at 26 votes each.
awk 'BEGIN {
  majority = "{\"share\": \"more than 1/2\", \"base\": \"yes_and_no\"}"
  printf "{\"standing_orders\": {\"federal\": {\"majority\": %s,", majority
  printf "\"quorum\": {\"minimum\": \"more than 1/2\", \"counts_proxies\": false},"
  printf "\"regional\": {\"regions\": \"more than 1/2\", \"majority\": %s}}},\n\"roll\": [", majority
  for (i = 0; i < 20000; i++) printf "%s{\"name\": \"m%d\", \"region\": \"r%d\"}\n", i ? "," : "", i, i % 400
  printf "], \"present\": ["
  for (i = 0; i < 20000; i++) printf "%s\"m%d\"\n", i ? "," : "", i
  printf "], \"motions\": [{\"title\": \"Large\", \"kind\": \"federal\", \"ballots\": ["
  for (i = 0; i < 20000; i++)
    printf "%s{\"member\": \"m%d\", \"vote\": \"%s\"}\n", i ? "," : "", i, i % 400 < 150 ? "yes" : "no"
  print "]}]}"
}' > large.json

expect_line() {
  grep -qF -- "$1" out || { echo "expected '$1', but the output begins: $(head out)"; exit 1; }
}

"$PROGRAM" large.json > out
expect_line 'FAILED: Large (federal)'
expect_line '7500 yes, 12500 no'
# The 1,326 votes that win the regions are among the 2,501 that win the overall majority.
expect_line 'It would have carried with 2501 votes changed to yes'
expect_line 'That would make it 10001 yes to 9999 no'

# The same sitting as a sheet gets the same report.
head -n 1 large.json | sed 's/,$/}/' > orders.json
awk 'BEGIN {
  print "Name,Region,Large (federal)"
  for (i = 0; i < 20000; i++) printf "m%d,r%d,%s\n", i, i % 400, i % 400 < 150 ? "yes" : "no"
}' > large.csv
"$PROGRAM" orders.json --sheet large.csv > from_sheet
cmp out from_sheet

# However many of its marks are wrong, each gets a line.
sed 's/,no$/,nay/' large.csv > wrong.csv
code=0
"$PROGRAM" orders.json --sheet wrong.csv > out 2> err || code=$?
test "$code" = 1
test ! -s out
test "$(wc -l < err)" -eq 12500
tail -n 1 err | grep -q '^carry: C20001: "nay"'

# Half of the regions vote yes and half no. The chair, from a region of their own, breaks both ties.
awk 'BEGIN {
  print "Name,Region,Large (federal)"
  for (i = 0; i < 20000; i++) printf "m%d,r%d,%s\n", i, i % 400, i % 2 ? "yes" : "no"
  print "Chair,Capital,casting yes"
}' > tied.csv
"$PROGRAM" orders.json --sheet tied.csv > out
expect_line 'CARRIED: Large (federal)'
expect_line 'Tied at 10000 each. Chair gave the casting vote: yes.'
expect_line 'It would have failed with 1 vote changed to no'

# With the first sitting's regions listed, and 200 more that have no members, 151 more have to be won.
awk 'BEGIN {
  printf "{\"regions\": ["
  for (i = 0; i < 600; i++) printf "%s\"R%d\"", i ? "," : "", i
  print "],"
}' > listed.json
tail -c +2 large.json >> listed.json
"$PROGRAM" listed.json > out
expect_line '1/2 of 600 = 300'
expect_line 'It would have carried with 3926 votes changed to yes'

code=0
head -c 1000 large.json | "$PROGRAM" > out 2> err || code=$?
test "$code" = 1
test ! -s out

# A ruling that couldn't be written isn't reported as a success.
code=0
"$PROGRAM" large.json > /dev/full 2> err || code=$?
test "$code" = 3
