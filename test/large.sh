#!/bin/sh
# Sends 16 MB with 20,000 customers through the built program, $PROGRAM. It runs in an empty folder.
set -eu

awk 'BEGIN {
  printf "{\"customers\": ["
  for (n = 0; n < 20000; n++) {
    printf "%s{\"name\": \"Firm%d Holdings\", \"aliases\": [\"Firm%d\"]}", n ? "," : "", n, n
  }
  print "], \"analysis\": [\"tee seen\", \"tee /dev/stderr\"], \"audiences\": ["
  print "{\"name\": \"legal\", \"report\": \"cat\", \"sees_all\": true},"
  print "{\"name\": \"slow\", \"report\": \"sleep 1; cat\"}]}"
}' > plan.json

# records SEPARATOR
records() {
  awk -v separator="$1" 'BEGIN {
    for (n = 0; n < 200000; n++) printf "Firm%d Holdings renews for %d years%s", n % 20000, n, separator
  }'
}

# The second half is one line of 8 MB.
(records '\n'; records ' '; echo) > input
"$PROGRAM" --plan plan.json --key key --out out < input 2> errors

cmp input out/legal.out
cmp seen out/slow.out
test "$(grep -c Firm seen errors out/slow.err | xargs)" = "seen:0 errors:0 out/slow.err:0"
test "$(head -n 200000 seen | cut -d ' ' -f 1 | sort -u | wc -l)" = 20000

# An error file may break a very long line, so only the rest is compared.
test "$(tr -d '\n' < input | cksum)" = "$(tr -d '\n' < out/legal.err | cksum)"

# The same again, with a code name for every customer. The analysis is sent just what it was before.
sed -E 's/\["Firm([0-9]+)"\]/&, "code_name": "Customer \1"/g' plan.json > code_names.json
mv seen seen_before
grep -v '^standins: made a new key' errors > errors_before
"$PROGRAM" --plan code_names.json --key key --out out < input 2> errors
cmp seen_before seen
cmp errors_before errors
cmp input out/legal.out
sed -E 's/Firm([0-9]+) Holdings/Customer \1/g' input | cmp - out/slow.out
test "$(tr -d '\n' < out/slow.out | cksum)" = "$(tr -d '\n' < out/slow.err | cksum)"

# The longest name that the limits allow has 1,000 blanks, with 1,000 invisible characters by each.
# After it comes half a name, and a run of those that's too long to be waited for.
LC_ALL=C awk 'BEGIN {
  for (n = 0; n < 1000; n++) run = run "\342\200\213"
  printf "F\303\255rm7%s", run
  for (n = 0; n < 1000; n++) printf " %s", run
  printf "Holdings, Fir"
  for (n = 0; n < 1000; n++) printf "%s", run
  print "."
}' > input
"$PROGRAM" --plan plan.json --key key --out out < input 2> errors
test "$(LC_ALL=C tr -d '\342\200\213' < out/legal.out)" = "Firm7 Holdings, Fir."
test "$(wc -c < seen)" = $((27 + 5 + 3000000 + 2))

# 8 MB of names that each overlap the one before, and then 100,000 bad tokens with names in them.
cat > plan.json <<END
{"customers": [{"name": "A B"}, {"name": "B A"}, {"name": "Stan", "aliases": ["1", "2", "3", "4"]}],
 "analysis": ["tee seen", "tr A-Z a-z"], "audiences": [{"name": "bank", "report": "cat"}]}
END
yes 'a b' | head -n 2000000 > input
sed 's/, "tr A-Z a-z"//' plan.json > chain.json
"$PROGRAM" --plan chain.json --key key --out out < input
cmp seen out/bank.out
test "$(grep -c '^STANDIN_[0-9]*_\( STANDIN_[0-9]*_\)\?$' seen)" = 2000000

code=0
yes Stan | head -n 100000 | "$PROGRAM" --plan plan.json --key key --out out > listed || code=$?
test $code = 3
tr A-Z a-z < seen | cmp - out/bank.out
sed 's/.* //' listed | cmp - out/bank.out
