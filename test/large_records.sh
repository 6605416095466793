#!/bin/sh
# Sends the largest records, and many small ones, through the built program, $PROGRAM. It runs in an
# empty folder.
set -eu

limit=$((16 << 20))
echo 0123456789abcdef > key

# relay CODE FORMAT ANALYSIS: runs a plan on standard input, and checks the exit code.
relay() {
  cat > plan.json <<END
{"customers": [{"name": "Acme, Inc.", "aliases": ["Acme"]}], "records": "$2", "analysis": ["$3"],
 "audiences": [{"name": "legal", "report": "cat", "sees_all": true}]}
END
  code=0
  timeout 60 sh -c 'export RELAY_PID=$$; exec "$@"' - \
    "$PROGRAM" --plan plan.json --key key --out out 2> stderr || code=$?
  [ "$code" = "$1" ] || { echo "expected exit code $1, but got $code: $(cat stderr)"; exit 1; }
}

# repeated CHAR COUNT
repeated() { head -c "$2" /dev/zero | tr '\0' "$1"; }

# two_records SIZE: the second has that many bytes, between a byte order mark and a line end.
two_records() { printf '1\n\357\273\277"'; repeated x $(($1 - 2)); printf '"\r\n'; }

for format in csv jsonl; do
  echo "$format: a record of 16 MiB passes, and one more byte is refused"
  two_records $limit > largest
  relay 0 $format cat < largest
  cmp largest out/legal.out
  two_records $((limit + 1)) > too_large
  relay 1 $format cat < too_large
  grep -qx 'standins: input, line 2: the record is over 16 MiB' stderr
  relay 1 $format 'cat too_large' < /dev/null
  grep -qx 'standins: results, line 2: the record is over 16 MiB' stderr
  test ! -e out/legal.out
done

echo "a quoted field that never ends is refused"
(printf '"'; yes) | relay 1 tsv cat
grep -q 'input, line 1' stderr

echo "JSON may nest as deeply as its size allows"
(repeated '[' $((limit / 2)); repeated ']' $((limit / 2))) > deepest
relay 0 jsonl cat < deepest
cmp deepest out/legal.out

echo "a row may be full of names"
yes Acme | head -n $((limit / 28)) | paste -s -d , | relay 0 csv cat
yes '"Acme, Inc."' | head -n $((limit / 28)) | paste -s -d , | cmp - out/legal.out

echo "a command may stop reading records that never end"
yes Acme,renews | relay 0 csv 'head -n 1'
test "$(cat out/legal.out)" = '"Acme, Inc.",renews'

echo "memory doesn't grow with the number of records"
for count in 100000 2000000; do
  yes Acme,renews | head -n $count | relay 0 csv "cat; cat /proc/\$RELAY_PID/status > status$count"
  test "$(grep -cx '"Acme, Inc.",renews' out/legal.out)" = $count
done

peak_kb() { awk '$1 == "VmHWM:" { print $2 }' "status$1"; }
test "$(peak_kb 2000000)" -lt $(($(peak_kb 100000) + 8000))
