#!/bin/sh
# Runs the plans in README.md through the built program, $PROGRAM. It runs in an empty folder.
set -eu

# block LANGUAGE N: prints README.md's Nth block of code in that language.
block() {
  awk -v language="$1" -v wanted="$2" \
    '/^```/ { inside = $0 == "```" language && ++seen == wanted; next } inside' \
    "$(dirname "$0")/../README.md"
}

echo "the first example runs as it's shown"
block json 1 > plan.json
mkdir out
ln -s "$PROGRAM" out/standins
sh -ec "$(block sh 1)" > printed
block text 1 | cmp - printed
rm -r out

echo 0123456789abcdef > key

# relay CODE [NAME=VALUE]: runs the plan on standard input, and checks the exit code.
relay() {
  expected=$1
  shift
  code=0
  timeout 60 env "$@" "$PROGRAM" --plan plan.json --key key --out out 2> stderr || code=$?
  [ $code = "$expected" ] || { echo "expected exit code $expected, but got $code: $(cat stderr)"; exit 1; }
}

# saved NAMES: checks whose reports were saved as complete.
saved() {
  names=$(ls out | sed -n 's/\.out$//p' | xargs)
  [ "$names" = "$1" ] || { echo "expected reports for '$1', but got them for '$names'"; exit 1; }
}

records() { printf 'ACME,renews\nRoadrunner Supply,renews\nGlobex,renews\nIntel,ends\n'; }

echo "the example gives the reports that README.md describes"
records | relay 0
saved 'bank legal sales'
test "$(xargs < out/legal.out)" = '2 Acme Corporation 1 Globex'
test "$(xargs < out/sales.out)" = '2 Customer A 1 Globex'
test "$(xargs < out/bank.out)" = '2 Customer A 1 STANDIN_135091394573857768_'

echo "a sort that can't make its temporary files fails the run"
yes Acme,renews | head -n 3000000 | relay 1 TMPDIR="$PWD/missing"
grep -q '^sort: ' stderr
saved ''

# Each program that the plan names gets a wrapper, which logs the call and fails if it's $BROKEN.
mkdir wrappers
for word in $(tr -cs 'a-z0-9_' '\n' < plan.json | sort -u); do
  real=$(command -v "$word") || continue
  cat > "wrappers/$word" <<END
#!/bin/sh
echo "$word \$*" >> "$PWD/calls"
[ "$word \$*" != "\$BROKEN" ] || exit 2
exec "$real" "\$@"
END
  chmod +x "wrappers/$word"
done

records | relay 0 PATH="$PWD/wrappers:$PATH" BROKEN=
mv out complete
sort -u calls > distinct_calls
test -s distinct_calls
while IFS= read -r call; do
  echo "if '$call' fails, the run fails, and only complete reports are saved"
  records | relay 1 PATH="$PWD/wrappers:$PATH" BROKEN="$call"
  for report in out/*.out; do
    [ ! -e "$report" ] || cmp "$report" "complete/${report#out/}"
  done
done < distinct_calls

echo "the example with formats gives the rows that README.md describes"
block json 2 > plan.json
printf '%s\n' '{"customer": "Nestl\u00e9"}' '{"customer": "ACME"}' | relay 0
printf '%s\n' 'Nestlé,renews' '"Acme, Inc.",renews' | cmp - out/legal.out
