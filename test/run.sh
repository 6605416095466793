#!/bin/sh
# Tests the built program, $PROGRAM. It runs in an empty folder.
set -eu

echo '{"customers": [{"name": "Acme"}], "analysis": ["cat"],
       "audiences": [{"name": "all", "report": "cat"}]}' > plan.json
echo Acme | "$PROGRAM" --plan plan.json --key key > first
echo ACME | "$PROGRAM" --plan plan.json --key key > second
grep -q '^STANDIN_[0-9]*_$' first
cmp first second
test "$(stat -c %a key)" = 600
