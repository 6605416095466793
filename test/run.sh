#!/bin/sh
# Tests the built program, $PROGRAM, with real commands and pipes. It runs in an empty folder.
set -eu

# plan ANALYSIS [REPORT]: ANALYSIS is the items of a JSON list, and REPORT is legal's command.
plan() {
  cat > plan.json <<END
{"customers": [{"name": "Acme Corp", "aliases": ["Acme"]}, {"name": "Globex"}],
 "analysis": [$1],
 "audiences": [{"name": "legal", "report": "${2:-cat}", "sees_all": true},
               {"name": "sales", "report": "cat", "sees": ["Globex"]}]}
END
}

# relay CODE: runs the plan on standard input, and checks the exit code.
relay() {
  code=0
  timeout 60 "$PROGRAM" --plan plan.json --key key --out out > stdout 2> stderr || code=$?
  [ "$code" = "$1" ] || { echo "expected exit code $1, but got $code: $(cat stderr)"; exit 1; }
}

# holds FILE TEXT
holds() {
  [ "$(cat "$1")" = "$2" ] || { echo "expected '$2' in $1, but got: $(cat "$1")"; exit 1; }
}

# complained TEXT: checks the error output, apart from the hints that the runtime adds.
complained() {
  sed '/^Exec: /d' stderr > complaint
  holds complaint "$1"
}

echo "a name that's divided between reads is replaced, and restored only for legal"
plan '"tee seen", "sort -k 2"'
(printf 'Globex 2\nAC'; sleep 0.3; printf 'ME 1\n') | relay 0
globex=$(sed -n 's/ 2$//p' seen)
acme=$(sed -n 's/ 1$//p' seen)
test "$(grep -c '^STANDIN_[0-9]*_ [12]$' seen)" = 2
holds out/legal.out "$(printf 'Acme Corp 1\nGlobex 2')"
holds out/sales.out "$(printf '%s 1\nGlobex 2' "$acme")"
test "$(stat -c %a key out out/legal.out | xargs)" = "600 700 600"

echo "the next run has the same tokens"
echo 'Acme Corp globex' | relay 0
holds seen "$acme $globex"

echo "a command may stop reading early"
plan '"cat", "cat", "head -n 1"'
yes Acme | relay 0
holds out/legal.out 'Acme Corp'
plan '"cat"' 'head -n 1'
yes Globex | head -n 200000 | relay 0
holds out/legal.out Globex
test "$(wc -l < out/sales.out)" = 200000

echo "after a failure nothing sees its input end, even if it ignores SIGTERM"
plan "\"echo half; sleep 0.5; exit 4\", \"trap '' TERM; cat; touch finished\"" \
  "trap '' TERM; cat; touch finished"
relay 1 < /dev/null
holds stderr 'standins: analysis 1 exited with 4'
test ! -e finished
test ! -e out/legal.out

echo "a stage that fails is noticed if it's listed as its own command"
plan '"cat; exit 2", "uniq -c", "sort -rn"'
echo Acme | relay 1
holds stdout ''
complained 'standins: analysis 1 exited with 2'
test ! -e out/legal.out

echo "a pipeline succeeds or fails as its last command does, in a report too"
plan '"(cat; exit 2) | cat"' '(cat; exit 2) | cat'
echo Acme | relay 0
holds out/legal.out 'Acme Corp'
plan '"cat | (cat; exit 2)"'
echo Acme | relay 1
test ! -e out/legal.out
plan '"cat"' 'cat | (cat; exit 2)'
echo Acme | relay 1
test ! -e out/legal.out

echo "error output follows the same rules"
plan '"cat >&2; exit 2"' 'echo Acm >&2'
echo 'Acme, Globex' | relay 1
grep -qx "$acme, $globex" stderr
grep -qx 'Acme Corp, Globex' out/legal.err
holds out/sales.err "$acme, Globex"
if grep -q Acm stderr; then echo "a report's errors were shown to everybody"; exit 1; fi
test "$(stat -c %a out/legal.err)" = 600

echo "error output that can't be written fails the run, unless there's none"
for command in 'cat:0' 'cat >&2:1'; do
  plan "\"${command%:*}\""
  full=0 closed=0
  echo Acme | "$PROGRAM" --plan plan.json --key key --out out 2> /dev/full || full=$?
  echo Acme | "$PROGRAM" --plan plan.json --key key --out out 2>&- || closed=$?
  test "$full $closed" = "${command#*:} ${command#*:}"
done

echo "half a name isn't shown when its writer is killed, or exits from a trap"
for ending in 'kill -KILL $$' "sh -c 'kill -PIPE \$\$'" "trap 'exit 1' TERM; sleep 60 & touch waiting; wait"; do
  rm -f waiting
  plan "\"printf 'saw Globe' >&2; $ending\", \"until [ -e waiting ]; do sleep 0.1; done 2>&1; exit 1\""
  relay 1 < /dev/null
  grep -qx 'saw ' stderr || { echo "after '$ending': $(cat stderr)"; exit 1; }
done

echo "a token that's cut short is listed, and isn't restored"
plan '"cut -c 1-25"'
echo Acme | relay 3
holds stdout "results, line 1: damaged token ${acme%?_}"
holds out/legal.out "${acme%?_}"

echo "SIGTERM lets the commands clean up, and ends what they started"
plan '"sleep 60 & echo $! > pid; wait"' \
  "trap 'touch cleaned; exit 1' TERM; touch ready; cat; touch finished"
"$PROGRAM" --plan plan.json --key key --out out < /dev/null 2> stderr &
relay_pid=$!
for _ in $(seq 300); do [ -s pid ] && [ -e ready ] || sleep 0.1; done
kill -TERM $relay_pid
code=0
wait $relay_pid || code=$?
test $code = 143
test -e cleaned
test ! -e finished
test ! -e "/proc/$(cat pid)"

echo "commands are still stopped cleanly while nobody reads standard error"
mkfifo stalled
for trigger in signal failure; do
  rm -f ready cleaned failure
  plan '"yes >&2", "until [ -e failure ]; do sleep 0.1; done; exit 1"' \
    "trap 'touch cleaned; exit 1' TERM; touch ready; cat"
  "$PROGRAM" --plan plan.json --key key --out out < /dev/null 2> stalled &
  relay_pid=$!
  exec 3< stalled
  for _ in $(seq 300); do [ -e ready ] || sleep 0.1; done
  sleep 0.5  # The pipe fills up.
  if [ $trigger = signal ]; then kill -TERM $relay_pid; else touch failure; fi
  for _ in $(seq 100); do [ -e cleaned ] || sleep 0.1; done
  [ -e cleaned ] || { echo "after a $trigger, the report got no SIGTERM"; exit 1; }
  exec 3<&-
  if wait $relay_pid; then echo "after a $trigger, the run succeeded"; exit 1; fi
done

echo "a command that's stopped for using the terminal fails, and doesn't hang the run"
plan '"kill -TTIN $$"'
relay 1 < /dev/null
complained 'standins: analysis 1 tried to use the terminal'

echo "a command whose background work has to be killed hasn't succeeded"
plan '"sleep 60 &"'
relay 1 < /dev/null
complained 'standins: analysis 1 left processes running, which were killed'

echo "SIGPIPE is a failure if the next command was still reading"
plan '"kill -PIPE $$", "cat"'
relay 1 < /dev/null
holds stderr 'standins: analysis 1 was killed by signal 13'

echo "input that can't be read is a failure"
plan '"cat"'
relay 1 < .
test ! -e out/legal.out

echo "someone else's lock on an error file isn't waited for, and its path isn't printed"
cat > lock.sh <<'END'
written() { timeout 30 sh -c "until grep -qs $1 Acme/legal.err; do sleep 0.1; done"; }
echo first >&2
written first && { flock 3 && echo second >&2 && written second; } 3< Acme/legal.err
END
plan '"sh lock.sh"'
"$PROGRAM" --plan plan.json --key key --out Acme < /dev/null 2> stderr
holds stderr "$(printf 'first\nsecond')"
holds Acme/legal.err "$(printf 'first\nsecond')"

echo "a run finishes in its own folder, if that's moved or a link to it is changed"
for change in 'mv out old' 'rm out'; do
  rm -rf out old
  [ "$change" = 'mv out old' ] || { mkdir old; ln -s old out; }
  others='mkdir out; echo other | tee out/legal.partial > out/legal.err'
  plan "\"cat > seen; $change; $others; cat seen >&2; cat seen\""
  echo Acme | relay 0
  holds old/legal.out 'Acme Corp'
  holds old/legal.err 'Acme Corp'
  test "$(cat out/* | xargs)" = 'other other'
  test ! -e out/legal.out
done

echo "an error file that someone else makes is replaced, and gets no name"
plan '"echo other > theirs; chmod 666 theirs; ln theirs out/legal.err; cat >&2"'
echo Acme | relay 0
holds theirs other
holds out/legal.err 'Acme Corp'
test "$(stat -c %a out/legal.err)" = 600
