#!/bin/sh
# Real suites: the ticket's cases, time limits, signals, and samples that could harm each other.
set -e
. "$(dirname "$0")/common.sh"
export HERE="$PWD"

is_gone() { ! grep -qs '^State:.[^Z]' "/proc/$(cat "$1")/status"; }

echo "samples run in the order that saves most"
traced() { echo "{\"name\": \"$1\", \"load\": \"echo load $1 >> $HERE/trace\", \"load_seconds\": $2}"; }
new_pool 1 "$(traced alps 90), $(traced oslo 20), $(traced rome 40)"
for sample in a:alps b:oslo c:alps d:rome 'e:alps oslo' f:oslo; do
  echo "${sample%:*} | ${sample#*:} | | echo ${sample%:*} >> \"\$HERE/trace\""
done | write_suite
expect_exit 0 sandpool suite suite.json
expect_lines out 'a: pass' 'b: pass' 'c: pass' 'd: pass' 'e: pass' 'f: pass' '6 of 6 passed'
expect_lines trace 'load oslo' b f 'load alps' e a c 'load rome' d

echo "each has its own result and log"
new_pool 1 '{"name": "alps", "load": "echo peaks > tiles", "load_seconds": 90},
  {"name": "sea", "load": "echo no route; exit 9", "load_seconds": 20}'
mkdir logs
echo "last night's log, which was longer" > logs/reader.log
cat > suite.json <<'END'
{"samples": [
  {"name": "hang", "command": ["sh", "-c", "echo junk > alps/tiles; exec sleep 30"], "regions": ["alps"], "timeout_seconds": 1},
  {"name": "reader", "command": ["sh", "-c", "cat; cat alps/tiles; echo oops >&2; exit 125"], "regions": ["alps"]},
  {"name": "sailor", "command": ["true"], "regions": ["sea"]},
  {"name": "ghost", "command": ["./nowhere.sh"]},
  {"name": "litter", "command": ["touch", "note"]}
]}
END
echo 'not for the samples' | expect_exit 1 sandpool suite suite.json
expect_lines out 'hang: timeout, mess' 'reader: fail (exit 125)' 'sailor: error' \
  'ghost: fail (exit 127)' 'litter: pass, mess' '1 of 5 passed'
[ "$(sort err)" = "$(grep : out | sort)" ] || fail "standard error has: $(cat err)"
expect_lines logs/reader.log peaks oops
expect_lines logs/sailor.log 'no route' 'sandpool: loading sea failed with exit code 9'
sandpool report > out
grep -Eq '^Runs +4$' out || fail "$(cat out)"
grep -Eq '^hang +1 +1 +0 +0 +0 +1 +0 +0:01:30 +alps/tiles$' out || fail "$(cat out)"

echo "an unknown region is refused before anything runs, and lost output is a failure"
printf 'fine | alps | | touch "$HERE/ran"\nlost | atlantis | | true\n' | write_suite
expect_exit 125 sandpool suite suite.json
expect_text err atlantis
[ ! -s out ] && [ ! -e ran ] || fail "something ran"
echo 'fine | | | true' | write_suite
to_full_disk() { sandpool suite suite.json > /dev/full; }
expect_exit 125 to_full_disk

echo "samples are found from the file's folder and run at once, and a limit covers a daemon"
new_pool 3
mkdir night
cat > night/meet.sh <<'END'
#!/bin/sh
touch "$SANDPOOL_SUITE/$1.here"
until [ -e "$SANDPOOL_SUITE/$2.here" ]; do sleep 0.1; done
sleep 2
END
chmod +x night/meet.sh
cat > night/suite.json <<'END'
{"samples": [
  {"name": "left", "command": ["./meet.sh", "left", "right"], "timeout_seconds": 30},
  {"name": "daemon", "command": ["sh", "-c", "setsid sleep 30 & exit 0"]},
  {"name": "right", "command": ["./meet.sh", "right", "left"], "timeout_seconds": 30}
]}
END
expect_exit 1 sandpool suite --timeout 1s --logs results/night night/suite.json
expect_lines out 'left: pass' 'daemon: timeout' 'right: pass' '2 of 3 passed'
expect_text results/night/daemon.log 'waiting for the processes that it left'

echo "--jobs 1 runs them one at a time, and loading isn't timed"
new_pool 3 '{"name": "alps", "load": "sleep 3; echo peaks > tiles", "load_seconds": 90}'
alone='mkdir "$SANDPOOL_SUITE/alone" && sleep 0.2 && rmdir "$SANDPOOL_SUITE/alone"'
printf '%s | | %s\n' 'slow-load | alps' "$alone" 'one |' "$alone" 'two |' "$alone" | write_suite
expect_exit 0 sandpool suite --jobs 1 --timeout 2s suite.json
expect_lines out 'slow-load: pass' 'one: pass' 'two: pass' '3 of 3 passed'

# It leaves the sample's session, notes SIGTERM and carries on, for up to a minute.
cat > stubborn <<'END'
#!/bin/sh
exec setsid sh -c '
  trap "echo TERM >> \"$HERE/$0.heard\"" TERM
  echo $$ > "$HERE/$0.pid"
  for _ in $(seq 600); do sleep 0.1; done' "$1" 2> /dev/null
END
chmod +x stubborn

echo "a timeout, or the loss of a supervisor or a worker, stops only that sample's processes"
new_pool 5
write_suite <<'END'
bystander | | | ("$HERE/stubborn" bystander &); until [ -e "$HERE/go" ]; do sleep 0.1; done; kill -s KILL "$(cat "$HERE/bystander.pid")"
late      | | 2 | "$HERE/stubborn" late & trap 'exit 0' TERM; wait
regicide  | | | "$HERE/stubborn" regicide & until [ -s "$HERE/regicide.pid" ]; do sleep 0.1; done; kill -s KILL $PPID; wait
mutineer  | | | "$HERE/stubborn" mutineer & until [ -s "$HERE/mutineer.pid" ]; do sleep 0.1; done; kill -s KILL $(cut -d ' ' -f 4 /proc/$PPID/stat); wait
grouper   | | | kill -s KILL 0
END
"$PROGRAM" suite suite.json > suite.out 2> suite.err &
suite=$!
eventually grep -q '^late' suite.err
expect_lines late.heard TERM
for name in late regicide mutineer; do eventually is_gone "$name.pid"; done
! is_gone bystander.pid && [ ! -e bystander.heard ] || fail "the bystander's daemon was signaled"
touch go
expect_exit 1 wait "$suite"
expect_lines suite.out 'bystander: pass' 'late: timeout' 'regicide: fail (exit 137)' \
  'mutineer: error' 'grouper: fail (exit 137)' '1 of 5 passed'
expect_text logs/mutineer.log 'killed by signal 9'

for signal in TERM:143 KILL:137; do
  echo "after ${signal%:*}, no sample's process is left"
  new_pool 2
  rm -f ./*.pid ./*.heard
  write_suite <<'END'
quick | | | true
one   | | | "$HERE/stubborn" one & wait
two   | | | "$HERE/stubborn" two & wait
last  | | | touch "$HERE/ran"
END
  "$PROGRAM" suite suite.json > suite.out 2> suite.err &
  suite=$!
  for name in one two; do eventually test -s "$name.pid"; done
  kill -s "${signal%:*}" "$suite"
  expect_exit "${signal#*:}" wait "$suite"
  if [ "$signal" = TERM:143 ]; then
    expect_lines suite.out 'quick: pass' 'one: unfinished' 'two: unfinished' 'last: unfinished' \
      '1 of 4 passed'
    for name in one two; do is_gone "$name.pid" && expect_lines "$name.heard" TERM || fail "$name"; done
  fi
  for name in one two; do eventually is_gone "$name.pid"; done
  expect_lines suite.err 'quick: pass'
  [ ! -e ran ] || fail "a sample started afterward"
done

echo "a suite that's started in an abandoned sandbox doesn't hold it against its own samples"
eventually sh -c '[ "$("$PROGRAM" status | grep -c abandoned)" = 2 ]'
echo 'only | | | true' | write_suite
expect_exit 0 timeout 30 sh -c \
  'cd pool/sandboxes/1; exec "$PROGRAM" --pool "$HERE/pool" suite --logs "$HERE/logs" "$HERE/suite.json"'
expect_text logs/only.log 'verifying sandbox 1'

echo "three suites of 80 samples share four sandboxes"
rm -r pool
make_pool 4
for number in $(seq 80); do
  region=$(echo alps oslo rome | cut -d ' ' -f $((number % 3 + 1)))
  # mkdir fails if another sample is using the sandbox, or has left its mess.
  echo "s$number | $region | | [ \"\$(ls)\" = $region ] && mkdir mine && echo $number"
done | write_suite
suites=
for name in x y z; do
  "$PROGRAM" suite --logs "$name" suite.json > "$name.out" 2> "$name.err" &
  suites="$suites $!"
done
for suite in $suites; do wait "$suite" || fail "$(grep -v pass ?.out)"; done
for name in x y z; do
  # Besides a sample's number, its log has what its loader and sandpool said.
  for number in $(seq 80); do grep -Ev '^(sandpool: |alps$|oslo$|rome$)' "$name/s$number.log"; done > out
  seq 80 | diff - out || fail "the logs in $name aren't each sample's own"
done
sandpool report > out
grep -Eq '^Runs +240$' out || fail "$(cat out)"
