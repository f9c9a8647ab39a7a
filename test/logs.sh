#!/bin/sh
# Real logs: all that a sample and its loaders write is there, in order.
set -e
. "$(dirname "$0")/common.sh"
export HERE="$PWD"

# A failure leaves no suite behind.
suite=
trap '[ $? = 0 ] || kill -s KILL $suite' EXIT

echo "writing to /dev/stderr or /dev/stdout doesn't empty a log"
new_pool 1 '{"name": "alps", "load": "echo loading; echo slow > /dev/stderr; echo peaks > tiles", "load_seconds": 90}'
write_suite <<'END'
chatty | alps | | echo step1; echo oops > /dev/stderr; echo step2 > /dev/stdout; echo twice | tee /dev/stderr; echo step3
END
expect_exit 0 sandpool suite suite.json
expect_lines logs/chatty.log loading slow step1 oops step2 twice twice step3

# Prints the numbers from $2 to $3 in runs, each written in a way that's drawn from the seed $1.
cat > count <<'END'
#!/usr/bin/env python3
import os, random, sys
seed, at, last = map(int, sys.argv[1:])
random.seed(seed)
ways = ["", ">&2", "> /dev/stdout", "> /dev/stderr", ">> /dev/stderr", "1<> /dev/stdout", "> /dev/fd/2",
        "> /proc/self/fd/1", "| tee /dev/stderr > /dev/null", "| dd of=/dev/stdout status=none",
        "| setsid -w cat", "; truncate -s 0 /dev/stdout 2> /dev/null"]
lines = []
while at <= last:
    end = min(last, at + random.choice([0, 9, 20000]))
    lines.append(f"seq {at} {end} {random.choice(ways)}")
    at = end + 1
os.execvp("sh", ["sh", "-c", "\n".join(lines + ["true"])])
END
chmod +x count

# Besides sandpool's own lines, the log has just the numbers up to $2.
has_counted() { [ "$(grep -sv '^sandpool: ' "logs/$1.log" | cksum)" = "$(seq "$2" | cksum)" ]; }

for seed in 1 2 3; do
  echo "however they write and end, a log has its loader's output and then its sample's (seed $seed)"
  new_pool 4 '{"name": "alps", "load": "$HERE/count '$seed' 1 100000", "load_seconds": 90}'
  # Each sample's last words are more than a pipe can hold.
  first="\$HERE/count 1$seed 100001 200000" last="\$HERE/count 2$seed 200001 300000"
  write_suite <<END
stopped | alps | | trap '$last; exit' TERM; $first; sleep 60 & wait
failed  | alps | | $first; $last; until [ -e "\$HERE/go" ]; do sleep 0.1; done; exit 3
parent  | alps | | $first; (sleep 1; $last) &
late    | alps | 4 | trap '$last; exit' TERM; $first; sleep 60 & wait
END
  rm -f go suite.err
  "$PROGRAM" suite suite.json > suite.out 2> suite.err &
  suite=$!
  eventually has_counted stopped 200000
  touch go
  for name in failed parent late; do
    eventually grep -q "^$name: " suite.err
    has_counted "$name" 300000 || fail "$name.log isn't whole when its result is given"
  done
  kill "$suite"
  expect_exit 143 wait "$suite"
  has_counted stopped 300000 || fail "stopped.log isn't whole"
done

echo "a sample is neither slowed by a suspended suite, nor spared its limit by writing without end"
new_pool 2
write_suite <<'END'
flood | | 1 | while :; do seq 1000; done
calm  | | | touch "$HERE/calm"; until [ -e "$HERE/suspended" ]; do sleep 0.1; done; seq 300000
END
"$PROGRAM" suite suite.json > suite.out 2> suite.err &
suite=$!
eventually test -e calm
kill -s STOP "$suite"
touch suspended
eventually has_counted calm 300000
kill -s CONT "$suite"
expect_exit 1 wait "$suite"
expect_lines suite.out 'flood: timeout' 'calm: pass' '1 of 2 passed'

echo "a service that's been handed a sample's output doesn't hold up its result"
write_suite <<'END'
client | | | echo $$ > "$HERE/client.pid"; until [ -e "$HERE/served" ]; do sleep 0.1; done; echo bye
END
timeout 30 "$PROGRAM" suite suite.json > suite.out 2> suite.err &
suite=$!
eventually test -s client.pid
exec 3>> "/proc/$(cat client.pid)/fd/1"
touch served
expect_exit 0 wait "$suite"
exec 3>&-
expect_lines logs/client.log bye

echo "nor does a log that's out of room, and it says what it lacks once it has some"
write_suite <<'END'
big | | | seq 300000; : > "$HERE/logs/big.log"
END
expect_exit 0 timeout 30 sh -c 'ulimit -f 400; exec "$PROGRAM" suite suite.json'
expect_text logs/big.log 'sandpool: some output is missing from this log'

echo "of two large suites that start together with one name in common, one runs until it's killed"
new_pool 2
mkdir logs
ln -s logs latest
for name in a b; do
  { echo 'route | | | touch "$HERE/started"; sleep 60'; seq 3000 | sed "s/.*/$name& | | | true/"; } |
    write_suite "$name.json"
done
start() { ulimit -n 256; exec "$PROGRAM" suite --jobs 1 --logs "$2" "$1.json" 2> "$1.err"; }
start a logs & suite=$!
start b "$HERE/latest/" & suite="$suite $!"
eventually test -e started
eventually grep -qs 'another suite with a sample named route' a.err b.err
echo 'other | | | true' | write_suite
expect_exit 0 sandpool suite suite.json
echo 'route | | | true' | write_suite
expect_exit 125 sandpool suite suite.json
kill -s KILL $suite 2> /dev/null || true
wait
expect_exit 0 sandpool suite suite.json
