#!/bin/sh
# Real processes: children that outlive a sample, and borrowers that are stopped or killed.
set -e
. "$(dirname "$0")/common.sh"
make_pool 1
export HERE="$PWD"

# A daemon that lets go of all that ties it to the sample: its session, descriptors, variables and
# folder. It writes in the sandbox when the file go appears, and gives up after a minute.
cat > daemon <<'END'
#!/bin/bash
[ -z "$STUBBORN" ] || trap '' TERM
exec 100>&- < /dev/null > /dev/null 2>&1
cd / && exec env -i setsid /bin/sh -c '
  echo $$ > "$0/daemon.pid"
  for _ in $(seq 600); do [ -e "$0/go" ] && break; sleep 0.1; done
  echo late > "$0/pool/sandboxes/1/late"' "$HERE"
END
chmod +x daemon

# Starts a run in the background whose sample starts the daemon, and then runs this shell line.
start_run() {
  rm -f go daemon.pid
  "$PROGRAM" run -r alps sh -c "\"\$HERE/daemon\" & $1" 2> run.err &
  run=$!
  eventually test -s daemon.pid
}

expect_run_exit() { expect_exit "$1" wait "$run"; }
daemon_is_gone() { ! kill -0 "$(cat daemon.pid)" 2> /dev/null; }
expect_busy() { expect_exit 124 sandpool run --wait 300ms true; }

expect_pristine() {
  expect_exit 0 sandpool run --wait 30s -r alps sh -c 'ls; cat alps/tiles/1'
  [ "$(cat out)" = "$(printf 'alps\nalps')" ] || fail "the sandbox has: $(cat out)"
}

echo "a child that outlives the sample keeps the sandbox, and its mess is repaired"
start_run 'exit 3'
eventually grep -q 'waiting for the processes that it left' run.err
expect_busy
touch go
expect_run_exit 3
expect_text run.err '1 added'
expect_pristine

echo "--linger stops such a child"
rm go daemon.pid
expect_exit 4 sandpool run --linger 100ms -r alps sh -c \
  '"$HERE/daemon" & until [ -s "$HERE/daemon.pid" ]; do sleep 0.1; done; exit 4'
daemon_is_gone || fail "the daemon outlived --linger"

echo "the report says that both samples left processes, and blames the first for its child's mess"
sandpool report > out
grep -Eq 'exit 3 +1 +1 +0 +1 +1 +0 +0 +0:00:00 +late$' out || fail "$(cat out)"
grep -Eq 'exit 4 +1 +1 +0 +1 +0 +0 +0 +0:00:00 +-$' out || fail "$(cat out)"

for signal in TERM:143 KILL:137; do
  echo "after ${signal%:*}, the sandbox is only lent again once its processes are gone"
  start_run 'echo junk > alps/tiles/1; touch "$HERE/damaged"; sleep 60'
  eventually rm damaged 2> /dev/null
  kill -s "${signal%:*}" "$run"
  expect_run_exit "${signal#*:}"
  expect_pristine
  expect_text err 'verifying sandbox 1'
  daemon_is_gone || fail "the daemon outlived its borrower"
done

echo "if the supervisor is killed, sandpool stops what it was watching"
start_run 'echo $PPID > "$HERE/supervisor.pid"; sleep 60'
eventually test -s supervisor.pid
kill -s KILL "$(cat supervisor.pid)"
expect_run_exit 137
daemon_is_gone || fail "the daemon outlived its supervisor"
expect_pristine

echo "it does so too if it was already stopping the sample"
rm supervisor.pid
export STUBBORN=yes
start_run '
  trap "touch \"$HERE/stopping\"" TERM; echo $PPID > "$HERE/supervisor.pid"; sleep 60; sleep 60'
eventually test -s supervisor.pid
kill -s TERM "$run"
eventually test -e stopping
kill -s KILL "$(cat supervisor.pid)"
expect_run_exit 143
daemon_is_gone || fail "the daemon outlived a supervisor that was stopping it"
unset STUBBORN
expect_pristine

echo "if both are killed at once, a child still holds the sandbox by the lock that it inherited"
rm supervisor.pid
"$PROGRAM" run -r alps sh -c '
  (for _ in $(seq 600); do [ -e "$HERE/go" ] && break; sleep 0.1; done; touch late) &
  echo $PPID > "$HERE/supervisor.pid"; wait' &
run=$!
eventually test -s supervisor.pid
kill -s STOP "$run"
kill -s KILL "$(cat supervisor.pid)" "$run"
expect_run_exit 137
expect_busy
touch go
expect_pristine
expect_text err 'verifying sandbox 1'

echo "a child that sandpool inherits from its shell isn't taken for a sample's"
for sample in 'true:0' 'kill -s KILL $$:137'; do
  expect_exit "${sample#*:}" sh -c \
    'sleep 60 > /dev/null 2>&1 & echo $! > bystander.pid; exec "$PROGRAM" run sh -c "$0"' "${sample%:*}"
  grep -q '^State:.S' "/proc/$(cat bystander.pid)/status" || fail "the bystander was killed"
  kill "$(cat bystander.pid)"
done

echo "nor is a server that such a child leaves behind during the run"
rm bystander.pid
expect_exit 137 sh -c '
  (for _ in $(seq 300); do [ -e started ] && break; sleep 0.1; done
   sleep 60 & echo $! > bystander.pid) > /dev/null 2>&1 &
  exec "$PROGRAM" run sh -c "touch \"$HERE/started\"; sleep 3; exit 137"'
grep -q '^State:.S' "/proc/$(cat bystander.pid)/status" || fail "the server was killed"
kill "$(cat bystander.pid)"
