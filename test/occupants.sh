#!/bin/sh
# Real processes that hold no lock, but are still working in the sandbox of a borrower that died.
set -e
. "$(dirname "$0")/common.sh"
export HERE="$PWD"
mkdir pool
cat > pool/pool.json <<'END'
{"sandboxes": 1, "regions": [{"name": "alps", "load": "echo peaks > tiles", "load_seconds": 90}]}
END

# Starts a child with a shell line, as Python does: without the inherited lock.
cat > spawn <<'END'
#!/usr/bin/env python3
import os, subprocess, sys
child = subprocess.Popen(["sh", "-c", sys.argv[1]])
with open(os.environ["HERE"] + "/pids", "w") as pids: print(os.getppid(), child.pid, file=pids)
END
cat > await <<'END'
#!/bin/sh
for _ in $(seq 600); do [ -e "$HERE/$1" ] && break; sleep 0.1; done
END
chmod +x spawn await

# Starts a run that uses spawn, and then kills sandpool and its supervisor together.
kill_borrower() {
  rm -f go pids
  "$PROGRAM" run --name doomed "$@" &
  run=$!
  eventually test -s pids
  read -r supervisor child < pids
  kill -s STOP "$run"
  kill -s KILL "$supervisor" "$run"
  expect_exit 137 wait "$run"
}

echo "the next run waits for a dead sample's child, whose mess is the dead run's"
kill_borrower -r alps ./spawn '"$HERE/await" go; echo late > alps/tiles'
(sleep 2; touch go) &
expect_exit 0 sandpool run --name next --wait 30s -r alps sh -c 'sleep 3; cat alps/tiles'
[ "$(cat out)" = peaks ] || fail "the next sample read: $(cat out)"
sandpool report > out
grep -Eq '^doomed +1 +1 +1 +0 +0 +1 +0 ' out || fail "$(cat out)"
! grep '^next' out || fail "the next sample was blamed"

expect_state() {
  sandpool status > out
  grep -Eq "^1 +$1" out || fail "expected '$1', but got: $(cat out)"
}

# The sandbox is busy, and its child is named once and left alone.
expect_held() {
  expect_state "$1"
  expect_exit 0 sandpool verify
  expect_text out 'sandbox 1: busy'
  expect_exit 124 sandpool run --wait 500ms true
  [ "$(grep -Ec "sandbox 1 is held by .*\b$child\b" err)" = 1 ] || fail "$child: $(cat err)"
  grep -q '^State:.[RSDZ]' "/proc/$child/status" || fail "the child was signaled"
}

child_has_ended() { ! grep -qs '^State:.[^Z]' "/proc/$child"/task/*/status; }

release() {
  touch go
  eventually child_has_ended
  expect_exit 0 sandpool run --wait 30s -r alps cat alps/tiles
  [ "$(cat out)" = peaks ] || fail "the next sample read: $(cat out)"
}

# Runs some Python, says that it's ready, and waits for the file go.
cat > settle <<'END'
#!/usr/bin/env python3
import ctypes, os, sys, threading, time
here = os.environ["HERE"]
def descend(levels, name):
    for _ in range(levels): os.mkdir(name); os.chdir(name)
def descend_to(path_bytes):
    while path_bytes - len(os.getcwd()) > 250: descend(1, "n" * 200)
    descend(1, "n" * (path_bytes - len(os.getcwd()) - 1))
def stay():
    open(here + "/ready", "w").close()
    for _ in range(600):
        if os.path.exists(here + "/go"): break
        time.sleep(0.1)
    os._exit(0)
exec(sys.argv[1])
stay()
END
chmod +x settle

leave_child() {
  rm -f ready
  CODE=$1 kill_borrower -r alps ./spawn 'exec "$HERE/settle" "$CODE"'
  eventually test -e ready
}

for code in \
  'pass' \
  'os.chdir("alps"); os.chmod(".", 0)' \
  'descend(1, b"\xff (deleted)")' \
  'descend_to(4095)' \
  'descend_to(4096)' \
  'descend(1500, "nnn")' \
  'threading.Thread(target=stay).start(); ctypes.CDLL(None).pthread_exit(None)'
do
  printf 'a child holds the sandbox after: %s\n' "$code"
  leave_child "$code"
  expect_held 'lent to doomed'
  release
done

for code in \
  'os.chdir("..")' \
  'os.chdir(here); descend(1, "gone"); os.rmdir("../gone")' \
  'os.chdir(here); descend_to(5000)' \
  'descend_to(5000); os.chdir("/"); os.fork() or os._exit(0)'
do
  printf "a child doesn't hold it after: %s\n" "$code"
  leave_child "$code"
  expect_state 'abandoned by doomed'
  release
done

echo "nor does a child slip through by moving about, or by handing over to another"
cat > relay <<'END'
#!/bin/sh
[ -e "$HERE/go" ] || [ "$1" = 0 ] || { sleep 0.01; "$0" $(($1 - 1)) & }
END
chmod +x relay
for line in \
  'exec timeout 60 sh -c "until [ -e \"\$HERE/go\" ]; do cd alps; cd ..; done"' \
  'exec "$HERE/relay" 6000'
do
  kill_borrower -r alps ./spawn "$line"
  for _ in $(seq 50); do expect_state 'lent to doomed'; done
  release
done

echo "a child that has the inherited lock too is named"
kill_borrower -r alps sh -c '"$HERE/await" go & echo $PPID $! > "$HERE/pids"; wait'
expect_held 'lent to doomed'
release

echo "a loader's child holds the sandbox"
cp pool/pool.json plain.json
sed 's|echo peaks > tiles|exec \\"$HERE/spawn\\" \\"$HERE/await go\\"|' plain.json > pool/pool.json
kill_borrower -r alps true
mv plain.json pool/pool.json
expect_held 'being prepared'
release

echo "a shell doesn't hold a clean sandbox, but does hold it once a borrower has died"
rm -f go ready
(cd pool/sandboxes/1 && exec "$HERE/settle" pass) &
shell=$!
eventually test -e ready
expect_exit 0 sandpool run --wait 0s -r alps true
kill_borrower -r alps ./spawn 'cd /; "$HERE/await" go'
child=$shell
expect_held 'lent to doomed'
release
wait "$shell" || fail "the shell was signaled"

echo "sandpool doesn't count itself"
leave_child 'os.chdir("/")'
expect_exit 0 sh -c 'cd pool/sandboxes/1 && exec "$PROGRAM" --pool "$HERE/pool" run --wait 5s true'
release
