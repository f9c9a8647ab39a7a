#!/bin/sh
# Real processes that hold no lock, but are still working in the sandbox of a borrower that died.
set -e
. "$(dirname "$0")/common.sh"
export HERE="$PWD"
mkdir pool
cat > pool/pool.json <<'END'
{"sandboxes": 1, "regions": [{"name": "alps", "load": "echo peaks > tiles", "load_seconds": 90}]}
END

# Starts a child with a shell line, as Python does: without the inherited lock.
cat > spawn <<'END'
#!/usr/bin/env python3
import os, subprocess, sys
child = subprocess.Popen(["sh", "-c", sys.argv[1]])
with open(os.environ["HERE"] + "/pids", "w") as pids: print(os.getppid(), child.pid, file=pids)
END
cat > await <<'END'
#!/bin/sh
for _ in $(seq 600); do [ -e "$HERE/$1" ] && break; sleep 0.1; done
END
chmod +x spawn await

# Starts a run that uses spawn, and then kills sandpool and its supervisor together.
kill_borrower() {
  rm -f go pids
  "$PROGRAM" run --name doomed "$@" &
  run=$!
  eventually test -s pids
  read -r supervisor child < pids
  kill -s STOP "$run"
  kill -s KILL "$supervisor" "$run"
  expect_exit 137 wait "$run"
}

echo "the next run waits for a dead sample's child, whose mess is the dead run's"
kill_borrower -r alps ./spawn '"$HERE/await" go; echo late > alps/tiles'
(sleep 2; touch go) &
expect_exit 0 sandpool run --name next --wait 30s -r alps sh -c 'sleep 3; cat alps/tiles'
[ "$(cat out)" = peaks ] || fail "the next sample read: $(cat out)"
sandpool report > out
grep -Eq '^doomed +1 +1 +1 +0 +0 +1 +0 ' out || fail "$(cat out)"
! grep '^next' out || fail "the next sample was blamed"
