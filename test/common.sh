# Shared by the scripts in this folder, which each run the built program in an empty folder.
set -eu
unset SANDPOOL

fail() {
  echo "FAILED: $*" >&2
  exit 1
}

sandpool() { "$PROGRAM" "$@"; }

# Runs a command, saves what it prints in the files out and err, and checks its exit code.
expect_exit() {
  expected_code=$1
  shift
  code=0
  "$@" > out 2> err || code=$?
  [ "$code" = "$expected_code" ] || fail "$*: exited with $code, not $expected_code: $(cat err)"
}

expect_text() { grep -qF -- "$2" "$1" || fail "expected '$2' in $1, but got: $(cat "$1")"; }

# Repeats a command until it succeeds, for up to 30 seconds.
eventually() {
  for _ in $(seq 300); do
    if "$@"; then return; fi
    sleep 0.1
  done
  fail "never true: $*"
}

# Makes a pool of this many sandboxes. Its regions are copied from maps/, and each load is noted in
# the file loads.
make_pool() {
  mkdir -p pool
  load='cp -R \"$SANDPOOL/../maps/$SANDPOOL_REGION/.\" . && echo $SANDPOOL_REGION | tee -a \"$SANDPOOL/../loads\"'
  for region in alps oslo rome; do
    mkdir -p "maps/$region/tiles"
    echo "$region" > "maps/$region/tiles/1"
  done
  cat > pool/pool.json <<END
{"sandboxes": $1, "regions": [
  {"name": "alps", "load": "$load", "load_seconds": 90, "remove_seconds": 30},
  {"name": "oslo", "load": "$load", "load_seconds": 20, "remove_seconds": 1},
  {"name": "rome", "load": "$load", "load_seconds": 40, "remove_seconds": 2}
]}
END
}

expect_lines() {
  file=$1
  shift
  printf '%s\n' "$@" | diff - "$file" || fail "$file isn't as expected"
}

# Starts again with this many sandboxes, and these regions.
new_pool() {
  rm -rf pool logs
  mkdir pool
  printf '{"sandboxes": %s, "regions": [%s]}\n' "$1" "${2-}" > pool/pool.json
}

# Writes suite.json. Each line of input is a sample's name, regions, timeout and shell line.
write_suite() {
  python3 -c '
import json, sys
samples = []
for line in sys.stdin:
    name, regions, timeout, script = [part.strip() for part in line.split("|", 3)]
    samples.append({"name": name, "command": ["sh", "-c", script], "regions": regions.split()})
    if timeout: samples[-1]["timeout_seconds"] = int(timeout)
json.dump({"samples": samples}, sys.stdout)' > "${1-suite.json}"
}
