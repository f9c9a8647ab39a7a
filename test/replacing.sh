#!/bin/sh
# Real pools that are replaced or lose their records while they're in use.
set -e
. "$(dirname "$0")/common.sh"
export HERE="$PWD"
regions='{"name": "alps", "load": "echo peaks > tiles", "load_seconds": 90},
  {"name": "oslo", "load": "echo fjords > tiles", "load_seconds": 20}'

# The pools a and b have one sandbox each, and b's holds oslo. pool is a link to a.
two_pools() {
  rm -rf a b moved
  for name in a b; do new_pool 1 "$regions"; mv pool "$name"; done
  ln -s a pool
  expect_exit 0 sandpool --pool b run -r oslo true
}

cat > snapshot <<'END'
#!/bin/sh
cd "$HERE" && [ -d pool/ ] && find pool/ -printf '%p %i %m %s %T@\n' | sort || true
END
chmod +x snapshot

for swap in \
  'ln -sfn b pool' \
  'mv a moved; mv b a' \
  'mv a moved' \
  'ln -sfn pool pool' \
  'rm -r a; mkdir a; cp b/pool.json a' \
  'mv a moved; cp -a moved a' \
  'mv a moved; cp -al moved a' \
  'mv a moved; mkdir a; mv moved/* a'
do
  echo "a run and a suite do nothing more after: $swap"
  sample="echo old > route.txt; echo old > alps/tiles; cd \"\$HERE\"; $swap; ./snapshot > before"
  two_pools
  expect_exit 125 sandpool run --name old -r alps sh -c "$sample"
  expect_lines err 'sandpool: the pool at pool has been moved, removed or replaced'
  ./snapshot | diff before - || fail "the run changed the new pool"

  two_pools
  printf 'old | alps | | %s\nnext | alps | | true\nlast | alps | | true\n' "$sample" | write_suite
  sed -i 's/"name": "old"/&, "keep": ["route.txt"]/' suite.json
  expect_exit 1 sandpool suite suite.json
  expect_lines out 'old: error' 'next: error' 'last: error' '0 of 3 passed'
  for name in old next last; do expect_lines "logs/$name.log" "$(grep -h replaced logs/old.log)"; done
  ./snapshot | diff before - || fail "the suite changed the new pool"
  [ ! -e logs/old.kept ] || fail "a file was kept"

  for first in moved a; do
    [ -e "$first/sandboxes/1/route.txt" ] || continue
    sandpool --pool "$first" status > out
    expect_text out 'abandoned by old'
    [ ! -s "$first/history.jsonl" ] || fail "the run was recorded"
  done
done

echo "links inside a pool are still followed"
two_pools
mkdir a/x a/y
ln -s x a/state
ln -s y a/sandboxes
ln -s "$HERE/a/2027.jsonl" a/history.jsonl
expect_exit 0 sandpool run -r alps touch stray
expect_lines err 'sandpool: repairing a mess: 1 added, 0 changed, 0 missing'
expect_text a/2027.jsonl stray

for removal in 'rm -r a/state' 'rm -r a/state; mkdir a/state' 'rm -r a/state/*' 'rm a/state/1.json'; do
  echo "a sample keeps its sandbox to itself after: $removal"
  two_pools
  rm -f go ready
  "$PROGRAM" run -r alps sh -c 'touch mine "$HERE/ready"
    for _ in $(seq 600); do [ -e "$HERE/go" ] && break; sleep 0.1; done
    cat alps/tiles mine' > first.out 2> first.err &
  first=$!
  eventually test -e ready
  sh -c "$removal"
  expect_exit 124 sandpool run --wait 1s -r oslo ls
  touch go
  expect_exit 125 wait "$first"
  expect_lines first.out peaks
  expect_lines first.err 'sandpool: records have been removed from the pool at pool'
  [ -e a/sandboxes/1/mine ] && [ ! -s a/history.jsonl ] || fail "it was cleaned or recorded"
  expect_exit 0 sandpool run --wait 30s -r oslo ls
  expect_lines out oslo
  expect_text err 'verifying sandbox 1'
done

echo "a suite whose state folder is made afresh keeps nothing, and starts no more"
two_pools
write_suite <<'END'
old  | | | echo old > route.txt; rm -r "$SANDPOOL/state"; mkdir "$SANDPOOL/state"
next | | | true
END
sed -i 's/"name": "old"/&, "keep": ["route.txt"]/' suite.json
expect_exit 1 sandpool suite suite.json
expect_lines out 'old: error' 'next: error' '0 of 2 passed'
for name in old next; do expect_text "logs/$name.log" 'records have been removed'; done
[ ! -e logs/old.kept ] || fail "a file was kept"
