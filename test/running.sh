#!/bin/sh
# Real samples: their streams and exit codes, awkward messes, and scores of them at once.
set -e
. "$(dirname "$0")/common.sh"
make_pool 4

echo "a sample is found from the caller's folder, and has standard input and output to itself"
printf '#!/bin/sh\ncat alps/tiles/1 -\necho "$@"\n' > sample
chmod +x sample
echo typed | expect_exit 0 sandpool run -r alps ./sample -r 'two words'
printf 'alps\ntyped\n-r two words\n' | diff - out
[ "$(cat err)" = alps ] || fail "the loader's output isn't on standard error"

echo "exit codes are a shell's"
expect_exit 7 sandpool run sh -c 'exit 7'
expect_exit 139 sandpool run sh -c 'kill -s SEGV $$'
expect_exit 127 sandpool run no-such-program
expect_exit 126 sandpool run ./maps/alps/tiles/1
expect_exit 2 sandpool run
sandpool status > out
! grep abandoned out || fail "a sample that failed counts as abandoned"

echo "output that's lost is a failure like any other"
to_full_disk() { sandpool "$1" > /dev/full; }
for command in status report verify; do expect_exit 125 to_full_disk "$command"; done

echo "awkward messes are repaired"
mkdir precious
echo thesis > precious/file
for mess in \
  'mkfifo pipe; rm alps/tiles/1; mkfifo alps/tiles/1' \
  'touch "$(printf "alps/\377\n")" "$(printf "\376")" ./-rf .hidden' \
  'truncate -s 1T alps/tiles/1 sparse' \
  'mkdir -p "alps/$(printf "deep/%.0s" $(seq 2000))"' \
  'mkdir -p a/b; touch a/b/c; chmod 0 a/b a alps/tiles alps .' \
  'rm -r alps/tiles; ln -s "$SANDPOOL/../precious" alps/tiles' \
  'touch -r alps/tiles/1 ../time; echo ALPS > alps/tiles/1; touch -r ../time alps/tiles/1'
do
  expect_exit 0 sandpool run -r alps sh -c "$mess"
  expect_text err 'repairing a mess'
  expect_exit 0 sandpool run -r alps sh -c 'find . | sort; cat alps/tiles/1'
  printf '.\n./alps\n./alps/tiles\n./alps/tiles/1\nalps\n' | diff - out
  [ ! -s err ] || fail "after $mess: $(cat err)"
done
expect_text precious/file thesis

echo "a loaded pipe gets its mode back"
mkdir plumbing
cat > plumbing/pool.json <<'END'
{"sandboxes": 1, "regions": [{"name": "feed", "load": "mkfifo -m 644 p", "load_seconds": 5}]}
END
expect_exit 0 sandpool --pool plumbing run --name plumber -r feed sh -c 'chmod 000 feed/p'
expect_text err '0 added, 1 changed, 0 missing'
expect_exit 0 sandpool --pool plumbing run -r feed stat -c %a feed/p
[ "$(cat out err)" = 644 ] || fail "the next sample found: $(cat out err)"

echo "sixty runs share four sandboxes"
rm pool/history.jsonl
runs=
for round in $(seq 20); do
  for region in alps oslo rome; do
    # mkdir fails if another sample, or its child, is using the sandbox or has left its mess.
    "$PROGRAM" run --name "$region" -r "$region" sh -c '
      [ "$(ls)" = "$0" ] && [ "$(cat "$0/tiles/1")" = "$0" ] && mkdir mine || exit 1
      (sleep 0.05; [ "$1" != 7 ] || echo junk > "$0/tiles/1"; touch mine/late) &' \
      "$region" "$round" 2>> crowd.err &
    runs="$runs $!"
  done
done
for run in $runs; do wait "$run" || fail "a run failed: $(cat crowd.err)"; done
sandpool report > out
grep -Eq '^Runs +60$' out || fail "$(cat out)"
for region in alps oslo rome; do
  grep -Eq "^$region +20 +20 +0 +[0-9]+ +20 +1 +0 " out || fail "$(cat out)"
done
