#!/bin/sh
# Real hard links, which could carry an edit into a sandbox or out of it.
set -e
. "$(dirname "$0")/common.sh"

# Starts afresh, with one sandbox and one region that has this name and command.
new_pool() {
  rm -rf pool
  mkdir pool
  printf '{"sandboxes": 1, "regions": [{"name": "%s", "load": "%s", "load_seconds": 90}]}' "$1" "$2" \
    > pool/pool.json
}

expect_output() { printf "$1" | diff - out || fail "wrong output"; }

echo "an edit to a linked copy doesn't reach the next sample, and the one that linked it is blamed"
new_pool alps 'echo peaks > tiles'
expect_exit 0 sandpool run --name keeper -r alps sh -c 'cp -al alps "$SANDPOOL/../kept"'
expect_text err '0 added, 1 changed, 0 missing'
expect_exit 0 sandpool run --name reader -r alps sh -c \
  'cat "$SANDPOOL/../kept/tiles"; echo edited > "$SANDPOOL/../kept/tiles"; cat alps/tiles'
expect_output 'peaks\npeaks\n'
sandpool report > out
grep -Eq '^keeper +1 +1 +0 +0 +0 +1 +0 +0:01:30 +alps/tiles$' out || fail "$(cat out)"
! grep '^reader' out || fail "the reader was blamed"

echo "the same goes for a dead sample, and the copy keeps its contents and mode"
rm -r kept
new_pool alps 'echo peaks > tiles; chmod 444 tiles; chmod 555 .'
"$PROGRAM" run --name keeper -r alps sh -c 'cp -al alps "$SANDPOOL/../kept"; exec sleep 60' &
eventually test -e kept/tiles
kill -s TERM $!
expect_exit 143 wait $!
expect_exit 0 sandpool verify
expect_output 'sandbox 1: 0 added, 1 changed, 0 missing; 1 of its regions dropped\n'
expect_exit 0 sh -c 'stat -c "%a %h" kept/tiles; cat kept/tiles; chmod 755 kept'
expect_output '444 1\npeaks\n'

echo "an original that's linked into a region is out of the next sample's reach"
new_pool alps 'echo peaks > tiles'
expect_exit 0 sandpool run --name linker -r alps sh -c \
  'cp -p alps/tiles "$SANDPOOL/../original"; ln -f "$SANDPOOL/../original" alps/tiles'
expect_text err '0 added, 1 changed, 0 missing'
expect_exit 0 sandpool run --name vandal -r alps sh -c \
  'echo junk > alps/tiles; cat "$SANDPOOL/../original"'
expect_output 'peaks\n'

echo "a file that its loader linked isn't judged by how many names it has"
echo waves > master
new_pool sea 'echo sea >> \"$SANDPOOL/../loads\"; ln \"$SANDPOOL/../master\" tiles'
expect_exit 0 sandpool run --name cloner -r sea sh -c 'ln sea/tiles "$SANDPOOL/../third"; cat sea/tiles'
expect_output 'waves\n'
expect_exit 0 sandpool run --name counter -r sea sh -c 'cat "$SANDPOOL/../loads"'
expect_output 'sea\n'
