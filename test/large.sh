#!/bin/sh
# A region of 20,000 tiles and a 200 MB file, in which one changed byte has to be found.
set -e
. "$(dirname "$0")/common.sh"
mkdir pool
cat > pool/pool.json <<'END'
{"sandboxes": 200, "regions": [{
  "name": "world",
  "load": "seq 20000 | split -l 1 -a 4 && truncate -s 200M planet",
  "load_seconds": 600
}]}
END

expect_exit 0 sandpool run -r world true
expect_exit 0 sandpool run -r world sh -c 'printf x | dd of=world/planet bs=1 seek=150M conv=notrunc'
expect_text err '0 added, 1 changed, 0 missing'
expect_exit 0 sandpool run -r world sh -c 'ls world | wc -l; tr -d "\0" < world/planet'
[ "$(cat out)" = 20001 ] || fail "the region wasn't restored: $(cat out)"
sandpool report > out
grep -q 'saved.* 0:10:00$' out || fail "$(cat out)"
