#!/bin/sh
# Real logs: all that a sample and its loaders write is there, in order.
set -e
. "$(dirname "$0")/common.sh"
export HERE="$PWD"

echo "writing to /dev/stderr or /dev/stdout doesn't empty a log"
new_pool 1 '{"name": "alps", "load": "echo loading; echo slow > /dev/stderr; echo peaks > tiles", "load_seconds": 90}'
write_suite <<'END'
chatty | alps | | echo step1; echo oops > /dev/stderr; echo step2 > /dev/stdout; echo twice | tee /dev/stderr; echo step3
END
expect_exit 0 sandpool suite suite.json
expect_lines logs/chatty.log loading slow step1 oops step2 twice twice step3
