#!/bin/sh
# Real kept files: the ticket's cases, what isn't a plain file, and large outputs.
set -e
. "$(dirname "$0")/common.sh"
export HERE="$PWD"
alps='{"name": "alps", "load": "echo peaks > tiles", "load_seconds": 90}'

echo "a kept file isn't a mess"
new_pool 2 "$alps"
cat > suite.json <<'END'
{"samples": [
  {"name": "route", "command": ["sh", "-c", "cat alps/tiles > route.txt; echo old > notes.txt"], "regions": ["alps"], "keep": ["route.txt", "notes.txt"]},
  {"name": "careless", "command": ["sh", "-c", "echo x > route.txt"], "regions": ["alps"]}
]}
END
expect_exit 0 sandpool suite --jobs 1 suite.json
expect_lines out 'route: pass' 'careless: pass, mess' '2 of 2 passed'
expect_lines logs/route.kept/route.txt peaks
expect_lines logs/route.kept/notes.txt old
sandpool report | grep -v '^Measured' | tr -s ' ' > out
expect_lines out 'Runs 2' 'Loading every run from scratch 0:03:00' \
  ' less loading and removing what differed 0:01:30' ' less reloading after damage 0:00:00' \
  'Loading time saved, by declared costs 0:01:30' '' \
  'Sample Runs Messy Abandoned Outlived Added Changed Missing Reloading Example' \
  'careless 1 1 0 0 1 0 0 0:00:00 route.txt'

echo "last night's files are replaced or removed"
cat > suite.json <<'END'
{"samples": [{"name": "route", "command": ["sh", "-c", "echo new > notes.txt"], "keep": ["route.txt", "notes.txt"]}]}
END
expect_exit 0 sandpool suite suite.json
expect_lines out 'route: pass' '1 of 1 passed'
[ "$(ls -A logs/route.kept)" = notes.txt ] || fail "it has $(ls -A logs/route.kept)"
expect_lines logs/route.kept/notes.txt new
[ "$(grep -c "^sandpool: couldn't keep route.txt" logs/route.log)" = 1 ] || fail "$(cat logs/route.log)"

echo "they're kept once all of a sample's processes have ended, however it went"
new_pool 2 "$alps"
cat > suite.json <<'END'
{"samples": [
  {"name": "deep", "command": ["sh", "-c", "mkdir -p out/maps; echo one > out/maps/a.txt; exit 3"], "keep": ["out/maps/a.txt"]},
  {"name": "beside", "command": ["sh", "-c", "mkdir out; echo two > out/a.txt; echo junk > out/b.txt"], "keep": ["out/a.txt"]},
  {"name": "hung", "command": ["sh", "-c", "echo three > a.txt; sleep 30"], "keep": ["a.txt"], "timeout_seconds": 1},
  {"name": "late", "command": ["sh", "-c", "(sleep 1; echo four > a.txt) & exit 0"], "keep": ["a.txt"]}
]}
END
expect_exit 1 sandpool suite --logs night suite.json
expect_lines out 'deep: fail (exit 3)' 'beside: pass, mess' 'hung: timeout' 'late: pass' '2 of 4 passed'
(cd night; cat deep.kept/out/maps/a.txt beside.kept/out/a.txt hung.kept/a.txt late.kept/a.txt; ls beside.kept/out) > out
expect_lines out one two three four a.txt

echo "a path that leaves the sandbox is refused before anything runs"
cat > suite.json <<'END'
{"samples": [
  {"name": "fine", "command": ["sh", "-c", "touch \"$HERE/ran\""]},
  {"name": "up", "command": ["true"], "keep": ["out/../../x"]}
]}
END
expect_exit 125 sandpool suite suite.json
expect_text err keep
[ ! -s out ] && [ ! -e ran ] || fail "something ran"

echo "no link is followed, no pipe is waited for, and a kept file has no other name"
new_pool 1
mkdir home
echo mine > home/thesis
cat > suite.json <<'END'
{"samples": [
  {"name": "odd", "command": ["sh", "-c", "ln -s \"$HERE/home\" folder; ln -s folder/thesis link; mkfifo pipe; ln \"$HERE/home/thesis\" 'twin é'"],
   "keep": ["folder/thesis", "link", "pipe", "twin é"]},
  {"name": "swap", "command": ["sh", "-c", "cd ..; rmdir 1; ln -s \"$HERE/home\" 1"], "keep": ["thesis"]}
]}
END
expect_exit 0 timeout 60 "$PROGRAM" suite --logs=-x suite.json
expect_lines out 'odd: pass, mess' 'swap: pass, mess' '2 of 2 passed'
echo edited >> home/thesis
find ./-x -path '*.kept/*' > out
expect_lines out './-x/odd.kept/twin é'
expect_lines './-x/odd.kept/twin é' mine
sed -n "s/^sandpool: couldn't keep \([^:]*\): .*/\1/p" ./-x/odd.log ./-x/swap.log > out
expect_lines out folder/thesis link pipe thesis

echo "a 200 MB file and 1,000 small ones are kept exactly, and so are 60 samples' own"
new_pool 4
head -c 200M /dev/urandom > planet
python3 -c '
import json, sys
def sample(name, script, keep): return {"name": name, "command": ["sh", "-c", script], "keep": keep}
samples = [sample(f"s{n}", f"echo {n} > mine", ["mine"]) for n in range(1, 61)] + [
    sample("huge", "cp \"$HERE/planet\" .", ["planet"]),
    sample("many", "mkdir t; seq 1000 | split -l 1 -d -a 3 - t/", [f"t/{n:03}" for n in range(1000)]),
]
json.dump({"samples": samples}, sys.stdout)' > suite.json
expect_exit 0 sandpool suite suite.json
! grep mess out || fail "a kept file was taken for a mess"
cmp planet logs/huge.kept/planet
cat logs/many.kept/t/* > out
seq 1000 | diff - out
for number in $(seq 60); do cat "logs/s$number.kept/mine"; done > out
seq 60 | diff - out
