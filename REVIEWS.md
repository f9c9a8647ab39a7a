# Reviews
These describe the program as it was then. The second review's bug has since been fixed, and so have the first's points 5, 6 and 8. The owner has decided that the other points stay as limits, which README.md and NOTES.md give.

## 2027-01-07, second review, at ffcc6da
**One bug was found.**

### Bug: if the pool is replaced during a run, a sample keeps another's file
Here the pool is a link, which is switched to a second pool while a suite is running:

```sh
mkdir a b; ln -s a pool
echo '{"sandboxes": 1, "regions": []}' | tee a/pool.json > b/pool.json
for n in old new; do
  echo '{"samples": [{"name": "'$n'", "keep": ["route.txt"],
    "command": ["sh", "-c", "echo '$n' > route.txt; sleep 3"]}]}' > $n.json
done
sandpool suite old.json & sleep 1
ln -sfn b pool
sandpool suite new.json; wait
cat logs/old.kept/route.txt
```

**The right answer** is `old`, which is still in a/sandboxes/1. "A kept file has exactly the bytes that its own sample left" (TICKET.md, and rule 13 in NOTES.md). An `error` with a reason would also do.

**The program** gives `new`, every time. Both samples get `pass`, and both logs are empty. It does the same with no link, if the pool is started afresh by `rm -rf pool`, `mkdir pool` and the same pool.json.

The same switch of the link also does this:
- **It loses the other sample's output.** Let `old` be just `sleep 2`, and let `new` write and keep a map.png of 100 MB and then route.txt. Both should be kept, and neither sample is messy. In five tries of five, route.txt was erased before it could be kept, and `old` got `pass, mess` for `new`'s two files. That breaks rules 6 and 7.
- **It changes a sandbox that the run never borrowed.** Let b's idle sandbox hold oslo, and switch the link during `sandpool run -r alps sleep 2`. The run should leave b alone. It erased oslo there and loaded alps, and b's report blamed `sleep` for adding oslo and for 1:30 of reloading.

### What else was tried
All of this was on the built program, and showed no bug:
- About 1,900 suites with a real system call made to fail by strace, once or from then on: no space, I/O errors, and no descriptors, locks or processes. None panicked. No `pass` had a wrong, stale or lost copy without a word in its log, and the next sample always got a clean sandbox and no blame. Failing every `write` hung the suite, but that includes the runtime's own wake-ups, which no full disk fails.
- A region of 1,100,000 files (7 seconds and about 500 MB to verify), 100 samples over 250 regions, a kept file of 5 GB, sparse strays of 1 TB, and command lines of 1.8 MB in the history.
- Low limits on open files, with 400 sandboxes or a deep tree, and on file sizes.
- What a sample inherits: its variables, limits, signals and descriptors. Samples that signal their group or their parent, pause themselves, read /dev/tty, leave an immutable file, or use a pool inside their sandbox.
- Names of 255 bytes for regions and kept files, folders whose names aren't UTF-8, odd `--logs` folders, one run piped into another, and lock files removed during a run.

Mounts, a disk that's really full and other accounts' processes still weren't tried.

### For the owner to decide
These were seen too, and are in addition to the first review's.

1. **A `--logs` link that's switched during a sample splits its output.** With `latest` moved from mon to tue, the log is in mon and the kept file is in tue, where it passes for Tuesday's.
2. **A sample whose sandbox couldn't be inspected gets a plain `pass`.** After a disk error there, a messy sample had no `, mess`, and only its log showed trouble. The report later called the run abandoned, and counted its kept file's folder as a mess.
3. **A kept file that's a hard link to a loaded one is a mess.** `ln alps/tiles out`, with `out` kept, gives `pass, mess` and a reload of alps, though no byte changed.
4. **A sandbox that was filled by hand is emptied.** If pool/sandboxes/1 has files before sandpool first uses it, they're erased. All that's said is that it "wasn't left clean".
5. **Smaller things.**
   - A sample doesn't get the caller's variables whose names start with `STET_`.
   - If history.jsonl is a link to a file outside the pool, no run is recorded, and the warning says to edit package.stet.
   - With `ulimit -n 64`, no sample can start.
   - A sparse file's copy takes its full size on the disk.

## 2027-01-07, at 4afce7a
**No bug was found.** All of this was tried on the built program:
- 15,000 random messes with random `keep` lists, with file modes enforced, against a separate model of the result, the copies and the repaired sandbox. Six differed, all by the unlistable folder in 9 below.
- Four suites and two loops of runs and `verify` on three sandboxes for four minutes, with over half of the commands sent SIGINT, SIGTERM or SIGKILL. Of 4,000 samples, none shared a sandbox, ran twice, saw another's files, got a wrong result or copy, or was missing from the history.
- Odd names, arguments, `keep` entries and JSON. A pool, pool.json and logs folder behind links, a suite read from a pipe, a suite inside a suite, and a history and manifests cut short.
- A terminal, nohup, closed streams, ignored and blocked signals, and a signal or a kill in the middle of keeping.
- A region of 90,000 files, 90,000 strays, a tree 1,500 deep, 600 samples at once, and 20,000 files that couldn't be kept. None was slow.

Mounts, a full disk and other accounts' processes weren't tried.

### For the owner to decide
Each of these was seen, and could hurt a user. README.md or NOTES.md gives most of them as limits.

1. **An edit to an idle sandbox reaches the next sample, which is blamed.** One sample runs `ln -s "$PWD/alps/tiles" /elsewhere/KEPT`, and I later edit KEPT. The next sample reads my edit, and the report blames it. A sample that writes to `../1/alps/tiles` from sandbox 2 does the same. Rule 9 in NOTES.md says "no link", but holds only for hard links. Should it say so, or should a clean sandbox be verified before it's lent?
2. **A loader's hard link lets a sample destroy the original.** With the load `ln ORIGINAL f`, a sample that writes to `f` changes ORIGINAL. sandpool says that it's repairing the mess, but loads the bad bytes again, and later samples get them with no warning.
3. **A child that's working elsewhere is missed.** A Python sample starts a child with `cwd="/"`, which writes into the sandbox by its full path. If sandpool and its supervisor are both killed, the sandbox is lent again, and the next sample reads the child's write and is blamed.
4. **A file that can't be kept is erased, and its sample is blamed.** That happens if the output is a symbolic link to a file beside it, if last night kept a file `out` and tonight keeps `out/map.png`, or if NAME.kept is a link or has a read-only folder. With such a NAME.kept, last night's file stays too, and only the log says so.
5. **Two suites that share a logs folder and a sample's name lose each other's files.** Suite A's `route` kept its file and passed. Suite B's `route` ended later without one, and removed A's. The reason was in no log, since A had replaced B's.
6. **`echo warning > /dev/stderr` in a sample erases its log so far.** Many shell scripts write that way.
7. **A slow loader holds up a suite for as long as it takes,** whatever `--timeout` says. So one that hangs means no results in the morning.
8. **A kept file that was loaded costs a reload that the report pins on nobody.** A sample changes and keeps alps/tiles. The report takes 1:30 off the time saved, and says "No sample has left a mess".
9. **Smaller things.**
   - If a sample's output doesn't end in a newline, sandpool's message joins that line, as in `50% donesandpool: couldn't keep r`. A search for `^sandpool: couldn't keep` misses it.
   - A suite that's stopped while it's keeping a file has already removed last night's, so neither is left. The report then counts the file as that sample's mess.
   - A new folder that holds only kept files is a mess if its owner can't list it, as after `chmod 311 out`.
   - If pool/sandboxes is a link to a folder outside the pool, a sample gets `error`, and its log says to edit package.stet. The whole pool can be a link.
