# Reviews

## 2027-01-07, at 4afce7a
**No bug was found.** All of this was tried on the built program:
- 15,000 random messes with random `keep` lists, with file modes enforced, against a separate model of the result, the copies and the repaired sandbox. Six differed, all by the unlistable folder in 9 below.
- Four suites and two loops of runs and `verify` on three sandboxes for four minutes, with over half of the commands sent SIGINT, SIGTERM or SIGKILL. Of 4,000 samples, none shared a sandbox, ran twice, saw another's files, got a wrong result or copy, or was missing from the history.
- Odd names, arguments, `keep` entries and JSON. A pool, pool.json and logs folder behind links, a suite read from a pipe, a suite inside a suite, and a history and manifests cut short.
- A terminal, nohup, closed streams, ignored and blocked signals, and a signal or a kill in the middle of keeping.
- A region of 90,000 files, 90,000 strays, a tree 1,500 deep, 600 samples at once, and 20,000 files that couldn't be kept. None was slow.

Mounts, a full disk and other accounts' processes weren't tried.

### For the owner to decide
Each of these was seen, and could hurt a user. README.md or NOTES.md gives most of them as limits.

1. **An edit to an idle sandbox reaches the next sample, which is blamed.** One sample runs `ln -s "$PWD/alps/tiles" /elsewhere/KEPT`, and I later edit KEPT. The next sample reads my edit, and the report blames it. A sample that writes to `../1/alps/tiles` from sandbox 2 does the same. Rule 9 in NOTES.md says "no link", but holds only for hard links. Should it say so, or should a clean sandbox be verified before it's lent?
2. **A loader's hard link lets a sample destroy the original.** With the load `ln ORIGINAL f`, a sample that writes to `f` changes ORIGINAL. sandpool says that it's repairing the mess, but loads the bad bytes again, and later samples get them with no warning.
3. **A child that's working elsewhere is missed.** A Python sample starts a child with `cwd="/"`, which writes into the sandbox by its full path. If sandpool and its supervisor are both killed, the sandbox is lent again, and the next sample reads the child's write and is blamed.
4. **A file that can't be kept is erased, and its sample is blamed.** That happens if the output is a symbolic link to a file beside it, if last night kept a file `out` and tonight keeps `out/map.png`, or if NAME.kept is a link or has a read-only folder. With such a NAME.kept, last night's file stays too, and only the log says so.
5. **Two suites that share a logs folder and a sample's name lose each other's files.** Suite A's `route` kept its file and passed. Suite B's `route` ended later without one, and removed A's. The reason was in no log, since A had replaced B's.
6. **`echo warning > /dev/stderr` in a sample erases its log so far.** Many shell scripts write that way.
7. **A slow loader holds up a suite for as long as it takes,** whatever `--timeout` says. So one that hangs means no results in the morning.
8. **A kept file that was loaded costs a reload that the report pins on nobody.** A sample changes and keeps alps/tiles. The report takes 1:30 off the time saved, and says "No sample has left a mess".
9. **Smaller things.**
   - If a sample's output doesn't end in a newline, sandpool's message joins that line, as in `50% donesandpool: couldn't keep r`. A search for `^sandpool: couldn't keep` misses it.
   - A suite that's stopped while it's keeping a file has already removed last night's, so neither is left. The report then counts the file as that sample's mess.
   - A new folder that holds only kept files is a mess if its owner can't list it, as after `chmod 311 out`.
   - If pool/sandboxes is a link to a folder outside the pool, a sample gets `error`, and its log says to edit package.stet. The whole pool can be a link.
