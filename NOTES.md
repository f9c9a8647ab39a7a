# Notes

## Open questions about the spec
The spec is a short brief. These are the readings that the program follows.

- **Does a suite go on once records have been removed?** Not if the whole state folder was removed or replaced. Then the samples that haven't started get `error`, as when the pool is replaced. If only files in it were removed, just the runs that lost theirs get `error`.
- **Who declares a preparation cost, and how is a region loaded?** The pool's owner gives each region a shell command and two costs, for loading it and for removing it. A sandbox's cost for a run is the sum over what differs.
- **Should a run end while children of its sample live on?** It waits for them, since the sandbox can't be checked before they're gone. It kills them only if asked to, or if the run itself is stopped or killed.
- **Is an abandoned sandbox free?** Yes, once its borrower's processes are gone. It competes by what it's recorded to hold. If it wins, it's verified, and the choice is made again with what it really holds.
- **Is the time saved declared or measured?** Declared, because the loading that was avoided can't be measured. Reloading after damage counts against it. That's the cost of loading the region again, without removing it, and counts even if the reload fails. The report gives the measured time beside it, for preparing and inspecting but not for repairs.

## Rules that must always hold
1. Nobody else uses my sandbox while my sample, or any process that it started, is alive.
2. I get the free sandbox that's cheapest to prepare, by the declared costs.
3. A sandbox whose borrower died is verified before my sample runs in it.
4. My sample finds exactly the regions that it asked for, as they were loaded, and nothing that an earlier sample left.
5. A region that's already there and undamaged isn't loaded again, even if its loader makes hard links.
6. Cleaning a sandbox never changes anything outside it.
7. The report blames a mess on the sample that made it, and counts each run once.
8. A dead borrower's sandbox is neither cleaned nor lent while a process is still working in it.
9. No hard link that an earlier sample made to a file in its own sandbox, if that was loaded with one name, lets an outside edit reach my sample, or my sample's write reach outside.
10. Each sample of a suite runs at most once and gets exactly one result, its own. It's `pass` only if it ran and exited with 0 in time.
11. One sample's end, timeout or killing never stops another's processes.
12. Every rule of the pool holds for a suite's samples as for separate runs, even beside other runs and suites.
13. A kept file has exactly the bytes that its own sample left.
14. A sample with no `keep` gets the same result, log and place in the report as if keeping didn't exist.
15. The report's Reloading column adds up to its total for reloading after damage.
16. A log has all that its own sample wrote, in order.
17. sandpool never keeps from or cleans a sandbox that someone else has borrowed.

## Other rules that a user would notice
- A pool belongs to one Unix account.
- Of equally cheap sandboxes, the one that loses the fewest regions wins, then one that needs no verifying, and then the lowest number.
- A run takes a dearer free sandbox and doesn't wait for a cheaper busy one. Runs that are waiting aren't served in order.
- Only one sandpool looks over the pool at a time, so one that's suspended just then holds up the others. A run gives up on it when `--wait` runs out, but allows it at least 5 seconds.
- A region whose `load` command has changed is removed and loaded again. One that's no longer declared costs nothing to remove.
- If `sandboxes` is lowered, the higher-numbered ones are left on the disk and ignored.
- Verifying reads every file. It compares names, kinds, modes, contents and link targets, but not times, owners or extended attributes. Of a named pipe, a socket or a device, it compares the kind and the mode, and not a device's numbers.
- A region that an earlier sandpool loaded isn't checked for new hard links, or for which kind and mode a pipe, a socket or a device has, until it's next loaded.
- A loader that makes a hard link to another region's file has damaged that region, if the file was loaded with one name.
- What a sample writes outside its sandbox, even in `..`, is neither removed nor reported.
- Strays are just removed. If anything that was loaded is changed or missing, its whole region is reloaded on return. In an abandoned sandbox it's dropped until a run needs it.
- A sandbox that has a folder but no record shows as `being prepared` while it's busy, and then as `abandoned`. It's emptied when it's verified, so files that were put there by hand before its first use are erased.
- sandpool holds an flock on a sandbox's folder while it erases there, and waits for anyone else's.
- A sandbox that was left clean is trusted if it still has its regions' folders and nothing else. Deeper changes that were made by hand are found by `verify` or after the next load, or else blamed on the next sample. The same goes for an edit through a symbolic link that a sample left outside, and for a write from another sandbox.
- A sandbox that can't be repaired, as when something is mounted in it, is passed over with a warning. The run fails if they all are. Trouble that first shows while a sandbox is being prepared, such as a mount deep in an idle one, fails that run. So does a lock or a record that can't be opened.
- If a load fails, the sample doesn't run, and the attempt isn't in the report. If a repair fails, there's a warning, and the sample's exit code stands, unless the run has lost its pool or its records.
- After any loading, the whole sandbox is verified. Strays are removed with a warning. If another region is found damaged, it's dropped, and the load counts as failed.
- A loader prints to standard error. Its leftover processes are waited for, whatever `--linger` says.
- SIGINT, SIGTERM, SIGHUP or SIGQUIT sends the sample SIGTERM, and SIGKILL 3 seconds later. Killing sandpool kills the sample's processes. Either way the sandbox is abandoned, and the run is in the report once it has been verified.
- Any sandbox that wasn't left clean can be held by a process that's working in it, even if it was a repair or `verify` that didn't finish. A sandpool leaves out only its own process, and its suite's if it's a worker, so another sandpool counts.
- A run that finds nothing free has one line for each held sandbox, with the processes that were working there when it first found any.
- Linux can't name a working folder whose path is over 4,095 bytes. Such a process holds each dead borrower's sandbox that has a folder so deep, or one that can't be read.
- A process that `--linger` can't kill, as under sudo, is waited for.
- sandpool adopts the orphans of a job that it inherited from its shell, and spares them. But if a run is stopped or killed, or leaves processes, one that was orphaned in its last moments is taken for the sample's.
- A sample doesn't get the caller's variables whose names start with `STET_`.
- No sample can start under a very low limit on open files, such as 64, since it inherits its lock as descriptor 100.
- The whole pool can be a link, but nothing in it can lead outside. If history.jsonl does, no run is recorded, and if sandboxes does, no sample runs. The message then says to edit package.stet.
- A relative folder in PATH is searched from the sandbox.
- Outside a suite, a sample gets sandpool's standard input, unless that's a terminal. One that reads from the terminal itself is killed.
- A run counts as leaving processes if `--linger` stopped them, or if they outlived the sample by more than about half a second.
- If the disk refuses a run's entry, its mess is erased anyway and the entry is tried again. A run that's stopped between those tries is reported with what's left of its mess.
- The history is history.jsonl in the pool, and removing it starts the report afresh. Its damaged lines are left out with a warning.
- A suite goes by pool.json as it was when the suite began.
- `timeout_seconds` needn't be whole. A sample has timed out unless its processes were seen to be gone within its limit.
- A suite's sample counts toward `--jobs` from when it's chosen until its sandbox has been repaired, and its result is given then. The next isn't chosen until this one has its sandbox.
- A suite stops counting a sandbox as free once a sample has failed to repair it, until it's seen free and clean. If none can be repaired, each sample tries them all and gets `error`.
- A suite chooses a sample by an abandoned sandbox's record, and doesn't choose again once that has been verified. Only the sandbox is chosen again.
- A suite that finds nothing free speaks of each held sandbox once, on standard error and in the log of every sample that's waiting.
- A suite waits however long another sandpool holds up the pool, and says so once in the waiting samples' logs.
- A sample that loses the last free sandbox to another run goes back to waiting.
- A suite has all of its samples' names in its logs folder until it ends, even those that have finished. If it can't make or lock .sandpool.lock there, it exits with 125.
- A log is replaced when its sample is chosen, or when there's first something to say in it. So a suite that's stopped may leave the earlier logs of samples that it never reached.
- A sample whose log can't be opened gets `error`, with the reason on standard error. One whose worker is killed, or stopped while the suite isn't, gets `error` too, with the reason in its log.
- A sample that ended before its suite was stopped has a result if its sandbox had been inspected, even if the repair was cut short. `unfinished` is only printed at the end.
- A sample whose sandbox couldn't be inspected, as after a disk error, gets its result without `, mess`, and only its log shows the trouble. The report later counts the run as abandoned.
- If a sample's output doesn't end in a newline, sandpool's next message joins that line.
- A `keep` entry may have `.` parts and doubled slashes, which are ignored.
- Only a regular file is kept, and no symbolic link is followed, in the sandbox or below the logs folder. The copy has the file's permissions, less the umask, and its owner can always read it.
- Keeping removes nothing but the earlier file at each PATH. So one that's no longer in `keep` stays, and a folder where a file should go, or a file where a folder should, means that it can't be kept.
- A loaded file that a sample changes and keeps isn't a mess. But its region is still reloaded, which counts against the time saved and gives the sample a row in the report.
- A file in `keep` that couldn't be kept is a mess, and is erased. So is a new folder that's empty, even if it was made for one. If a run is abandoned, all that it left counts, even what had been kept already.
- Nothing in NAME.kept is touched until the sample's processes have ended, so an `error` or `unfinished` sample may leave last night's files there.
- If NAME.kept is a link, or has a read-only folder, a file can't be kept there, and last night's stays. Only the log says so.
- A suite that's stopped, or loses its pool, while it's keeping a file has already removed last night's, so neither is left.
- A sparse file's copy takes its full size on the disk.
- A kept file that's a hard link to a loaded one gives that a second name, so it's a mess and costs a reload.
- A new folder that holds anything besides kept files counts as one added path, as any new folder does. So does one that its owner can't list.
- If the logs' disk is full, a sample's log may have no room to say that a file couldn't be kept. The earlier file is still removed.
- Output that a log has no room for is dropped, and the sample's result stands. The log then says so, if there's room for that.
- A log doesn't get what a service writes to a sample's output after the sample's own processes have ended.
