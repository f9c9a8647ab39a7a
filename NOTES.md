# Notes

## Open questions about the spec
The spec is a short brief. These are the readings that the program follows.

- **Who declares a preparation cost, and how is a region loaded?** The pool's owner gives each region a shell command and two costs, for loading it and for removing it. A sandbox's cost for a run is the sum over what differs.
- **Should a run end while children of its sample live on?** It waits for them, since the sandbox can't be checked before they're gone. It kills them only if asked to, or if the run itself is stopped or killed.
- **Is an abandoned sandbox free?** Yes, once its borrower's processes are gone. It competes by what it's recorded to hold. If it wins, it's verified, and the choice is made again with what it really holds.
- **Is the time saved declared or measured?** Declared, because the loading that was avoided can't be measured. Reloading after damage counts against it. The report gives the measured time beside it.

## Rules that must always hold
1. Nobody else uses my sandbox while my sample, or any process that it started, is alive.
2. I get the free sandbox that's cheapest to prepare, by the declared costs.
3. A sandbox whose borrower died is verified before my sample runs in it.
4. My sample finds exactly the regions that it asked for, as they were loaded, and nothing that an earlier sample left.
5. A region that's already there and undamaged isn't loaded again.
6. Cleaning a sandbox never changes anything outside it.
7. The report blames a mess on the sample that made it, and counts each run once.
