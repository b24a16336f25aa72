# Notes

## Open questions

1. **How does a check report a link, if a line may name only its own county's precincts?** SPEC.md asks for both, but the far end of a link is always in another county. The rule about lines is kept to the letter: a link names the precinct at this end and the *county* at the other, and the adjacency file says which precincts it touches there. A line that names the far precinct is rejected.
2. **Does one rejected line spoil its county?** Here it does. It counts as output that can't be read, even if the other lines would make a whole report.
3. **Is a check believed about which precincts connect inside its county?** Only in part. It's believed that each fragment is connected, since that's the job SPEC.md gives it. So a checker that puts two separate areas of a district in one fragment can get that district called contiguous, or two of its pieces listed as one. It isn't believed that two precincts of a district are apart if the adjacency file says that they touch, since a split district's pieces have to be separate. That report can't be read, and the county's districts are unknown. So a border that shouldn't count has to be left out of the adjacency file.

## Rules that must always hold

1. A district is called contiguous only if links across county lines merge all of its fragments into one group.
2. If a county that holds part of a district failed, timed out or sent output that can't be read, the district is unknown. Every other district gets an answer.
3. Every precinct in a finished county lies in exactly one fragment.
4. A fragment always belongs to the district of its precincts.
5. A line from a check is accepted only if every precinct that it names belongs to that county.
6. A split district's pieces are really separate, whatever the checker prints: no border leads from one to another. They list each of its precincts once.
7. A slow check is stopped at its deadline, and leaves no process behind.

## Other rules

- A border counts for both of its precincts, even if only one of them lists it. A precinct is never its own neighbor, even if it lists itself.
- The inputs are refused, before any check starts, if there are no precincts, if a precinct is listed twice in a file, if a neighbor has no line of its own, or if the two files don't have the same precincts.
- Names are compared exactly, so `1` and `01` are different districts. Blank lines are skipped everywhere, and there are no comments or headers.
- Districts are printed in the order that the plan first names them. Pieces and their precincts follow the order of the adjacency file.
- A deadline counts from that county's own start. A check that reaches it is killed with no grace period, and isn't retried.
- A check that exits with 0 but leaves a process running has failed, and that process is killed.
- A check is stopped early after 20 rejected lines, or at a line that's over 64 KiB longer than its whole input.
- A county with a rejected line is listed as unreadable, even if its check then fails or times out. The log has both.
- The last 500 bytes of a check's standard error are logged when it ends.
- Control characters in names are replaced in the results, so that a plan can't disguise a verdict on a terminal.
