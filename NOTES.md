# Notes

## Open questions

1. **How does a check report a link, if a line may name only its own county's precincts?** SPEC.md asks for both, but the far end of a link is always in another county. The rule about lines is kept to the letter: a link names the precinct at this end and the *county* at the other, and the adjacency file says which precincts it touches there. A line that names the far precinct is rejected.
2. **Does one rejected line spoil its county?** Here it does. It counts as output that can't be read, even if the other lines would make a whole report.
3. **Is a check believed about which precincts connect inside its county?** Here it is, since that's the job SPEC.md gives it. A checker that puts two separate areas of a district in one fragment can get that district called contiguous.

## Rules that must always hold

1. A district is called contiguous only if links across county lines merge all of its fragments into one group.
2. If a county that holds part of a district failed, timed out or sent output that can't be read, the district is unknown. Every other district gets an answer.
3. Every precinct in a finished county lies in exactly one fragment.
4. A fragment always belongs to the district of its precincts.
5. A line from a check is accepted only if every precinct that it names belongs to that county.
6. A split district's pieces are really separate, and list each of its precincts once.
7. A slow check is stopped at its deadline, and leaves no process behind.
