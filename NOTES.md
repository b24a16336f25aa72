# Notes

## Rules that must always hold

1. A district is called contiguous only if links across county lines merge all of its fragments into one group, and only if it's really connected, whatever the checker prints.
2. If a county that holds part of a district failed, timed out or sent output that can't be read, the district is unknown. Every other district gets an answer. The one exception is the water, which never gets a verdict.
3. Every precinct in a finished county lies in exactly one fragment.
4. A fragment always belongs to the district of its precincts.
5. A line from a check is accepted only if every precinct that it names belongs to that county.
6. A split district's pieces are really separate, whatever the checker prints: no border or allowance leads from one to another. They list each of its precincts once.
7. A slow check is stopped at its deadline, unless the tool itself is suspended, and leaves no process behind.
8. A run that gives verdicts has no invisible or reserved character in the name of any precinct, county or district, or in an allowance.
9. No name or reason can send a control character to the terminal, in the results or in a message.
10. A district is called joined only if its own borders and the allowances printed under it connect all of its precincts, and none of those allowances could be left out.
11. Apart from the water itself, neither `--allow` nor `--water` changes which districts are called contiguous or unknown.
12. Water joins nothing, and never causes exit code 1 or 3 by itself. But a checker that misreports the water makes its county unreadable, and so that county's other districts unknown.
13. A plan in CSV gets the same results and exit code as the same plan in words.
14. Only `--csv` makes a file be read as CSV, whatever it's called, and then only the plan.
15. A CSV row is never skipped if another row has its district.
16. A checker's `COUNTY` is exactly the name in the adjacency file.

## Other rules

- A link names its own precinct and the far county, and the adjacency file says which precincts it touches there. A line that names the far precinct is rejected.
- One rejected line, or one omission, makes its county unreadable, even if the rest of the report is right.
- A checker is never believed against the adjacency file, whether it joins areas or parts them.
- A border counts for both of its precincts, even if only one of them lists it. A precinct is never its own neighbor, even if it lists itself.
- The inputs are refused, before any check starts, if there are no precincts, if a precinct is listed twice in a file, if a neighbor has no line of its own, or if the two files don't have the same precincts.
- Only the first mistake is reported, in this order: an adjacency file or a plan that can't be read as text; an invisible or reserved character in the adjacency file, the plan or the allowances; any other mistake in the first two; a file of allowances that can't be read as text, or has a bad line; a plan that's all water.
- In the adjacency file, the first line that has just one word or a county with a space is reported ahead of any repeated precinct or unknown neighbor. A form feed or a lone carriage return between two words of a county's cell counts as a space.
- A CSV plan's mistakes are found a line at a time, so a bad row doesn't come ahead of an earlier line's unknown or repeated precinct. Within a line, the order is its quotes, its number of fields, its district, and then its precinct.
- In deciding on a header, a later row's district counts even if it's empty, or that row or one before it has a mistake. A line that isn't a row of two fields has no district.
- A skipped header is logged only if the inputs are accepted. The log cuts each field at about 1,000 bytes.
- The message about an invisible or reserved character never shows the character itself.
- A line of allowances is checked even if this plan would ignore it. A carriage return between its words is reported ahead of its other mistakes.
- Blank lines, which have only white space, are skipped everywhere. There are no comments, and only a CSV plan can have a header.
- A CSV header's fields may be empty or have white space, but no other invisible character. A row of empty fields, such as `,`, isn't a blank line.
- In a CSV plan, a carriage return that isn't part of a CRLF counts as a space in its field.
- Districts are printed in the order that the plan first names them. Pieces and their precincts follow the order of the adjacency file.
- If the system has too few files or processes to start another check, fewer run at once from then on, and the log says so. A county fails for that only if no other check is running.
- A deadline counts from that county's own start. A check that reaches it is killed with no grace period, and isn't retried.
- Deadlines keep counting while the tool is suspended, as by Ctrl-Z, though it can neither read nor stop its checks meanwhile. When it resumes, a check that has ended is accepted even if it ran late, and one that's still waiting to be read may have timed out.
- After a check exits, the processes that it started get 2 seconds to end, within its deadline, and what they print is part of its report. If one is still running then, it's killed, and the check has failed.
- A check is stopped early after 20 rejected lines, or at a line that's over 64 KiB longer than its whole input.
- A county with a rejected line is listed as unreadable, even if its check then fails or times out. The log has both.
- A log that isn't being read holds up the printing of the results, but never the checks or their deadlines.
- The last 500 bytes of a check's standard error are logged when it ends.
