# Notes

## Rules that must always hold

1. A district is called contiguous only if links across county lines merge all of its fragments into one group, and only if it's really connected, whatever the checker prints.
2. A district is called joined only if its own borders and the allowances printed under it connect all of its precincts, and none of those allowances could be left out.
3. A split district's pieces are really separate, whatever the checker prints: no border or allowance leads from one to another. They list each of its precincts once.
4. If a county that holds part of a district failed, timed out or sent output that can't be read, the district is unknown. Every other district gets an answer. The one exception is the water, which never gets a verdict.
5. Every precinct in a finished county lies in exactly one fragment, and a fragment always belongs to the district of its precincts.
6. A line from a check is accepted only if every precinct that it names belongs to that county.
7. A slow check is stopped at its deadline, unless the tool itself is suspended, and leaves no process behind.
8. A checker's `COUNTY` is exactly the name in the adjacency file.
9. A run that gives verdicts has no invisible or reserved character in the name of any precinct, county or district, or in an allowance. No name or reason can send a control character to the terminal, in the results or in a message.
10. Apart from the water itself, neither `--allow` nor `--water` changes which districts are called contiguous or unknown. Water joins nothing, and never causes exit code 1 or 3 by itself. But a checker that misreports the water makes its county unreadable, and so that county's other districts unknown.
11. A plan in CSV gets the same results and exit code as the same plan in words. A row is never skipped as a header if another row has its district.

## Other rules

### The input files

- Only the first mistake is reported, in this order:
  1. The adjacency file, and then the plan, can't be read as text.
  2. The adjacency file, the plan or the allowances, in that order, have an invisible or reserved character. The message never shows the character itself.
  3. The adjacency file has a line of one word or a county with a space, whichever comes first. Then it has no precincts, then a precinct that's listed twice, and then a neighbor with no line of its own.
  4. The plan has a bad line. Its lines are taken one at a time, and within a line the order is its quotes, its number of fields, its district, and then its precinct, which may be unknown or listed twice. Then the plan leaves out a precinct.
  5. The allowances can't be read as text, or have a bad line, even one that this plan would ignore. A carriage return between a line's words comes ahead of its other mistakes.
  6. The plan is all water.
- Blank lines, which have only white space, are skipped everywhere. A CSV row of empty fields, such as `,`, isn't blank. There are no comments.
- A form feed or a lone carriage return between two words of a county's cell counts as a space. So does a lone carriage return in a CSV field.
- A precinct is never its own neighbor, even if it lists itself.
- Only a CSV plan can have a header. Its fields may be empty or have white space. In deciding on it, a later row's district counts even if it's empty, or that row or one before it has a mistake, but a line that isn't a row of two fields has no district. A skipped header is logged only if the inputs are accepted, and the log cuts each field at about 1,000 bytes.

### The checks

- If the system has too few files or processes to start another check, fewer run at once from then on, and the log says so. A county fails for that only if no other check is running.
- A deadline counts from that county's own start. A check that reaches it is killed with no grace period, and isn't retried.
- After a check exits, the processes that it started get 2 seconds to end, within its deadline, and what they print is part of its report. If one is still running then, it's killed, and the check has failed.
- A check is stopped early after 20 rejected lines, or at a line that's over 64 KiB longer than its whole input.
- A county with a rejected line is listed as unreadable, even if its check then fails or times out. The log has both.

### The output

- Districts are printed in the order that the plan first names them. Pieces and their precincts follow the order of the adjacency file.
- A log that isn't being read holds up the printing of the results, but never the checks or their deadlines.
- The last 500 bytes of a check's standard error are logged when it ends.
