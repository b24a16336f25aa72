# Reviews

## 2027-01-07, at 3e7f44e

**No bug found.**

### What was tried, on the built tool

- 6,000 random maps against a model written for this review, with odd names (quotes, commas, `1.0`, `fragment`), plans in words and in CSV, damaged CSV rows, allowances, water and a failing county. Results, exit codes and the lines of mistakes all matched.
- Files that were piped, linked, doubled, cut short or emptied during a run, and the tool's own output as a plan.
- Bad checkers among good ones: flooding, stopping themselves, closing their streams, leaving a daemon, cutting a report short. Only their own counties were lost. Correct ones that ignore their input or leave a short-lived helper were accepted.
- Five signals to the tool, up to SIGKILL, none of which left a process. Output that was closed, full, or unread for two minutes.
- A million precincts: shuffled, in one county, in a million pieces and in a million districts (4 to 18 s, the slowest mostly in awk). Also 4.8 million precincts (24 s, 2.1 GB) and 19,600 counties (21 s).

### For the owner to decide

Each of these follows a rule or a named limit, but could hurt a user. All were seen, with example/check.awk unless another checker is given.

A split district can pass, with exit 0 and no warning:

1. **A county with a space in its name can invent borders,** if its second word is also a precinct. With the tab-separated rows `1⇥Ward 3⇥2`, `2⇥Ward 3⇥1⇥3` and `3⇥Ward 3⇥2`, and the plan `1 A`, `2 B`, `3 A`, district A is called contiguous, since `3` is read as a neighbor of `1`. README.md says that a name can't have a space, but nothing refuses this file.
2. **A character that looks blank, but isn't classed as invisible.** On the map `a X b`, `b X c`, `c X`, the plan `a 1`, `b 2`, `c 1` with U+2800 (Braille blank) after the last `1` prints what looks like `district 1: contiguous` twice. That's the no-break space's fault again, within the limit on names that look alike.
3. **A plan that's cut inside its last name.** On that map, `a,12`, `b,3`, `c,12` cut to end in `c,1` gives three contiguous districts, since a last line needs no line ending. Words do the same.

A sound plan can fail:

4. **A file of allowances whose lines end in a lone CR loses all but the first, with no warning.** On the map `a X`, `b X`, `i Y`, `j Y` and the plan `a 1`, `b 2`, `i 1`, `j 2`, the file `a b tunnel␍a i ferry␍b j bridge␍` gives two split districts, exit 1 and no sign of any allowance. With LF both are joined. A CR counts as a space, so the later lines become the first one's reason. An adjacency file or a plan that's saved that way is refused. Should this file be too?
5. **A CSV district such as `District 1` is refused,** though the ticket says that a name is its field's text. This is the open question in NOTES.md, and the message is clear.
6. **A checker that skips the water gets land called unknown.** With `a X w`, `w X`, the plan `a 1`, `w Z`, `--water Z` and the checker `echo fragment 1 a`, the exit code is 3. NOTES.md says so, but its rule 12 reads as if water never could cause that.

Also seen, and already the owner's choice: a second `--allow` or `--water` silently replaces the first, and suspending the tool can time out a quick check or let a late one pass.
