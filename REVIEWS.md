# Reviews

## 2027-01-07, at 3e7f44e

**No bug found.**

### What was tried, on the built tool

- 6,000 random maps against a model written for this review, with odd names (quotes, commas, `1.0`, `fragment`), plans in words and in CSV, damaged CSV rows, allowances, water and a failing county. Results, exit codes and the lines of mistakes all matched.
- Files that were piped, linked, doubled, cut short or emptied during a run, and the tool's own output as a plan.
- Bad checkers among good ones: flooding, stopping themselves, closing their streams, leaving a daemon, cutting a report short. Only their own counties were lost. Correct ones that ignore their input or leave a short-lived helper were accepted.
- Five signals to the tool, up to SIGKILL, none of which left a process. Output that was closed, full, or unread for two minutes.
- A million precincts: shuffled, in one county, in a million pieces and in a million districts (4 to 18 s, the slowest mostly in awk). Also 4.8 million precincts (24 s, 2.1 GB) and 19,600 counties (21 s).

### For the owner to decide

Each of these follows a rule or a named limit, but could hurt a user. All were seen, with example/check.awk unless another checker is given.

A split district can pass, with exit 0 and no warning:

1. **A county with a space in its name can invent borders,** if its second word is also a precinct. With the tab-separated rows `1⇥Ward 3⇥2`, `2⇥Ward 3⇥1⇥3` and `3⇥Ward 3⇥2`, and the plan `1 A`, `2 B`, `3 A`, district A is called contiguous, since `3` is read as a neighbor of `1`. README.md says that a name can't have a space, but nothing refuses this file.
2. **A character that looks blank, but isn't classed as invisible.** On the map `a X b`, `b X c`, `c X`, the plan `a 1`, `b 2`, `c 1` with U+2800 (Braille blank) after the last `1` prints what looks like `district 1: contiguous` twice. That's the no-break space's fault again, within the limit on names that look alike.
3. **A plan that's cut inside its last name.** On that map, `a,12`, `b,3`, `c,12` cut to end in `c,1` gives three contiguous districts, since a last line needs no line ending. Words do the same.

A sound plan can fail:

4. **A file of allowances whose lines end in a lone CR loses all but the first, with no warning.** On the map `a X`, `b X`, `i Y`, `j Y` and the plan `a 1`, `b 2`, `i 1`, `j 2`, the file `a b tunnel␍a i ferry␍b j bridge␍` gives two split districts, exit 1 and no sign of any allowance. With LF both are joined. A CR counts as a space, so the later lines become the first one's reason. An adjacency file or a plan that's saved that way is refused. Should this file be too?
5. **A CSV district such as `District 1` is refused,** though the ticket says that a name is its field's text. This is the open question in NOTES.md, and the message is clear.
6. **A checker that skips the water gets land called unknown.** With `a X w`, `w X`, the plan `a 1`, `w Z`, `--water Z` and the checker `echo fragment 1 a`, the exit code is 3. NOTES.md says so, but its rule 12 reads as if water never could cause that.

Also seen, and already the owner's choice: a second `--allow` or `--water` silently replaces the first, and suspending the tool can time out a quick check or let a late one pass.

## 2027-01-07, at 7b392f0

A second look at the same code, where the review above didn't go. **One bug found, a minor one.**

### The bug: a checker can get the wrong name in `COUNTY`

It happens when a county's name has one of the private-use characters U+10FE80 to U+10FEFF. Few maps will have one.

    name=$(printf 'X\364\217\272\233')  # X, then U+10FE9B
    echo "a $name" > adj
    echo 'a 1' > plan
    echo 'fragment 1 a' > "r.$name"
    tmp/main --adjacency adj --plan plan sh -c 'cat r.$COUNTY'

- **The right answer** is `district 1: contiguous`, with exit 0. README.md says that a checker gets the county's name in `COUNTY`. NOTES.md accepts these characters in names, and changes them only in the printed results.
- **The program** prints `district 1: unknown`, blames the county's check, and exits with 3. `COUNTY` had the bytes `58 9b`, which aren't UTF-8, in place of `58 f4 8f ba 9b`, so the checker couldn't find its file. The log misnames the county too, as `"X\x{9b}"`.

All 128 of those characters do it, and the ones on either side don't. A checker that ignores `COUNTY`, such as example/check.awk, gets the right answer.

### What else was tried, on the built tool

- How it's started: with signals ignored or blocked, under `nohup`, with an empty or odd environment, with 4 to 30 open files, and on a terminal. Also with its streams closed, or sharing one file, pipe or socket.
- The edges of each option's value, and checker arguments that are empty, look like options or aren't UTF-8.
- Checkers that prompt on the terminal, signal their own group, print escapes or CRLF, or leave the whole job to a helper, on counties of 3 to 50,000 precincts.
- The limits on rejected lines, a line's length and a helper's time. Of 3,000 checks that ended within milliseconds of their deadline, none that failed or timed out was accepted.
- Too few files while the log went unread. Deadlines still held, and no county failed for it.
- Real exports' quirks: UTF-16, Latin-1, semicolons, `sep=,`, swapped columns, a repeated header and a closing Ctrl-Z. Each was refused. Names that awk could take for numbers were kept apart.
- Hard shapes: 640,000 blocks with census names, 2,000 precincts that all touch, a chain and a star of a million, a million allowances, names of 5 MB, and 3,000 checks at once. None took more than 16 s.

### For the owner to decide

These add to the six above. Each follows a rule or a named limit, and was seen with example/check.awk unless another checker is given.

A plan can pass wrongly, with exit 0 and no warning:

7. **A CSV plan with no header loses its first row, if the adjacency file lacks that precinct.** That could be an island, which a list of neighbors can easily leave out. On the map `a X b`, `b X`, the plan `i,1`, `a,1`, `b,1` is called contiguous. With `i,1` second, or in words, it's refused. The ticket asks for this, but nothing shows what was skipped. Should the log give the header?
8. **A district that's spelled in two ways passes as two.** On the map `a X b`, `b X c`, `c X`, the plan `a é`, `b 2`, `c é`, with two encodings of `é`, prints what looks like the same contiguous district twice. `1` and `1.0` pass too, though a reader could spot that. README.md warns of this.

A sound plan can fail:

9. **An adjacency file with no county column is accepted,** and each row's first neighbor becomes its county. The rows `1 2`, `2 1 3`, `3 2`, all in district A, give a split district and exit 1. A tab-separated row with an empty county does the same. Only the county names in the log give it away.
10. **An option that comes after the checker goes to the checker,** which may ignore it. With a script that ignores its arguments, `sh check.sh --allow nofile --water 1` calls district 1 split, and never says that the file is missing. README.md says that options go first.

Also seen: checks that flood their output slow a correct one, whose deadline keeps counting. A county of 109,000 precincts took 1 s alone, 2 s beside 3 copies of `yes ""`, and 34 s beside 63, on four cores.
