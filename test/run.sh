#!/bin/sh
# Tests the built program, $PROGRAM, with real checkers. It runs in an empty folder.
set -eu

cp "$(dirname "$0")"/../example/* .

# Runs a command, saves what it prints in the files out and err, and checks its exit code.
expect_exit() {
  expected_code=$1
  shift
  code=0
  "$@" > out 2> err || code=$?
  if [ "$code" != "$expected_code" ]; then
    echo "$*: expected exit code $expected_code, but got $code: $(cat err)"
    exit 1
  fi
}

expect_text() {
  grep -qF -- "$2" "$1" || { echo "expected '$2' in $1, but got: $(cat "$1")"; exit 1; }
}

stitch() { "$PROGRAM" --adjacency adjacency.txt --plan plan.txt "$@"; }

# Waits for the process whose id is in the file `pid` to be gone.
expect_gone() {
  pid=$(cat pid)
  for _ in $(seq 100); do
    kill -0 "$pid" 2> /dev/null || return 0
    sleep 0.1
  done
  echo "process $pid was left running"
  exit 1
}

# README.md's example.
expect_exit 1 stitch awk -f check.awk
diff - out <<'END'
district 1: contiguous
district 2: split into 2 pieces
  piece 1: a2
  piece 2: c3
district 3: contiguous
END

# The same plan, as a mapping program exports it.
mv out in_words
expect_exit 1 "$PROGRAM" --adjacency adjacency.txt --plan plan.csv --csv awk -f check.awk
diff in_words out

# Its header is in the log by the time that a check starts.
expect_exit 1 "$PROGRAM" --adjacency adjacency.txt --plan plan.csv --csv \
  sh -c 'grep -q "header skipped.*GEOID20.*District" err && awk -f check.awk'

# README.md's ferry. Only the last file of allowances is opened.
expect_exit 0 stitch --allow missing --allow allow.txt awk -f check.awk
diff - out <<'END'
district 1: contiguous
district 2: joined by 1 allowance
  allowance a2 c3: ferry from Port Ash
district 3: contiguous
END

# Runs some shell code in place of Cedar's check, and expects just Cedar's districts to be unknown.
expect_cedar() {
  timeout=$1 code_for_cedar=$2 problem=$3 logged=$4
  expect_exit 3 stitch --timeout "$timeout" \
    sh -c "if [ \"\$COUNTY\" = Cedar ]; then $code_for_cedar; else awk -f check.awk; fi"
  diff - out <<END
district 1: contiguous
district 2: unknown
  county Cedar $problem
district 3: unknown
  county Cedar $problem
END
  expect_text err "$logged"
}

unreadable="sent output that can't be read"
expect_cedar 60s 'awk -f check.awk; exit 5' failed 'exit code 5'
expect_cedar 60s 'awk -f check.awk; kill -9 $$' failed 'killed by signal 9'
expect_cedar 60s 'awk -f check.awk; echo fragment 1 a1' "$unreadable" "a1 isn't in this county"
expect_cedar 60s true "$unreadable" 'c1 is in no fragment'
expect_cedar 60s 'grep -v ^border | awk -f check.awk' "$unreadable" 'c1 and c2 touch, but are in'
expect_cedar 60s yes "$unreadable" 'line=20'
expect_cedar 60s 'cat /dev/zero' "$unreadable" 'too long'

# Python's multiprocessing starts a helper that ends just after its parent. That's no failure.
expect_exit 1 stitch python3 -c '
import multiprocessing, subprocess
with multiprocessing.get_context("spawn").Pool(1) as pool:
    pool.map(abs, [1])
subprocess.run(["awk", "-f", "check.awk"])'

# Wherever such a helper runs and whatever it holds, all that it prints counts as the check's.
session='python3 -c "import os, time; os.setsid(); time.sleep(0.1)"'
for helper in true 'sleep 0.01' 'sleep 0.3' "$session"; do
  for streams in '' '> /dev/null' '> /dev/null 2>&1'; do
    expect_exit 1 stitch sh -c "awk -f check.awk; $helper $streams &"
  done

  expect_exit 1 stitch sh -c "report=\$(awk -f check.awk); ($helper; echo \"\$report\") &"
  expect_cedar 60s "awk -f check.awk; ($helper; echo oops) & :" "$unreadable" 'line rejected'
done

# The deadline holds however much a check prints.
expect_cedar 3s 'yes "" & yes >&2' 'timed out' 'check timed out county="Cedar"'

# Nothing that a check starts outlives its deadline, the check itself, or this program.
expect_cedar 3s 'trap "" TERM; sleep 100 & echo $! > pid; wait' 'timed out' 'check timed out'
expect_gone
expect_cedar 60s 'awk -f check.awk; sleep 100 & echo $! > pid' failed 'left a process running'
expect_gone

# Nor does a process that has moved to a session of its own.
rm pid
leave='import os, time; os.setsid(); print(os.getpid(), file=open("pid", "w"), flush=True)'
expect_cedar 3s "python3 -c '$leave; time.sleep(100)' & wait" 'timed out' 'check timed out'
expect_gone

rm pid
"$PROGRAM" --adjacency adjacency.txt --plan plan.txt --jobs 1 \
  sh -c 'sleep 100 & echo $! > pid; wait' > out 2> err &
program=$!
for _ in $(seq 100); do [ -s pid ] || sleep 0.1; done
kill "$program"
expect_exit 143 wait "$program"
expect_gone

# A checker can't get a split district called contiguous.
printf 'a X b\nb X c\nc X\n' > row
printf 'a 1\nb 2\nc 1\n' > stripes
expect_exit 3 "$PROGRAM" --adjacency row --plan stripes printf 'fragment 1 a c\nfragment 2 b\n'
expect_text out 'district 1: unknown'
expect_text err "precinct c isn't connected to the first one in its fragment"

# Nor can a no-break space in the plan.
printf 'a 1\nb 2\nc 1\302\240\n' > pasted
expect_exit 2 "$PROGRAM" --adjacency row --plan pasted awk -f check.awk
diff /dev/null out
echo 'county-stitch: "pasted", line 3: it has the invisible character U+00A0' | diff - err

# The water's name is compared byte for byte, though arguments have a form for invalid bytes.
printf 'a 1\nb \357\277\275\nc 2\n' > replaced
for name in '\357\277\275 water' '\233 contiguous' '\364\217\272\233 contiguous'; do
  expect_exit 0 "$PROGRAM" --adjacency row --plan replaced --water "$(printf "${name% *}")" \
    awk -f check.awk
  expect_text out "$(printf '\357\277\275'): ${name#* }"
done

# Asks for 40 checks at once, with a limit on open files that has room for fewer.
seq 40 | awk '{ print "p" $1, "c" $1 }' > islands
stitch_with_few_files() (
  ulimit -n "$1"
  "$PROGRAM" --adjacency islands --plan islands --jobs 40 sh -c 'sleep 0.05; awk -f check.awk'
)

# A start opens several files, and any one of them may be the one too many.
for limit in 32 33 34 35 36 37 40; do expect_exit 0 stitch_with_few_files "$limit"; done

expect_exit 3 stitch ./no-such-checker
expect_text err "the checker didn't start"
