#!/bin/sh
# Builds the library for C, and runs the C tests and the sample caller. It runs in the package's folder.
set -eu

# Prints README.md's block of code in a language.
readme_block() { sed -n '/^```'"$1"'$/,/^```$/p' README.md | grep -v '^```'; }

stet build --lib c flatlog.stet -o dist/c
readme_block c > dist/c/readme_example.c

# Usage: compile PROGRAM SOURCES_AND_FLAGS...
compile() {
  program=$1
  shift
  cc -O2 -Wall -Wextra -Werror -iquote dist/c "$@" dist/c/libflatlog.a -pthread -o "dist/$program"
}

for name in excerpt test_api test_readme; do compile $name hosts/c/$name.c; done
for name in test_large test_memory test_tables test_ends; do
  compile $name hosts/c/$name.c hosts/c/testing.c
done

# They run side by side, since together they take about a minute.
pids= has_failed=false
for name in test_api test_readme test_large test_memory test_tables test_ends; do
  dist/$name &
  pids="$pids $!"
done
for pid in $pids; do wait "$pid" || has_failed=true; done
if $has_failed; then exit 1; fi

# Usage: expect STATUS OUTPUT_AND_ERRORS COMMAND...
expect() {
  wanted_status=$1 wanted=$(printf '%b' "$2") status=0
  shift 2
  got=$("$@" 2>&1) || status=$?
  if [ "$status" != "$wanted_status" ] || [ "$got" != "$wanted" ]; then
    printf '%s: exited with %s, and wrote: %.1000s\n' "$*" "$status" "$got" >&2
    exit 1
  fi
}

# README.md's first example prints what it shows.
expect 0 "$(readme_block html)" sh -ec "$(readme_block sh)"

# Runs the sample caller on two green lines, and leaves out what it says on standard error.
excerpt_of_sample() { printf '\033[32mone\n 5%%\r\033[Ktwo & three\n' | dist/excerpt "$@" 2>/dev/null; }

expect 0 '\033[0;32mone\033[0m\n\033[0;32mtwo & three\033[0m' excerpt_of_sample text
expect 0 '<span class="line"><span style="color:#0dbc79;">two &amp; three</span></span>' excerpt_of_sample html 1 2
expect 2 '' excerpt_of_sample text 1 3
expect 2 '' excerpt_of_sample text 0 x
expect 2 '' excerpt_of_sample text --ends 9
expect 2 '' excerpt_of_sample text --ends -1 0
expect 2 '' excerpt_of_sample text --ends 9 1k
expect 2 '' excerpt_of_sample text --ends 18446744073709551616 0
expect 2 '' excerpt_of_sample text --ends 9 0 1
expect 2 '' excerpt_of_sample pdf
expect 2 '' excerpt_of_sample

# A log that needs more memory than the cap is refused, and doesn't abort the sample caller. Newlines
# run out as they're flattened, and quotes as they're written.
compile capped -DMAX_MEMORY=64000000 hosts/c/excerpt.c
refusal='excerpt: the library stopped (Memory), with a cap of 64000000 bytes'
for byte in '\n' '"'; do
  head -c 10000000 /dev/zero | tr '\0' "$byte" | expect 4 "$refusal" dist/capped html
done

# So is a repeat that fits in the limit on the text, but not in the heap.
printf '世\033[80000000b' | expect 4 "$refusal" dist/capped text

# Usage: expect_fit ROW FORMAT COUNT
# Numbered lines are written whole as HTML, in the heap that a row of README.md's first table gives.
expect_fit() {
  seq -f "$(printf '%b' "$2")" "$3" > dist/fit.log
  times=$(grep -m 1 "^| $1" README.md | cut -d '|' -f 3)
  heap=$((times * $(wc -c < dist/fit.log) + 32000))
  compile fit -DMAX_MEMORY=$heap hosts/c/excerpt.c
  if [ "$(dist/fit html < dist/fit.log | wc -l)" -ne "$3" ]; then
    echo "$3 lines of $2 weren't written whole" >&2
    exit 1
  fi
}

expect_fit 'Text with up to three tabs' 'ok  \texample.org/project/internal/storage/package%05g\t0.012s' 10000
expect_fit 'Any plain text' '<testcase name="t%06g" class="a.b" time="0.1"></testcase>' 4100

# A line that's over the limit is left out with the one after it, and the sample caller says so.
{ echo ok; head -c 34000000 /dev/zero | tr '\0' '\t'; printf 'x\nend\n'; } |
  expect 3 'ok\nexcerpt: too large, so the last 2 lines were left out' dist/excerpt text

keep_ends() { dist/capped text --ends "$@"; }
left_out() { echo "excerpt: too large, so lines $1 through $2 were left out, counting from 0"; }

seq 0 4 | expect 0 '0\n1\n2\n3\n4' keep_ends 10 2
seq 0 4 | expect 0 '0\n1\n2\n3\n4' keep_ends 18446744073709551615 18446744073709551615
seq 0 4 | expect 3 "0\n3\n4\n$(left_out 1 2)" keep_ends 6 2
seq 0 4 | expect 3 "0\n3\n$(left_out 1 2)" keep_ends 6 2 0 2
seq 0 4 | expect 3 "$(left_out 0 4)" keep_ends 0 0
seq 0 4 | expect 2 "excerpt: need 0 <= START <= END <= 3\n$(left_out 1 2)" keep_ends 6 2 0 4
seq 0 2999999 | expect 3 "0\n2999999\n$(left_out 1 2999998)" keep_ends 10 2
