#!/bin/sh
# Builds the library for C, and runs the C tests and the sample caller. It runs in the package's folder.
set -eu

stet build --lib c flatlog.stet -o dist/c
sed -n '/^```c$/,/^```$/p' README.md | grep -v '^```' > dist/c/readme_example.c

# Usage: compile PROGRAM SOURCES_AND_FLAGS...
compile() {
  program=$1
  shift
  cc -O2 -Wall -Wextra -Werror -iquote dist/c "$@" dist/c/libflatlog.a -pthread -o "dist/$program"
}

for name in excerpt test_api test_readme; do compile $name hosts/c/$name.c; done
for name in test_large test_memory test_tables test_ends; do
  compile $name hosts/c/$name.c hosts/c/testing.c
done

dist/test_api
dist/test_large
dist/test_memory
dist/test_tables
dist/test_ends
dist/test_readme

# Usage: expect STATUS OUTPUT ARGUMENTS...
expect() {
  wanted_status=$1 wanted=$(printf "$2") status=0
  shift 2
  got=$(printf '\033[32mone\n 5%%\r\033[Ktwo & three\n' | dist/excerpt "$@" 2>/dev/null) || status=$?
  if [ "$status" != "$wanted_status" ] || [ "$got" != "$wanted" ]; then
    echo "excerpt $*: exited with $status, and wrote: $got" >&2
    exit 1
  fi
}

expect 0 '\033[0;32mone\033[0m\n\033[0;32mtwo & three\033[0m' text
expect 0 '<span class="line"><span style="color:#0dbc79;">two &amp; three</span></span>' html 1 2
expect 2 '' text 1 3
expect 2 '' text 0 x
expect 2 '' text --ends 9
expect 2 '' text --ends -1 0
expect 2 '' text --ends 9 1k
expect 2 '' text --ends 18446744073709551616 0
expect 2 '' text --ends 9 0 1
expect 2 '' pdf
expect 2 ''

# A log that needs more memory than the cap is refused, and doesn't abort the sample caller. Newlines
# run out as they're flattened, and quotes as they're written.
cc -O2 -DMAX_MEMORY=64000000 -iquote dist/c hosts/c/excerpt.c dist/c/libflatlog.a -pthread -o dist/capped
for byte in '\n' '"'; do
  status=0
  got=$(head -c 10000000 /dev/zero | tr '\0' "$byte" | dist/capped html 2>&1) || status=$?
  if [ "$status" != 4 ] || [ "$got" != "excerpt: the library stopped (Memory), with a cap of 64000000 bytes" ]; then
    echo "excerpt of 10 MB of $byte: exited with $status" >&2
    exit 1
  fi
done

# So is a repeat that fits in the limit on the text, but not in the heap.
status=0
got=$(printf '世\033[80000000b' | dist/capped text 2>&1) || status=$?
if [ "$status" != 4 ] || [ "$got" != "excerpt: the library stopped (Memory), with a cap of 64000000 bytes" ]; then
  echo "excerpt of 240 MB of repeats: exited with $status" >&2
  exit 1
fi

# Usage: expect_fit ROW FORMAT COUNT
# Numbered lines are written whole as HTML, in the heap that a row of README.md's first table gives.
expect_fit() {
  seq -f "$(printf '%b' "$2")" "$3" > dist/fit.log
  times=$(grep -m 1 "^| $1" README.md | cut -d '|' -f 3)
  heap=$((times * $(wc -c < dist/fit.log) + 32000))
  cc -O2 -DMAX_MEMORY=$heap -iquote dist/c hosts/c/excerpt.c dist/c/libflatlog.a -pthread -o dist/fit
  if [ "$(dist/fit html < dist/fit.log | wc -l)" -ne "$3" ]; then
    echo "$3 lines of $2 weren't written whole" >&2
    exit 1
  fi
}

expect_fit 'Text with up to three tabs' 'ok  \texample.org/project/internal/storage/package%05g\t0.012s' 10000
expect_fit 'Any plain text' '<testcase name="t%06g" class="a.b" time="0.1"></testcase>' 4100

# A line that's over the limit is left out with the one after it, and the sample caller says so.
status=0
got=$({ echo ok; head -c 34000000 /dev/zero | tr '\0' '\t'; printf 'x\nend\n'; } | dist/excerpt text 2>&1) || status=$?
if [ "$status" != 3 ] || [ "$got" != "$(printf 'ok\nexcerpt: too large, so the last 2 lines were left out')" ]; then
  echo "excerpt of a line over the limit: exited with $status" >&2
  exit 1
fi

# Usage: expect_ends STATUS OUTPUT_AND_ERRORS LIMIT SHARE [START END] < LOG
expect_ends() {
  wanted_status=$1 wanted=$(printf "$2") status=0
  shift 2
  got=$(dist/capped text --ends "$@" 2>&1) || status=$?
  if [ "$status" != "$wanted_status" ] || [ "$got" != "$wanted" ]; then
    echo "excerpt text --ends $*: exited with $status, and wrote: $got" >&2
    exit 1
  fi
}

left_out() { echo "excerpt: too large, so lines $1 through $2 were left out, counting from 0"; }

seq 0 4 | expect_ends 0 '0\n1\n2\n3\n4' 10 2
seq 0 4 | expect_ends 0 '0\n1\n2\n3\n4' 18446744073709551615 18446744073709551615
seq 0 4 | expect_ends 3 "0\n3\n4\n$(left_out 1 2)" 6 2
seq 0 4 | expect_ends 3 "0\n3\n$(left_out 1 2)" 6 2 0 2
seq 0 4 | expect_ends 3 "$(left_out 0 4)" 0 0
seq 0 4 | expect_ends 2 "excerpt: need 0 <= START <= END <= 3\n$(left_out 1 2)" 6 2 0 4
seq 0 2999999 | expect_ends 3 "0\n2999999\n$(left_out 1 2999998)" 10 2
