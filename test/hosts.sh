#!/bin/sh
# Builds the library for C, and runs the C tests and the sample caller. It runs in the package's folder.
set -eu

stet build --lib c otdr.stet -o dist/c
for program in locate tests; do
  cc -O2 -Wall -Wextra -Werror -Idist/c hosts/c/$program.c dist/c/otdr_rt.c dist/c/otdr_try.c \
    dist/c/libotdr.a -pthread -lm -o dist/$program
done

dist/tests

{
  dist/locate samples/baseline.txt
  dist/locate samples/cut.txt samples/baseline.txt
  dist/locate samples/weak.txt samples/baseline.txt
} | diff test/expected.txt -

printf '200 1000 1.468 0 -1 -2\n' > dist/short.txt
status=0
dist/locate samples/cut.txt dist/short.txt 2> dist/error.txt || status=$?
test $status = 1
echo 'dist/short.txt: the trace is too short for its pulse' | diff - dist/error.txt
