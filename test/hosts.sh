#!/bin/sh
# Builds the library for C, and runs the C tests and the sample caller. It runs in the package's folder.
set -eu

stet build --lib c otdr.stet -o dist/c
for program in locate tests; do
  cc -O2 -Wall -Wextra -Werror -Idist/c hosts/c/$program.c dist/c/otdr_rt.c dist/c/otdr_try.c \
    dist/c/libotdr.a -pthread -lm -o dist/$program
done

dist/tests

# The sound cable, with 1 dB more lost from 15 to 20 km, and spikes that are 3 dB higher near 6.5 km
# and new near 21 km.
awk '
  NR == 1 { print; sample_km = $1 * 0.299792458 / $3 / 2000; next }
  {
    for (i = 1; i <= NF; i++) {
      km = sample_km * count++
      wet = km < 15 ? 0 : km < 20 ? (km - 15) / 5 : 1
      spike = (km > 6.505 && km < 6.605) || (km > 21 && km < 21.1) ? 3 : 0
      print $i - wet + spike
    }
  }
' samples/baseline.txt > dist/worn.txt

# The cut cable's connector at 6.5 km stands for the end of a cord. Without these 100 samples of
# plain fiber, that cord is 2042 m shorter.
awk '
  NR == 1 { print; next }
  { for (i = 1; i <= NF; i++) if (count++ < 20) print $i - 0.408; else if (count > 120) print $i }
' samples/cut.txt > dist/short_cord.txt

{
  dist/locate samples/baseline.txt
  dist/locate samples/cut.txt samples/baseline.txt
  dist/locate samples/weak.txt samples/baseline.txt
  dist/locate dist/worn.txt samples/baseline.txt
  dist/locate samples/baseline.txt dist/worn.txt
  dist/locate --cord 6500000 samples/baseline.txt
  dist/locate --cord 4458000 --baseline-cord 6500000 dist/short_cord.txt samples/baseline.txt
} | diff test/expected.txt -

expect_error() {
  message=$1
  shift
  status=0
  dist/locate "$@" 2> dist/error.txt || status=$?
  test $status = 1
  echo "$message" | diff - dist/error.txt
}

printf '200 1000 1.468 0 -1 -2\n' > dist/short.txt
expect_error 'dist/short.txt: the trace is too short for its pulse' samples/cut.txt dist/short.txt
expect_error "samples/cut.txt: the cord's length is impossible" --cord -1 samples/cut.txt samples/baseline.txt
expect_error "samples/baseline.txt: the cord's length is impossible" \
  --baseline-cord 50000000 samples/cut.txt samples/baseline.txt
expect_error "1km: isn't a whole number of millimeters" --cord 1km samples/cut.txt
expect_error 'usage: locate [--cord MM] [--baseline-cord MM] TRACE [BASELINE]' --baseline-cord 5 samples/cut.txt

# The examples in README.md run as shown.
blocks() { awk -v fence='```'"$1" '/^```/ { is_inside = $0 == fence; next } is_inside' README.md; }
blocks c > dist/example.c
blocks text > dist/shown.txt
blocks sh | sh -e > dist/printed.txt
diff dist/shown.txt dist/printed.txt
