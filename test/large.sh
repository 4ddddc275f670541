#!/bin/sh
# Runs large diagrams of awkward shapes through the built program, with its usual faults.
set -eu

# Takes an awk program that prints the diagram, the last line to expect, and any options.
check() {
  awk "BEGIN { $1 }" > in
  expected=$2
  shift 2
  "$PROGRAM" in "$@" > out 2> err || echo "exit $?" >> out
  actual=$(tail -n 2 out | grep -e '^Complete' -e '^Incomplete' -e '^exit' | paste -s -d ' ')
  [ "$actual" = "$expected" ] || { echo "expected '$expected', but got '$actual'"; cat err; exit 1; }
}

ring='for (i = 0; i < 2000; i++) print "s" i " -> s" (i + 1) % 2000'
check "$ring" 'Complete: 2,000 services in 1 group and 1 wave.'

chain='for (i = 1; i < 2000; i++) print "s" i " -> s" i - 1'
check "$chain" 'Complete: 2,000 services in 2,000 groups and 2,000 waves.'
check "$chain" 'Incomplete: 1,500 of 2,000 services placed in a wave. exit 1' --silent s1500

hub='for (i = 1; i < 10000; i++) print "hub -> s" i "\ns" i " -> hub"'
check "$hub" 'Complete: 10,000 services in 1 group and 1 wave.'

# 50 layers of 20 rings of 5, where each service also calls one in the layer below.
layers='for (i = 0; i < 5000; i++) {
  print "s" i " -> s" i - i % 5 + (i + 1) % 5
  if (i >= 100) print "s" i " -> s" i - i % 100 - 100 + i * 37 % 100
}'
check "$layers" 'Complete: 5,000 services in 1,000 groups and 50 waves.'
