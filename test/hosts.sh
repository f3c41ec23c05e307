#!/bin/sh
# Builds the library for C, and runs the programs in hosts/c. It runs in the package's folder.
set -e

stet build --lib c wakes.stet -o dist/c

compile() {
  cc -O2 -Wall -Wextra -Werror -iquote dist/c "hosts/c/$1.c" dist/c/libwakes.a -pthread -lm -o "dist/$1"
}

compile tests
dist/tests

# README.md shows the example whole, as its first block of C, and what it prints.
compile example
awk '/^```c$/ { shown = 1; next } shown && /^```$/ { exit } shown' README.md | diff - hosts/c/example.c
printed=$(dist/example)
test "$printed" = "$(grep "^The row makes" README.md)"

compile demo
dist/demo | grep "^Steering helps"
dist/demo | grep "^Steering cost 101714 Wh"  # T0 makes 862,661 Wh, down from 964,375.
dist/demo | grep "^  All made 1974508 of"  # The three turbines' own figures add up to 1,974,509.
dist/demo 60 | grep "^Steering doesn't help"

compile load
dist/load 100 20000 | grep "made 1351716925 Wh and lost 154954159 Wh"
dist/load 2000 600 | grep "made 787276200 Wh and lost 274378509 Wh"
dist/load 2000 600 1800 236
