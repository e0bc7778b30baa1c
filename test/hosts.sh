#!/bin/sh
# Builds the library for C, and runs its C callers. It runs in the package's folder.
set -e

stet build --lib c tulips.stet -o dist/c

compile() {
  cc -O2 -Wall -Wextra -Werror -iquote dist/c "hosts/c/$1.c" dist/c/tulips_rt.c dist/c/libtulips.a \
    -pthread -lm -o "dist/$1"
}

compile test
dist/test

compile demo
dist/demo > dist/demo.txt
diff test/demo.txt dist/demo.txt
