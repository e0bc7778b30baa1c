#!/bin/sh
# Releases the library for C, and runs its C callers. It runs in the package's folder.
set -e

# This is README.md's command, without the tests, which `stet test` runs by itself.
stet release --lib c tulips.stet -o dist/c --no-tests
sh hosts/c/check_header.sh dist/c/tulips.h

compile() {
  cc -O2 -Wall -Wextra -Werror -iquote dist/c "hosts/c/$1.c" dist/c/tulips_rt.c dist/c/libtulips.a \
    -pthread -lm -o "dist/$1"
}

compile test
dist/test

compile demo
dist/demo > dist/demo.txt
diff test/demo.txt dist/demo.txt
