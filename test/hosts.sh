#!/bin/sh
# Releases the library for C, and runs its C callers. It runs in the package's folder.
set -e

# This is README.md's command, without the tests, which `stet test` runs by itself.
stet release --lib c tulips.stet -o dist/c --no-tests
sh hosts/c/check_header.sh dist/c/tulips.h

compile() {
  cc -O2 -Wall -Wextra -Werror -iquote dist/c "$1" dist/c/tulips_rt.c dist/c/libtulips.a \
    -pthread -lm -o "dist/$(basename "$1" .c)"
}

# Prints the first block of C under README.md's heading $1.
readme_program() {
  sed -n "/^## $1\$/,\$p" README.md | awk '/^```$/ { exit } is_code { print } /^```c$/ { is_code = 1 }'
}

for suite in test_calls test_extremes test_timings; do
  compile "hosts/c/$suite.c"
  "dist/$suite"
done

compile hosts/c/demo.c
dist/demo > dist/demo.txt
diff test/demo.txt dist/demo.txt
grep -A4 '^    Flowers from five bulbs' README.md | cut -c5- > dist/table.txt
head -5 dist/demo.txt | diff dist/table.txt -

readme_program 'Grow a bulb' > dist/first.c
compile dist/first.c
test "$(dist/first)" = '1 for display, 2 to grow on'

readme_program 'Keep a garden' > dist/keep.c
compile dist/keep.c
compile hosts/c/test_keep.c
mkdir -p dist/gardens
(cd dist/gardens && ../test_keep "$PWD/../keep")
