#!/bin/sh
# Checks what the given header tells a C programmer about the proofs.
set -e

header=$1

if grep -E -A3 'and not proved:|claims are weak' "$header"; then
  echo "The header says that a claim isn't proved, or is weak."
  exit 1
fi

# Fails if an export that edits or takes a garden doesn't claim the rule $1, unless its name matches $2.
expect_claimed() {
  awk -v rule="$1(old @bulbs, @bulbs)" -v exempt="tulips_Garden_($2)[(]" '
    /^$/ { is_claimed = 0 }
    /^\/\/ - `/ && index($0, rule) { is_claimed = 1 }
    { sub(/tulips_Garden \*result/, "result") }
    /^static inline .*(\(|, )tulips_Garden( \*|Taken ).*;$/ && !/tulips_drop_/ {
      edits++
      if (!is_claimed && $0 !~ exempt) { print "No claim of " rule ": " $0; missing++ }
    }
    END { exit missing || edits < 7 }
  ' "$header"
}

expect_claimed record_rules.keeps_records
expect_claimed record_rules.gains_no_cold_or_food 'pass_day|buy_cooled'
expect_claimed descent_rules.adds_only_daughters 'buy|buy_cooled'

# Stet's text looks like a C string and isn't one, so each export that returns some has to say so.
awk '
  /^$/ { is_warned = 0 }
  /^\/\/.*no zero byte/ { is_warned = 1 }
  /^static inline tulips_(Text|Str)[A-Za-z]* .*;$/ {
    texts++
    if (!is_warned) { print "No warning of the missing zero byte: " $0; missing++ }
  }
  END { exit missing || texts < 2 }
' "$header"
