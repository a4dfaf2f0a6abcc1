#!/bin/sh
# Runs a contract far larger than a real one: 500 promises over 20 years, and one more that runs
# through every month that there is. Each scenario gives it other changes, and they're listed at
# the end.
set -eu

examples=$(cd "$(dirname "$0")/../examples" && pwd)
scratch=$(mktemp -d)
trap 'rm -rf "$scratch"' EXIT
cd "$scratch"

# Writes case.json, with the changes on standard input. Promises with even numbers are single
# obligations.
write_case() {
  awk 'BEGIN {
    printf "{\"contract\": {\"name\": \"large\", \"price\": 999999999999999.90, \"promises\": ["
    promise = "{\"name\": \"%s\", \"kind\": \"%s\", \"standalone_price\": %d, \"deliveries\": "
    promise = promise "[{\"month\": \"%s\", \"through\": \"%s\", \"units\": 7}]}"
    for (n = 1; n <= 500; n++) {
      kind = n % 2 ? "distinct_units" : "single_obligation"
      printf promise ",", n, kind, n, "2026-01", "2045-12"
    }
    printf promise "]}, \"changes\": [", "endless", "distinct_units", 1, "0000-01", "9999-12"
  }' > case.json
  cat >> case.json
  echo ']}' >> case.json
}

report() { "$PROGRAM" "$examples/policy.json" case.json; }

# The price rises by a cent in each of 10 modifications. The first is booked as $1, if that's given.
rises() {
  awk -v booked_as="${1:-}" 'BEGIN {
    for (n = 1; n <= 10; n++) {
      printf "%s{\"closed_through\": \"%d-12\", ", (n > 1 ? "," : ""), 2025 + n
      if (n == 1 && booked_as != "") printf "\"booked_as\": \"%s\", ", booked_as
      printf "\"modification\": {\"name\": \"%d\", \"month\": \"%d-01\", ", n, 2026 + n
      printf "\"price_change\": 0.01}}"
    }
  }'
}

catch_ups() {
  rises | write_case
  report > out
  test "$(grep -c 'is an immediate catch-up' out)" = 10
  tail -n 1 out | grep -q '= price 1,000,000,000,000,000.00$'

  # The report is more than a pipe holds, so it's cut short when its reader stops.
  { report || echo $? > code; } | head -n 1 > /dev/null
  test "$(cat code)" = 141
}

# The first rise is spread forward instead, which the other nine let stand.
standing_spread() {
  rises forward_spread | write_case
  report > out
  test "$(grep -c 'since its spread' out)" = 2250
  tail -n 1 out | grep -q '= price 1,000,000,000,000,000.00$'
}

# Cancels all 500 promises once they're over, in a modification that's dated $1.
cancel_all() {
  awk -v month="$1" 'BEGIN {
    printf "{\"closed_through\": \"2046-12\", \"modification\": {\"name\": \"end\", "
    printf "\"month\": \"%s\", \"price_change\": -1, \"revise\": [", month
    for (p = 1; p <= 500; p++) {
      printf "%s{\"promise\": \"%d\", \"deliveries\": []}", (p > 1 ? "," : ""), p
    }
    printf "]}}"
  }'
}

# That's too late only if it's dated before they were over.
late_cancellations() {
  cancel_all 2046-01 | write_case
  report > out
  grep -q 'It changes only the price' out

  cancel_all 2045-12 | write_case
  code=0
  report > out 2> err || code=$?
  test "$code" = 1
  grep -q 'too late to cancel "1"' err
}

# In each of 10 updates, all 500 promises are put back a year, and the single obligations grow.
new_timetables() {
  awk 'BEGIN {
    for (n = 1; n <= 10; n++) {
      printf "%s{\"closed_through\": \"%d-12\", ", (n > 1 ? "," : ""), 2025 + n
      printf "\"update\": {\"name\": \"%d\", \"month\": \"%d-01\", \"progress\": [", n, 2026 + n
      for (p = 1; p <= 500; p++) {
        printf "%s{\"promise\": \"%d\", \"deliveries\": [", (p > 1 ? "," : ""), p
        printf "{\"month\": \"%d-01\", \"through\": \"%d-12\", ", 2027 + n, 2045 + n
        printf "\"units\": %d}]}", (p % 2 ? 7 : 7 + n)
      }
      printf "]}}"
    }
  }' | write_case

  report > out
  test "$(grep -c 'is delivered on a new timetable' out)" = 2500
  test "$(grep -c 'Units left of' out)" = 2500
  tail -n 1 out | grep -q '= price 999,999,999,999,999.90$'
}

# In each of 10 updates, all 240 months of the 250 single obligations are corrected, closed or not.
actuals() {
  awk 'BEGIN {
    for (n = 1; n <= 10; n++) {
      printf "%s{\"closed_through\": \"%d-12\", ", (n > 1 ? "," : ""), 2025 + n
      printf "\"update\": {\"name\": \"%d\", \"month\": \"2046-01\", \"progress\": [", n
      for (p = 2; p <= 500; p += 2) {
        printf "%s{\"promise\": \"%d\", \"deliveries\": [], \"actuals\": [", (p > 2 ? "," : ""), p
        for (m = 239; m >= 0; m--) {
          printf "{\"month\": \"%d-%02d\", ", 2026 + int(m / 12), m % 12 + 1
          printf "\"units\": %d}%s", 7 + n, (m > 0 ? "," : "")
        }
        printf "]}"
      }
      printf "]}}"
    }
  }' | write_case

  report > out
  test "$(grep -c 'Units of' out)" = 600000
  test "$(grep -c 'were 17, not 16' out)" = 60000
  grep -q '^Update "10" records progress, from 2036-01' out
  tail -n 1 out | grep -q '= price 999,999,999,999,999.90$'
}

catch_ups
standing_spread
late_cancellations
new_timetables
actuals
