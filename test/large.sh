#!/bin/sh
# Runs the built program on cases far larger than the spec's nine theaters.
set -eu

# Prints a case with $1 tours of $2 monthly stops. Each tour follows the one before it along the
# same route, a month behind, so its 40 days of exclusivity only block the very next tour.
tours() {
  awk -v tours="$1" -v stops="$2" 'BEGIN {
    printf "{\"places\": {\"US\": {\"Road\": ["
    for (stop = 0; stop < stops; stop++) printf "%s\"Town %d\"", stop ? "," : "", stop
    printf "]}}, \"requests\": ["
    for (tour = 0; tour < tours; tour++) {
      printf "%s{\"theater\": \"Tour %d\", \"guarantee\": 1, \"runs\": [", tour ? "," : "", tour
      for (stop = 0; stop < stops; stop++) {
        month = sprintf("%d-%02d", 2030 + int((tour + stop) / 12), (tour + stop) % 12 + 1)
        printf "%s{\"place\": \"Town %d\",", stop ? "," : "", stop
        printf "\"opens\": \"%s-01\", \"closes\": \"%s-05\",", month, month
        printf "\"exclusive\": {\"radius\": 0, \"days_after\": 40}}"
      }
      printf "]}"
    }
    print "]}"
  }'
}

tours 301 1 | "$PROGRAM" - --today 2030-01-01 > report
grep -qxF 'Licenses to offer, guaranteeing 151.00 in all' report
[ "$(grep -c 'Nearest workable dates' report)" = 150 ]

tours 9 50 | "$PROGRAM" - --today 2030-01-01 > report
grep -qxF 'Licenses to offer, guaranteeing 5.00 in all' report
[ "$(grep -c 'Nearest workable dates' report)" = 4 ]
