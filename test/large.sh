#!/bin/sh
# Runs the built program on cases far larger than the spec's nine theaters.
set -eu

# Prints a case with $1 tours of $2 monthly stops. Each tour follows the one before it along the
# same route, a month behind, so its 40 days of exclusivity only block the very next tour.
tours() {
  awk -v tours="$1" -v stops="$2" 'BEGIN {
    printf "{\"places\": {\"US\": {\"Road\": ["
    for (stop = 0; stop < stops; stop++) printf "%s\"Town %d\"", stop ? "," : "", stop
    printf "]}}, \"requests\": ["
    for (tour = 0; tour < tours; tour++) {
      printf "%s{\"theater\": \"Tour %d\", \"guarantee\": 1, \"runs\": [", tour ? "," : "", tour
      for (stop = 0; stop < stops; stop++) {
        month = sprintf("%d-%02d", 2030 + int((tour + stop) / 12), (tour + stop) % 12 + 1)
        printf "%s{\"place\": \"Town %d\",", stop ? "," : "", stop
        printf "\"opens\": \"%s-01\", \"closes\": \"%s-05\",", month, month
        printf "\"exclusive\": {\"radius\": 0, \"days_after\": 40}}"
      }
      printf "]}"
    }
    print "]}"
  }'
}

tours 301 1 | "$PROGRAM" - --today 2030-01-01 > report
grep -qxF 'Licenses to offer, guaranteeing 151.00 in all' report
[ "$(grep -c 'Nearest workable dates' report)" = 150 ]
[ "$(grep -c 'Send now' report)" = 150 ]

# Marks the tours whose numbers end in one of the digits $1. Then $2 are offered, all of them marked.
offers_choices() {
  tours 301 1 | sed "s/\"Tour [0-9]*[$1]\",/& \"our_choice\": true,/g" > case.json
  "$PROGRAM" case.json --today 2030-01-01 > report
  grep -qxF "Licenses to offer, guaranteeing $2.00 in all" report
  [ "$(grep -cxF '    Our choice.' report)" = "$2" ]
}

offers_choices 13579 150
offers_choices 0123456789 151

tours 9 50 | "$PROGRAM" - --today 2030-01-01 > report
grep -qxF 'Licenses to offer, guaranteeing 5.00 in all' report
[ "$(grep -c 'Nearest workable dates' report)" = 4 ]
[ "$(grep -c 'Send now' report)" = 4 ]

# Prints a case in which 150 theaters want one town to themselves on the same five days. Each is free
# on those days in the next $1 years, and then from the year 5000 on.
crowd() {
  awk -v years="$1" 'BEGIN {
    printf "{\"places\": {\"US\": {\"Road\": [\"Town\"]}}, \"requests\": ["
    for (at = 0; at < 150; at++) {
      printf "%s{\"theater\": \"Theater %d\", \"guarantee\": 1, \"runs\": [", at ? "," : "", at
      printf "{\"place\": \"Town\", \"opens\": \"2030-01-01\", \"closes\": \"2030-01-05\","
      printf "\"premiere\": \"world\", \"exclusive\": {\"radius\": 0}, \"free\": ["
      for (year = 2030 + years; year > 2030; year--) printf "[\"%d-01-01\", \"%d-01-05\"],", year, year
      printf "[\"5000-01-01\", \"9999-12-31\"]]}]}"
    }
    print "]}"
  }'
}

# The last of them opens on $2. They're promised an answer in under a second.
queues_quickly() {
  crowd "$1" > case.json
  (ulimit -t 1 && "$PROGRAM" case.json --today 2030-01-01 > report)
  grep -qxF 'Counteroffers, guaranteeing 149.00 in all' report
  tail -n 4 report | grep -qF "Town, $2 to"
}

queues_quickly 0 5002-01-11
queues_quickly 500 2179-01-01

# The same tours, all signed: each but the first clashes with the one before it.
tours 5000 1 | sed 's/"requests": \[/"requests": [], "licensed": [/' > case.json
(ulimit -t 20 && "$PROGRAM" case.json --today 2030-01-01 > report)
[ "$(grep -c '(already licensed)' report)" = 4999 ]

# Prints a case with $1 regions of $2 towns, a mile apart along one road. Each town has distances to
# the $3 before it. The first town asks for $3 exclusive miles, and the town at their edge for a run.
gazetteer() {
  awk -v regions="$1" -v towns="$2" -v reach="$3" 'BEGIN {
    printf "{\"places\": {\"US\": {"
    for (region = 0; region < regions; region++) {
      printf "%s\"Region %d\": [", region ? "," : "", region
      for (town = 0; town < towns; town++) {
        printf "%s\"Town %d\"", town ? "," : "", region * towns + town
      }
      printf "]"
    }
    printf "}}, \"unlisted_farther_than\": %d, \"distances\": [", reach
    for (town = 0; town < regions * towns; town++) {
      for (miles = 1; miles <= reach && miles <= town; miles++) {
        printf "%s[\"town %d\", \"Town %d\", %d]", listed++ ? "," : "", town, town - miles, miles
      }
    }
    dates = "\"opens\": \"2030-01-01\", \"closes\": \"2030-01-05\""
    printf "], \"requests\": [{\"theater\": \"Owner\", \"guarantee\": 2, \"runs\": ["
    printf "{\"place\": \"Town 0\", %s, \"exclusive\": {\"radius\": %d}}]},", dates, reach
    printf "{\"theater\": \"Visitor\", \"guarantee\": 1, \"runs\": ["
    printf "{\"place\": \"Town %d\", %s}]}]}\n", reach, dates
  }'
}

# Each of these needs under a second. The limit is on CPU time, so a busy machine doesn't matter.
settles_quickly() {
  gazetteer "$@" > case.json
  (ulimit -t 20 && "$PROGRAM" case.json --today 2030-01-01 > report)
  grep -qxF 'Licenses to offer, guaranteeing 2.00 in all' report
}

settles_quickly 50 100 20
settles_quickly 1 800 799  # A whole mileage chart.
settles_quickly 50 600 0   # Places alone.
