#!/bin/sh
# Runs a simulated day of searches through the built program, $PROGRAM, with 2,000 recipes in 20
# pieces on ten nodes. Changes mustn't slow it down as they pile up.
set -eu

# Prints the site, with this many searches.
site() {
  awk -v searches="$1" '
    function any(n) { return int(rand() * n) }
    function tag() { return "t" any(20) }
    BEGIN {
      srand(1)
      for (n = 0; n < 10; n++) print "nodes n" n
      for (id = 1; id <= 2000; id++) print "recipe", id, "| dish |", any(1000), "|", tag(), tag(), tag()
      for (p = 0; p < 20; p++) printf "piece %d-%d on n%d n%d\n", p * 100 + 1, p * 100 + 100, p % 10, (p + 3) % 10
      for (s = 0; s < searches; s++)
        printf "at %dms search via n%d top 5 for %s %s\n", s * 86400000 / searches, any(10), tag(), tag()
    }'
}

# Prints this many posts, to ids up to the second argument, at times from the third (in hours) until
# a day later. With a fourth, each is withdrawn again a second later.
changes() {
  awk -v changes="$1" -v ids="$2" -v from="$3" -v withdraws="${4:-}" '
    function any(n) { return int(rand() * n) }
    function tag() { return "t" any(20) }
    BEGIN {
      srand(2)
      for (c = 0; c < changes; c++) {
        at = from * 3600000 + any(86400000); id = 1 + any(ids)
        printf "at %dms post %d | new dish | %d | %s %s %s\n", at, id, any(1000), tag(), tag(), tag()
        if (withdraws) printf "at %dms withdraw %d\n", at + 1000, id
      }
    }'
}

# Prints a run's time in milliseconds. It's the processor's, since other tests run beside this one.
cost() (
  "$PROGRAM" "$@" > "$1.out"
  grep -q ' complete, 0 partial, 0 unanswered$' "$1.out"
  times > "$1.spent"
  awk -F '[ms]' 'NR == 2 { print int(($1 * 60 + $2) * 1000) }' "$1.spent"
)

# Takes two scenarios and any options. A machine's speed drifts from one second to the next, so they
# run side by side. The quiet one runs twice, to last about as long, and its mean counts.
expect_within_three_times() {
  quiet=$1 changing=$2
  shift 2
  cost "$changing" "$@" > changing_cost &
  first=$(cost "$quiet" "$@")
  second=$(cost "$quiet" "$@")
  wait $!
  before=$(((first + second) / 2))
  after=$(cat changing_cost)
  echo "$changing $*: ${after}ms, against ${before}ms"
  [ "$after" -le $((3 * before)) ]
}

site 100000 > quiet
{ cat quiet; changes 20000 2000 0; } > posts
expect_within_three_times quiet posts

# Whatever the changes are, and with --check too, searching among them costs little more than making
# them all on the next day.
site 10000 > few
for kind in 'everywhere 2000' 'one_piece 100' 'one_recipe 1' 'withdrawn 2000 yes'; do
  set -- $kind
  { cat few; changes 50000 "$2" 25 "${3:-}"; } > afterwards
  { cat few; changes 50000 "$2" 0 "${3:-}"; } > "$1"
  expect_within_three_times afterwards "$1" --check
done
