#!/bin/sh
# Runs a simulated day of searches through the built program, $PROGRAM, with 2,000 recipes in 20
# pieces on ten nodes. Changes mustn't slow it down as they pile up.
set -eu

# Prints the site, with this many searches.
site() {
  awk -v searches="$1" '
    function any(n) { return int(rand() * n) }
    function tag() { return "t" any(20) }
    BEGIN {
      srand(1)
      for (n = 0; n < 10; n++) print "nodes n" n
      for (id = 1; id <= 2000; id++) print "recipe", id, "| dish |", any(1000), "|", tag(), tag(), tag()
      for (p = 0; p < 20; p++) printf "piece %d-%d on n%d n%d\n", p * 100 + 1, p * 100 + 100, p % 10, (p + 3) % 10
      for (s = 0; s < searches; s++)
        printf "at %dms search via n%d top 5 for %s %s\n", s * 86400000 / searches, any(10), tag(), tag()
    }'
}

# Prints this many posts, spread over the day.
changes() {
  awk -v changes="$1" '
    function any(n) { return int(rand() * n) }
    function tag() { return "t" any(20) }
    BEGIN {
      srand(2)
      for (c = 0; c < changes; c++)
        printf "at %dms post %d | new dish | %d | %s %s %s\n", any(86400000), 1 + any(2000), any(1000), tag(), tag(), tag()
    }'
}

# Prints a run's time in milliseconds. It's the processor's, since other tests run beside this one.
cost() (
  "$PROGRAM" "$@" > out
  grep -q ' complete, 0 partial, 0 unanswered$' out
  times > spent
  awk -F '[ms]' 'NR == 2 { print int(($1 * 60 + $2) * 1000) }' spent
)

# Takes two scenarios and any options.
expect_within_three_times() {
  quiet=$1 changing=$2
  shift 2
  before=$(cost "$quiet" "$@")
  after=$(cost "$changing" "$@")
  echo "$changing $*: ${after}ms, against ${before}ms"
  [ "$after" -le $((3 * before)) ]
}

site 100000 > quiet
{ cat quiet; changes 20000; } > posts
expect_within_three_times quiet posts
