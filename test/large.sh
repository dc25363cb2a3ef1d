#!/bin/sh
# Runs a large site through the built program, $PROGRAM: 200,000 recipes on 20 nodes, with constant
# rebalancing, a bad network and a node that's down or slow at most times. It runs once as it is,
# once with 20,000 changes and a node that never catches up in time, and once with fallbacks.
set -eu

awk -v recipes="${RECIPES:-200000}" -v nodes="${NODES:-20}" -v searches="${SEARCHES:-200}" \
    -v changes="${CHANGES:-20000}" '
  function any(n) { return int(rand() * n) }
  function tag() { return "t" int(500 * rand() ^ 3) }
  BEGIN {
    srand(1)
    for (n = 0; n < nodes; n++) print "nodes n" n
    for (id = 1; id <= recipes; id++) print "recipe", id, "| dish |", any(1000), "|", tag(), tag(), tag(), tag()

    # Each recipe starts in one large piece, and two copies of a small one.
    share = recipes / nodes
    for (n = 0; n < nodes; n++) {
      printf "piece %d-%d on n%d n%d\n", n * share + 1, (n + 1) * share, n, (n + 7) % nodes
      if (n % 4 == 0) printf "piece %d-%d on n%d\n", n * share + 1, (n + 4) * share, (n + 13) % nodes
    }

    print "loss 3%\nrepeats 3%\nat 0s rebalance every 20ms until 20s"
    for (s = 0; s < 20; s++) {
      down = any(nodes); slow = any(nodes)
      printf "at %ds crash n%d\nat %ds restart n%d\n", s, down, s + 1, down
      printf "at %ds slow n%d by 300ms\nat %ds slow n%d by 0s\n", s, slow, s + 1, slow
    }

    for (s = 0; s < searches; s++)
      printf "at %dms search via n%d top 10 for %s %s %s\n", any(20000), any(nodes), tag(), tag(), tag()

    print "at 0s lag n0 by 1h" > "changes"
    for (c = 0; c < changes; c++) {
      id = 1 + any(recipes)
      post = "post " id " | new dish | " any(1100) " | " tag() " " tag() " " tag() " " tag()
      printf "at %dms %s\n", any(20000), (any(4) ? post : "withdraw " id) > "changes"
    }
  }' > site
cat site changes > changing_site

# Each search names every node, beginning with the one that it had.
awk -v nodes="${NODES:-20}" '$3 == "search" {
  first = substr($5, 2)
  for (n = 1; n < nodes; n++) $5 = $5 " or n" (first + n) % nodes
} 1' site > site_with_fallbacks

for scenario in site changing_site site_with_fallbacks; do
  "$PROGRAM" $scenario --check > out
  tail -n 2 out
  grep -q '^Every answer agrees with one machine' out

  # Searches that all failed would agree too.
  complete=$(grep -c '^  COMPLETE' out)
  [ $((complete * 10)) -ge $((${SEARCHES:-200} * 8)) ]
done

# Only one node is down at a time, so with fallbacks every search is answered.
grep -q '^  taken over by' out
grep -q ', 0 unanswered$' out
