#!/bin/sh
# Runs five long scenarios through the built program, $PROGRAM, and gives each run 30 seconds. A
# search waits for a dead node, waits for one that's behind, and is taken over again and again. Then
# two sites with room for posts are rebalanced, one that stays empty and one that fills.
set -eu

# A search that waits six hours for a dead node retries 216,000 times. That takes about a second,
# so long as a retry costs no more than the one before it.
cat > vigil <<'END'
nodes tokyo osaka
recipe 1 | 卵焼き | 90 | 卵
piece 1-1 on osaka
deadline 6h
at 0s crash osaka
at 0s search via tokyo top 3 for 卵
END
timeout 30 "$PROGRAM" vigil > out
grep -q '^    1-1  MISSING  no reply from osaka$' out

# The same goes for a node that never catches up, and that run must end too.
{ echo 'at 0s withdraw 1'; echo 'loss 100%'; sed -e '/crash/d' -e 's/via tokyo/via osaka/' vigil; } > backlog
timeout 30 "$PROGRAM" backlog > out
grep -q '^    1-1  MISSING  behind on osaka$' out

# A search may name any number of nodes. Here 499 go down in turn, and the last one answers.
awk 'BEGIN {
  for (n = 1; n <= 500; n++) { print "nodes n" n; via = via (n > 1 ? " or n" : "n") n }
  print "recipe 1 | dish | 0 | egg\npiece 1-1 on n500"
  print "at 0s search via", via, "top 3 for egg"
  for (n = 1; n < 500; n++) print "at " n "ms crash n" n
}' > relay
timeout 30 "$PROGRAM" relay > out
[ "$(grep -c '^  taken over by' out)" = 499 ]
grep -q '^  COMPLETE after 499ms: 1 match$' out

# Three hours of rebalancing take about three seconds, even if a piece leaves room for posts.
cat > roomy <<'END'
nodes a b c d e f
recipe 1 | Miso | 50 | tofu
recipe 120 | Mapo | 70 | tofu
piece 1-100000 on a b c
at 0s rebalance every 30ms until 3h
at 3h search via a top 3 for tofu
END
timeout 30 "$PROGRAM" roomy > out
grep -q '^  COMPLETE after .*: 2 matches$' out

# A site that's filled by posts has no more coverage rows than one with a recipe at each end.
awk 'BEGIN {
  print "nodes a b c d e f\nrecipe 1 | dish | 0 | tofu\npiece 1-10000 on a b c"
  for (id = 2; id <= 10000; id++) print "at 0s post", id, "| dish | 0 | tofu"
  print "at 0s rebalance every 30ms until 1h"
  for (s = 1; s <= 1000; s++) print "at " s * 3600 "ms search via a top 3 for tofu"
}' > growing
{ cat growing; echo 'recipe 10000 | dish | 0 | tofu'; } > grown
timeout 30 "$PROGRAM" growing > out
timeout 30 "$PROGRAM" grown | cmp - out
