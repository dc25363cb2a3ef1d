# Notes

## Rules that must always hold
1. A complete answer has the same recipes, in the same order, as a search on one machine would
   have given when the search began. So no id that has a recipe is ever passed over as unused, and
   no answer mixes two moments, in its counts, order, titles, likes or tags.
2. No recipe is counted or listed twice, however pieces overlap and replies repeat or come late.
3. An answer that lacks any portion is marked partial, names exactly what it lacks, and is right
   about all the rest, as it stood when the search began.
4. When a piece is slow, gone or behind, only its portion is asked for again.
5. A search ends by its deadline, however often it's taken over. It's complete if a copy of each
   portion had answered its last coordinator by then.
6. Moving, copying or splitting pieces never loses a recipe or a change, and never brings back a
   withdrawn recipe, whatever the network does.
7. Rebalancing alone never leaves a recipe on fewer nodes than it started on. A node counts once,
   even if it's down or has the recipe in two pieces. If scripted orders leave a recipe short,
   rebalancing takes away no more.
8. `--check` exits with 1 if any answer is wrong.
9. A node that lacks any change made before a search began sends it no matches until it has caught
   up. A node that lacks none answers at once, wherever its piece came from.
10. Every run ends, even if a node never catches up.
11. The catalog's messages take no random numbers from the nodes' own. So a seed's answers don't
    depend on the catalog unless recipes change.
12. Each search is printed once and counted once, however many nodes took it on.
13. A search gets no answer only if each of its nodes was down when its turn came, or went down
    while coordinating it. It never goes back to a node that it has left or passed over.

## Other rules that a user would notice
These are the ones that neither SPEC.md nor README.md gives.

### Scenarios and the network
- A scenario needs a `recipe` line, even if it posts some. If a setting is given twice, the last
  counts.
- A node may be named `or`, `top` or `catalog`. In a search, a word's position says which is meant.
- In a recipe, `|` ends a word as a space does, so `0 |# none` has a comment and no tags. A
  full-width `＃` never begins a comment.
- Tags ignore case and character width, but hiragana, katakana and kanji spellings are different.
- A node's messages to itself are never lost, and are delayed only by `slow`. That also delays what
  it sends to the catalog, from which nothing cuts it off.
- Simulated time stops at about 36,000 years.

### Answers
- A search's collection runs from the lowest id that has had a recipe by its start to the highest,
  withdrawn or not. Every id in it needs a reply, even if it has no recipe or no match, unless it's
  unused. A stretch between the starting pieces that has had even one recipe is missing as a whole.
- A partial answer is given only at the deadline, since a missing piece may still turn up. A reply
  that arrives in that very instant is in time.
- A missing range's row names only nodes that the search's last coordinator asked about some of that
  range, and each row is judged by itself. A node that said that it was behind is under `behind on`,
  even if it has since gone down or lost the piece. Any other that left a request unanswered is
  under `no reply from`. A node that said that it lacks the range has answered. Only a row with
  nobody to name says `no copy was found`.

### Choosing a copy
- For each recipe, a coordinator ranks the copies that it knows of by these rules, in this order.
  They all outrank a piece's size.
  1. Copies that have been late or behind with this portion come last, and take turns: each waits
     until every other known copy has had a turn since. A new piece on the same node is a new copy.
  2. A node that has been late with anything is avoided for ten times the `patience`, even if it's
     the coordinator's own.
  3. The coordinator's own copy comes first. It always knows what its node holds, even if that's
     slow or has just restarted.
  4. Nodes that have told this search that they're behind come after those that haven't.
- When a node says that it's behind, copies on nodes that haven't said so are asked at once, even
  ones that were late. If there are none, the next is asked one `patience` after the last request,
  unless the node loses the piece or a new copy turns up. If it says so only after a substitute has
  been asked, nobody more is asked. Saying so doesn't make a node late, but ignoring a later request
  does.
- A portion waits only on nodes that are behind if the last node that was asked for it has said in
  this search that it's behind, even if an earlier one was late and never replied. A copy is newly
  heard of if the coordinator's last list of that node's pieces didn't have it.
- A search that still has no copy of a portion looks again once in each `patience`.

### Catching up and crashing
- A request that finds a node behind makes it ask the catalog, even if it doesn't hold the range.
  The catalog replies with one message that has every change from the first that the node lacks, or
  with nothing if there's none. If either is lost, the node waits for another request or restart.
- A node that catches up answers each range of a search once for each coordinator that asked,
  however often. It sends nothing if no one piece has all of that range any more.
- A crash makes a node forget what it was asked. Its pieces and unfinished moves survive.
- A crash at the very deadline comes before the answer, so the search is taken over even then. A
  node that takes a search over gets its line even if it goes down in the same instant.

### Moving and rebalancing
- A move or a copy is sent ten times, one `patience` apart, and then given up. The sender keeps its
  piece, and the other node may have it too.
- A piece that's being moved can't be moved again, split or dropped. A refused order is reported,
  and the run goes on.
- A copy that's being moved doesn't count as one. The rebalancer leaves it out, and if a scripted
  move's new copy is dropped before it's confirmed, both go.
- The rebalancer drops a piece only if two other nodes that are up have each of its recipes.
- The rebalancer halves a piece only if it's wider than a quarter of a node's even share of the ids,
  counting any room that the starting pieces leave at either end. If it's only that room that makes
  every starting piece too narrow, the widest are still halved, once. It never joins pieces.
- The rebalancer copies a piece where moving it would leave a recipe short. It counts again when a
  move is confirmed, and if there are too few copies then, the sender keeps its piece, and `--trace`
  says so.
