# Notes

## Open questions about the spec
- Is a node late if another has answered for its portion meanwhile, and the search goes on? The
  ticket's "leaves a request unanswered for a whole patience" could say so, but it reports only a
  search that ends in that instant, and other output mustn't change. So it isn't. If the other's
  reply comes as the patience runs out, and the search ends in that instant, it is.

## Rules that must always hold
1. A complete answer has the same recipes, in the same order, as a search on one machine would
   have given when the search began. So no id that has a recipe is ever passed over as unused, and
   no answer mixes two moments, in its counts, order, titles, likes or tags.
2. No recipe is counted or listed twice, however pieces overlap and replies repeat or come late.
3. An answer that lacks any portion is marked partial, names exactly what it lacks, and is right
   about all the rest, as it stood when the search began.
4. When a piece is slow, gone or behind, only its portion is asked for again.
5. A search ends by its deadline, however often it's taken over. It's complete if a copy of each
   portion had answered its last coordinator by then.
6. Moving, copying or splitting pieces never loses a recipe or a change, and never brings back a
   withdrawn recipe, whatever the network does.
7. Rebalancing alone never leaves a recipe on fewer nodes than it started on. A node counts once,
   even if it's down or has the recipe in two pieces. If scripted orders leave a recipe short,
   rebalancing takes away no more.
8. `--check` exits with 1 if any answer is wrong.
9. A node that lacks any change made before a search began sends it no matches until it has caught
   up. A node that lacks none answers at once, wherever its piece came from.
10. Every run ends, even if a node never catches up.
11. The catalog's messages take no random numbers from the nodes' own. So a seed's answers don't
    depend on the catalog unless recipes change.
12. Each search is printed once and counted once, however many nodes took it on.
13. A search gets no answer only if each of its nodes was down when its turn came, or went down
    while coordinating it. It never goes back to a node that it has left or passed over.

## Other rules that a user would notice
- A recipe matches if it has any of the search's tags. A best match has the most of them, then the
  most likes, then the lowest id.
- A portion is a range of ids. A search's collection runs from the lowest id that has had a recipe
  by its start to the highest, withdrawn or not. An answer that lacks a portion is partial even if
  that happens to hold no match.
- A recipe that's in no starting piece can be withdrawn, but not replaced or posted again. A
  scenario needs a `recipe` line, even if it posts some.
- `slow` delays what a node sends to the catalog too. Nothing cuts a node off from the catalog, and
  a node named `catalog` is an ordinary node.
- A request that finds a node behind makes it ask the catalog, even if it doesn't hold the range.
  The catalog replies with one message that has every change from the first that the node lacks, or
  with nothing if there's none. If either is lost, the node waits for another request or restart.
- A node that catches up answers each range of a search once for each coordinator that asked,
  however often. It sends nothing if no one piece has all of that range any more. A crash makes it
  forget what it was asked.
- When a node says that it's behind, the copies that are asked at once may be ones that were late.
  If there are none, the next is asked one `patience` after the last request, unless the node loses
  the piece or a new copy turns up. Copies that are behind take turns with those that were late. If
  a node says so only after a substitute has been asked, nobody more is asked.
- A portion waits only on nodes that are behind if the last node that was asked for it has said in
  this search that it's behind, even if an earlier one was late and never replied. A copy is newly
  heard of if the coordinator's last list of that node's pieces didn't have it.
- Among other nodes' copies that lateness ranks equally, a search prefers those on nodes that
  haven't told it that they're behind.
- A node that said that it was behind is late if it ignores a later request. It's named under
  `behind on` even if it has since gone down or lost the piece. Each missing range is judged by
  itself, so a node may be `behind on` one row and under `no reply from` on another.
- A search asks one copy of a portion per `patience`.
- `drop` stands for a lost disk, so it may lose the last copy. A copy that's being moved doesn't
  count as one: if a scripted move's new copy is dropped before it's confirmed, both go.
- A copy that has been late with a portion gets its next turn only after every other known copy has
  had one since, one `patience` apart, or when a node says that it's behind. A new piece on the same
  node is a new copy.
- A missing range says `no reply from` each node that left a request about any of it unanswered,
  even if the rest of the range has no copy. A node that says that it lacks what it was asked for
  has answered. With nobody to name, it says `no copy was found`.
- A coordinator prefers other copies to a late node's for ten times its `patience`.
- A coordinator asks its own copy first for whatever recipes it holds, even if another node has a
  larger piece. The rules about late copies outrank this, and apply to its own as to any other.
  Among copies that they rank equally, its own comes first.
- A search that still has no copy of a portion looks again once in each `patience`. Of two searches
  that begin in the same instant with no copy, each has its coordinator ask around.
- A coordinator always knows what its own node holds, even if that's slow or has just restarted.
- A reply that arrives exactly at the `deadline`, or as the `patience` runs out, is in time.
- A stretch of ids between starting pieces, in none of them and with no recipe, is unused: it's
  never asked for, waited for or named as missing. A stretch that has had even one recipe is missing
  as a whole. An id inside a piece needs a reply, whether or not a recipe has it.
- A partial answer is given only at the deadline, since a missing piece may still turn up.
- A crash hands each search that the node was coordinating to its next node that's up, or ends it if
  there's none. The node's pieces and unfinished moves survive. Restarting a node that's up crashes
  it first.
- A search that's taken over just before its deadline may be partial, even on a healthy network.
- A crash at the very deadline comes before the answer, so the search is taken over even then. A
  node that takes a search over gets its line even if it goes down in the same instant.
- A missing range's row names only the nodes that the search's last coordinator asked.
- A node may be named `or` or `top`. In a search, a word's position says which is meant.
- A move or a copy is sent ten times, one `patience` apart, and then given up. The sender keeps its
  piece, and the other node may have it too.
- A piece that's being moved can't be moved again, split or dropped. A refused order is reported,
  and the run goes on.
- The rebalancer drops a piece only if two other nodes that are up have each of its recipes. It
  never joins pieces.
- The rebalancer halves a piece only if it's wider than a quarter of a node's even share of the ids,
  counting any room that the starting pieces leave at either end. If it's only that room that makes
  every starting piece too narrow, the widest are still halved, once.
- The rebalancer copies a piece where moving it would leave a recipe short. It counts again when a
  move is confirmed, and if there are too few copies then, the sender keeps its piece, and `--trace`
  says so. A copy that's being moved isn't counted.
- In a recipe, `|` ends a word as a space does, so `0 |# none` has a comment and no tags. A
  full-width `＃` never begins a comment.
- Tags ignore case and character width, but hiragana, katakana and kanji spellings are different.
- A node's messages to itself are never lost, and are delayed only by `slow`.
- Actions at the same time happen in the file's order. If a setting is given twice, the last counts.
- Simulated time stops at about 36,000 years.
