# Notes

## Open questions about the spec
- **What is a best match?** The spec doesn't say. A recipe matches if it has any of the search's
  tags. More of those tags come first, then more likes, then the lower id. Nothing in that order
  depends on which piece a recipe is in, which is what lets pieces be merged exactly.
- **Can recipes change during a run?** We assume not. Pieces move, but two copies never disagree
  about a recipe. Edits would need versions on the pieces.
- **What is a portion?** A range of recipe ids. The collection is the range from the lowest id to
  the highest. A coordinator can't see into a range that nobody answered for, so that answer is
  partial even if the range happens to hold no match.

## Rules that must always hold
1. A complete answer has the same recipes, in the same order, as a search on one machine.
2. No recipe is counted or listed twice, however pieces overlap and replies repeat or come late.
3. An answer that lacks any portion is marked partial, names exactly what it lacks, and is right
   about all the rest.
4. When a piece is slow or gone, only its portion is asked for again.
5. A search ends by its deadline, and is complete if a copy of each portion answered by then.
6. Moving or splitting pieces never loses a recipe, whatever the network does.

## Other rules that a user would notice
- A copy that has been late with a portion gets its next turn only after every other copy has had
  one, one `patience` apart. So with more dead copies than fit in the deadline, a live one may
  never be asked.
- A coordinator prefers other copies to a late node's for ten times its `patience`.
- A reply that arrives exactly at the `deadline`, or as the `patience` runs out, is in time.
- A partial answer is given only at the deadline, since a missing piece may still turn up.
- A crash ends the searches that the node was coordinating, and nobody takes them over. Its pieces
  and unfinished moves survive. Restarting a node that's up crashes it first.
- A move or a copy is sent ten times, one `patience` apart, and then given up. The sender keeps its
  piece, and the other node may have it too.
- A piece that's being moved can't be moved again, split or dropped. A refused order is reported,
  and the run goes on.
- `drop` doesn't check for other copies, so it can lose recipes. The rebalancer drops a piece only
  if two other nodes that are up have each of its recipes. It never joins pieces.
- Tags ignore case and character width, but hiragana, katakana and kanji spellings are different.
- A node's messages to itself are never lost, and are delayed only by `slow`.
- Actions at the same time happen in the file's order. If a setting is given twice, the last counts.
- Simulated time stops at about 36,000 years.
