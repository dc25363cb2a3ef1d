# Notes

## Open questions about the spec
- **What is a best match?** The spec doesn't say. A recipe matches if it has any of the search's
  tags. More of those tags come first, then more likes, then the lower id. Nothing in that order
  depends on which piece a recipe is in, which is what lets pieces be merged exactly.
- **Can recipes change during a run?** We assume not. Pieces move, but two copies never disagree
  about a recipe. Edits would need versions on the pieces.
- **What is a portion?** A range of recipe ids. The collection is the range from the lowest id to
  the highest. A coordinator can't see into a range that nobody answered for, so that answer is
  partial even if the range happens to hold no match.

## Rules that must always hold
1. A complete answer has the same recipes, in the same order, as a search on one machine.
2. No recipe is counted or listed twice, however pieces overlap and replies repeat or come late.
3. An answer that lacks any portion is marked partial, names exactly what it lacks, and is right
   about all the rest.
4. When a piece is slow or gone, only its portion is asked for again.
5. A search ends by its deadline, and is complete if a copy of each portion answered by then.
6. Moving or splitting pieces never loses a recipe, whatever the network does.
