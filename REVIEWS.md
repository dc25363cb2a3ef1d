# Reviews

## 2027-01-08, at f4dba4c
**No bug found.**

### What was tried
- 60,000 random scenarios through the built program, with 420,000 searches and 85,000 takeovers,
  against a separate model. They mixed every action, often in the same instant, with no latency,
  total loss and repeats. The model checked takeovers, times, matches, coverage, `behind on` and the
  summary, that no recipe was lost without a scripted drop, and that rebalancing alone left none
  short at the end.
- Takeovers just before and at the deadline, nodes named `or`, `top`, `for` and `catalog`, misworded
  fallbacks, titles that look like statements or comments, half-width kana, control characters, and
  the largest ids, counts and times.
- Empty, doubled and non-UTF-8 input, the program piped into itself, and a full disk.
- 200,000 recipes with 20,000 changes, 2,000 restarts and 1,000 searches that each name 20 nodes
  (5 s), 20,000 searches at once (11 s), and an hour of rebalancing (4 to 11 s).

### For the owner to decide
README.md or NOTES.md names each of these gaps, but they could hurt a user. None gives a wrong
match. Cases 1 to 4 begin with these lines, and `;` stands for a new line.

    nodes a b c d
    recipe 1 | Miso | 50 | tofu
    recipe 4 | Mapo | 70 | tofu
    latency 5ms to 5ms

1. **A fallback gets only what's left of the deadline.** `piece 1-4 on c; at 0s cut a from c;
   at 1s search via a or b top 3 for tofu; at 1995ms crash a` finds nothing, and says `no reply from
   c`, though c is healthy. A new search via b at that time is complete in 10ms. This is the open
   question in NOTES.md.
2. **A node that has just restarted, and is behind, ignores a good copy for a whole patience.**
   `piece 1-4 on b c; patience 1s; at 0s lag b by 1h; at 0s withdraw 1; at 0s crash a;
   at 1s restart b; at 1s search via a or b top 3 for tofu` is partial, with `behind on b`. b hears
   of c's copy after 10ms, and never asks it. Without the restart, it's complete in 10ms.
3. **A drop during a move loses both copies, with no message.** After `piece 1-4 on a;
   at 0s move 1-4 from a to b; at 6ms drop 1-4 from b`, a search at 1s says `no copy was found`,
   though a still had the piece when b's was dropped.
4. **Dead copies can use up the deadline, and a fallback doesn't help.** `piece 1-4 on b c d;
   patience 500ms; at 0s crash b; at 0s crash c; at 1s search via a or d top 3 for tofu` is partial.
   d is up and has every recipe, but is never asked.
5. **A long run slows down as its changes pile up.** With 2,000 recipes in 20 pieces, 100,000
   searches over a simulated day take 5 s. With 20,000 posts as well, they take 67 s.
6. **Retries make many pieces slower than README.md's 2 to 7 seconds.** With 20,000 pieces, each on
   3 of 20 nodes, one search takes 3 s. That's 11 s if its coordinator is slow by 2s, and 25 s if
   every node is behind until the deadline.

### What's called proved
Five slips were planted in a scratch copy. The proofs passed with all five, and the tests caught
each. README.md now lists these jobs as only tested.
- Giving a search to its first node, and not to the one that was chosen to take over.
- Forgetting the other nodes that are behind, when one more says so.
- Throwing away a change that reaches a node out of order.
- Leaving the smaller pieces out of the copies that a coordinator chooses among.
- Having `--check` pass every complete answer.
