# Reviews

## 2027-01-08, at f4dba4c
**No bug found.**

### What was tried
- 60,000 random scenarios through the built program, with 420,000 searches and 85,000 takeovers,
  against a separate model. They mixed every action, often in the same instant, with no latency,
  total loss and repeats. The model checked takeovers, times, matches, coverage, `behind on` and the
  summary, that no recipe was lost without a scripted drop, and that rebalancing alone left none
  short at the end.
- Takeovers just before and at the deadline, nodes named `or`, `top`, `for` and `catalog`, misworded
  fallbacks, titles that look like statements or comments, half-width kana, control characters, and
  the largest ids, counts and times.
- Empty, doubled and non-UTF-8 input, the program piped into itself, and a full disk.
- 200,000 recipes with 20,000 changes, 2,000 restarts and 1,000 searches that each name 20 nodes
  (5 s), 20,000 searches at once (11 s), and an hour of rebalancing (4 to 11 s).

### For the owner to decide
README.md or NOTES.md names each of these gaps, but they could hurt a user. None gives a wrong
match. Cases 1 to 4 begin with these lines, and `;` stands for a new line.

    nodes a b c d
    recipe 1 | Miso | 50 | tofu
    recipe 4 | Mapo | 70 | tofu
    latency 5ms to 5ms

1. **A fallback gets only what's left of the deadline.** `piece 1-4 on c; at 0s cut a from c;
   at 1s search via a or b top 3 for tofu; at 1995ms crash a` finds nothing, and says `no reply from
   c`, though c is healthy. A new search via b at that time is complete in 10ms. This is the open
   question in NOTES.md.
2. **A node that has just restarted, and is behind, ignores a good copy for a whole patience.**
   `piece 1-4 on b c; patience 1s; at 0s lag b by 1h; at 0s withdraw 1; at 0s crash a;
   at 1s restart b; at 1s search via a or b top 3 for tofu` is partial, with `behind on b`. b hears
   of c's copy after 10ms, and never asks it. Without the restart, it's complete in 10ms.
3. **A drop during a move loses both copies, with no message.** After `piece 1-4 on a;
   at 0s move 1-4 from a to b; at 6ms drop 1-4 from b`, a search at 1s says `no copy was found`,
   though a still had the piece when b's was dropped.
4. **Dead copies can use up the deadline, and a fallback doesn't help.** `piece 1-4 on b c d;
   patience 500ms; at 0s crash b; at 0s crash c; at 1s search via a or d top 3 for tofu` is partial.
   d is up and has every recipe, but is never asked.
5. **A long run slows down as its changes pile up.** With 2,000 recipes in 20 pieces, 100,000
   searches over a simulated day take 5 s. With 20,000 posts as well, they take 67 s.
6. **Retries make many pieces slower than README.md's 2 to 7 seconds.** With 20,000 pieces, each on
   3 of 20 nodes, one search takes 3 s. That's 11 s if its coordinator is slow by 2s, and 25 s if
   every node is behind until the deadline.

### What's called proved
Five slips were planted in a scratch copy. The proofs passed with all five, and the tests caught
each. README.md now lists these jobs as only tested.
- Giving a search to its first node, and not to the one that was chosen to take over.
- Forgetting the other nodes that are behind, when one more says so.
- Throwing away a change that reaches a node out of order.
- Leaving the smaller pieces out of the copies that a coordinator chooses among.
- Having `--check` pass every complete answer.

## 2027-01-08, second review, at f44645b
**Two bugs found.** Neither gives a wrong match or loses a recipe.

### Bugs
1. **Rebalancing takes minutes if a piece leaves room for new ids.** A post is refused unless a
   starting piece has its id, so a site that's to grow needs such a piece.

       nodes a b c d e f
       recipe 1 | Miso | 50 | tofu
       recipe 120 | Mapo | 70 | tofu
       piece 1-100000 on a b c
       at 0s rebalance every 30ms until 6h
       at 6h search via a top 3 for tofu

   This should take seconds. It takes 8 s with `piece 1-120`, and also 8 s with the large piece and
   one more line, `recipe 100000 | Last | 1 | egg`. As given, it took **512 s**. The time grows with
   the square of the run's length: an hour takes 11 s, against 1.3 s with `piece 1-120`. The recipes
   hardly move, either. Of the 20,000 orders in the first ten minutes, 261 touch ids 1-120.

   It also happens when posts fill the room. Take the same nodes, `recipe 1`, `piece 1-10000 on a b
   c`, posts of ids 2 to 10000 at 0s, and three hours of that rebalancing with 1,000 evenly spaced
   searches. That took **227 s** and printed 2.1 million lines, about 2,000 coverage rows to an
   answer. With a `recipe 10000` line as well, it's the same site after the posts, but takes 5 s and
   prints 39,000 lines.
2. **If the deadline equals the patience, a dead node is never avoided.** This one is minor. The
   patience here is the default, 100ms.

       nodes a b c
       recipe 1 | Miso | 50 | tofu
       recipe 4 | Mapo | 70 | tofu
       latency 5ms to 5ms
       piece 1-4 on b c
       deadline 100ms
       at 0s crash b
       at 0s search via a top 3 for tofu
       at 200ms search via a top 3 for tofu
       at 400ms search via a top 3 for tofu

   Search 3 should be complete after 10ms, from c. b left search 1 unanswered for a whole patience,
   and NOTES.md says that a coordinator then prefers other copies for ten times its patience. But
   search 3 asks only b, and is partial, with `no reply from b`. With `deadline 101ms` it's complete.
   Of 300 such searches, 200ms apart, 200 are partial, against 50 with `deadline 101ms`.

### For the owner to decide
These go on from the six above.

7. **One search can stop another from looking for a copy.** After the first four lines of bug 2, add
   `piece 1-4 on b; patience 1s; at 0s cut a from b; at 0s restart a; at 0s search via a top 3 for
   tofu; at 100ms mend a to b; at 500ms search via a top 3 for tofu`. Search 2 runs on a healthy
   network, sends nothing for a whole second, and says `no copy was found`. Without search 1, it's
   complete in 20ms. README.md says that a coordinator asks around when it knows of no copy. It does
   so at most once per patience, which looks deliberate, but neither README.md nor NOTES.md says so.
8. **Emptying a node of many pieces at once takes a lot of memory.** With 20,000 pieces, each on 3 of
   20 nodes, moving one node's 3,000 in the same instant takes 2.1 GB, against 130 MB without the
   moves. Half as many pieces take 570 MB.

### What else was tried
These found nothing. Each of the first five is 10,000 random scenarios through the built program.
- Without fallbacks, the output and the trace are byte for byte those of 9ff2680, as the ticket asks.
- Without changes or lags either, the output is that of 4238bf3, as the ticket before it asked.
- On a healthy network, with moves, splits, changes, repeats and fast rebalancing, every search is
  complete.
- After crashes, cuts, slowness and lags have been put right, a search via any node with a 5s
  deadline misses nothing that a starting piece had. These had no scripted drops and no loss.
- Going by the trace alone, with crashes and lags but no other faults, 12,000 missing rows blame the
  right nodes under `no reply from`. None of 104,000 requests asks again for what had been answered,
  or is a retry that comes early for no reason.
- examples/dinner.txt cut short at every byte, with CR LF, CR or a byte order mark, in Shift JIS and
  UTF-16, and through a link and a pipe. Also a folder as the file, closed input and output, extreme
  seeds, and emoji and variant kanji in titles.

As the issue asked, this review didn't check what README.md calls proved.
