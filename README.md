# shardsearch

shardsearch simulates a recipe site whose ingredient index is spread over several machines, called
nodes. You write a scenario that says where the index is, who searches for what and what goes wrong.
The program runs it on a simulated network, and prints each search's answer with a statement of
which recipes it covers. Use it to see how searches fare while the index is moved around, recipes
change, and nodes slow down or crash.

Four words are used throughout:
- A **piece** is the index for one range of recipe ids. Several nodes may hold a copy of it, and an
  old, large piece may overlap newer, small ones.
- A search's **coordinator** is the node that runs it. It chooses copies that cover every recipe
  once, asks their nodes and merges the best matches.
- A **portion** is a range of ids that the coordinator asks one copy about. If that copy can't
  answer, the coordinator finds substitutes for just that portion.
- The **catalog** is the site's own record of its recipes. It isn't a node and never fails. Recipes
  are posted and withdrawn there, and it tells the nodes of each change.

## Running it
This scenario is examples/tofu.txt. Osaka has a piece with all four recipes, and Nagoya has one with
the first two. Tokyo coordinates one search before Osaka crashes, and one after.

    nodes tokyo osaka nagoya
    latency 5ms to 5ms
    recipe 1 | Miso soup | 50 | tofu leek
    recipe 2 | Omelette | 40 | egg
    recipe 3 | Mapo tofu | 70 | tofu pork
    recipe 4 | Egg rice | 30 | egg rice
    piece 1-4 on osaka
    piece 1-2 on nagoya
    at 0s search via tokyo top 3 for tofu
    at 1s crash osaka
    at 2s search via tokyo top 3 for tofu

Build the program, and give it that file:

    stet build -o tmp/shardsearch
    tmp/shardsearch examples/tofu.txt

It prints this:

    search 1 at 0s via tokyo for tofu
      COMPLETE after 10ms: 2 matches
        1.  #3  Mapo tofu  70 likes  tofu
        2.  #1  Miso soup  50 likes  tofu
      coverage of recipes 1-4:
        1-4  2 matches  from piece 1-4 on osaka

    search 2 at 2s via tokyo for tofu
      PARTIAL after 1s: at least 1 match, missing recipes 3-4
        1.  #1  Miso soup  50 likes  tofu
      coverage of recipes 1-4:
        1-2  1 match  from piece 1-2 on nagoya
        3-4  MISSING  no reply from osaka

    2 searches: 1 complete, 1 partial, 0 unanswered

The first answer is complete, so it has the same recipes in the same order as a search on one
machine. In the second, Nagoya stands in for recipes 1-2, but no other node has 3-4. So the answer
is marked partial, and says what's missing and why.

`--trace` shows every message, `--seed N` chooses another run of the same scenario, and `--check`
compares each answer with a search on one machine. With `-` for the file, it reads standard input.
Here a larger site loses messages and is being rebalanced:

    { cat examples/dinner.txt; echo "loss 10%"; echo "at 0s rebalance every 30ms until 4s"; } |
      tmp/shardsearch - --seed 7 --check

The program exits with 0 even if answers are partial, 1 if `--check` finds a wrong one, 2 for bad
input and 3 if output was lost with no wrong answer found. A closed pipe, as with `| head`, ends it
at once with 141.

## Writing a scenario
A scenario has one statement on each line. Lines that begin with `#` are comments. So is the rest of
a line after a `#` that stands alone as a word, except in a recipe's title. `#vegan` is still a tag.

| Statement | Meaning |
|-|-|
| `nodes tokyo osaka` | Names nodes, before any line that uses them |
| `recipe 7 \| 冷奴 \| 210 \| 豆腐 ねぎ` | A recipe's id, title, likes and tags |
| `piece 1-8 on tokyo osaka` | These nodes start with a copy of the index for ids 1 to 8 |
| `latency 2ms to 10ms`, `loss 0%`, `repeats 0%` | The network, shown with its defaults |
| `patience 100ms`, `deadline 1s` | How long to wait for a reply, and for a whole search |
| `at 1.5s ACTION` | Does one of the following at that time |

| Action | Meaning |
|-|-|
| `search via tokyo top 3 for 豆腐 ねぎ` | Finds recipes with any of the tags: most tags first, then most likes, then lowest id |
| `search via tokyo or osaka or nagoya top 3 for 豆腐` | The same, with any number of fallbacks, each named once |
| `move 1-8 from tokyo to osaka` | Hands over a whole piece |
| `copy 1-4 from tokyo to osaka` | Makes a new piece from all or part of one, which stays |
| `split 1-8 on tokyo at 5` | Replaces the piece with 1-4 and 5-8 |
| `drop 1-8 from tokyo` | Deletes that copy |
| `rebalance every 30ms until 5s` | Keeps doing those four at random, and leaves no recipe on fewer nodes than it started on |
| `slow osaka by 400ms` | Delays all that it sends, until `slow osaka by 0s` |
| `crash osaka`, `restart osaka` | Takes a node down, and brings it back |
| `cut tokyo from osaka`, `mend tokyo to osaka` | Breaks a link both ways, and restores it |
| `post 6 \| Cold tofu \| 60 \| tofu ginger` | Adds that recipe, or replaces the one with that id. It's refused if no starting piece has the id |
| `withdraw 6` | Removes it. It's refused if there's no such recipe |
| `lag osaka by 2s` | Delays all that the catalog sends it, until `lag osaka by 0s` |

## What a search does
These are the main rules. NOTES.md has the finer ones.

### When recipes change
A search is about the recipes as they stood when it began, whichever copies answer and however late.
That's called its moment, and at equal times the file's order decides. A change is made at once in
the catalog, which sends it once to every node, over the same unreliable network. A node asks the
catalog for what it lacks when it restarts, and whenever a request finds it behind.

A node is behind if it lacks any change made before the search began. It says so, and sends its
matches once it has caught up. Meanwhile the coordinator asks other copies. While a portion waits
only on nodes that are behind, a copy that the coordinator newly hears of is asked at once for what
it has of that portion, unless its node has also said in this search that it's behind. If the
deadline comes first, the portion's row says who held it up:

    3-4  MISSING  no reply from b; behind on c, d

### When a copy is late or can't be found
A node that leaves a request unanswered for a whole patience is late, even if the search ends in
that instant, and its coordinator prefers other copies for a while. A reply in that instant is still
in time. A node isn't late if another has answered for its portion, unless that reply comes just as
the patience runs out and the search ends in that instant. A deadline shorter than the patience
makes no node late.

A coordinator can also ask around, which is to ask every node what it holds. When a search knows of
no copy of a portion, its coordinator asks around at once, unless it has already done so both within
the last patience and since it took that search on. It also asks around when a portion is overdue,
unless it has done so within the last patience.

### When the coordinator goes down
A search's first node coordinates it. If that's down, or goes down before it has answered, the next
named node that's up takes over at once. A `restart` counts as going down, but being slow, cut off
or behind doesn't. The new coordinator has none of the earlier replies, and asks for every portion.
The search keeps its number, its moment and its deadline, and its time counts from its start.

    search 1 at 1s via tokyo or osaka or nagoya for tofu
      taken over by nagoya at 1.004s
      COMPLETE after 14ms: 2 matches

It never goes back to a node that it has left or passed over. If none is left, it ends at once with
`NO ANSWER: tokyo, osaka, nagoya went down`.

### Limits
- A search asks one copy of a portion per `patience`. So with more dead copies than fit in the
  deadline, a live one may never be asked, and the answer is partial.
- A search that's taken over just before its deadline may be partial, even on a healthy network.
- `drop` stands for a lost disk, so it may lose the last copy of a recipe. Scripted orders are
  obeyed even if they cost a copy. Rebalancing then takes away no more, but needn't repair it.

## How it works
A request names a range of ids, and a node answers for just that range from any piece that has all
of it. So an old, large piece can stand in for a small one, and several small ones for a large one.
A search's ledger (src/ledger.stet) keeps at most one reply for each recipe. If a slow, large piece
answers after some of its substitutes, its reply replaces theirs. Nodes announce what they hold when
it changes. A coordinator asks its own copy first, unless that has been late.

A piece has the recipes as they were when the run began, and never changes. The catalog
(src/catalog.stet) numbers the changes, and each node keeps them all in a journal beside its pieces.
A request says how many came before its search, and the node applies just those as it answers,
finding them by id (src/history.stet). So it doesn't matter where a piece has been.

A search is told which stretches of ids lie between the starting pieces and never had a recipe.
Nobody is asked about those, and each has a row such as `3-9  0 matches  no recipe has these ids`.

| To read about | See, in src/ |
|-|-|
| A node, its pieces and its changes | node.stet, shelf.stet, journal.stet |
| Running a search | coordinator.stet, search.stet, portion.stet, ledger.stet |
| Choosing copies and substitutes | substitution.stet, directory.stet, planner.stet |
| Lateness, and asking around | lateness.stet, inquiries.stet |
| Rebalancing | rebalancer.stet |
| Driving the nodes, and handing searches on | simulation.stet, network.stet, lineup.stet |
| `--check` | checker.stet, one_machine.stet |

## What it costs
These are rough measurements, and the times depend on the machine.

| Site | What it does | Cost |
|-|-|-|
| 2,000 recipes on 10 nodes | 100,000 searches | 7 seconds |
| | The same, among 20,000 posts | 13 seconds |
| Two million recipes on 100 nodes | 200 searches and 1,000 rebalancing steps | 11 seconds, 900 MB |
| | The same, with 200,000 changes | A minute, 2.4 GB |
| 20,000 pieces, each on 3 of 20 nodes | One search | 6 seconds |
| | One search whose coordinator is slow | 15 seconds |
| | One search that lists a million matches | 30 seconds |
| | One search while every node is behind | 45 seconds |
| | Moving one node's 3,000 pieces in one instant | 2.7 GB, or 4 GB if all go to one node |
| 2,000 nodes | One search | 1 GB |

A search's time grows with the square of the number of pieces, and each round of retries adds to it.
Memory grows with the square of the number of nodes, and of the pieces that one node moves at once.
A reply takes a step for each recipe in its range that has changed, however often, and every node
keeps and indexes every change.

## What's proved, and what's tested
Each proof covers one step, such as answering a request or confirming a move, whatever came before
it. None covers a whole run. So it's only tested that each message, change, order and timer sets off
the right step, and that the step's result is sent on.

In short, it's proved that a node with the right pieces and changes gives a right reply, and that
right replies merge into one machine's answer, less exactly the ids that are named as missing. It's
only tested that a search finds a copy that could answer it, that a whole run of moves loses no
recipe, and that the answer is printed correctly.

The lists below give the details, by the numbers of the rules in NOTES.md. A search's *moment* is
the recipes as they stood when it began, and its *collection* is the whole range of ids that it's
about. *Unused* ids are the stretches between the starting pieces that never had a recipe.

### Answers (rules 1 to 3)
Proved:
- The recipes as they stand when a search begins lie inside its collection, and none has an id
  that's called unused.
- Each piece that a node starts with has just the starting recipes of its range, and so does any
  piece that's cut from one. A node's pieces stay that way, so long as those it's sent are right.
- A node with such pieces, and the catalog's own changes, replies with the count and the best
  matches that one machine finds in the range after just the changes made before the search.
- A search is for the whole collection less its unused ids, which it never asks about, and for the
  tags and the number of matches that were asked. All of its requests are about the same moment.
- An answer uses at most one reply for each recipe. It names as missing exactly the ids that those
  replies don't cover and that aren't unused, and is complete only if there are none.
- If its replies are right in that way, a complete answer has one machine's count, recipes and
  order: most tags, then most likes, then lowest id. A partial one has those without the missing
  ids. The count is never too high.

Only tested:
- Requests, replies and pieces get from node to node unchanged, and to the right search.
- Every stretch of unused ids is found, and a search is given the right collection and moment.

### Changes (rules 1, 6 and 9)
Proved:
- The catalog refuses a post if and only if no starting piece has the id, and a withdrawal if and
  only if there's no such recipe. A refusal changes nothing.
- The catalog gives printing and `--check` the recipes as they stood at whatever moment they ask
  for.
- A node's journal keeps every change that it's given, in the catalog's order, even if they come
  twice or out of order. No order, transfer or restart touches them.
- Asked about a range that one of its pieces has, a node says that it's behind if it lacks any
  change made before the search, and otherwise replies with matches.

Only tested:
- Changes are sent and asked for, and a node puts each one that reaches it in its journal.
- A node answers as soon as it has caught up.
- Printing and `--check` ask for the search's own moment, and `--check` reuses recipes only for the
  same moment.
- Runs end (rule 10), and don't slow down as changes pile up.
- The catalog has no effect on a seed's answers unless recipes change (rule 11).

### Substitutes and deadlines (rules 4 and 5)
Proved:
- Given a list of copies, a coordinator divides a portion among them with no overlap. Each copy gets
  only ids that it's listed as having, and an id is left out only if no listed copy has it.
- A search waits for exactly the recipes that it has no reply for. It asks again for a portion only
  if that's overdue, its node has said that it's behind or no longer has it, or nobody had been
  asked. It then asks about nothing outside that portion.
- When a node says that it's behind, the substitutes that are asked at once aren't on that node, or
  on any other that the search remembers as behind. If news from another node brings a request for
  a portion that's waiting on one that's behind, the request goes to the node that the news is from,
  which isn't remembered as behind either.
- A reply to one of the coordinator's own requests leaves none of its range missing, however late it
  comes, so long as that node is still running the search.
- A reply ends a search if and only if it completes the answer. A search sets a timer for its
  deadline, counted from when it's told that it began, and a timer ends it if and only if the
  deadline has come.

It isn't proved that a search finds a copy that could answer it. Only tested:
- Every copy that the coordinator knows of is listed, and its own is preferred.
- Substitutes really are asked, in the right order and after the right wait, or at once if they
  turn up while a node is behind.
- A coordinator asks around when it should, and the right nodes are late and avoided.
- A search remembers each node that said it was behind, and doesn't take that for being late.
- A missing portion is blamed on the right nodes.
- Timers fire on time, and after any reply that arrives in the same instant.

### Takeovers (rules 12 and 13)
Proved, given which nodes are down:
- The node that's chosen to coordinate is the next named one that's up, and never one that the
  search has left or passed over. None is chosen if and only if all the rest are down.
- A takeover is recorded for each node that's chosen, apart from the first one named, and for no
  other.

Only tested:
- A node is chosen just when a search begins or its coordinator goes down.
- The search really goes to that node, with its moment and deadline unchanged.
- A search gets NO ANSWER only if no node is chosen, and each is printed and counted once.

### Moves (rule 6)
Proved:
- A recipe leaves a node only when a piece that has it is dropped, or that piece's move is
  confirmed. A split or a copy keeps every recipe, and a refused order changes nothing.
- When a move is confirmed, the sender deletes just the copy that it sent. If the same piece has
  come back meanwhile, that stays.
- A node confirms a piece only once it has stored it. It confirms a repeat of that message too, even
  if the piece has since been moved on or dropped.

Only tested:
- These steps add up to some node always having each recipe.
- An order is carried out at all.

### Rebalancing (rule 7)
Proved:
- The rebalancer's check passes if and only if the pieces that it's shown have each id of a range on
  as many different nodes as it started on.
- It orders a drop only if the other pieces would pass that check, and a move only if they would
  together with the new copy.

Only tested:
- The rebalancer is shown the real pieces, less those being moved.
- It checks again when a move is confirmed.
- It keeps giving all four kinds of order, and room for posts doesn't make it cut many more pieces.
- A piece that it drops is also on two nodes that are up.

### Everything else
Reading a scenario, ignoring the case and width of tags, the simulated network and printing are only
tested. So is rule 8, that `--check` notices a wrong answer and exits with 1. No known scenario
gives a wrong answer, so tests spoil one inside the real command.

Random runs mix faults, scripted orders, rebalancing, changes, lags, fallbacks, and different
patiences and deadlines. They compare each answer with one machine that replays the script, and with
the replies that came by the deadline. They also check what's printed, who takes each search over,
when each node is behind, and how many nodes have each recipe after every step. Others check each
request of one search while the other nodes' pieces keep changing.

`stet prove --thorough` checks the proofs, and `stet test --thorough --scripts` runs all the tests.
