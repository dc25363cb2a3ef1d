// These tests run the real main on a simulated machine.
import server/scenarios { CommandResult, run_command, write_file }
import ./ledger { Ledger }
import ./one_machine
import ./storms/printout { PrintedAnswer }
import ./protocol { Outcome }
import ./samples { ids }
import ./storms/checks { Ending, checked_endings }
import ./storms/generators
import ./storms/models { Snapshot }

pub const lunch = """
  nodes tokyo osaka
  latency 5ms to 5ms
  recipe 1 | 親子丼 | 80 | 鶏肉 卵
  recipe 2 | 冷奴 | 30 | 豆腐 ねぎ
  recipe 3 | 卵焼き | 90 | 卵
  recipe 4 | 焼き鳥 | 1 | 鶏肉 ねぎ
  piece 1-2 on tokyo
  piece 3-4 on osaka
  at 1s search via tokyo top 3 for 卵 鶏肉
  """

pub const tofu_recipes = """
  recipe 1 | Miso soup | 50 | tofu leek
  recipe 2 | Omelette | 40 | egg
  recipe 3 | Mapo tofu | 70 | tofu pork
  recipe 4 | Egg rice | 30 | egg rice
  latency 5ms to 5ms
  """

pub const two_recipes = """
  recipe 1 | Miso | 50 | tofu
  recipe 4 | Mapo | 70 | tofu
  latency 5ms to 5ms
  """

pub fn with_tool(scene: fn()) {
  files = [("lunch", lunch), ("marked", "\u{feff}{lunch.replace("\n", "\r\n")}")]
  scenarios.run(main, autostart: false, files: files.map(x => (x.0, x.1.bytes)), scene)
}

pub fn run_lunch(more: Str, options: Str = "") -> CommandResult {
  run_command("- {options}", input: "{lunch}\n{more}")
}

pub fn expect_checked_output(script: Str, answers: Str, recipes: Str = tofu_recipes) {
  stdout = "{answers}\nEvery answer agrees with one machine on the recipes that it covers.\n"
  with_tool(() => {
    expect run_command("- --check", input: "{recipes}\n{script}") == CommandResult { stdout }
  })
}

test "a complete answer lists its matches and its coverage" with scenarios {
  stdout = """
    search 1 at 1s via tokyo for 卵 鶏肉
      COMPLETE after 10ms: 3 matches
        1.  #1  親子丼  80 likes  卵 鶏肉
        2.  #3  卵焼き  90 likes  卵
        3.  #4  焼き鳥    1 like  鶏肉
      coverage of recipes 1-4:
        1-2  1 match    from piece 1-2 on tokyo
        3-4  2 matches  from piece 3-4 on osaka

    1 search: 1 complete, 0 partial, 0 unanswered

    """
  with_tool(() => {
    expect run_command("lunch") == CommandResult { stdout }
    expect run_command("marked") == CommandResult { stdout }
  })
}

test "a partial answer names what's missing, and why" with scenarios {
  stdout = """
    search 1 at 1s via tokyo for 卵 鶏肉
      PARTIAL after 1s: at least 2 matches, missing recipes 3-4, 7-9
        1.  #1  親子丼    80 likes  卵 鶏肉
        2.  #5  茶碗蒸し   7 likes  卵
      coverage of recipes 1-9:
        1-2  1 match  from piece 1-2 on tokyo
        3-4  MISSING  no reply from osaka
        5-6  1 match  from piece 5-6 on tokyo
        7-9  MISSING  no copy was found

    1 search: 0 complete, 1 partial, 0 unanswered

    """
  more =
    "recipe 5 | 茶碗蒸し | 7 | 卵\nrecipe 9 | 白湯 | 0 |\npiece 5-6 on tokyo\nat 0s crash osaka"
  with_tool(() => { expect run_lunch(more) == CommandResult { stdout } })
}

test "a gap names everyone who was asked about any of it, and a match all of its tags"
    with scenarios {
  input = """
    nodes tokyo osaka nara kobe
    recipe 1 | 親子丼 | 80 | 鶏肉 卵 ねぎ だし
    recipe 3 | 卵焼き | 90 | 卵
    piece 1-1 on tokyo
    piece 2-2 on osaka nara
    piece 3-3 on kobe
    at 0s crash osaka
    at 0s crash nara
    at 0s crash kobe
    at 1s search via tokyo top 3 for 卵 豆腐 鶏肉 ねぎ
    """
  with_tool(() => {
    expect run_command("-", input: input).stdout.lines()[1..6] == [
      "  PARTIAL after 1s: at least 1 match, missing recipes 2-3",
      "    1.  #1  親子丼  80 likes  卵 鶏肉 ねぎ",
      "  coverage of recipes 1-3:",
      "    1-1  1 match  from piece 1-1 on tokyo",
      "    2-3  MISSING  no reply from osaka, nara, kobe",
    ]
  })
}

test "a node that said, however late, that a piece is gone isn't blamed for it" with scenarios {
  with_tool(() => {
    printed = run_lunch("at 1s slow osaka by 150ms\nat 1s drop 3-4 from osaka").stdout
    expect printed.lines().first_where(line => line.contains("MISSING"))
      == "    3-4  MISSING  no copy was found"
  })
}

test "a search whose coordinator is down has no answer" with scenarios {
  stdout = """
    search 1 at 1s via tokyo for 卵 鶏肉
      NO ANSWER: tokyo went down

    1 search: 0 complete, 0 partial, 1 unanswered

    """
  with_tool(() => {
    expect run_lunch("at 0s crash tokyo") == CommandResult { stdout }
  })
}

test "the trace shows actions, messages and lateness" with scenarios {
  with_tool(() => {
    lines = run_lunch("at 0s crash osaka", "--trace").stdout
    expect lines.lines().first_items(6) == [
      "     0.000ms  * crash osaka",
      "  1000.000ms  * search via tokyo top 3 for 卵 鶏肉",
      "  1000.000ms  tokyo -> tokyo: search 1: look in 1-2",
      "  1000.000ms  tokyo -> tokyo: search 1: found 1 in 1-2",
      "  1005.000ms  tokyo -> osaka LOST: search 1: look in 3-4",
      "  1100.000ms  search 1: osaka is late with 3-4",
    ]
  })
}

test "the trace shows the catalog's messages, apart from a node of that name" with scenarios {
  script = """
    nodes catalog
    at 2s crash catalog
    at 2s withdraw 1
    at 2s withdraw 2
    at 3s restart catalog
    at 4s restart catalog
    """
  with_tool(() => {
    lines = run_lunch(script, "--trace").stdout
    expect lines.lines().filter(line => line.contains("the catalog")) == [
      "  2005.000ms  the catalog -> tokyo: here is change 1",
      "  2005.000ms  the catalog -> osaka: here is change 1",
      "  2005.000ms  the catalog -> catalog LOST: here is change 1",
      "  2005.000ms  the catalog -> tokyo: here is change 2",
      "  2005.000ms  the catalog -> osaka: here is change 2",
      "  2005.000ms  the catalog -> catalog LOST: here is change 2",
      "  3005.000ms  catalog -> the catalog: send any changes from number 1",
      "  3010.000ms  the catalog -> catalog: here are changes 1-2",
      "  4005.000ms  catalog -> the catalog: send any changes from number 3",
    ]
  })
}

test "a seed repeats its run, and another seed doesn't" with scenarios {
  with_tool(() => {
    runs = [1, 1, 2].map(seed => run_lunch("latency 1ms to 9ms", "--trace --seed {seed}"))
    expect runs[0] == runs[1] and runs[0] != runs[2]
  })
}

test "a scenario can't send control characters to the terminal" with scenarios {
  with_tool(() => {
    printed = run_lunch("recipe 0 | \u{1b}[2Jwiped | 0 | 卵 鶏肉\npiece 0-0 on osaka").stdout
    expect printed.contains("wiped") and not printed.contains("\u{1b}")
  })
}

fn refusal(message: Str) -> CommandResult {
  CommandResult { exit_code: 2, stderr: "shardsearch: {message}\n" }
}

test "bad input exits with 2" with scenarios {
  with_tool(() => {
    expect run_command("x") == refusal("\"x\": no such file or folder")
    expect run_command("-", input: "") == refusal("there are no recipes")
    expect run_lunch("loss") == refusal("line 10: expected `loss N%`")
    expect run_lunch("at 2s post 5 | Cold tofu | many | tofu")
      == refusal("line 10: expected a count, but found `many`")
  })
}

test "a search whose only tag is in a comment is refused" with scenarios {
  with_tool(() => {
    expect run_lunch("at 0s search via tokyo top 3 for # tofu")
      == refusal("line 10: expected `search via NODE top N for TAG...`")
  })
}

test "an order that can't be carried out is reported" with scenarios {
  script = """
    at 2s crash osaka
    at 2s drop 3-4 from osaka
    at 2s copy 2-3 from tokyo to osaka
    at 2s move 1-2 from tokyo to osaka
    at 2s split 1-2 on tokyo at 2
    """
  with_tool(() => {
    expect run_lunch(script).stdout.lines().filter(line => line.starts_with("at ")) == [
      "at 2s, couldn't drop 3-4 from osaka: osaka is down",
      "at 2s, couldn't copy 2-3 from tokyo to osaka: tokyo has no such piece",
      "at 2s, couldn't split 1-2 on tokyo at 2: tokyo is already moving that piece",
      "at 3s, tokyo gave up sending 1-2 to osaka",
    ]
  })
}

test "the trace words each action as the scenario does" with scenarios {
  action = each(
    "search via osaka or tokyo top 3 for 卵",
    "move 1-2 from tokyo to osaka",
    "copy 1-1 from tokyo to osaka",
    "split 1-2 on tokyo at 2",
    "drop 3-4 from osaka",
    "rebalance every 500ms until 2s",
    "slow osaka by 1.5s",
    "restart osaka",
    "cut tokyo from osaka",
    "mend tokyo to osaka",
    "post 2 | 湯豆腐 | 40 | 豆腐 昆布",
    "withdraw 2",
    "lag osaka by 2s",
  )
  with_tool(() => {
    expect run_lunch("at 0s {action}", "--trace").stdout.starts_with("     0.000ms  * {action}\n")
  })
}

test "a coordinator with a copy doesn't wait for dead nodes" with scenarios {
  script = """
    nodes a b c
    piece 1-4 on a b c
    patience 500ms
    at 0s crash b
    at 0s crash c
    at 1s search via a top 3 for tofu
    """
  stdout = """
    search 1 at 1s via a for tofu
      COMPLETE after 0s: 2 matches
        1.  #3  Mapo tofu  70 likes  tofu
        2.  #1  Miso soup  50 likes  tofu
      coverage of recipes 1-4:
        1-4  2 matches  from piece 1-4 on a

    1 search: 1 complete, 0 partial, 0 unanswered

    """
  with_tool(() => {
    expect run_command("-", input: "{tofu_recipes}\n{script}") == CommandResult { stdout }
  })
}

test "a coordinator's own piece comes before a larger one, for as long as it's there"
    with scenarios {
  script = """
    nodes a b
    piece 1-2 on a
    piece 1-4 on b
    at 0s search via a top 3 for tofu
    at 1s move 1-2 from a to b
    at 2s search via a top 3 for tofu
    """
  stdout = """
    search 1 at 0s via a for tofu
      COMPLETE after 10ms: 2 matches
        1.  #3  Mapo tofu  70 likes  tofu
        2.  #1  Miso soup  50 likes  tofu
      coverage of recipes 1-4:
        1-2  1 match  from piece 1-2 on a
        3-4  1 match  from piece 1-4 on b

    search 2 at 2s via a for tofu
      COMPLETE after 10ms: 2 matches
        1.  #3  Mapo tofu  70 likes  tofu
        2.  #1  Miso soup  50 likes  tofu
      coverage of recipes 1-4:
        1-4  2 matches  from piece 1-4 on b

    2 searches: 2 complete, 0 partial, 0 unanswered

    """
  with_tool(() => {
    expect run_command("-", input: "{tofu_recipes}\n{script}") == CommandResult { stdout }
  })
}

test "a coordinator whose own copy is late asks another" with scenarios {
  script = """
    nodes a b
    piece 1-4 on a b
    at 0s slow a by 400ms
    at 0s search via a top 3 for tofu
    """
  stdout = """
    search 1 at 0s via a for tofu
      COMPLETE after 510ms: 2 matches
        1.  #3  Mapo tofu  70 likes  tofu
        2.  #1  Miso soup  50 likes  tofu
      coverage of recipes 1-4:
        1-4  2 matches  from piece 1-4 on b

    1 search: 1 complete, 0 partial, 0 unanswered

    """
  with_tool(() => {
    expect run_command("-", input: "{tofu_recipes}\n{script}") == CommandResult { stdout }
  })
}

test "each node answers from its own copy, which rebalancing has left it" with scenarios {
  input = """
    nodes a b c
    recipe 1 | Miso soup | 50 | tofu leek
    piece 1-1 on a b c
    latency 5ms to 5ms
    at 0s rebalance every 30ms until 10s
    at 11s search via a top 1 for tofu
    at 12s search via b top 1 for tofu
    at 13s search via c top 1 for tofu
    """
  stdout = """
    search 1 at 11s via a for tofu
      COMPLETE after 0s: 1 match
        1.  #1  Miso soup  50 likes  tofu
      coverage of recipes 1-1:
        1-1  1 match  from piece 1-1 on a

    search 2 at 12s via b for tofu
      COMPLETE after 0s: 1 match
        1.  #1  Miso soup  50 likes  tofu
      coverage of recipes 1-1:
        1-1  1 match  from piece 1-1 on b

    search 3 at 13s via c for tofu
      COMPLETE after 0s: 1 match
        1.  #1  Miso soup  50 likes  tofu
      coverage of recipes 1-1:
        1-1  1 match  from piece 1-1 on c

    3 searches: 3 complete, 0 partial, 0 unanswered

    """
  with_tool(() => {
    expect run_command("-", input: input) == CommandResult { stdout }
  })
}

test "ids between pieces that have no recipe get a row of their own, and aren't missing"
    with scenarios {
  input = """
    nodes a b
    recipe 1 | Miso soup | 50 | tofu leek
    recipe 2 | Omelette | 40 | egg
    recipe 10 | Mapo tofu | 70 | tofu pork
    piece 1-2 on a
    piece 10-10 on b
    latency 5ms to 5ms
    at 0s search via a top 3 for tofu
    at 1s crash b
    at 1s search via a top 3 for tofu
    """
  stdout = """
    search 1 at 0s via a for tofu
      COMPLETE after 10ms: 2 matches
        1.  #10  Mapo tofu  70 likes  tofu
        2.   #1  Miso soup  50 likes  tofu
      coverage of recipes 1-10:
          1-2  1 match    from piece 1-2 on a
          3-9  0 matches  no recipe has these ids
        10-10  1 match    from piece 10-10 on b

    search 2 at 1s via a for tofu
      PARTIAL after 1s: at least 1 match, missing recipes 10-10
        1.  #1  Miso soup  50 likes  tofu
      coverage of recipes 1-10:
          1-2  1 match    from piece 1-2 on a
          3-9  0 matches  no recipe has these ids
        10-10  MISSING    no reply from b

    2 searches: 1 complete, 1 partial, 0 unanswered
    Every answer agrees with one machine on the recipes that it covers.

    """
  with_tool(() => {
    expect run_command("- --check", input: input) == CommandResult { stdout }
  })
}

test "a stretch between pieces that has even one recipe is missing as a whole" with scenarios {
  input = """
    nodes a b
    recipe 1 | Miso soup | 50 | tofu leek
    recipe 2 | Omelette | 40 | egg
    recipe 10 | Mapo tofu | 70 | tofu pork
    recipe 5 | Egg rice | 30 | egg rice
    piece 1-2 on a
    piece 10-10 on b
    latency 5ms to 5ms
    at 0s search via a top 3 for tofu
    """
  stdout = """
    search 1 at 0s via a for tofu
      PARTIAL after 1s: at least 2 matches, missing recipes 3-9
        1.  #10  Mapo tofu  70 likes  tofu
        2.   #1  Miso soup  50 likes  tofu
      coverage of recipes 1-10:
          1-2  1 match  from piece 1-2 on a
          3-9  MISSING  no copy was found
        10-10  1 match  from piece 10-10 on b

    1 search: 0 complete, 1 partial, 0 unanswered

    """
  with_tool(() => {
    expect run_command("-", input: input) == CommandResult { stdout }
  })
}

test "a comment after a statement changes nothing, and a title or a tag may still have a #"
    with scenarios {
  input = """
    nodes a b # two of them
    recipe 1 | Soup # 2 | 50 | tofu # egg | or not
    recipe 2 | Omelette | 40 | egg
    recipe 3 | Salad | 20 | #vegan
    piece 1-3 on b #
    latency 5ms to 5ms # fixed
    at 0s search via a top 3 for tofu #vegan # no egg
    at 1s search via a top 3 for egg
    """
  stdout = """
    search 1 at 0s via a for tofu #vegan
      COMPLETE after 10ms: 2 matches
        1.  #1  Soup # 2  50 likes  tofu
        2.  #3  Salad     20 likes  #vegan
      coverage of recipes 1-3:
        1-3  2 matches  from piece 1-3 on b

    search 2 at 1s via a for egg
      COMPLETE after 10ms: 1 match
        1.  #2  Omelette  40 likes  egg
      coverage of recipes 1-3:
        1-3  1 match  from piece 1-3 on b

    2 searches: 2 complete, 0 partial, 0 unanswered

    """
  with_tool(() => {
    expect run_command("-", input: input) == CommandResult { stdout }
  })
}

test "a search sees the posts, edits and withdrawals made before it" with scenarios {
  script = """
    nodes a b
    piece 1-9 on b
    at 0s search via a top 3 for tofu
    at 1s post 6 | Cold tofu # 2 | 60 | TOFU ginger # new | today
    at 1s post 1 | Red miso soup | 90 | tofu miso
    at 1s withdraw 3
    at 2s search via a top 3 for tofu
    """
  answers = """
    search 1 at 0s via a for tofu
      COMPLETE after 10ms: 2 matches
        1.  #3  Mapo tofu  70 likes  tofu
        2.  #1  Miso soup  50 likes  tofu
      coverage of recipes 1-4:
        1-4  2 matches  from piece 1-9 on b

    search 2 at 2s via a for tofu
      COMPLETE after 10ms: 2 matches
        1.  #1  Red miso soup  90 likes  tofu
        2.  #6  Cold tofu # 2  60 likes  tofu
      coverage of recipes 1-6:
        1-6  2 matches  from piece 1-9 on b

    2 searches: 2 complete, 0 partial, 0 unanswered
    """
  expect_checked_output(script, answers)
}

test "a substitute doesn't see changes made after the search began" with scenarios {
  script = """
    nodes a b c
    piece 1-4 on b
    piece 1-2 on c
    piece 3-4 on c
    at 0s crash b
    at 1s search via a top 3 for tofu
    at 1050ms post 1 | Red miso soup | 90 | tofu miso
    at 1050ms withdraw 3
    at 2s search via a top 3 for tofu
    """
  answers = """
    search 1 at 1s via a for tofu
      COMPLETE after 110ms: 2 matches
        1.  #3  Mapo tofu  70 likes  tofu
        2.  #1  Miso soup  50 likes  tofu
      coverage of recipes 1-4:
        1-2  1 match  from piece 1-2 on c
        3-4  1 match  from piece 3-4 on c

    search 2 at 2s via a for tofu
      COMPLETE after 10ms: 1 match
        1.  #1  Red miso soup  90 likes  tofu
      coverage of recipes 1-4:
        1-2  1 match    from piece 1-2 on c
        3-4  0 matches  from piece 3-4 on c

    2 searches: 2 complete, 0 partial, 0 unanswered
    """
  expect_checked_output(script, answers)
}

test "the file's order decides what a search sees, and a node answers once it has caught up"
    with scenarios {
  script = """
    nodes a b
    piece 1-4 on b
    at 0s lag b by 250ms
    at 1s search via a top 3 for tofu
    at 1s post 2 | Tofu omelette | 60 | egg tofu
    at 1s search via a top 3 for tofu
    """
  answers = """
    search 1 at 1s via a for tofu
      COMPLETE after 10ms: 2 matches
        1.  #3  Mapo tofu  70 likes  tofu
        2.  #1  Miso soup  50 likes  tofu
      coverage of recipes 1-4:
        1-4  2 matches  from piece 1-4 on b

    search 2 at 1s via a for tofu
      COMPLETE after 260ms: 3 matches
        1.  #3  Mapo tofu      70 likes  tofu
        2.  #2  Tofu omelette  60 likes  tofu
        3.  #1  Miso soup      50 likes  tofu
      coverage of recipes 1-4:
        1-4  3 matches  from piece 1-4 on b

    2 searches: 2 complete, 0 partial, 0 unanswered
    """
  expect_checked_output(script, answers)
}

test "a piece from a node that's behind is up to date, and a restart fetches what was missed"
    with scenarios {
  script = """
    nodes a b c
    piece 1-4 on b
    at 0s lag b by 20s
    at 1s withdraw 3
    at 2s move 1-4 from b to c
    at 3s search via a top 3 for tofu
    at 4s crash c
    at 5s post 3 | Mild mapo tofu | 20 | tofu
    at 6s restart c
    at 7s search via a top 3 for tofu
    """
  answers = """
    search 1 at 3s via a for tofu
      COMPLETE after 10ms: 1 match
        1.  #1  Miso soup  50 likes  tofu
      coverage of recipes 1-4:
        1-4  1 match  from piece 1-4 on c

    search 2 at 7s via a for tofu
      COMPLETE after 10ms: 2 matches
        1.  #1  Miso soup       50 likes  tofu
        2.  #3  Mild mapo tofu  20 likes  tofu
      coverage of recipes 1-4:
        1-4  2 matches  from piece 1-4 on c

    2 searches: 2 complete, 0 partial, 0 unanswered
    """
  expect_checked_output(script, answers)
}

test "each search sees its own version of a recipe that has changed again since" with scenarios {
  script = """
    nodes a b
    piece 1-4 on b
    at 0s slow a by 50ms
    at 1s post 1 | Nabe | 90 | tofu
    at 1s search via a top 3 for tofu
    at 1010ms post 1 | Tama | 95 | egg
    at 1010ms search via a top 3 for tofu
    at 1020ms post 1 | Yudo | 10 | tofu
    at 1020ms search via a top 3 for tofu
    at 1030ms withdraw 1
    at 1030ms search via a top 3 for tofu
    at 1040ms post 1 | Agedashi | 99 | tofu
    """
  with_tool(() => {
    run = run_command("- --check", input: "{tofu_recipes}\n{script}")
    expect run.exit_code == 0
    expect run.stdout.lines().filter(line => line.contains("#")).map(line => line.trim()) == [
      "1.  #1  Nabe       90 likes  tofu",
      "2.  #3  Mapo tofu  70 likes  tofu",
      "1.  #3  Mapo tofu  70 likes  tofu",
      "1.  #3  Mapo tofu  70 likes  tofu",
      "2.  #1  Yudo       10 likes  tofu",
      "1.  #3  Mapo tofu  70 likes  tofu",
    ]
  })
}

test "a refused change does nothing, and the collection keeps a withdrawn id" with scenarios {
  script = """
    nodes a b
    piece 1-4 on a
    piece 10-20 on b
    at 1s post 7 | Fried tofu | 80 | tofu
    at 1s withdraw 9
    at 1s search via a top 3 for tofu
    at 2s post 12 | Cold tofu | 60 | tofu ginger
    at 3s search via a top 3 for tofu
    at 4s withdraw 12
    at 5s search via a top 3 for tofu
    """
  answers = """
    at 1s, couldn't post 7: no starting piece has that id

    at 1s, couldn't withdraw 9: there's no such recipe

    search 1 at 1s via a for tofu
      COMPLETE after 0s: 2 matches
        1.  #3  Mapo tofu  70 likes  tofu
        2.  #1  Miso soup  50 likes  tofu
      coverage of recipes 1-4:
        1-4  2 matches  from piece 1-4 on a

    search 2 at 3s via a for tofu
      COMPLETE after 10ms: 3 matches
        1.   #3  Mapo tofu  70 likes  tofu
        2.  #12  Cold tofu  60 likes  tofu
        3.   #1  Miso soup  50 likes  tofu
      coverage of recipes 1-12:
          1-4  2 matches  from piece 1-4 on a
          5-9  0 matches  no recipe has these ids
        10-12  1 match    from piece 10-20 on b

    search 3 at 5s via a for tofu
      COMPLETE after 10ms: 2 matches
        1.  #3  Mapo tofu  70 likes  tofu
        2.  #1  Miso soup  50 likes  tofu
      coverage of recipes 1-12:
          1-4  2 matches  from piece 1-4 on a
          5-9  0 matches  no recipe has these ids
        10-12  0 matches  from piece 10-20 on b

    3 searches: 3 complete, 0 partial, 0 unanswered
    """
  expect_checked_output(script, answers)
}

test "a coordinator that's behind asks another copy at once, and its own when it has caught up"
    with scenarios {
  script = """
    nodes a b
    piece 1-4 on a b
    at 0s lag a by 5s
    at 1s withdraw 3
    at 2s search via a top 1 for tofu
    at 7s search via a top 1 for tofu
    """
  answers = """
    search 1 at 2s via a for tofu
      COMPLETE after 10ms: 1 match
        1.  #1  Miso soup  50 likes  tofu
      coverage of recipes 1-4:
        1-4  1 match  from piece 1-4 on b

    search 2 at 7s via a for tofu
      COMPLETE after 0s: 1 match
        1.  #1  Miso soup  50 likes  tofu
      coverage of recipes 1-4:
        1-4  1 match  from piece 1-4 on a

    2 searches: 2 complete, 0 partial, 0 unanswered
    """
  expect_checked_output(script, answers)
}

test "a coordinator that's behind asks a copy as soon as it hears of it" with scenarios {
  script = """
    nodes a b c
    piece 1-4 on b c
    patience 1s
    at 0s lag b by 1h
    at 0s withdraw 1
    at 1s restart b
    at 1s search via b top 3 for tofu
    """
  answers = """
    search 1 at 1s via b for tofu
      COMPLETE after 20ms: 1 match
        1.  #3  Mapo tofu  70 likes  tofu
      coverage of recipes 1-4:
        1-4  1 match  from piece 1-4 on c

    1 search: 1 complete, 0 partial, 0 unanswered
    """
  expect_checked_output(script, answers)
}

test "a new copy answers for its part of a portion, and the rest is still behind" with scenarios {
  script = """
    nodes a b c
    piece 1-4 on b
    patience 1s
    at 0s lag b by 1h
    at 0s post 1 | Red miso | 90 | tofu
    at 1s search via a top 3 for tofu
    at 1020ms copy 1-2 from b to c
    """
  answers = """
    search 1 at 1s via a for tofu
      PARTIAL after 1s: at least 1 match, missing recipes 3-4
        1.  #1  Red miso  90 likes  tofu
      coverage of recipes 1-4:
        1-2  1 match  from piece 1-2 on c
        3-4  MISSING  behind on b

    1 search: 0 complete, 1 partial, 0 unanswered
    """
  expect_checked_output(script, answers)
}

test "a gap names the nodes that were silent, and then those that were behind" with scenarios {
  script = """
    nodes a b c d
    piece 1-2 on a
    piece 3-4 on b c d
    at 0s crash b
    at 0s lag c by 5s
    at 0s lag d by 5s
    at 1s post 1 | Red miso soup | 90 | tofu miso
    at 2s search via a top 3 for tofu
    """
  answers = """
    search 1 at 2s via a for tofu
      PARTIAL after 1s: at least 1 match, missing recipes 3-4
        1.  #1  Red miso soup  90 likes  tofu
      coverage of recipes 1-4:
        1-2  1 match  from piece 1-2 on a
        3-4  MISSING  no reply from b; behind on c, d

    1 search: 0 complete, 1 partial, 0 unanswered
    """
  expect_checked_output(script, answers)
}

test "nodes that were behind are named in the nodes' order, and never as silent too"
    with scenarios {
  script = """
    nodes z y x
    piece 1-1 on x y z
    piece 2-2 on z
    piece 4-4 on x
    at 0s lag x by 1h
    at 0s lag y by 1h
    at 0s lag z by 1h
    at 1s withdraw 3
    at 2s search via y top 3 for tofu
    at 2.5s crash z
    at 2.5s drop 1-1 from x
    nodes w
    piece 3-3 on w
    """
  with_tool(() => {
    printed = run_command("-", input: "{tofu_recipes}\n{script}").stdout
    expect printed.lines().filter(line => line.contains("MISSING"))
      == ["    1-2  MISSING    behind on z, y, x", "    4-4  MISSING    behind on x"]
  })
}

test "a fallback does nothing if the first node answers before it goes down" with scenarios {
  script = """
    nodes a b c
    piece 1-4 on c
    at 1s search via a or b top 3 for tofu
    at 1004ms crash b
    at 1020ms crash a
    """
  answers = """
    search 1 at 1s via a or b for tofu
      COMPLETE after 10ms: 2 matches
        1.  #3  Mapo tofu  70 likes  tofu
        2.  #1  Miso soup  50 likes  tofu
      coverage of recipes 1-4:
        1-4  2 matches  from piece 1-4 on c

    1 search: 1 complete, 0 partial, 0 unanswered
    """
  expect_checked_output(script, answers)
}

test "a node that's down when its turn comes is passed over, with no line" with scenarios {
  script = """
    nodes a b c d
    piece 1-4 on d
    at 0s crash a
    at 0s crash b
    at 1s search via a or b or c top 3 for tofu
    """
  answers = """
    search 1 at 1s via a or b or c for tofu
      taken over by c at 1s
      COMPLETE after 10ms: 2 matches
        1.  #3  Mapo tofu  70 likes  tofu
        2.  #1  Miso soup  50 likes  tofu
      coverage of recipes 1-4:
        1-4  2 matches  from piece 1-4 on d

    1 search: 1 complete, 0 partial, 0 unanswered
    """
  expect_checked_output(script, answers)
}

test "each search of a node that goes down passes to its own next node" with scenarios {
  script = """
    nodes a b c
    piece 1-4 on c
    at 1s search via a or b top 3 for tofu
    at 1s search via a or c top 3 for egg
    at 1004ms crash a
    """
  answers = """
    search 2 at 1s via a or c for egg
      taken over by c at 1.004s
      COMPLETE after 4ms: 2 matches
        1.  #2  Omelette  40 likes  egg
        2.  #4  Egg rice  30 likes  egg
      coverage of recipes 1-4:
        1-4  2 matches  from piece 1-4 on c

    search 1 at 1s via a or b for tofu
      taken over by b at 1.004s
      COMPLETE after 14ms: 2 matches
        1.  #3  Mapo tofu  70 likes  tofu
        2.  #1  Miso soup  50 likes  tofu
      coverage of recipes 1-4:
        1-4  2 matches  from piece 1-4 on c

    2 searches: 2 complete, 0 partial, 0 unanswered
    """
  expect_checked_output(script, answers)
}

test "a restart hands a search on, and so does the next crash" with scenarios {
  script = """
    nodes a b c d
    piece 1-4 on d
    at 1s search via a or b or c top 3 for tofu
    at 1004ms restart a
    at 1008ms crash b
    """
  answers = """
    search 1 at 1s via a or b or c for tofu
      taken over by b at 1.004s
      taken over by c at 1.008s
      COMPLETE after 18ms: 2 matches
        1.  #3  Mapo tofu  70 likes  tofu
        2.  #1  Miso soup  50 likes  tofu
      coverage of recipes 1-4:
        1-4  2 matches  from piece 1-4 on d

    1 search: 1 complete, 0 partial, 0 unanswered
    """
  expect_checked_output(script, answers)
}

test "the node that takes over has none of the earlier replies, and asks its own copy first"
    with scenarios {
  script = """
    nodes a b c
    piece 1-2 on a b
    piece 3-4 on c
    at 0s slow c by 50ms
    at 1s search via a or b top 3 for tofu
    at 1020ms crash a
    """
  answers = """
    search 1 at 1s via a or b for tofu
      taken over by b at 1.02s
      COMPLETE after 80ms: 2 matches
        1.  #3  Mapo tofu  70 likes  tofu
        2.  #1  Miso soup  50 likes  tofu
      coverage of recipes 1-4:
        1-2  1 match  from piece 1-2 on b
        3-4  1 match  from piece 3-4 on c

    1 search: 1 complete, 0 partial, 0 unanswered
    """
  expect_checked_output(script, answers)
}

test "a search never goes back to a node that it passed over" with scenarios {
  script = """
    nodes a b c
    piece 1-4 on c
    at 0s crash b
    at 1s search via b or a top 3 for tofu
    at 1002ms restart b
    at 1004ms crash a
    at 2s search via a top 3 for egg
    """
  answers = """
    search 1 at 1s via b or a for tofu
      taken over by a at 1s
      NO ANSWER: b, a went down

    search 2 at 2s via a for egg
      NO ANSWER: a went down

    2 searches: 0 complete, 0 partial, 2 unanswered
    """
  expect_checked_output(script, answers)
}

test "a coordinator that's cut off keeps its search" with scenarios {
  script = """
    nodes a b c
    piece 1-2 on a
    piece 3-4 on c
    at 0s cut a from c
    at 1s search via a or b top 3 for tofu
    """
  answers = """
    search 1 at 1s via a or b for tofu
      PARTIAL after 1s: at least 1 match, missing recipes 3-4
        1.  #1  Miso soup  50 likes  tofu
      coverage of recipes 1-4:
        1-2  1 match  from piece 1-2 on a
        3-4  MISSING  no reply from c

    1 search: 0 complete, 1 partial, 0 unanswered
    """
  expect_checked_output(script, answers)
}

test "a node that's named twice in one search is refused" with scenarios {
  with_tool(() => {
    expect run_lunch("at 1s search via tokyo or osaka or tokyo top 3 for tofu")
      == refusal("line 10: expected each node only once, but found `tokyo`")
  })
}

test "a search that's taken over is still about the moment that it began" with scenarios {
  script = """
    nodes a b c
    piece 1-9 on c
    at 1s search via a or b top 3 for tofu
    at 1001ms withdraw 3
    at 1001ms post 6 | Cold tofu | 60 | tofu
    at 1008ms crash a
    """
  answers = """
    search 1 at 1s via a or b for tofu
      taken over by b at 1.008s
      COMPLETE after 18ms: 2 matches
        1.  #3  Mapo tofu  70 likes  tofu
        2.  #1  Miso soup  50 likes  tofu
      coverage of recipes 1-4:
        1-4  2 matches  from piece 1-9 on c

    1 search: 1 complete, 0 partial, 0 unanswered
    """
  expect_checked_output(script, answers)
}

test "a search that's taken over still ends at its deadline, even if that's at once"
    with scenarios {
  at = each("1.7s", "2s")
  script = """
    nodes a b c
    piece 1-2 on b
    piece 3-4 on c
    at 0s crash c
    at 1s search via a or b top 3 for tofu
    at {at} crash a
    """
  answers = """
    search 1 at 1s via a or b for tofu
      taken over by b at {at}
      PARTIAL after 1s: at least 1 match, missing recipes 3-4
        1.  #1  Miso soup  50 likes  tofu
      coverage of recipes 1-4:
        1-2  1 match  from piece 1-2 on b
        3-4  MISSING  no reply from c

    1 search: 0 complete, 1 partial, 0 unanswered
    """
  expect_checked_output(script, answers)
}

test "an old coordinator's late request doesn't take the reply that the new one is owed"
    with scenarios {
  script = """
    nodes a b c
    piece 1-4 on c
    at 0s lag c by 60ms
    at 0s slow a by 30ms
    at 1s withdraw 3
    at 1s search via a or b top 3 for tofu
    at 1004ms crash a
    """
  answers = """
    search 1 at 1s via a or b for tofu
      taken over by b at 1.004s
      COMPLETE after 70ms: 1 match
        1.  #1  Miso soup  50 likes  tofu
      coverage of recipes 1-4:
        1-4  1 match  from piece 1-4 on c

    1 search: 1 complete, 0 partial, 0 unanswered
    """
  expect_checked_output(script, answers)
}

test "the trace shows each takeover as it happens" with scenarios {
  script = """
    nodes nara kobe
    at 2s crash nara
    at 2s search via nara or tokyo or kobe top 3 for 卵
    at 2004ms crash tokyo
    at 2004ms crash kobe
    """
  with_tool(() => {
    printed = run_lunch(script, "--trace").stdout
    expect printed.lines().filter(line => line.contains("taken over") or line.contains("* crash"))
      == [
        "  2000.000ms  * crash nara",
        "  2000.000ms  search 2: taken over by tokyo",
        "  2004.000ms  * crash tokyo",
        "  2004.000ms  search 2: taken over by kobe",
        "  2004.000ms  * crash kobe",
        "  taken over by tokyo at 2s",
        "  taken over by kobe at 2.004s",
      ]
  })
}

test "a search that's taken over late has only what's left of its deadline" with scenarios {
  script = """
    nodes a b c
    piece 1-2 on b
    piece 3-4 on c
    at 0s cut a from c
    at 1s search via a or b top 3 for tofu
    at 1500ms withdraw 1
    at 1995ms crash a
    """
  answers = """
    search 1 at 1s via a or b for tofu
      taken over by b at 1.995s
      PARTIAL after 1s: at least 1 match, missing recipes 3-4
        1.  #1  Miso soup  50 likes  tofu
      coverage of recipes 1-4:
        1-2  1 match  from piece 1-2 on b
        3-4  MISSING  no reply from c

    1 search: 0 complete, 1 partial, 0 unanswered
    """
  expect_checked_output(script, answers)
}

test "a search looks for a copy even if an earlier one has just looked" with scenarios {
  script = """
    nodes a b c
    piece 1-4 on b
    patience 1s
    deadline 400ms
    at 0s cut a from b
    at 0s restart a
    at 0s search via a top 1 for tofu
    at 100ms mend a to b
    at 500ms search via a top 1 for tofu
    """
  answers = """
    search 1 at 0s via a for tofu
      PARTIAL after 400ms: at least 0 matches, missing recipes 1-4
      coverage of recipes 1-4:
        1-4  MISSING  no copy was found

    search 2 at 500ms via a for tofu
      COMPLETE after 20ms: 2 matches
        1.  #3  Mapo tofu  70 likes  tofu
      coverage of recipes 1-4:
        1-4  2 matches  from piece 1-4 on b

    2 searches: 1 complete, 1 partial, 0 unanswered
    """
  expect_checked_output(script, answers)
}

test "both halves answer for a piece that's split while it's being asked" with scenarios {
  script = """
    nodes a b
    piece 1-4 on b
    at 1s search via a top 3 for tofu
    at 1002ms split 1-4 on b at 3
    """
  answers = """
    search 1 at 1s via a for tofu
      COMPLETE after 17ms: 2 matches
        1.  #4  Mapo  70 likes  tofu
        2.  #1  Miso  50 likes  tofu
      coverage of recipes 1-4:
        1-2  1 match  from piece 1-2 on b
        3-4  1 match  from piece 3-4 on b

    1 search: 1 complete, 0 partial, 0 unanswered
    """
  expect_checked_output(script, answers, two_recipes)
}

test "a piece still answers after refused orders and a move that's given up" with scenarios {
  script = """
    nodes a b
    piece 1-4 on a
    at 0s crash b
    at 0s drop 1-4 from b
    at 0s move 1-2 from a to b
    at 0s move 1-4 from a to b
    at 0s drop 1-4 from a
    at 2s search via a top 3 for tofu
    """
  answers = """
    at 0s, couldn't drop 1-4 from b: b is down

    at 0s, couldn't move 1-2 from a to b: a has no such piece

    at 0s, couldn't drop 1-4 from a: a is already moving that piece

    at 1s, a gave up sending 1-4 to b

    search 1 at 2s via a for tofu
      COMPLETE after 0s: 2 matches
        1.  #4  Mapo  70 likes  tofu
        2.  #1  Miso  50 likes  tofu
      coverage of recipes 1-4:
        1-4  2 matches  from piece 1-4 on a

    1 search: 1 complete, 0 partial, 0 unanswered
    """
  expect_checked_output(script, answers, two_recipes)
}

test "the trace shows a node that's behind catching up and answering" with scenarios {
  script = """
    nodes a b
    piece 1-4 on b
    at 0s lag b by 20ms
    at 0s withdraw 1
    at 0s search via a top 3 for tofu
    """
  stdout = """
         0.000ms  * lag b by 20ms
         0.000ms  * withdraw 1
         0.000ms  * search via a top 3 for tofu
         5.000ms  the catalog -> a: here is change 1
         5.000ms  a -> b: search 1: look in 1-4
        10.000ms  b -> a: search 1: I'm behind, so 1-4 has to wait
        10.000ms  b -> the catalog: send any changes from number 1
        25.000ms  the catalog -> b: here is change 1
        30.000ms  b -> a: search 1: found 1 in 1-4
    search 1 at 0s via a for tofu
      COMPLETE after 30ms: 1 match
        1.  #4  Mapo  70 likes  tofu
      coverage of recipes 1-4:
        1-4  1 match  from piece 1-4 on b

        35.000ms  the catalog -> b: here is change 1
    1 search: 1 complete, 0 partial, 0 unanswered

    """
  with_tool(() => {
    expect run_command("- --trace", input: "{two_recipes}\n{script}") == CommandResult { stdout }
  })
}

test "a node is late if another's reply ends the search just as its patience runs out"
    with scenarios {
  script = """
    nodes a b c d
    piece 1-4 on b c d
    at 0s slow b by 190ms
    at 0s crash c
    at 0s search via a top 3 for tofu
    at 500ms search via a top 3 for tofu
    """
  answers = """
    search 1 at 0s via a for tofu
      COMPLETE after 200ms: 2 matches
        1.  #4  Mapo  70 likes  tofu
        2.  #1  Miso  50 likes  tofu
      coverage of recipes 1-4:
        1-4  2 matches  from piece 1-4 on b

    search 2 at 500ms via a for tofu
      COMPLETE after 10ms: 2 matches
        1.  #4  Mapo  70 likes  tofu
        2.  #1  Miso  50 likes  tofu
      coverage of recipes 1-4:
        1-4  2 matches  from piece 1-4 on d

    2 searches: 2 complete, 0 partial, 0 unanswered
    """
  expect_checked_output(script, answers, two_recipes)
}

test "a node isn't late if another has answered for its portion and the search goes on"
    with scenarios {
  script = """
    nodes a b c d e
    piece 1-2 on b c d
    piece 3-4 on e
    at 0s slow b by 190ms
    at 0s slow e by 240ms
    at 0s crash c
    at 0s search via a top 3 for tofu
    at 400ms slow e by 0s
    at 400ms restart c
    at 500ms search via a top 3 for tofu
    """
  answers = """
    search 1 at 0s via a for tofu
      COMPLETE after 250ms: 2 matches
        1.  #4  Mapo  70 likes  tofu
        2.  #1  Miso  50 likes  tofu
      coverage of recipes 1-4:
        1-2  1 match  from piece 1-2 on b
        3-4  1 match  from piece 3-4 on e

    search 2 at 500ms via a for tofu
      COMPLETE after 10ms: 2 matches
        1.  #4  Mapo  70 likes  tofu
        2.  #1  Miso  50 likes  tofu
      coverage of recipes 1-4:
        1-2  1 match  from piece 1-2 on c
        3-4  1 match  from piece 3-4 on e

    2 searches: 2 complete, 0 partial, 0 unanswered
    """
  expect_checked_output(script, answers, two_recipes)
}

test "a deadline shorter than the patience makes no node late" with scenarios {
  script = """
    nodes a b c
    piece 1-4 on b c
    deadline 99ms
    at 0s crash b
    at 0s search via a top 3 for tofu
    at 200ms search via a top 3 for tofu
    at 400ms search via a top 3 for tofu
    """
  answers = """
    search 1 at 0s via a for tofu
      PARTIAL after 99ms: at least 0 matches, missing recipes 1-4
      coverage of recipes 1-4:
        1-4  MISSING  no reply from b

    search 2 at 200ms via a for tofu
      COMPLETE after 10ms: 2 matches
        1.  #4  Mapo  70 likes  tofu
        2.  #1  Miso  50 likes  tofu
      coverage of recipes 1-4:
        1-4  2 matches  from piece 1-4 on c

    search 3 at 400ms via a for tofu
      PARTIAL after 99ms: at least 0 matches, missing recipes 1-4
      coverage of recipes 1-4:
        1-4  MISSING  no reply from b

    3 searches: 1 complete, 2 partial, 0 unanswered
    """
  expect_checked_output(script, answers, two_recipes)
}

test "a file with a byte order mark may name nodes `or` and `top`, and spell tags in any case"
    with scenarios {
  text = """
    nodes or top
    recipe 1 | Miso | 50 | Tofu
    recipe 2 | Yudo | 50 | ｔｏｆｕ
    recipe 3 | Nabe | 10 | tofu leek
    recipe 4 | Negi | 20 | LEEK
    piece 1-4 on top
    at 0s crash or
    at 0s search via or or top top 3 for TOFU leek tofu
    at 1s search via top top 0 for leek

    """
  stdout = """
    search 1 at 0s via or or top for tofu leek
      taken over by top at 0s
      COMPLETE after 0s: 4 matches
        1.  #3  Nabe  10 likes  tofu leek
        2.  #1  Miso  50 likes  tofu
        3.  #2  Yudo  50 likes  tofu
      coverage of recipes 1-4:
        1-4  4 matches  from piece 1-4 on top

    search 2 at 1s via top for leek
      COMPLETE after 0s: 2 matches
      coverage of recipes 1-4:
        1-4  2 matches  from piece 1-4 on top

    2 searches: 2 complete, 0 partial, 0 unanswered
    Every answer agrees with one machine on the recipes that it covers.

    """
  with_tool(() => {
    write_file("site.txt", "\u{feff}{text.replace("\n", "\r\n")}")
    expect run_command("site.txt --check") == CommandResult { stdout }
  })
}

const examples = embed "../examples/"

test "the examples' answers agree with one machine" with scenarios {
  with_tool(() => {
    for (_, text) in examples {
      run = run_command("- --check", input: text)
      expect run.exit_code == 0 and run.stdout.contains("Every answer agrees with one machine")
    }
  })
}

type Flaw = miscounted | match_left_out | out_of_order

// Spoils the answer to one search, by way of its first part.
type Spoiler { search: Int, flaw: Flaw }

Spoiler is Witness {
  fn relay(self, take seen: Observation) -> Observation {
    :answered(request, outcome) = seen else return seen
    if request.id != @search { return seen }

    var parts = copy outcome.answer.parts
    edit matches = parts[0].matches
    match @flaw {
      :miscounted => matches.count += 1
      :match_left_out => _ = matches.best.remove(0)
      :out_of_order => matches.best.reverse()
    }

    var ledger = Ledger(ids(1, 4), request.query.limit)
    for part in parts { _ = ledger.record(part) }
    :answered(request, Outcome { ..outcome, answer: ledger.answer() })
  }
}

// After lunch's search come a complete one and a partial one, which match both of recipes 1 and 2.
const more_searches = """
  at 2s search via tokyo top 3 for 卵 豆腐
  at 3s crash osaka
  at 3s search via tokyo top 3 for 卵 豆腐
  """

fn with_spoiled_tool(spoiler: Spoiler, scene: fn()) {
  scenarios.run(() => with Witness = spoiler { main() }, autostart: false, scene)
}

test "--check exits with 1 if any answer is wrong, and names it" with scenarios {
  search = each(2, 3)
  with_spoiled_tool(Spoiler { search, flaw: each(Flaw.all) }, () => {
    checked = run_lunch(more_searches, "--check")
    expect checked.exit_code == 1 and checked.stderr == ""
    expect checked.stdout.lines().last()
      == "WRONG: these searches disagree with one machine: [{search}]"
    expect run_lunch(more_searches).exit_code == 0
    expect run_lunch("", "--check").exit_code == 0
  })
}

type FullDisk {}

FullDisk is Stdout {
  forward write, write_unbuffered

  fn flush(self) -> Stdout.flush { :failed(:full) }
}

test "output that's lost to a full disk exits with 3, unless a wrong answer was found"
    with scenarios {
  spoiler = Spoiler { search: 1, flaw: :miscounted }
  scenarios.run(
    () => with Witness = spoiler, Stdout = FullDisk {} { main() },
    autostart: false,
    () => {
      (options, exit_code) = each(("", 3), ("--check", 1))
      run = run_lunch("", options)
      expect run.stderr.starts_with("shardsearch: the output is incomplete")
      expect run.exit_code == exit_code
    },
  )
}

// Rules 1 to 3, from what's printed alone.
fn expect_true_printout(printed: PrintedAnswer, ending: Ending, site: Snapshot) {
  (verdict, query) = (printed.verdict, ending.request.query)
  expected =
    one_machine.search(site.recipes, query, id => not verdict.missing.any(gap => gap.has(id)))
  expect verdict.count == expected.count and printed.best == expected.best.map(hit => Int(hit.id))
  for rank, id in printed.best {
    recipe = site.recipes.first_where(recipe => recipe.id == id) else panic("one machine found it")
    tags = query.tags.keys().filter(tag => recipe.tags.has(tag)).join(" ")
    expect printed.details[rank]
      == "{recipe.title} {recipe.likes.with_noun("like", "likes")} {tags}"
  }

  // The coverage runs through the whole collection, with each recipe on one line.
  expect printed.collection == site.collection()
  var next = site.collection().start
  for row in printed.coverage {
    expect row.span().start == next
    for id in next..row.span().end { expect site.is_unused(id) == (row is :unused(_)) }
    next = row.span().end
    :found(span, count, piece, _) = row else continue
    expect piece.encloses(span)
    expect count == one_machine.search(site.recipes, query, id => span.has(id)).count
  }

  expect next == site.collection().end
  expect verdict.missing
    == printed.coverage.filter(row => row is :missing(_)).map(row => row.span())
  expect verdict.is_complete == verdict.missing.is_empty()
}

test "what's printed in a storm is true, and is what the nodes answered" (seed: u32)
    with scenarios {
  text = each(
    generators.scripted_storm(seed),
    generators.sparse_storm(seed),
    generators.changing_storm(seed),
    generators.takeover_storm(seed),
  )
  site = scenario.parse(text)
  endings = checked_endings(text, seed)
  with_tool(() => {
    run = run_command("- --seed {seed}", input: text)
    expect run.exit_code == 0 and run.stderr == ""
    answers = printout.answers_in(run.stdout)
    expect answers.size == endings.size
    for index, printed in answers {
      ending = endings[index]
      expect_true_printout(printed, ending, models.snapshot_for(printed.search, site))
      expect printed.search == ending.request.id
      expect printed.verdict.took == "{ending.at - ending.request.at}"
      expect printed.verdict.missing == ending.answer.missing
      expect printed.coverage.filter(row => row is :found(_, _, _, _)) == ending.answer.parts.map(
        part => printout.Row.found(part.span, part.matches.count, part.piece, part.node)
      )
    }

    complete = answers.count(printed => printed.verdict.is_complete)
    (partial, unanswered) = (answers.size - complete, generators.search_count - answers.size)
    expect run.stdout.count("NO ANSWER") == unanswered
    expect run.stdout.lines().last()
      == "{generators.search_count} searches: {complete} complete, {partial} partial, {unanswered} unanswered"
  })
}

test "each search in a storm is printed once, with its nodes and its takeovers" (seed: u32)
    with scenarios {
  text = generators.takeover_storm(seed)
  site = scenario.parse(text)
  endings = checked_endings(text, seed)
  searches = site.script.sorted_by(cue => cue.at).filter(cue => cue.action is :search(_, _))
  with_tool(() => {
    stdout = run_command("- --seed {seed}", input: text).stdout
    for index, cue in searches {
      :search(via, query) = cue.action else panic("these are the searches")
      (id, nodes, tags) = (index + 1, via.keys(), query.tags.keys().join(" "))
      answered_at = endings.first_where(ending => ending.request.id == id)?.at
      turns = models.turns_for(id, answered_at else 1h, site)

      var expected = "search {id} at {cue.at} via {nodes.join(" or ")} for {tags}\n"
      for takeover in turns.takeovers {
        expected += "  taken over by {takeover.node} at {takeover.at}\n"
      }

      verdicts: List<Text> = if answered_at is none {
        ["  NO ANSWER: {nodes.join(", ")} went down\n\n"]
      } else {
        ["  COMPLETE after ", "  PARTIAL after "]
      }

      expect stdout.count("search {id} at ") == 1
      expect verdicts.any(verdict => stdout.contains(expected + verdict))
    }
  })
}
