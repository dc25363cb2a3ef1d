// Searches that meet a node that's behind with the recipes' changes.
import server/scenarios { run_command }
import ../main { expect_checked_output, tofu_recipes, with_tool }

test "a piece from a node that's behind is up to date, and a restart fetches what was missed"
    with scenarios {
  script = """
    nodes a b c
    piece 1-4 on b
    at 0s lag b by 20s
    at 1s withdraw 3
    at 2s move 1-4 from b to c
    at 3s search via a top 3 for tofu
    at 4s crash c
    at 5s post 3 | Mild mapo tofu | 20 | tofu
    at 6s restart c
    at 7s search via a top 3 for tofu
    """
  answers = """
    search 1 at 3s via a for tofu
      COMPLETE after 10ms: 1 match
        1.  #1  Miso soup  50 likes  tofu
      coverage of recipes 1-4:
        1-4  1 match  from piece 1-4 on c

    search 2 at 7s via a for tofu
      COMPLETE after 10ms: 2 matches
        1.  #1  Miso soup       50 likes  tofu
        2.  #3  Mild mapo tofu  20 likes  tofu
      coverage of recipes 1-4:
        1-4  2 matches  from piece 1-4 on c

    2 searches: 2 complete, 0 partial, 0 unanswered
    """
  expect_checked_output(script, answers)
}

test "a coordinator that's behind asks another copy at once, and its own when it has caught up"
    with scenarios {
  script = """
    nodes a b
    piece 1-4 on a b
    at 0s lag a by 5s
    at 1s withdraw 3
    at 2s search via a top 1 for tofu
    at 7s search via a top 1 for tofu
    """
  answers = """
    search 1 at 2s via a for tofu
      COMPLETE after 10ms: 1 match
        1.  #1  Miso soup  50 likes  tofu
      coverage of recipes 1-4:
        1-4  1 match  from piece 1-4 on b

    search 2 at 7s via a for tofu
      COMPLETE after 0s: 1 match
        1.  #1  Miso soup  50 likes  tofu
      coverage of recipes 1-4:
        1-4  1 match  from piece 1-4 on a

    2 searches: 2 complete, 0 partial, 0 unanswered
    """
  expect_checked_output(script, answers)
}

test "a coordinator that's behind asks a copy as soon as it hears of it" with scenarios {
  script = """
    nodes a b c
    piece 1-4 on b c
    patience 1s
    at 0s lag b by 1h
    at 0s withdraw 1
    at 1s restart b
    at 1s search via b top 3 for tofu
    """
  answers = """
    search 1 at 1s via b for tofu
      COMPLETE after 20ms: 1 match
        1.  #3  Mapo tofu  70 likes  tofu
      coverage of recipes 1-4:
        1-4  1 match  from piece 1-4 on c

    1 search: 1 complete, 0 partial, 0 unanswered
    """
  expect_checked_output(script, answers)
}

test "a new copy answers for its part of a portion, and the rest is still behind" with scenarios {
  script = """
    nodes a b c
    piece 1-4 on b
    patience 1s
    at 0s lag b by 1h
    at 0s post 1 | Red miso | 90 | tofu
    at 1s search via a top 3 for tofu
    at 1020ms copy 1-2 from b to c
    """
  answers = """
    search 1 at 1s via a for tofu
      PARTIAL after 1s: at least 1 match, missing recipes 3-4
        1.  #1  Red miso  90 likes  tofu
      coverage of recipes 1-4:
        1-2  1 match  from piece 1-2 on c
        3-4  MISSING  behind on b

    1 search: 0 complete, 1 partial, 0 unanswered
    """
  expect_checked_output(script, answers)
}

test "a gap names the nodes that were silent, and then those that were behind" with scenarios {
  script = """
    nodes a b c d
    piece 1-2 on a
    piece 3-4 on b c d
    at 0s crash b
    at 0s lag c by 5s
    at 0s lag d by 5s
    at 1s post 1 | Red miso soup | 90 | tofu miso
    at 2s search via a top 3 for tofu
    """
  answers = """
    search 1 at 2s via a for tofu
      PARTIAL after 1s: at least 1 match, missing recipes 3-4
        1.  #1  Red miso soup  90 likes  tofu
      coverage of recipes 1-4:
        1-2  1 match  from piece 1-2 on a
        3-4  MISSING  no reply from b; behind on c, d

    1 search: 0 complete, 1 partial, 0 unanswered
    """
  expect_checked_output(script, answers)
}

test "nodes that were behind are named in the nodes' order, and never as silent too"
    with scenarios {
  script = """
    nodes z y x
    piece 1-1 on x y z
    piece 2-2 on z
    piece 4-4 on x
    at 0s lag x by 1h
    at 0s lag y by 1h
    at 0s lag z by 1h
    at 1s withdraw 3
    at 2s search via y top 3 for tofu
    at 2.5s crash z
    at 2.5s drop 1-1 from x
    nodes w
    piece 3-3 on w
    """
  with_tool(() => {
    printed = run_command("-", input: "{tofu_recipes}\n{script}").stdout
    expect printed.lines().filter(line => line.contains("MISSING"))
      == ["    1-2  MISSING    behind on z, y, x", "    4-4  MISSING    behind on x"]
  })
}
