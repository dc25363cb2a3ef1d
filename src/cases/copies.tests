// Which copy a coordinator asks: its own first, and then one that hasn't been late.
import server/scenarios { CommandResult, run_command }
import ../main { expect_checked_output, tofu_recipes, two_recipes, with_tool }

test "a coordinator with a copy doesn't wait for dead nodes" with scenarios {
  script = """
    nodes a b c
    piece 1-4 on a b c
    patience 500ms
    at 0s crash b
    at 0s crash c
    at 1s search via a top 3 for tofu
    """
  stdout = """
    search 1 at 1s via a for tofu
      COMPLETE after 0s: 2 matches
        1.  #3  Mapo tofu  70 likes  tofu
        2.  #1  Miso soup  50 likes  tofu
      coverage of recipes 1-4:
        1-4  2 matches  from piece 1-4 on a

    1 search: 1 complete, 0 partial, 0 unanswered

    """
  with_tool(() => {
    expect run_command("-", input: "{tofu_recipes}\n{script}") == CommandResult { stdout }
  })
}

test "a coordinator's own piece comes before a larger one, for as long as it's there"
    with scenarios {
  script = """
    nodes a b
    piece 1-2 on a
    piece 1-4 on b
    at 0s search via a top 3 for tofu
    at 1s move 1-2 from a to b
    at 2s search via a top 3 for tofu
    """
  stdout = """
    search 1 at 0s via a for tofu
      COMPLETE after 10ms: 2 matches
        1.  #3  Mapo tofu  70 likes  tofu
        2.  #1  Miso soup  50 likes  tofu
      coverage of recipes 1-4:
        1-2  1 match  from piece 1-2 on a
        3-4  1 match  from piece 1-4 on b

    search 2 at 2s via a for tofu
      COMPLETE after 10ms: 2 matches
        1.  #3  Mapo tofu  70 likes  tofu
        2.  #1  Miso soup  50 likes  tofu
      coverage of recipes 1-4:
        1-4  2 matches  from piece 1-4 on b

    2 searches: 2 complete, 0 partial, 0 unanswered

    """
  with_tool(() => {
    expect run_command("-", input: "{tofu_recipes}\n{script}") == CommandResult { stdout }
  })
}

test "a coordinator whose own copy is late asks another" with scenarios {
  script = """
    nodes a b
    piece 1-4 on a b
    at 0s slow a by 400ms
    at 0s search via a top 3 for tofu
    """
  stdout = """
    search 1 at 0s via a for tofu
      COMPLETE after 510ms: 2 matches
        1.  #3  Mapo tofu  70 likes  tofu
        2.  #1  Miso soup  50 likes  tofu
      coverage of recipes 1-4:
        1-4  2 matches  from piece 1-4 on b

    1 search: 1 complete, 0 partial, 0 unanswered

    """
  with_tool(() => {
    expect run_command("-", input: "{tofu_recipes}\n{script}") == CommandResult { stdout }
  })
}

test "a node is late if another's reply ends the search just as its patience runs out"
    with scenarios {
  script = """
    nodes a b c d
    piece 1-4 on b c d
    at 0s slow b by 190ms
    at 0s crash c
    at 0s search via a top 3 for tofu
    at 500ms search via a top 3 for tofu
    """
  answers = """
    search 1 at 0s via a for tofu
      COMPLETE after 200ms: 2 matches
        1.  #4  Mapo  70 likes  tofu
        2.  #1  Miso  50 likes  tofu
      coverage of recipes 1-4:
        1-4  2 matches  from piece 1-4 on b

    search 2 at 500ms via a for tofu
      COMPLETE after 10ms: 2 matches
        1.  #4  Mapo  70 likes  tofu
        2.  #1  Miso  50 likes  tofu
      coverage of recipes 1-4:
        1-4  2 matches  from piece 1-4 on d

    2 searches: 2 complete, 0 partial, 0 unanswered
    """
  expect_checked_output(script, answers, two_recipes)
}

test "a node isn't late if another has answered for its portion and the search goes on"
    with scenarios {
  script = """
    nodes a b c d e
    piece 1-2 on b c d
    piece 3-4 on e
    at 0s slow b by 190ms
    at 0s slow e by 240ms
    at 0s crash c
    at 0s search via a top 3 for tofu
    at 400ms slow e by 0s
    at 400ms restart c
    at 500ms search via a top 3 for tofu
    """
  answers = """
    search 1 at 0s via a for tofu
      COMPLETE after 250ms: 2 matches
        1.  #4  Mapo  70 likes  tofu
        2.  #1  Miso  50 likes  tofu
      coverage of recipes 1-4:
        1-2  1 match  from piece 1-2 on b
        3-4  1 match  from piece 3-4 on e

    search 2 at 500ms via a for tofu
      COMPLETE after 10ms: 2 matches
        1.  #4  Mapo  70 likes  tofu
        2.  #1  Miso  50 likes  tofu
      coverage of recipes 1-4:
        1-2  1 match  from piece 1-2 on c
        3-4  1 match  from piece 3-4 on e

    2 searches: 2 complete, 0 partial, 0 unanswered
    """
  expect_checked_output(script, answers, two_recipes)
}

test "a deadline shorter than the patience makes no node late" with scenarios {
  script = """
    nodes a b c
    piece 1-4 on b c
    deadline 99ms
    at 0s crash b
    at 0s search via a top 3 for tofu
    at 200ms search via a top 3 for tofu
    at 400ms search via a top 3 for tofu
    """
  answers = """
    search 1 at 0s via a for tofu
      PARTIAL after 99ms: at least 0 matches, missing recipes 1-4
      coverage of recipes 1-4:
        1-4  MISSING  no reply from b

    search 2 at 200ms via a for tofu
      COMPLETE after 10ms: 2 matches
        1.  #4  Mapo  70 likes  tofu
        2.  #1  Miso  50 likes  tofu
      coverage of recipes 1-4:
        1-4  2 matches  from piece 1-4 on c

    search 3 at 400ms via a for tofu
      PARTIAL after 99ms: at least 0 matches, missing recipes 1-4
      coverage of recipes 1-4:
        1-4  MISSING  no reply from b

    3 searches: 1 complete, 2 partial, 0 unanswered
    """
  expect_checked_output(script, answers, two_recipes)
}

test "a search looks for a copy even if an earlier one has just looked" with scenarios {
  script = """
    nodes a b c
    piece 1-4 on b
    patience 1s
    deadline 400ms
    at 0s cut a from b
    at 0s restart a
    at 0s search via a top 1 for tofu
    at 100ms mend a to b
    at 500ms search via a top 1 for tofu
    """
  answers = """
    search 1 at 0s via a for tofu
      PARTIAL after 400ms: at least 0 matches, missing recipes 1-4
      coverage of recipes 1-4:
        1-4  MISSING  no copy was found

    search 2 at 500ms via a for tofu
      COMPLETE after 20ms: 2 matches
        1.  #3  Mapo tofu  70 likes  tofu
      coverage of recipes 1-4:
        1-4  2 matches  from piece 1-4 on b

    2 searches: 1 complete, 1 partial, 0 unanswered
    """
  expect_checked_output(script, answers)
}
