// Orders to move, copy, split and drop pieces, and the searches that meet them.
import server/scenarios { CommandResult, run_command }
import ../main { expect_checked_output, run_lunch, two_recipes, with_tool }

test "an order that can't be carried out is reported" with scenarios {
  script = """
    at 2s crash osaka
    at 2s drop 3-4 from osaka
    at 2s copy 2-3 from tokyo to osaka
    at 2s move 1-2 from tokyo to osaka
    at 2s split 1-2 on tokyo at 2
    """
  with_tool(() => {
    expect run_lunch(script).stdout.lines().filter(line => line.starts_with("at ")) == [
      "at 2s, couldn't drop 3-4 from osaka: osaka is down",
      "at 2s, couldn't copy 2-3 from tokyo to osaka: tokyo has no such piece",
      "at 2s, couldn't split 1-2 on tokyo at 2: tokyo is already moving that piece",
      "at 3s, tokyo gave up sending 1-2 to osaka",
    ]
  })
}

test "a piece still answers after refused orders and a move that's given up" with scenarios {
  script = """
    nodes a b
    piece 1-4 on a
    at 0s crash b
    at 0s drop 1-4 from b
    at 0s move 1-2 from a to b
    at 0s move 1-4 from a to b
    at 0s drop 1-4 from a
    at 2s search via a top 3 for tofu
    """
  answers = """
    at 0s, couldn't drop 1-4 from b: b is down

    at 0s, couldn't move 1-2 from a to b: a has no such piece

    at 0s, couldn't drop 1-4 from a: a is already moving that piece

    at 1s, a gave up sending 1-4 to b

    search 1 at 2s via a for tofu
      COMPLETE after 0s: 2 matches
        1.  #4  Mapo  70 likes  tofu
        2.  #1  Miso  50 likes  tofu
      coverage of recipes 1-4:
        1-4  2 matches  from piece 1-4 on a

    1 search: 1 complete, 0 partial, 0 unanswered
    """
  expect_checked_output(script, answers, two_recipes)
}

test "both halves answer for a piece that's split while it's being asked" with scenarios {
  script = """
    nodes a b
    piece 1-4 on b
    at 1s search via a top 3 for tofu
    at 1002ms split 1-4 on b at 3
    """
  answers = """
    search 1 at 1s via a for tofu
      COMPLETE after 17ms: 2 matches
        1.  #4  Mapo  70 likes  tofu
        2.  #1  Miso  50 likes  tofu
      coverage of recipes 1-4:
        1-2  1 match  from piece 1-2 on b
        3-4  1 match  from piece 3-4 on b

    1 search: 1 complete, 0 partial, 0 unanswered
    """
  expect_checked_output(script, answers, two_recipes)
}

test "each node answers from its own copy, which rebalancing has left it" with scenarios {
  input = """
    nodes a b c
    recipe 1 | Miso soup | 50 | tofu leek
    piece 1-1 on a b c
    latency 5ms to 5ms
    at 0s rebalance every 30ms until 10s
    at 11s search via a top 1 for tofu
    at 12s search via b top 1 for tofu
    at 13s search via c top 1 for tofu
    """
  stdout = """
    search 1 at 11s via a for tofu
      COMPLETE after 0s: 1 match
        1.  #1  Miso soup  50 likes  tofu
      coverage of recipes 1-1:
        1-1  1 match  from piece 1-1 on a

    search 2 at 12s via b for tofu
      COMPLETE after 0s: 1 match
        1.  #1  Miso soup  50 likes  tofu
      coverage of recipes 1-1:
        1-1  1 match  from piece 1-1 on b

    search 3 at 13s via c for tofu
      COMPLETE after 0s: 1 match
        1.  #1  Miso soup  50 likes  tofu
      coverage of recipes 1-1:
        1-1  1 match  from piece 1-1 on c

    3 searches: 3 complete, 0 partial, 0 unanswered

    """
  with_tool(() => {
    expect run_command("-", input: input) == CommandResult { stdout }
  })
}
