// Searches that name fallbacks, in case their coordinator goes down.
import server/scenarios
import ../main { expect_checked_output }

test "a fallback does nothing if the first node answers before it goes down" with scenarios {
  script = """
    nodes a b c
    piece 1-4 on c
    at 1s search via a or b top 3 for tofu
    at 1004ms crash b
    at 1020ms crash a
    """
  answers = """
    search 1 at 1s via a or b for tofu
      COMPLETE after 10ms: 2 matches
        1.  #3  Mapo tofu  70 likes  tofu
        2.  #1  Miso soup  50 likes  tofu
      coverage of recipes 1-4:
        1-4  2 matches  from piece 1-4 on c

    1 search: 1 complete, 0 partial, 0 unanswered
    """
  expect_checked_output(script, answers)
}

test "a node that's down when its turn comes is passed over, with no line" with scenarios {
  script = """
    nodes a b c d
    piece 1-4 on d
    at 0s crash a
    at 0s crash b
    at 1s search via a or b or c top 3 for tofu
    """
  answers = """
    search 1 at 1s via a or b or c for tofu
      taken over by c at 1s
      COMPLETE after 10ms: 2 matches
        1.  #3  Mapo tofu  70 likes  tofu
        2.  #1  Miso soup  50 likes  tofu
      coverage of recipes 1-4:
        1-4  2 matches  from piece 1-4 on d

    1 search: 1 complete, 0 partial, 0 unanswered
    """
  expect_checked_output(script, answers)
}

test "each search of a node that goes down passes to its own next node" with scenarios {
  script = """
    nodes a b c
    piece 1-4 on c
    at 1s search via a or b top 3 for tofu
    at 1s search via a or c top 3 for egg
    at 1004ms crash a
    """
  answers = """
    search 2 at 1s via a or c for egg
      taken over by c at 1.004s
      COMPLETE after 4ms: 2 matches
        1.  #2  Omelette  40 likes  egg
        2.  #4  Egg rice  30 likes  egg
      coverage of recipes 1-4:
        1-4  2 matches  from piece 1-4 on c

    search 1 at 1s via a or b for tofu
      taken over by b at 1.004s
      COMPLETE after 14ms: 2 matches
        1.  #3  Mapo tofu  70 likes  tofu
        2.  #1  Miso soup  50 likes  tofu
      coverage of recipes 1-4:
        1-4  2 matches  from piece 1-4 on c

    2 searches: 2 complete, 0 partial, 0 unanswered
    """
  expect_checked_output(script, answers)
}

test "a restart hands a search on, and so does the next crash" with scenarios {
  script = """
    nodes a b c d
    piece 1-4 on d
    at 1s search via a or b or c top 3 for tofu
    at 1004ms restart a
    at 1008ms crash b
    """
  answers = """
    search 1 at 1s via a or b or c for tofu
      taken over by b at 1.004s
      taken over by c at 1.008s
      COMPLETE after 18ms: 2 matches
        1.  #3  Mapo tofu  70 likes  tofu
        2.  #1  Miso soup  50 likes  tofu
      coverage of recipes 1-4:
        1-4  2 matches  from piece 1-4 on d

    1 search: 1 complete, 0 partial, 0 unanswered
    """
  expect_checked_output(script, answers)
}

test "the node that takes over has none of the earlier replies, and asks its own copy first"
    with scenarios {
  script = """
    nodes a b c
    piece 1-2 on a b
    piece 3-4 on c
    at 0s slow c by 50ms
    at 1s search via a or b top 3 for tofu
    at 1020ms crash a
    """
  answers = """
    search 1 at 1s via a or b for tofu
      taken over by b at 1.02s
      COMPLETE after 80ms: 2 matches
        1.  #3  Mapo tofu  70 likes  tofu
        2.  #1  Miso soup  50 likes  tofu
      coverage of recipes 1-4:
        1-2  1 match  from piece 1-2 on b
        3-4  1 match  from piece 3-4 on c

    1 search: 1 complete, 0 partial, 0 unanswered
    """
  expect_checked_output(script, answers)
}

test "a search never goes back to a node that it passed over" with scenarios {
  script = """
    nodes a b c
    piece 1-4 on c
    at 0s crash b
    at 1s search via b or a top 3 for tofu
    at 1002ms restart b
    at 1004ms crash a
    at 2s search via a top 3 for egg
    """
  answers = """
    search 1 at 1s via b or a for tofu
      taken over by a at 1s
      NO ANSWER: b, a went down

    search 2 at 2s via a for egg
      NO ANSWER: a went down

    2 searches: 0 complete, 0 partial, 2 unanswered
    """
  expect_checked_output(script, answers)
}

test "a coordinator that's cut off keeps its search" with scenarios {
  script = """
    nodes a b c
    piece 1-2 on a
    piece 3-4 on c
    at 0s cut a from c
    at 1s search via a or b top 3 for tofu
    """
  answers = """
    search 1 at 1s via a or b for tofu
      PARTIAL after 1s: at least 1 match, missing recipes 3-4
        1.  #1  Miso soup  50 likes  tofu
      coverage of recipes 1-4:
        1-2  1 match  from piece 1-2 on a
        3-4  MISSING  no reply from c

    1 search: 0 complete, 1 partial, 0 unanswered
    """
  expect_checked_output(script, answers)
}

test "a search that's taken over is still about the moment that it began" with scenarios {
  script = """
    nodes a b c
    piece 1-9 on c
    at 1s search via a or b top 3 for tofu
    at 1001ms withdraw 3
    at 1001ms post 6 | Cold tofu | 60 | tofu
    at 1008ms crash a
    """
  answers = """
    search 1 at 1s via a or b for tofu
      taken over by b at 1.008s
      COMPLETE after 18ms: 2 matches
        1.  #3  Mapo tofu  70 likes  tofu
        2.  #1  Miso soup  50 likes  tofu
      coverage of recipes 1-4:
        1-4  2 matches  from piece 1-9 on c

    1 search: 1 complete, 0 partial, 0 unanswered
    """
  expect_checked_output(script, answers)
}

test "a search that's taken over still ends at its deadline, even if that's at once"
    with scenarios {
  at = each("1.7s", "2s")
  script = """
    nodes a b c
    piece 1-2 on b
    piece 3-4 on c
    at 0s crash c
    at 1s search via a or b top 3 for tofu
    at {at} crash a
    """
  answers = """
    search 1 at 1s via a or b for tofu
      taken over by b at {at}
      PARTIAL after 1s: at least 1 match, missing recipes 3-4
        1.  #1  Miso soup  50 likes  tofu
      coverage of recipes 1-4:
        1-2  1 match  from piece 1-2 on b
        3-4  MISSING  no reply from c

    1 search: 0 complete, 1 partial, 0 unanswered
    """
  expect_checked_output(script, answers)
}

test "a search that's taken over late has only what's left of its deadline" with scenarios {
  script = """
    nodes a b c
    piece 1-2 on b
    piece 3-4 on c
    at 0s cut a from c
    at 1s search via a or b top 3 for tofu
    at 1500ms withdraw 1
    at 1995ms crash a
    """
  answers = """
    search 1 at 1s via a or b for tofu
      taken over by b at 1.995s
      PARTIAL after 1s: at least 1 match, missing recipes 3-4
        1.  #1  Miso soup  50 likes  tofu
      coverage of recipes 1-4:
        1-2  1 match  from piece 1-2 on b
        3-4  MISSING  no reply from c

    1 search: 0 complete, 1 partial, 0 unanswered
    """
  expect_checked_output(script, answers)
}

test "an old coordinator's late request doesn't take the reply that the new one is owed"
    with scenarios {
  script = """
    nodes a b c
    piece 1-4 on c
    at 0s lag c by 60ms
    at 0s slow a by 30ms
    at 1s withdraw 3
    at 1s search via a or b top 3 for tofu
    at 1004ms crash a
    """
  answers = """
    search 1 at 1s via a or b for tofu
      taken over by b at 1.004s
      COMPLETE after 70ms: 1 match
        1.  #1  Miso soup  50 likes  tofu
      coverage of recipes 1-4:
        1-4  1 match  from piece 1-4 on c

    1 search: 1 complete, 0 partial, 0 unanswered
    """
  expect_checked_output(script, answers)
}
