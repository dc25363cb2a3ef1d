// A search sees the recipes as they stood when it began.
import server/scenarios { run_command }
import ../main { expect_checked_output, tofu_recipes, with_tool }

test "a search sees the posts, edits and withdrawals made before it" with scenarios {
  script = """
    nodes a b
    piece 1-9 on b
    at 0s search via a top 3 for tofu
    at 1s post 6 | Cold tofu # 2 | 60 | TOFU ginger # new | today
    at 1s post 1 | Red miso soup | 90 | tofu miso
    at 1s withdraw 3
    at 2s search via a top 3 for tofu
    """
  answers = """
    search 1 at 0s via a for tofu
      COMPLETE after 10ms: 2 matches
        1.  #3  Mapo tofu  70 likes  tofu
        2.  #1  Miso soup  50 likes  tofu
      coverage of recipes 1-4:
        1-4  2 matches  from piece 1-9 on b

    search 2 at 2s via a for tofu
      COMPLETE after 10ms: 2 matches
        1.  #1  Red miso soup  90 likes  tofu
        2.  #6  Cold tofu # 2  60 likes  tofu
      coverage of recipes 1-6:
        1-6  2 matches  from piece 1-9 on b

    2 searches: 2 complete, 0 partial, 0 unanswered
    """
  expect_checked_output(script, answers)
}

test "a substitute doesn't see changes made after the search began" with scenarios {
  script = """
    nodes a b c
    piece 1-4 on b
    piece 1-2 on c
    piece 3-4 on c
    at 0s crash b
    at 1s search via a top 3 for tofu
    at 1050ms post 1 | Red miso soup | 90 | tofu miso
    at 1050ms withdraw 3
    at 2s search via a top 3 for tofu
    """
  answers = """
    search 1 at 1s via a for tofu
      COMPLETE after 110ms: 2 matches
        1.  #3  Mapo tofu  70 likes  tofu
        2.  #1  Miso soup  50 likes  tofu
      coverage of recipes 1-4:
        1-2  1 match  from piece 1-2 on c
        3-4  1 match  from piece 3-4 on c

    search 2 at 2s via a for tofu
      COMPLETE after 10ms: 1 match
        1.  #1  Red miso soup  90 likes  tofu
      coverage of recipes 1-4:
        1-2  1 match    from piece 1-2 on c
        3-4  0 matches  from piece 3-4 on c

    2 searches: 2 complete, 0 partial, 0 unanswered
    """
  expect_checked_output(script, answers)
}

test "the file's order decides what a search sees, and a node answers once it has caught up"
    with scenarios {
  script = """
    nodes a b
    piece 1-4 on b
    at 0s lag b by 250ms
    at 1s search via a top 3 for tofu
    at 1s post 2 | Tofu omelette | 60 | egg tofu
    at 1s search via a top 3 for tofu
    """
  answers = """
    search 1 at 1s via a for tofu
      COMPLETE after 10ms: 2 matches
        1.  #3  Mapo tofu  70 likes  tofu
        2.  #1  Miso soup  50 likes  tofu
      coverage of recipes 1-4:
        1-4  2 matches  from piece 1-4 on b

    search 2 at 1s via a for tofu
      COMPLETE after 260ms: 3 matches
        1.  #3  Mapo tofu      70 likes  tofu
        2.  #2  Tofu omelette  60 likes  tofu
        3.  #1  Miso soup      50 likes  tofu
      coverage of recipes 1-4:
        1-4  3 matches  from piece 1-4 on b

    2 searches: 2 complete, 0 partial, 0 unanswered
    """
  expect_checked_output(script, answers)
}

test "each search sees its own version of a recipe that has changed again since" with scenarios {
  script = """
    nodes a b
    piece 1-4 on b
    at 0s slow a by 50ms
    at 1s post 1 | Nabe | 90 | tofu
    at 1s search via a top 3 for tofu
    at 1010ms post 1 | Tama | 95 | egg
    at 1010ms search via a top 3 for tofu
    at 1020ms post 1 | Yudo | 10 | tofu
    at 1020ms search via a top 3 for tofu
    at 1030ms withdraw 1
    at 1030ms search via a top 3 for tofu
    at 1040ms post 1 | Agedashi | 99 | tofu
    """
  with_tool(() => {
    run = run_command("- --check", input: "{tofu_recipes}\n{script}")
    expect run.exit_code == 0
    expect run.stdout.lines().filter(line => line.contains("#")).map(line => line.trim()) == [
      "1.  #1  Nabe       90 likes  tofu",
      "2.  #3  Mapo tofu  70 likes  tofu",
      "1.  #3  Mapo tofu  70 likes  tofu",
      "1.  #3  Mapo tofu  70 likes  tofu",
      "2.  #1  Yudo       10 likes  tofu",
      "1.  #3  Mapo tofu  70 likes  tofu",
    ]
  })
}

test "a refused change does nothing, and the collection keeps a withdrawn id" with scenarios {
  script = """
    nodes a b
    piece 1-4 on a
    piece 10-20 on b
    at 1s post 7 | Fried tofu | 80 | tofu
    at 1s withdraw 9
    at 1s search via a top 3 for tofu
    at 2s post 12 | Cold tofu | 60 | tofu ginger
    at 3s search via a top 3 for tofu
    at 4s withdraw 12
    at 5s search via a top 3 for tofu
    """
  answers = """
    at 1s, couldn't post 7: no starting piece has that id

    at 1s, couldn't withdraw 9: there's no such recipe

    search 1 at 1s via a for tofu
      COMPLETE after 0s: 2 matches
        1.  #3  Mapo tofu  70 likes  tofu
        2.  #1  Miso soup  50 likes  tofu
      coverage of recipes 1-4:
        1-4  2 matches  from piece 1-4 on a

    search 2 at 3s via a for tofu
      COMPLETE after 10ms: 3 matches
        1.   #3  Mapo tofu  70 likes  tofu
        2.  #12  Cold tofu  60 likes  tofu
        3.   #1  Miso soup  50 likes  tofu
      coverage of recipes 1-12:
          1-4  2 matches  from piece 1-4 on a
          5-9  0 matches  no recipe has these ids
        10-12  1 match    from piece 10-20 on b

    search 3 at 5s via a for tofu
      COMPLETE after 10ms: 2 matches
        1.  #3  Mapo tofu  70 likes  tofu
        2.  #1  Miso soup  50 likes  tofu
      coverage of recipes 1-12:
          1-4  2 matches  from piece 1-4 on a
          5-9  0 matches  no recipe has these ids
        10-12  0 matches  from piece 10-20 on b

    3 searches: 3 complete, 0 partial, 0 unanswered
    """
  expect_checked_output(script, answers)
}
