// How the command prints an answer and its statement of coverage.
import server/scenarios { CommandResult, run_command }
import ../main { run_lunch, with_tool }

test "a complete answer lists its matches and its coverage" with scenarios {
  stdout = """
    search 1 at 1s via tokyo for 卵 鶏肉
      COMPLETE after 10ms: 3 matches
        1.  #1  親子丼  80 likes  卵 鶏肉
        2.  #3  卵焼き  90 likes  卵
        3.  #4  焼き鳥    1 like  鶏肉
      coverage of recipes 1-4:
        1-2  1 match    from piece 1-2 on tokyo
        3-4  2 matches  from piece 3-4 on osaka

    1 search: 1 complete, 0 partial, 0 unanswered

    """
  with_tool(() => {
    expect run_command("lunch") == CommandResult { stdout }
    expect run_command("marked") == CommandResult { stdout }
  })
}

test "a partial answer names what's missing, and why" with scenarios {
  stdout = """
    search 1 at 1s via tokyo for 卵 鶏肉
      PARTIAL after 1s: at least 2 matches, missing recipes 3-4, 7-9
        1.  #1  親子丼    80 likes  卵 鶏肉
        2.  #5  茶碗蒸し   7 likes  卵
      coverage of recipes 1-9:
        1-2  1 match  from piece 1-2 on tokyo
        3-4  MISSING  no reply from osaka
        5-6  1 match  from piece 5-6 on tokyo
        7-9  MISSING  no copy was found

    1 search: 0 complete, 1 partial, 0 unanswered

    """
  more =
    "recipe 5 | 茶碗蒸し | 7 | 卵\nrecipe 9 | 白湯 | 0 |\npiece 5-6 on tokyo\nat 0s crash osaka"
  with_tool(() => { expect run_lunch(more) == CommandResult { stdout } })
}

test "a gap names everyone who was asked about any of it, and a match all of its tags"
    with scenarios {
  input = """
    nodes tokyo osaka nara kobe
    recipe 1 | 親子丼 | 80 | 鶏肉 卵 ねぎ だし
    recipe 3 | 卵焼き | 90 | 卵
    piece 1-1 on tokyo
    piece 2-2 on osaka nara
    piece 3-3 on kobe
    at 0s crash osaka
    at 0s crash nara
    at 0s crash kobe
    at 1s search via tokyo top 3 for 卵 豆腐 鶏肉 ねぎ
    """
  with_tool(() => {
    expect run_command("-", input: input).stdout.lines()[1..6] == [
      "  PARTIAL after 1s: at least 1 match, missing recipes 2-3",
      "    1.  #1  親子丼  80 likes  卵 鶏肉 ねぎ",
      "  coverage of recipes 1-3:",
      "    1-1  1 match  from piece 1-1 on tokyo",
      "    2-3  MISSING  no reply from osaka, nara, kobe",
    ]
  })
}

test "a node that said, however late, that a piece is gone isn't blamed for it" with scenarios {
  with_tool(() => {
    printed = run_lunch("at 1s slow osaka by 150ms\nat 1s drop 3-4 from osaka").stdout
    expect printed.lines().first_where(line => line.contains("MISSING"))
      == "    3-4  MISSING  no copy was found"
  })
}

test "a search whose coordinator is down has no answer" with scenarios {
  stdout = """
    search 1 at 1s via tokyo for 卵 鶏肉
      NO ANSWER: tokyo went down

    1 search: 0 complete, 0 partial, 1 unanswered

    """
  with_tool(() => {
    expect run_lunch("at 0s crash tokyo") == CommandResult { stdout }
  })
}

test "ids between pieces that have no recipe get a row of their own, and aren't missing"
    with scenarios {
  input = """
    nodes a b
    recipe 1 | Miso soup | 50 | tofu leek
    recipe 2 | Omelette | 40 | egg
    recipe 10 | Mapo tofu | 70 | tofu pork
    piece 1-2 on a
    piece 10-10 on b
    latency 5ms to 5ms
    at 0s search via a top 3 for tofu
    at 1s crash b
    at 1s search via a top 3 for tofu
    """
  stdout = """
    search 1 at 0s via a for tofu
      COMPLETE after 10ms: 2 matches
        1.  #10  Mapo tofu  70 likes  tofu
        2.   #1  Miso soup  50 likes  tofu
      coverage of recipes 1-10:
          1-2  1 match    from piece 1-2 on a
          3-9  0 matches  no recipe has these ids
        10-10  1 match    from piece 10-10 on b

    search 2 at 1s via a for tofu
      PARTIAL after 1s: at least 1 match, missing recipes 10-10
        1.  #1  Miso soup  50 likes  tofu
      coverage of recipes 1-10:
          1-2  1 match    from piece 1-2 on a
          3-9  0 matches  no recipe has these ids
        10-10  MISSING    no reply from b

    2 searches: 1 complete, 1 partial, 0 unanswered
    Every answer agrees with one machine on the recipes that it covers.

    """
  with_tool(() => {
    expect run_command("- --check", input: input) == CommandResult { stdout }
  })
}

test "a stretch between pieces that has even one recipe is missing as a whole" with scenarios {
  input = """
    nodes a b
    recipe 1 | Miso soup | 50 | tofu leek
    recipe 2 | Omelette | 40 | egg
    recipe 10 | Mapo tofu | 70 | tofu pork
    recipe 5 | Egg rice | 30 | egg rice
    piece 1-2 on a
    piece 10-10 on b
    latency 5ms to 5ms
    at 0s search via a top 3 for tofu
    """
  stdout = """
    search 1 at 0s via a for tofu
      PARTIAL after 1s: at least 2 matches, missing recipes 3-9
        1.  #10  Mapo tofu  70 likes  tofu
        2.   #1  Miso soup  50 likes  tofu
      coverage of recipes 1-10:
          1-2  1 match  from piece 1-2 on a
          3-9  MISSING  no copy was found
        10-10  1 match  from piece 10-10 on b

    1 search: 0 complete, 1 partial, 0 unanswered

    """
  with_tool(() => {
    expect run_command("-", input: input) == CommandResult { stdout }
  })
}
