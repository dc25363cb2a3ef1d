// What the command prints with --trace.
import server/scenarios { CommandResult, run_command }
import ../main { run_lunch, two_recipes, with_tool }

test "the trace shows actions, messages and lateness" with scenarios {
  with_tool(() => {
    lines = run_lunch("at 0s crash osaka", "--trace").stdout
    expect lines.lines().first_items(6) == [
      "     0.000ms  * crash osaka",
      "  1000.000ms  * search via tokyo top 3 for 卵 鶏肉",
      "  1000.000ms  tokyo -> tokyo: search 1: look in 1-2",
      "  1000.000ms  tokyo -> tokyo: search 1: found 1 in 1-2",
      "  1005.000ms  tokyo -> osaka LOST: search 1: look in 3-4",
      "  1100.000ms  search 1: osaka is late with 3-4",
    ]
  })
}

test "the trace words each action as the scenario does" with scenarios {
  action = each(
    "search via osaka or tokyo top 3 for 卵",
    "move 1-2 from tokyo to osaka",
    "copy 1-1 from tokyo to osaka",
    "split 1-2 on tokyo at 2",
    "drop 3-4 from osaka",
    "rebalance every 500ms until 2s",
    "slow osaka by 1.5s",
    "restart osaka",
    "cut tokyo from osaka",
    "mend tokyo to osaka",
    "post 2 | 湯豆腐 | 40 | 豆腐 昆布",
    "withdraw 2",
    "lag osaka by 2s",
  )
  with_tool(() => {
    expect run_lunch("at 0s {action}", "--trace").stdout.starts_with("     0.000ms  * {action}\n")
  })
}

test "the trace shows the catalog's messages, apart from a node of that name" with scenarios {
  script = """
    nodes catalog
    at 2s crash catalog
    at 2s withdraw 1
    at 2s withdraw 2
    at 3s restart catalog
    at 4s restart catalog
    """
  with_tool(() => {
    lines = run_lunch(script, "--trace").stdout
    expect lines.lines().filter(line => line.contains("the catalog")) == [
      "  2005.000ms  the catalog -> tokyo: here is change 1",
      "  2005.000ms  the catalog -> osaka: here is change 1",
      "  2005.000ms  the catalog -> catalog LOST: here is change 1",
      "  2005.000ms  the catalog -> tokyo: here is change 2",
      "  2005.000ms  the catalog -> osaka: here is change 2",
      "  2005.000ms  the catalog -> catalog LOST: here is change 2",
      "  3005.000ms  catalog -> the catalog: send any changes from number 1",
      "  3010.000ms  the catalog -> catalog: here are changes 1-2",
      "  4005.000ms  catalog -> the catalog: send any changes from number 3",
    ]
  })
}

test "the trace shows a node that's behind catching up and answering" with scenarios {
  script = """
    nodes a b
    piece 1-4 on b
    at 0s lag b by 20ms
    at 0s withdraw 1
    at 0s search via a top 3 for tofu
    """
  stdout = """
         0.000ms  * lag b by 20ms
         0.000ms  * withdraw 1
         0.000ms  * search via a top 3 for tofu
         5.000ms  the catalog -> a: here is change 1
         5.000ms  a -> b: search 1: look in 1-4
        10.000ms  b -> a: search 1: I'm behind, so 1-4 has to wait
        10.000ms  b -> the catalog: send any changes from number 1
        25.000ms  the catalog -> b: here is change 1
        30.000ms  b -> a: search 1: found 1 in 1-4
    search 1 at 0s via a for tofu
      COMPLETE after 30ms: 1 match
        1.  #4  Mapo  70 likes  tofu
      coverage of recipes 1-4:
        1-4  1 match  from piece 1-4 on b

        35.000ms  the catalog -> b: here is change 1
    1 search: 1 complete, 0 partial, 0 unanswered

    """
  with_tool(() => {
    expect run_command("- --trace", input: "{two_recipes}\n{script}") == CommandResult { stdout }
  })
}

test "the trace shows each takeover as it happens" with scenarios {
  script = """
    nodes nara kobe
    at 2s crash nara
    at 2s search via nara or tokyo or kobe top 3 for 卵
    at 2004ms crash tokyo
    at 2004ms crash kobe
    """
  with_tool(() => {
    printed = run_lunch(script, "--trace").stdout
    expect printed.lines().filter(line => line.contains("taken over") or line.contains("* crash"))
      == [
        "  2000.000ms  * crash nara",
        "  2000.000ms  search 2: taken over by tokyo",
        "  2004.000ms  * crash tokyo",
        "  2004.000ms  search 2: taken over by kobe",
        "  2004.000ms  * crash kobe",
        "  taken over by tokyo at 2s",
        "  taken over by kobe at 2.004s",
      ]
  })
}
