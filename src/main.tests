// Runs the real main on a simulated machine, to test its input, its options and its exit codes. The
// tests in cases/ and storms/ use these helpers for what it prints.
import server/scenarios { CommandResult, run_command, write_file }
import ./ledger { Ledger }
import ./protocol { Outcome }
import ./samples { ids }

pub const lunch = """
  nodes tokyo osaka
  latency 5ms to 5ms
  recipe 1 | 親子丼 | 80 | 鶏肉 卵
  recipe 2 | 冷奴 | 30 | 豆腐 ねぎ
  recipe 3 | 卵焼き | 90 | 卵
  recipe 4 | 焼き鳥 | 1 | 鶏肉 ねぎ
  piece 1-2 on tokyo
  piece 3-4 on osaka
  at 1s search via tokyo top 3 for 卵 鶏肉
  """

pub const tofu_recipes = """
  recipe 1 | Miso soup | 50 | tofu leek
  recipe 2 | Omelette | 40 | egg
  recipe 3 | Mapo tofu | 70 | tofu pork
  recipe 4 | Egg rice | 30 | egg rice
  latency 5ms to 5ms
  """

pub const two_recipes = """
  recipe 1 | Miso | 50 | tofu
  recipe 4 | Mapo | 70 | tofu
  latency 5ms to 5ms
  """

pub fn with_tool(scene: fn()) {
  files = [("lunch", lunch), ("marked", "\u{feff}{lunch.replace("\n", "\r\n")}")]
  scenarios.run(main, autostart: false, files: files.map(x => (x.0, x.1.bytes)), scene)
}

pub fn run_lunch(more: Str, options: Str = "") -> CommandResult {
  run_command("- {options}", input: "{lunch}\n{more}")
}

pub fn expect_checked_output(script: Str, answers: Str, recipes: Str = tofu_recipes) {
  stdout = "{answers}\nEvery answer agrees with one machine on the recipes that it covers.\n"
  with_tool(() => {
    expect run_command("- --check", input: "{recipes}\n{script}") == CommandResult { stdout }
  })
}

fn refusal(message: Str) -> CommandResult {
  CommandResult { exit_code: 2, stderr: "shardsearch: {message}\n" }
}

const examples = embed "../examples/"
const readme: [u8] = embed "../README.md"
const readme_scenario: [u8] = embed "../examples/tofu.txt"

fn is_shown_in_readme(text: Str) -> Bool {
  indented = text.lines().map(line => if line.is_empty() { "" } else { "    {line}" })
  readme.contains("\n\n{indented.join("\n")}\n\n")
}

type Flaw = miscounted | match_left_out | out_of_order

// Spoils the answer to one search, by way of its first part.
type Spoiler { search: Int, flaw: Flaw }

Spoiler is Witness {
  fn relay(self, take seen: Observation) -> Observation {
    :answered(request, outcome) = seen else return seen
    if request.id != @search { return seen }

    var parts = copy outcome.answer.parts
    edit matches = parts[0].matches
    match @flaw {
      :miscounted => matches.count += 1
      :match_left_out => _ = matches.best.remove(0)
      :out_of_order => matches.best.reverse()
    }

    var ledger = Ledger(ids(1, 4), request.query.limit)
    for part in parts { _ = ledger.record(part) }
    :answered(request, Outcome { ..outcome, answer: ledger.answer() })
  }
}

// After lunch's search come a complete one and a partial one, which match both of recipes 1 and 2.
const more_searches = """
  at 2s search via tokyo top 3 for 卵 豆腐
  at 3s crash osaka
  at 3s search via tokyo top 3 for 卵 豆腐
  """

fn with_spoiled_tool(spoiler: Spoiler, scene: fn()) {
  scenarios.run(() => with Witness = spoiler { main() }, autostart: false, scene)
}

type FullDisk {}

FullDisk is Stdout {
  forward write, write_unbuffered

  fn flush(self) -> Stdout.flush { :failed(:full) }
}

test "a file with a byte order mark may name nodes `or` and `top`, and spell tags in any case"
    with scenarios {
  text = """
    nodes or top
    recipe 1 | Miso | 50 | Tofu
    recipe 2 | Yudo | 50 | ｔｏｆｕ
    recipe 3 | Nabe | 10 | tofu leek
    recipe 4 | Negi | 20 | LEEK
    piece 1-4 on top
    at 0s crash or
    at 0s search via or or top top 3 for TOFU leek tofu
    at 1s search via top top 0 for leek

    """
  stdout = """
    search 1 at 0s via or or top for tofu leek
      taken over by top at 0s
      COMPLETE after 0s: 4 matches
        1.  #3  Nabe  10 likes  tofu leek
        2.  #1  Miso  50 likes  tofu
        3.  #2  Yudo  50 likes  tofu
      coverage of recipes 1-4:
        1-4  4 matches  from piece 1-4 on top

    search 2 at 1s via top for leek
      COMPLETE after 0s: 2 matches
      coverage of recipes 1-4:
        1-4  2 matches  from piece 1-4 on top

    2 searches: 2 complete, 0 partial, 0 unanswered
    Every answer agrees with one machine on the recipes that it covers.

    """
  with_tool(() => {
    write_file("site.txt", "\u{feff}{text.replace("\n", "\r\n")}")
    expect run_command("site.txt --check") == CommandResult { stdout }
  })
}

test "a comment after a statement changes nothing, and a title or a tag may still have a #"
    with scenarios {
  input = """
    nodes a b # two of them
    recipe 1 | Soup # 2 | 50 | tofu # egg | or not
    recipe 2 | Omelette | 40 | egg
    recipe 3 | Salad | 20 | #vegan
    piece 1-3 on b #
    latency 5ms to 5ms # fixed
    at 0s search via a top 3 for tofu #vegan # no egg
    at 1s search via a top 3 for egg
    """
  stdout = """
    search 1 at 0s via a for tofu #vegan
      COMPLETE after 10ms: 2 matches
        1.  #1  Soup # 2  50 likes  tofu
        2.  #3  Salad     20 likes  #vegan
      coverage of recipes 1-3:
        1-3  2 matches  from piece 1-3 on b

    search 2 at 1s via a for egg
      COMPLETE after 10ms: 1 match
        1.  #2  Omelette  40 likes  egg
      coverage of recipes 1-3:
        1-3  1 match  from piece 1-3 on b

    2 searches: 2 complete, 0 partial, 0 unanswered

    """
  with_tool(() => {
    expect run_command("-", input: input) == CommandResult { stdout }
  })
}

test "a scenario can't send control characters to the terminal" with scenarios {
  with_tool(() => {
    printed = run_lunch("recipe 0 | \u{1b}[2Jwiped | 0 | 卵 鶏肉\npiece 0-0 on osaka").stdout
    expect printed.contains("wiped") and not printed.contains("\u{1b}")
  })
}

test "bad input exits with 2" with scenarios {
  with_tool(() => {
    expect run_command("x") == refusal("\"x\": no such file or folder")
    expect run_command("-", input: "") == refusal("there are no recipes")
    expect run_lunch("loss") == refusal("line 10: expected `loss N%`")
    expect run_lunch("at 2s post 5 | Cold tofu | many | tofu")
      == refusal("line 10: expected a count, but found `many`")
  })
}

test "a search whose only tag is in a comment is refused" with scenarios {
  with_tool(() => {
    expect run_lunch("at 0s search via tokyo top 3 for # tofu")
      == refusal("line 10: expected `search via NODE top N for TAG...`")
  })
}

test "a node that's named twice in one search is refused" with scenarios {
  with_tool(() => {
    expect run_lunch("at 1s search via tokyo or osaka or tokyo top 3 for tofu")
      == refusal("line 10: expected each node only once, but found `tokyo`")
  })
}

test "a seed repeats its run, and another seed doesn't" with scenarios {
  with_tool(() => {
    runs = [1, 1, 2].map(seed => run_lunch("latency 1ms to 9ms", "--trace --seed {seed}"))
    expect runs[0] == runs[1] and runs[0] != runs[2]
  })
}

test "the examples' answers agree with one machine" with scenarios {
  with_tool(() => {
    for (_, text) in examples {
      run = run_command("- --check", input: text)
      expect run.exit_code == 0 and run.stdout.contains("Every answer agrees with one machine")
    }
  })
}

test "README.md shows its scenario whole, and all that it prints" with scenarios {
  expect is_shown_in_readme(readme_scenario.utf8_lossy())
  with_tool(() => {
    expect is_shown_in_readme(run_command("-", input: readme_scenario).stdout)
  })
}

test "--check exits with 1 if any answer is wrong, and names it" with scenarios {
  search = each(2, 3)
  with_spoiled_tool(Spoiler { search, flaw: each(Flaw.all) }, () => {
    checked = run_lunch(more_searches, "--check")
    expect checked.exit_code == 1 and checked.stderr == ""
    expect checked.stdout.lines().last()
      == "WRONG: these searches disagree with one machine: [{search}]"
    expect run_lunch(more_searches).exit_code == 0
    expect run_lunch("", "--check").exit_code == 0
  })
}

test "output that's lost to a full disk exits with 3, unless a wrong answer was found"
    with scenarios {
  spoiler = Spoiler { search: 1, flaw: :miscounted }
  scenarios.run(
    () => with Witness = spoiler, Stdout = FullDisk {} { main() },
    autostart: false,
    () => {
      (options, exit_code) = each(("", 3), ("--check", 1))
      run = run_lunch("", options)
      expect run.stderr.starts_with("shardsearch: the output is incomplete")
      expect run.exit_code == exit_code
    },
  )
}
