import ./samples { ids, query_for }

test "a scenario is read, with recipes in any order and full-width spaces" {
  scenario = parse("""
    # Two nodes
    nodes a b
    recipe 9 | Okonomiyaki, Osaka style | 40 | ｷｬﾍﾞﾂ　卵
    recipe 3 | 白湯 | 0 |

    piece 1-5 on a b
    piece 6-9 on b
    latency 1ms to 3ms
    loss 5%
    repeats 7%
    patience 20ms
    deadline 2s
    at 1.5s search via a top 3 for キャベツ Egg egg
    at 0s cut a from b
    """)
  timing = Timing { patience: 20ms, deadline: 2s }
  expect scenario.cluster == Cluster { nodes: ["a", "b"], collection: ids(3, 9), timing }
  expect scenario.conditions
    == Conditions { min_latency: 1ms, max_latency: 3ms, loss: 5, repeats: 7 }
  expect scenario.recipes[1].value
    == Recipe { id: 9, title: "Okonomiyaki, Osaka style", likes: 40, tags: ["キャベツ", "卵"] }
  expect scenario.layout.get("b") == [ids(1, 5), ids(6, 9)]
  expect scenario.script[0]
    == Cue { at: 1.5s, action: :search(Set.of(["a"]), query_for(["キャベツ", "egg"], 3)) }
  expect scenario.script[1] == Cue { at: 0s, action: :cut("a", "b") }
}

fn complaint(line: Str) -> Text {
  _ = parse("nodes a b\nrecipe 1 | rice | 0 | rice\n{line}") catch e {
    return if e.line == 3 { e.reason } else { "the wrong line" }
  }

  "none"
}

test complaint {
  "nodes c a"                              => "there's already a node a"
  "recipe 1 | again | 0 | rice"            => "there's already a recipe 1"
  "recipe 2 | rice"                        => "expected `recipe ID | TITLE | LIKES | TAG...`"
  "recipe 2 | rice | -1 | rice"            => "expected a count, but found `-1`"
  "recipe 9223372036854775807 | x | 0 | x" => "expected a smaller id, but found `9223372036854775807`"
  "recipe x | rice | 0 | rice"             => "expected a recipe's id, but found `x`"
  "loss 5"                                 => "expected a share such as 5%, but found `5`"
  "piece 5-4 on a"                         => "expected the lower id first, but found `5-4`"
  "piece 5 on a"                           => "expected ids such as 1-20, but found `5`"
  "piece 1-5 on c"                         => "expected a node from a `nodes` line above, but found `c`"
  "latency 2s to 1s"                       => "2s is longer than 1s"
  "loss 101%"                              => "expected at most 100%, but found `101%`"
  "patience 0s"                            => "expected a time above 0, but found `0s`"
  "at -1s crash a"                         => "expected a time that isn't negative, but found `-1s`"
  "at soon crash a"                        => "expected a time such as 250ms, but found `soon`"
  "at 0s split 1-5 on a at 1"              => "expected a later id in 1-5, but found `1`"
  "at 0s split 1-5 on a at 6"              => "expected a later id in 1-5, but found `6`"
  "at 0s move 1-5 from a to a"             => "expected a different node, but found `a`"
  "at 0s post 5 | Cold tofu | many | tofu" => "expected a count, but found `many`"
  "at 0s post 5 | Cold tofu"               => "expected `post ID | TITLE | LIKES | TAG...`"
  "at 0s withdraw 1 2"                     => "expected `withdraw ID`"
  "at 0s lag c by 1s"                      => "expected a node from a `nodes` line above, but found `c`"
  "at 0s cut a from a"                     => "expected a different node, but found `a`"
  "at 0s search via a top 3 for"           => "expected `search via NODE top N for TAG...`"
  "at 0s search via a or c top 3 for x"    => "expected a node from a `nodes` line above, but found `c`"
  "at 0s search via a or a top 3 for x"    => "expected each node only once, but found `a`"
  "at 0s search via a or top 3 for x"      => "expected `search via NODE or NODE... top N for TAG...`"
  "at 0s search via a or"                  => "expected `search via NODE or NODE... top N for TAG...`"
  "at 0s search via a b top 3 for x"       => "expected `search via NODE top N for TAG...`"
}

// The nodes and the tags of a search.
fn nodes_and_tags(words: Str) -> Text {
  script = parse("nodes a b or top\nrecipe 1 | rice | 0 | rice\nat 0s search via {words}").script
  :search(via, query) = script[0].action else panic("expected a search")
  "{via.keys().join(" ")}: {query.tags.keys().join(" ")}"
}

test nodes_and_tags {
  "b or a top 3 for egg"         => "b a: egg"
  "a top 3 for egg or b"         => "a: egg or b"
  "or top 3 for top"             => "or: top"
  "top or or or a top 3 for egg" => "top or a: egg"
  "or or top top 3 for egg"      => "or top: egg"
}

test "an unknown keyword gets a list of the known ones" {
  expect complaint("node c").starts_with("expected one of nodes, recipe, piece,")
  expect complaint("at 0s melt a").starts_with("expected one of search, move,")
}

expect parse("nodes a") fails Invalid { line: none, .. }

// What comes of a scenario that ends with this line.
fn reading(line: Str) -> Text {
  read = parse("nodes a b\nrecipe 1 | rice | 0 | rice\n{line}") catch e { return e.reason }
  recipes = read.recipes.map(recipe => recipe.value)
  "{read.cluster} {read.conditions} {recipes} {read.layout} {read.script}"
}

const statements: List<Text> = [
  "nodes c #d",
  "recipe 2 | Soup # 2 | 50 | tofu #vegan",
  "piece 1-5 on a b",
  "latency 1ms to 3ms",
  "loss 5%",
  "repeats 7%",
  "patience 20ms",
  "deadline 2s",
  "at 1s search via a top 3 for tofu #vegan c# ＃ | egg",
  "at 1s search via a or b top 3 for tofu",
  "at 1s move 1-5 from a to b",
  "at 1s copy 1-5 from a to b",
  "at 1s split 1-5 on a at 3",
  "at 1s drop 1-5 from a",
  "at 1s rebalance every 1s until 2s",
  "at 1s slow a by 1s",
  "at 1s crash a",
  "at 1s restart a",
  "at 1s cut a from b",
  "at 1s mend a to b",
  "at 1s post 2 | Soup # 2 | 50 | tofu #vegan",
  "at 1s withdraw 1",
  "at 1s lag a by 1s",
]

test "with a comment after any word outside a title, a line is read as if it ended there" {
  words = each(statements).words().list()
  for size in 0..=words.size {
    line = words[..size].join(" ")
    if (words.has("recipe") or words.has("post")) and line.count("|") == 1 { continue }
    for comment in [" #", " # a", "\t#\tegg | 5 | leek # b", "　#　卵"] {
      expect reading(line + comment) == reading(line)
    }
  }
}

// The title and the tags of a recipe, or why it's refused.
fn title_and_tags(line: Str) -> Text {
  recipe = (parse(line) catch e { return e.reason }).recipes[0]
  "{recipe.title}: {recipe.tags.join(" ")}"
}

test title_and_tags {
  "recipe 1 | # | 0 | egg"                    => "#: egg"
  "recipe 1 | Soup # 2 # | 0 | egg # leek"    => "Soup # 2 #: egg"
  "recipe 1 | Soup | 0 | #vegan c# ## ＃ egg" => "Soup: #vegan c# ## # egg"
  "recipe 1|Soup|0|# egg"                     => "Soup: "
  "recipe 1|Soup|0|egg #|leek"                => "Soup: egg"
  "recipe 1 # | Soup | 0 | egg"               => "expected `recipe ID | TITLE | LIKES | TAG...`"
  "recipe 1 | Soup | 0 # | egg"               => "expected `recipe ID | TITLE | LIKES | TAG...`"
  "recipe 1 | Soup | 0 | egg | # leek"        => "expected `recipe ID | TITLE | LIKES | TAG...`"
}

test "only an ASCII # that stands alone begins a comment, unless it begins the line" {
  expect reading("#nodes c") == reading("") and reading("  #nodes c") == reading("")
  scenario = parse("nodes a #b c# ## ＃ d #|e\nrecipe 1 | rice | 0 | rice")
  expect scenario.cluster.nodes == ["a", "#b", "c#", "##", "＃", "d", "#|e"]
}
