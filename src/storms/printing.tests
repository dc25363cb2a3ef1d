// Runs storms through the real main, and checks what it prints.
import server/scenarios { run_command }
import ../main { with_tool }
import ../one_machine
import ../scenario
import ./checks { Ending, checked_endings }
import ./generators { changing_storm, scripted_storm, search_count, sparse_storm, takeover_storm }
import ./models { Snapshot }
import ./printout { PrintedAnswer }

// Rules 1 to 3, from what's printed alone.
fn expect_true_printout(printed: PrintedAnswer, ending: Ending, site: Snapshot) {
  (verdict, query) = (printed.verdict, ending.request.query)
  expected =
    one_machine.search(site.recipes, query, id => not verdict.missing.any(gap => gap.has(id)))
  expect verdict.count == expected.count and printed.best == expected.best.map(hit => Int(hit.id))
  for rank, id in printed.best {
    recipe = site.recipes.first_where(recipe => recipe.id == id) else panic("one machine found it")
    tags = query.tags.keys().filter(tag => recipe.tags.has(tag)).join(" ")
    expect printed.details[rank]
      == "{recipe.title} {recipe.likes.with_noun("like", "likes")} {tags}"
  }

  // The coverage runs through the whole collection, with each recipe on one line.
  expect printed.collection == site.collection()
  var next = site.collection().start
  for row in printed.coverage {
    expect row.span().start == next
    for id in next..row.span().end { expect site.is_unused(id) == (row is :unused(_)) }
    next = row.span().end
    :found(span, count, piece, _) = row else continue
    expect piece.encloses(span)
    expect count == one_machine.search(site.recipes, query, id => span.has(id)).count
  }

  expect next == site.collection().end
  expect verdict.missing
    == printed.coverage.filter(row => row is :missing(_)).map(row => row.span())
  expect verdict.is_complete == verdict.missing.is_empty()
}

test "what's printed in a storm is true, and is what the nodes answered" (seed: u32)
    with scenarios {
  text = each(scripted_storm(seed), sparse_storm(seed), changing_storm(seed), takeover_storm(seed))
  site = scenario.parse(text)
  endings = checked_endings(text, seed)
  with_tool(() => {
    run = run_command("- --seed {seed}", input: text)
    expect run.exit_code == 0 and run.stderr == ""
    answers = printout.answers_in(run.stdout)
    expect answers.size == endings.size
    for index, printed in answers {
      ending = endings[index]
      expect_true_printout(printed, ending, models.snapshot_for(printed.search, site))
      expect printed.search == ending.request.id
      expect printed.verdict.took == "{ending.at - ending.request.at}"
      expect printed.verdict.missing == ending.answer.missing
      expect printed.coverage.filter(row => row is :found(_, _, _, _)) == ending.answer.parts.map(
        part => printout.Row.found(part.span, part.matches.count, part.piece, part.node)
      )
    }

    complete = answers.count(printed => printed.verdict.is_complete)
    (partial, unanswered) = (answers.size - complete, search_count - answers.size)
    expect run.stdout.count("NO ANSWER") == unanswered
    expect run.stdout.lines().last()
      == "{search_count} searches: {complete} complete, {partial} partial, {unanswered} unanswered"
  })
}

test "each search in a storm is printed once, with its nodes and its takeovers" (seed: u32)
    with scenarios {
  text = takeover_storm(seed)
  site = scenario.parse(text)
  endings = checked_endings(text, seed)
  searches = site.script.sorted_by(cue => cue.at).filter(cue => cue.action is :search(_, _))
  with_tool(() => {
    stdout = run_command("- --seed {seed}", input: text).stdout
    for index, cue in searches {
      :search(via, query) = cue.action else panic("these are the searches")
      (id, nodes, tags) = (index + 1, via.keys(), query.tags.keys().join(" "))
      answered_at = endings.first_where(ending => ending.request.id == id)?.at
      turns = models.turns_for(id, answered_at else 1h, site)

      var expected = "search {id} at {cue.at} via {nodes.join(" or ")} for {tags}\n"
      for takeover in turns.takeovers {
        expected += "  taken over by {takeover.node} at {takeover.at}\n"
      }

      verdicts: List<Text> = if answered_at is none {
        ["  NO ANSWER: {nodes.join(", ")} went down\n\n"]
      } else {
        ["  COMPLETE after ", "  PARTIAL after "]
      }

      expect stdout.count("search {id} at ") == 1
      expect verdicts.any(verdict => stdout.contains(expected + verdict))
    }
  })
}
