// Counts how a run's searches ended.
import ./simulation { Observation }

pub data Tally { complete: Int = 0, partial: Int = 0, unanswered: Int = 0 }

pub fn Tally.add(edit self, seen: Observation) {
  if seen is :abandoned(_) { @unanswered += 1 }
  :answered(_, outcome) = seen else return
  if outcome.answer.is_complete() { @complete += 1 } else { @partial += 1 }
}

pub fn Tally.summary(self) -> Text {
  searches = (@complete + @partial + @unanswered).with_noun("search", "searches")
  answers = "{@complete.with_commas()} complete, {@partial.with_commas()} partial"
  "{searches}: {answers}, {@unanswered.with_commas()} unanswered\n"
}
