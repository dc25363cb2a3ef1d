// Reads the command's output back as a user would, so that tests can check what it really says.
import ../span { Span }

// A line of the statement of coverage.
pub type Row = found(span: Span, count: Int, piece: Span, node: Text) | missing(Span) | unused(Span)

pub fn Row.span(self) -> Span {
  match self {
    :found(span, _, _, _) | :missing(span) | :unused(span) => span
  }
}

pub data Verdict { is_complete: Bool, took: Text, count: Int, missing: List<Span> }

pub data PrintedAnswer {
  search: Int,
  verdict: Verdict,
  best: List<Int> = [],
  details: List<Text> = [],  // The title, likes and tags of each of those.
  collection: Span? = none,
  coverage: List<Row> = [],
}

// Leaves out refusals, takeovers, searches with no answer and the summary.
pub fn answers_in(stdout: Str) -> List<PrintedAnswer> {
  var answers = List<PrintedAnswer>()
  for paragraph in stdout.split_text("\n\n") {
    lines = paragraph.lines()
      .map(line => line.words().list())
      .filter(words => words is not ["taken", "over", ..])
    [["search", number, ..], verdict, ..] = lines else continue
    if verdict is ["NO", "ANSWER:", ..] { continue }

    var answer = PrintedAnswer { search: number_in(number), verdict: verdict_in(verdict) }
    for words in lines[2..] { answer.read_line(words) }
    answers.push(answer)
  }

  answers
}

fn verdict_in(words: [Str]) -> Verdict {
  match words {
    ["COMPLETE", "after", took, count, "match" | "matches"] => Verdict {
      is_complete: true,
      took: took.trim_suffix(":"),
      count: number_in(count),
      missing: [],
    }
    ["PARTIAL", "after", took, "at", "least", count, _, "missing", "recipes", _, ..] => Verdict {
      is_complete: false,
      took: took.trim_suffix(":"),
      count: number_in(count),
      missing: words[9..].map(word => span_in(word)),
    }
    else => panic("expected a verdict")
  }
}

fn PrintedAnswer.read_line(edit self, words: [Str]) {
  match words {
    ["coverage", "of", "recipes", span] => @collection = span_in(span)
    [span, "MISSING", ..] => @coverage.push(:missing(span_in(span)))
    [span, "0", "matches", "no", "recipe", "has", "these", "ids"] =>
      @coverage.push(:unused(span_in(span)))
    [span, count, _, "from", "piece", piece, "on", node] =>
      @coverage.push(:found(span_in(span), number_in(count), span_in(piece), node))
    [rank, id, ..] if rank == "{@best.size + 1}." => {
      @best.push(number_in(id))
      @details.push(words[2..].join(" "))
    }
    else => panic("expected the next match, or a line of coverage")
  }
}

fn number_in(word: Str) -> Int {
  word.trim_chars(punctuation).to_int() else panic("expected a number")
}

const punctuation = ascii_set("#,:")

fn span_in(word: Str) -> Span {
  (first, some(last)) = word.cut('-') else panic("expected a span")
  Span { start: number_in(first), end: number_in(last) + 1 }
}
