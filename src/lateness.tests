// Works out who should be late from a search's messages alone. Every time is a multiple of 50ms, so
// a patience often runs out just as a reply comes or the search ends.
import ./runs { Run }

type Ticks = Int where 0 <= it <= 6
type Health = down | slow(Ticks) | behind(Ticks)

const holders: List<Text> = ["b", "c", "d"]

// Node a runs one search, and another once that's over.
fn site(healths: [Health], deadline: Duration) -> Text {
  var text = "nodes a b c d\nrecipe 1 | dish | 0 | egg\npiece 1-1 on b c d\nlatency 25ms to 25ms\n"
  for index, node in holders {
    text += match healths[index] {
      :down => "at 0s crash {node}\n"
      :slow(ticks) => "at 0s slow {node} by {ticks * 50ms}\n"
      :behind(ticks) => "at 0s slow {node} by {ticks * 50ms}\nat 0s lag {node} by 1h\n"
    }
  }

  searches = [0s, deadline + 50ms].map(at => "at {at} search via a top 1 for egg\n").join("")
  "{text}deadline {deadline}\nat 0s post 1 | dish | 1 | egg\n{searches}"
}

test "a node is late and avoided just if it ignores a request for a whole patience of the search" (
  healths: [Health; 3],
  extra: Ticks,
) {
  run = Run(site(healths, (1 + extra) * 50ms))
  var requests = List<(Text, Duration)>(), replies = List<(Text, Duration)>()
  var late = List<(Text, Duration)>(), asked_next = List<Text>(), ended = 0s
  for (now, seen) in run.log {
    match seen {
      :delivered(_, node, :ask(search, _, _, _)) | :lost(_, node, :ask(search, _, _, _)) => {
        if search == 1 { requests.push((node, now - 25ms)) } else { asked_next.push(node) }
      }
      :delivered(node, _, :found(1, _) | :behind(1, _)) => replies.push((node, now))
      :overdue(1, _, node) => late.push((node, now))
      :answered(request, _) if request.id == 1 => ended = now
      else => {}
    }
  }

  expect late == requests.filter_map(((node, sent)) => {
    due = sent + 100ms
    is_answered = replies.any(((from, at)) => from == node and sent < at <= due)
    if due <= ended and not is_answered { (node, due) } else { none }
  })

  prompt = holders.filter(node => not late.any(entry => entry.0 == node))
  expect prompt.is_empty() or prompt.has(asked_next[0])
}
