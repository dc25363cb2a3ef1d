// Which nodes a coordinator finds late, and for how long it then avoids them.
//
// A node is late if it leaves a request unanswered for a whole patience. It's excused if another
// node has answered for its portion, unless that reply comes just as the patience runs out and the
// search ends in that instant.
import ./ledger { Part }
import ./portion { Portion }
import ./protocol { Effect, SearchId, Silence, Wait }
import ./span { Span }

// For how many times its patience a coordinator avoids a node that was late.
const patiences_avoided = 10

pub type Lateness {
  patience: Wait,
  avoided_until: Map<Text, Duration> = Map(),
  // Requests whose patience runs out in this instant, and whose portions another node has just
  // answered for. Their own replies could still come in time, so they're judged when the search's
  // timer fires, which is after all of the instant's messages. They may outlast their search.
  undecided: Map<SearchId, List<Silence>> = Map(),
}

pub fn Lateness.new(patience: Wait) -> Lateness { Lateness { patience } }

// Any kind of reply is in time in the instant that the patience runs out.
pub fn Lateness.note_reply(edit self, id: SearchId, node: Str, span: Span) {
  edit requests = @undecided.get(id) else return
  requests.retain(request => request.node != node or not span.encloses(request.span))
}

// The search is about to stop waiting for the portions that this part covers.
pub fn Lateness.note_covered(
  edit self,
  id: SearchId,
  waiting: [Portion],
  part: Part,
  now: Duration,
) {
  for portion in waiting {
    if portion.due > now or not part.span.encloses(portion.span) { continue }
    if unanswered(portion) is some(request) and request.node != part.node {
      @undecided.get_or_insert(id, []).push(request)
    }
  }
}

// Decides who is late, as one of the search's timers fires.
pub fn Lateness.judge(
  edit self,
  id: SearchId,
  overdue: [(Int, Portion)],
  is_search_over: Bool,
  now: Duration,
  edit effects: List<Effect>,
) {
  undecided = @undecided.swap_remove(id) else []
  ignored = overdue.filter_map(((_, portion)) => unanswered(portion))

  // If the search goes on, the undecided requests are excused, since others have answered for them.
  late = if is_search_over { undecided + ignored } else { ignored }
  for request in late {
    effects.push(:overdue(id, request.span, request.node))
    @avoid(request.node, now + @patience * patiences_avoided)
  }
}

fn unanswered(portion: Portion) -> Silence? {
  Silence { span: portion.span, node: try portion.awaited() }
}

pub fn Lateness.avoid(edit self, node: Str, until: Duration) { @avoided_until[node] = until }

pub fn Lateness.is_avoided(self, node: Str, now: Duration) -> Bool {
  @avoided_until.get(node) is some(until) and now < until
}
