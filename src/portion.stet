// A part of a search's collection that has no reply yet.
import ./span { Span }

// The nodes that were late or behind with a portion, each once, with the most recent last.
pub type Tried = List<Text>

// How things stand with the latest request for a portion.
pub type Status =
  | unasked                // No copy is known.
  | requested(node: Text)  // It was asked for just this portion, and hasn't replied.
  | left_over(node: Text)  // The same, but its request was larger, and has since been divided.
  | promised(node: Text)   // It has replied that it's behind, and will answer when it can.

pub data Portion { span: Span, status: Status, due: Duration, tried: Tried }

// The node that was asked last.
pub fn Portion.asked(self) -> Str? {
  match @status {
    :requested(node) | :left_over(node) | :promised(node) => node
    :unasked => none
  }
}

// The node that will be late if it hasn't replied when the portion is due.
pub fn Portion.awaited(self) -> Str? {
  match @status {
    :requested(node) | :left_over(node) => node
    :unasked | :promised(_) => none
  }
}

// Returns some of the portion, which goes on waiting for the same request.
pub fn Portion.narrowed_to(self, span: Span) -> Portion {
  if @status is :requested(node) and span != @span {
    Portion { ..self, span, status: :left_over(node) }
  } else {
    Portion { ..self, span }
  }
}

// Sends the node that was asked to the back of the line.
pub fn Portion.tried_after_turn(self) -> Tried {
  asked = @asked() else return @tried
  @tried.filter(node => node != asked) + [Text(asked)]
}
