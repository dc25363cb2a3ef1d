// A part of a search's collection that has no reply yet.
import ./span { Span }

// The nodes that were late or behind with a portion, each once, with the most recent last.
pub type Tried = List<Text>

// Nobody is `asked` if no copy of it is known. It's deferred if the node that was asked has said
// that it's behind.
pub data Portion {
  span: Span,
  asked: Text?,
  due: Duration,
  tried: Tried,
  is_deferred: Bool = false,
}

// The node that will be late if it hasn't replied when the portion is due.
pub fn Portion.awaited(self) -> Text? {
  if @is_deferred { none } else { @asked }
}

// Sends the node that was asked to the back of the line.
pub fn Portion.tried_after_turn(self) -> Tried {
  asked = @asked else return @tried
  @tried.filter(node => node != asked) + [asked]
}
