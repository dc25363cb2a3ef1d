// When a coordinator asks around, which is to ask every node what it holds.
import ./protocol { Cluster, Effect, SearchId }

// Why it might.
pub type Need =
  | no_copy(SearchId)  // That search knows of no copy of a portion.
  | overdue  // A portion is overdue, and may have a better copy whose announcement was lost.

pub type Inquiries {
  quiet_until: Duration = 0s,           // One patience after it last asked around.
  new_searches: Set<SearchId> = Set(),  // The running searches that it has taken on since then.
}

pub fn Inquiries.new() -> Inquiries { Inquiries {} }

pub fn Inquiries.note_start(edit self, search: SearchId) { @new_searches.add(search) }

pub fn Inquiries.note_end(edit self, search: SearchId) { @new_searches.swap_remove(search) }

// Once in a patience is enough, except for a new search that has no copy. An inquiry from before
// that was taken on may have been lost to a fault that's now mended.
fn Inquiries.is_due(self, need: Need, now: Duration) -> Bool {
  now >= @quiet_until or (need is :no_copy(search) and @new_searches.has(search))
}

pub fn Inquiries.ask_if_due(
  edit self,
  need: Need,
  cluster: Cluster,
  now: Duration,
  edit effects: List<Effect>,
) {
  claim effects.size >= old effects.size
  claim every i, effect in effects {
    if i < old effects.size {
      identical(effect, (old effects)[i])
    } else {
      effect is :send(_, :what_do_you_hold)
    }
  }

  if not @is_due(need, now) { return }
  @quiet_until = now + cluster.timing.patience
  @new_searches = Set()
  cluster.broadcast(:what_do_you_hold, edit effects)
}
