// Works out from a script alone what each search should be about, and who should coordinate it. On
// purpose, this shares no logic with the catalog or the lineup, which it's used to check.
import ../lineup { Takeover }
import ../piece { Recipe }
import ../scenario { Scenario }
import ../span { Span }

// The site as it stood when a search began. `ever_used` has each id that had had a recipe by then.
pub data Snapshot { recipes: List<Frozen<Recipe>>, ever_used: List<Int>, pieces: List<Span> }

// This replays the script, and takes nothing from the catalog or from a search's revision.
pub fn snapshot_for(search: Int, scenario: Scenario) -> Snapshot {
  pieces = scenario.layout.values().flat_map(spans => spans)
  var recipes = Map.of(scenario.recipes, recipe => (Int(recipe.id), recipe))
  var ever_used = recipes.keys(), searches = 0
  for cue in scenario.script.sorted_by(cue => cue.at) {
    if cue.action is :search(_, _) { searches += 1 }
    if searches == search { break }
    :change(change) = cue.action else continue
    match change.recipe {
      none => _ = recipes.swap_remove(change.id)
      some(recipe) => if pieces.any(piece => piece.has(recipe.id)) {
        recipes[recipe.id] = recipe
        ever_used.push(recipe.id)
      }
    }
  }

  Snapshot { recipes: recipes.values(), ever_used: ever_used.sorted(), pieces }
}

pub fn Snapshot.collection(self) -> Span {
  Span { start: @ever_used[0], end: @ever_used[@ever_used.size - 1] + 1 }
}

// Whether the id has never had a recipe, and nor has any on the way to the nearest starting piece
// on each side.
pub fn Snapshot.is_unused(self, id: Int) -> Bool {
  pieces = @pieces
  if pieces.any(piece => piece.has(id)) { return false }
  first = pieces.map(piece => piece.end).filter(end => end <= id).max() else return false
  end = pieces.map(piece => piece.start).filter(start => start > id).min() else return false
  not @ever_used.any(used => first <= used < end)
}

pub fn Snapshot.needs_reply(self, id: Int) -> Bool { @collection().has(id) and not @is_unused(id) }

// Who had a search, and when. It has no coordinator if no node was left.
pub data Turns { coordinator: Text?, since: Duration, takeovers: List<Takeover> }

// Rule 13. This replays the script as if the search were still running at `until`, and takes
// nothing from its lineup.
pub fn turns_for(search: Int, until: Duration, scenario: Scenario) -> Turns {
  var turns = Turns { coordinator: none, since: 0s, takeovers: [] }
  var down = Set<Text>(), left = List<Text>(), first = "", searches = 0
  for cue in scenario.script.sorted_by(cue => cue.at) {
    if cue.at > until { break }
    var is_next_turn = false
    if cue.action is :search(via, _) {
      searches += 1
      if searches == search {
        left = via.keys()
        first = left[0]
        is_next_turn = true
      }
    }

    if cue.action is :crash(node) { down.add(node) }
    if cue.action is :restart(node) { down.swap_remove(node) }
    if cue.action is :crash(node) | :restart(node) { is_next_turn = turns.coordinator == node }
    if not is_next_turn { continue }

    while left.size > 0 and down.has(left[0]) { _ = left.remove(0) }
    turns.since = cue.at
    turns.coordinator = if left.is_empty() { none } else { left.remove(0) }
    if turns.coordinator is some(node) and node != first {
      turns.takeovers.push(Takeover { node, at: cue.at })
    }
  }

  turns
}
