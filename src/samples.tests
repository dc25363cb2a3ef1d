// Small values that several modules' tests build on.
import ./piece { Change, Query, Recipe }
import ./ranking { RecipeId }
import ./span { Span }

// The ids from `first` to `last`, as a scenario writes them.
pub fn ids(first: Int, last: Int) -> Span { Span { start: first, end: last + 1 } }

// There are few enough of these that generated spans often overlap, touch or coincide.
pub type SmallId = Int where 1 <= it <= 12
pub data SmallSpan { a: SmallId, b: SmallId }

pub fn SmallSpan.span(self) -> Span { ids(min(@a, @b), max(@a, @b)) }

// Recipes 1 to 12. All have rice, the even ones have egg, and many have the same likes.
pub fn twelve_recipes() -> List<Frozen<Recipe>> {
  List.filled_by(12, index => {
    id = index + 1
    tags: List<Text> = if id % 2 == 0 { ["rice", "egg"] } else { ["rice"] }
    Frozen.of(Recipe { id, title: "dish {id}", likes: id % 3, tags })
  })
}

pub fn twelve_recipe_lines() -> Text {
  twelve_recipes().map(r => "recipe {r.id} | {r.title} | {r.likes} | {r.tags.join(" ")}").join("\n")
}

pub fn query_for(tags: List<Text>, limit: Size) -> Query { Query { tags: Set.of(tags), limit } }

pub fn posting(id: RecipeId, likes: Int, tags: List<Text>) -> Change {
  Change { id, recipe: Frozen.of(Recipe { id, title: "new dish {id}", likes, tags }) }
}

pub fn withdrawal(id: RecipeId) -> Change { Change { id, recipe: none } }
