// A catalog whose recipes are 3, 7 and 20.
fn catalog_with(pieces: Str) -> Catalog {
  recipes = [3, 7, 20].map(id => "recipe {id} | dish | 0 | rice\n").join("")
  layout = pieces.words().map(piece => "piece {piece} on a\n").join("")
  Catalog(scenario.parse("nodes a\n{recipes}{layout}"))
}

fn unused_with(pieces: Str) -> Text { "{catalog_with(pieces).scope().unused}" }

test unused_with {
  "3-3 7-7 20-20"       => "[4-6, 8-19]"
  "20-20 10-11 1-8 2-4" => "[9-9, 12-19]"
  "3-3 20-20"           => "[]"
  "3-6 9-9 20-20"       => "[10-19]"
  "3-10 11-20"          => "[]"
  "0-0 2-20 25-30"      => "[]"
  "5-5 7-18"            => "[6-6]"
  ""                    => "[]"
}
