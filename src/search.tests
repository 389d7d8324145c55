import ./cards { Card }
import ./samples { Joint, Phrase, card_text }

// Tries every choice at every mark, and adds up the points.
fn all_paths(junctions: [Junction], slot: Slot) -> List<Path> {
  junction = junctions.first() else return [Path { score: scoring.closing(slot), choices: [] }]
  var paths = List<Path>()
  if junction.points(slot, :keep) is some(points) {
    for rest in all_paths(junctions[1..], slot) {
      paths.push(Path { score: points + rest.score, choices: [Choice.keep] + rest.choices })
    }
  }

  for to in Slot.all {
    points = junction.points(slot, :cut(to)) else continue
    for rest in all_paths(junctions[1..], to) {
      paths.push(Path { score: points + rest.score, choices: [Choice.cut(to)] + rest.choices })
    }
  }

  paths
}

fn expect_same_as_trying_all(text: Str, margin: Size, count: Size) {
  junctions = scoring.junctions(Card(text))
  all = all_paths(junctions, :title)
  top = all.map(path => path.score).max() else panic("there's always a division")
  near = all.filter(path => path.score >= top - margin).sorted_by(path => -path.score)

  found = best_paths(junctions, :title, margin, count)
  expect found.map(path => path.score) == near.first_items(count).map(path => path.score)
  expect found.all(path => near.has(path) and found.count(other => other == path) == 1)
}

type FewParts = List<(Joint, Phrase)> where it.size <= 4
type Margin = Int where 0 <= it <= 8
type Count = Int where 1 <= it <= 20

test "the search finds what trying every division finds" (
  first: Phrase,
  rest: FewParts,
  margin: Margin,
  count: Count,
) {
  expect_same_as_trying_all(card_text(first, rest), margin, count)
}

test "the search finds every tie, on a whole card" {
  expect_same_as_trying_all(
    each(
      "Dune: Messiah: Part Two/Herbert. — Smallville, 1990",
      "Face/Off Story/John Woo.-London:Acme,1990.-30 p.",
    ),
    each(0, 2),
    each(1, 2, 100),
  )
}

test "a card with too many ties to list is still quick" {
  junctions = scoring.junctions(Card("Dune" + ": Dune".repeat(200)))
  expect best_paths(junctions, :title, 0, 5).map(path => path.score) == [0, 0, 0, 0, 0]
}
