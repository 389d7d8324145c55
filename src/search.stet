// Finds the divisions of a card that score best, without trying them all.
//
// A mark's points depend only on the field before it and the choice made there. So one pass from
// the right finds the most that can still be scored from every mark, in every field. A pass from
// the left then follows just the choices that can still end at or near the best score.
import ./order { Slot }
import ./scoring { Choice, Junction }

pub data Path {
  score: Int,
  choices: List<Choice>,  // There's one for each mark.
}

type BySlot = [Int; Slot.all.size]

fn by_slot(score: fn(Slot) -> Int) -> BySlot {
  var scores: BySlot = [0; Slot.all.size]
  for slot in Slot.all { scores[Int(slot)] = score(slot) }
  scores
}

const every_choice: List<Choice> = [Choice.keep] + Slot.all.map(slot => Choice.cut(slot))

// The most that can be scored from this mark on, with this choice, given the same for the next.
fn reach(junction: Junction, from: Slot, choice: Choice, next: BySlot) -> Int? {
  (try junction.points(from, choice)) + next[Int(choice.slot_after(from))]
}

fn best_reach(junction: Junction, from: Slot, next: BySlot) -> Int {
  var best = reach(junction, from, :keep, next) else panic("a mark can always be kept")
  for to in Slot.all {
    if reach(junction, from, :cut(to), next) is some(score) { best = max(best, score) }
  }

  best
}

// Has an item for each mark, and one for the end of the card.
fn best_scores(junctions: [Junction]) -> List<BySlot> {
  var scores = List.filled(junctions.size + 1, by_slot(scoring.closing))
  for at, junction in reverse junctions {
    next = scores[at + 1]
    scores[at] = by_slot(from => best_reach(junction, from, next))
  }

  scores
}

// A way to get as far as some mark.
data Step {
  parent: Size,  // This is an index into the steps at the mark before.
  choice: Choice,
  slot: Slot,
  loss: Int,  // How far the best division that starts this way falls short of the best of all.
}

fn advance(
  steps: [Step],
  junction: Junction,
  here: BySlot,
  next: BySlot,
  margin: Size,
) -> List<Step> {
  var following = List<Step>()
  for parent, step in steps {
    for choice in every_choice {
      score = reach(junction, step.slot, choice, next) else continue
      loss = step.loss + here[Int(step.slot)] - score
      if loss <= margin {
        following.push(Step { parent, choice, slot: choice.slot_after(step.slot), loss })
      }
    }
  }

  following
}

// `layers` has the start, and then the steps at each mark.
fn choices_leading_to(layers: [List<Step>], last: Size) -> List<Choice> {
  var choices = List<Choice>(), at = last
  for layer in reverse layers[1..] {
    choices.push(layer[at].choice)
    at = layer[at].parent
  }

  choices.reversed()
}

// Returns the divisions that score within `margin` of the best, best first. If there are more than
// `count`, it returns the best `count` of them.
pub fn best_paths(junctions: [Junction], first: Slot, margin: Size, count: Size) -> List<Path> {
  require count > 0

  scores = best_scores(junctions)
  var layers: List<List<Step>> = [[Step { parent: 0, choice: :keep, slot: first, loss: 0 }]]
  for at, junction in junctions {
    var steps = advance(layers[at], junction, scores[at], scores[at + 1], margin)

    // A loss is exact and not an estimate, so what's dropped here could never have caught up.
    steps.sort_by(step => step.loss)
    steps.truncate(count)
    layers.push(steps)
  }

  ends = layers[junctions.size]
  List.filled_by(ends.size, at => Path {
    score: scores[0][Int(first)] - ends[at].loss,
    choices: choices_leading_to(layers, at),
  })
}
