// Finds the divisions of a card that score best, without trying them all.
//
// A mark's points depend only on the field before it and the choice made there. So one pass from
// the right finds the most that can still be scored from every mark, in every field. A pass from
// the left then follows just the choices that can still end at or near the best score.
part search_proofs

import ./order { Slot }
import ./scoring { Choice, Junction }
import ./totals { points_so_far, score_of, slot_reached }

pub data Path {
  score: Int,
  choices: List<Choice>,  // There's one for each mark.
}

type BySlot = [Int; Slot.all.size]

fn by_slot(score: fn(Slot) -> Int) -> BySlot {
  var scores: BySlot = [0; Slot.all.size]
  for slot in Slot.all { scores[Int(slot)] = score(slot) }
  scores
}

const every_choice: List<Choice> = [Choice.keep] + Slot.all.map(slot => Choice.cut(slot))

// The most that can be scored from this mark on, with this choice, given the same for the next.
fn reach(junction: Junction, from: Slot, choice: Choice, next: BySlot) -> Int? {
  claim result == exact_reach(junction, from, choice, next)

  (try junction.points(from, choice)) + next[Int(choice.slot_after(from))]
}

fn best_reach(junction: Junction, from: Slot, next: BySlot) -> Int {
  claim is_best_reach(junction, from, next, result)

  var best = reach(junction, from, :keep, next) else panic("a mark can always be kept")
  for to in Slot.all {
    if reach(junction, from, :cut(to), next) is some(score) { best = max(best, score) }
  }

  best
}

// Has an item for each mark, and one for the end of the card.
fn best_scores(junctions: [Junction]) -> List<BySlot> {
  claim are_best_scores(junctions, result)

  var scores = List.filled(junctions.size + 1, by_slot(scoring.closing))
  for at, junction in reverse junctions {
    invariant scores.size == junctions.size + 1
    invariant every slot: Slot { scores[junctions.size][Int(slot)] == scoring.closing(slot) }
    invariant every done in at..junctions.size {
      is_best_row(junctions[done], scores[done], scores[done + 1])
    }

    next = scores[at + 1]
    scores[at] = by_slot(from => best_reach(junction, from, next))
  }

  scores
}

// A way to get as far as some mark.
data Step {
  parent: Size,  // This is an index into the steps at the mark before.
  choice: Choice,
  slot: Slot,
  loss: Int,  // How far the best division that starts this way falls short of the best of all.
}

fn advance(
  steps: [Step],
  junction: Junction,
  here: BySlot,
  next: BySlot,
  margin: Size,
) -> List<Step> {
  proved require is_best_row(junction, here, next)
  proved require every step in steps { 0 <= step.loss <= margin }
  claim every step in result {
    is_step_from(steps, junction, here, next, step) and step.loss <= margin
  }

  claim is_as_good(result, steps)
  claim are_distinct(result)
  claim every parent in 0..steps.size {
    every choice: Choice {
      if loss_after(steps[parent], junction, here, next, choice) is some(loss) and loss <= margin {
        has_step(result, parent, choice)
      }
    }
  }

  var following = List<Step>()
  for parent, step in steps {
    invariant is_as_good(following, steps[..parent])

    spec earlier = following
    for tried, choice in every_choice {
      invariant every new in following {
        is_step_from(steps, junction, here, next, new) and new.loss <= margin
      }

      invariant is_as_good(following, earlier) and earlier.is_prefix_of(following)
      invariant are_distinct(following) and every new in following {
        new.parent < parent or (new.parent == parent and position_of(new.choice) < tried)
      }

      invariant every other: Choice {
        if position_of(other) < tried
            and loss_after(step, junction, here, next, other) is some(loss)
            and loss <= margin {
          has_step(following, parent, other)
        }
      }

      invariant if any done in 0..tried {
        exact_reach(junction, step.slot, every_choice[done], next) == here[Int(step.slot)]
      } {
        is_as_good(following, steps[..parent + 1])
      }

      score = reach(junction, step.slot, choice, next) else continue
      loss = step.loss + here[Int(step.slot)] - score
      if loss <= margin {
        following.push(Step { parent, choice, slot: choice.slot_after(step.slot), loss })
      }
    }

    proof some_choice_is_best(junction, here, next, step.slot)
  }

  following
}

// Keeps the `count` best ways to get past one more mark, best first.
fn next_layer(
  steps: [Step],
  junction: Junction,
  here: BySlot,
  next: BySlot,
  margin: Size,
  count: Size,
) -> List<Step> {
  proved require is_best_row(junction, here, next), is_layer(steps, margin, count)
  claim is_layer(result, margin, count)
  claim is_layer_after(steps, junction, here, next, result)
  claim drops_only_the_worst(steps, junction, here, next, margin, count, result)

  var following = advance(steps, junction, here, next, margin)

  // A loss is exact and not an estimate, so what's dropped here could never have caught up.
  following.sort_by(step => step.loss)
  prove every at in 0..steps.size {
    at < following.size and following[at].loss <= steps[at].loss
  } by {
    as_good_at_each_rank(following, steps, at)
  }

  following.truncate(count)
  prove every parent in 0..steps.size {
    every choice: Choice {
      if loss_after(steps[parent], junction, here, next, choice) is some(loss) and loss <= margin {
        has_step(following, parent, choice) or is_full(following, count, loss)
      }
    }
  }

  following
}

// `layers` has the start, and then the steps at each mark.
fn choices_leading_to(layers: [List<Step>], last: Size) -> List<Choice> {
  claim result == trail(layers, layers.size - 1, last)

  var choices = List<Choice>(), at = last
  for depth, layer in reverse layers[1..] {
    invariant trail(layers, layers.size - 1, last) == trail(layers, depth, at) + choices.reversed()

    choices.push(layer[at].choice)
    at = layer[at].parent
  }

  choices.reversed()
}

// Returns the divisions that score within `margin` of the best, best first. If there are more than
// `count`, it returns the best `count` of them.
pub fn best_paths(junctions: [Junction], first: Slot, margin: Size, count: Size) -> List<Path> {
  require count > 0
  claim 0 < result.size <= count

  // Each is a division that's allowed, with its true score.
  claim every path in result { score_of(junctions, first, path.choices) == path.score }
  claim every at in 1..result.size {
    result[0].score - margin <= result[at].score <= result[at - 1].score
  }

  // No division of any kind scores more than the first.
  claim every rival: List<Choice> {
    if score_of(junctions, first, rival) is some(score) { score <= result[0].score }
  }

  // None is there twice, and one that's close is left out only for `count` that are as good.
  claim every later, path in result {
    every other in result[..later] { other.choices != path.choices }
  }

  claim every rival: List<Choice> {
    if score_of(junctions, first, rival) is some(score) and score >= result[0].score - margin {
      (any path in result { path.choices == rival })
        or (result.size == count and score <= result[count - 1].score)
    }
  }

  scores = best_scores(junctions)
  var layers: List<List<Step>> = [[Step { parent: 0, choice: :keep, slot: first, loss: 0 }]]
  for at, junction in junctions {
    invariant layers.size == at + 1 and are_layers(junctions, scores, first, margin, count, layers)

    layers.push(next_layer(layers[at], junction, scores[at], scores[at + 1], margin, count))
  }

  ends = layers[junctions.size]
  prove every at, end in ends {
    score_of(junctions, first, trail(layers, junctions.size, at))
      == scores[0][Int(first)] - end.loss
  } by {
    trail_has_its_loss(junctions, scores, first, margin, count, layers, junctions.size, at)
  }

  prove every rival: List<Choice> {
    if score_of(junctions, first, rival) is some(score) { score <= scores[0][Int(first)] }
  } by {
    nothing_beats_the_table(junctions, scores, first, rival)
  }

  prove every later in 0..ends.size {
    every at in 0..later {
      trail(layers, junctions.size, at) != trail(layers, junctions.size, later)
    }
  } by {
    trails_differ(junctions, scores, first, margin, count, layers, junctions.size, at, later)
  }

  prove every rival: List<Choice> {
    if score_of(junctions, first, rival) is some(score)
        and score >= scores[0][Int(first)] - margin {
      (any at in 0..ends.size { trail(layers, junctions.size, at) == rival })
        or is_full(ends, count, scores[0][Int(first)] - score)
    }
  } by {
    close_trail_is_kept(junctions, scores, first, margin, count, layers, rival)
  }

  List.filled_by(ends.size, at => Path {
    score: scores[0][Int(first)] - ends[at].loss,
    choices: choices_leading_to(layers, at),
  })
}
