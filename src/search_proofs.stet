// Why the search is right. Nothing here is built.
part of search

// Whether `best` is the most that any choice at this mark can reach.
spec fn is_best_reach(junction: Junction, from: Slot, next: BySlot, best: Int) -> Bool {
  (any choice: Choice { exact_reach(junction, from, choice, next) == best })
    and every choice: Choice {
      if exact_reach(junction, from, choice, next) is some(score) { score <= best }
    }
}

spec fn exact_reach(junction: Junction, from: Slot, choice: Choice, next: BySlot) -> Int? {
  (try junction.points(from, choice)) + next[Int(choice.slot_after(from))]
}

spec fn is_best_row(junction: Junction, here: BySlot, next: BySlot) -> Bool {
  opaque
  every from: Slot { is_best_reach(junction, from, next, here[Int(from)]) }
}

spec fn are_best_scores(junctions: [Junction], scores: [BySlot]) -> Bool {
  scores.size == junctions.size + 1
    and (every slot: Slot { scores[junctions.size][Int(slot)] == scoring.closing(slot) })
    and every at, junction in junctions { is_best_row(junction, scores[at], scores[at + 1]) }
}

// No division can end with more than it has so far, plus the best score from where it's got to.
proof fn nothing_beats_the_table(
  junctions: [Junction],
  scores: [BySlot],
  first: Slot,
  choices: [Choice],
) {
  require are_best_scores(junctions, scores), choices.size <= junctions.size
  claim if points_so_far(junctions, first, choices) is some(points) {
    points + scores[choices.size][Int(slot_reached(first, choices))] <= scores[0][Int(first)]
  }

  if choices.last() is some(last) {
    earlier = choices[..choices.size - 1]
    nothing_beats_the_table(junctions, scores, first, earlier)
    no_choice_gains(
      junctions[earlier.size],
      scores[earlier.size],
      scores[choices.size],
      slot_reached(first, earlier),
      last,
    )
  }
}

proof fn no_choice_gains(
  junction: Junction,
  here: BySlot,
  next: BySlot,
  from: Slot,
  choice: Choice,
) {
  require is_best_row(junction, here, next)
  claim if exact_reach(junction, from, choice, next) is some(score) { score <= here[Int(from)] }
}

spec fn position_of(choice: Choice) -> Int {
  claim 0 <= result < every_choice.size and every_choice[result] == choice

  if choice is :cut(slot) { Int(slot) + 1 } else { 0 }
}

proof fn some_choice_is_best(junction: Junction, here: BySlot, next: BySlot, from: Slot) {
  require is_best_row(junction, here, next)
  claim any at in 0..every_choice.size {
    exact_reach(junction, from, every_choice[at], next) == here[Int(from)]
  }
}

// Whether the step is an allowed choice after one of `steps`, with the right slot and loss.
spec fn is_step_from(
  steps: [Step],
  junction: Junction,
  here: BySlot,
  next: BySlot,
  step: Step,
) -> Bool {
  parent = steps.get(step.parent) else return false
  score = exact_reach(junction, parent.slot, step.choice, next) else return false
  step.slot == step.choice.slot_after(parent.slot)
    and step.loss == parent.loss + here[Int(parent.slot)] - score
    and step.loss >= parent.loss
}

// Whether `steps` has at least as many as `others` do within any bound on the loss.
spec fn is_as_good(steps: [Step], others: [Step]) -> Bool {
  every bound: Int {
    steps.count(step => step.loss <= bound) >= others.count(step => step.loss <= bound)
  }
}

spec fn is_best_first(steps: [Step]) -> Bool {
  every later in 0..steps.size {
    every at in 0..later { steps[at].loss <= steps[later].loss }
  }
}

proof fn as_good_at_each_rank(steps: [Step], others: [Step], at: Int) {
  require is_as_good(steps, others),
    is_best_first(steps),
    is_best_first(others),
    0 <= at < others.size
  claim at < steps.size and steps[at].loss <= others[at].loss

  bound = others[at].loss
  prove others[..at + 1].count(step => step.loss <= bound) == at + 1
  if steps[at].loss > bound { prove steps[at..].count(step => step.loss <= bound) == 0 }
}

spec fn is_layer(steps: [Step], margin: Int, count: Int) -> Bool {
  0 < steps.size <= count
    and steps[0].loss == 0
    and is_best_first(steps)
    and are_distinct(steps)
    and every step in steps { 0 <= step.loss <= margin }
}

spec fn is_layer_after(
  steps: [Step],
  junction: Junction,
  here: BySlot,
  next: BySlot,
  following: [Step],
) -> Bool {
  opaque
  (every step in following { is_step_from(steps, junction, here, next, step) })
    and steps.size <= following.size
    and every at, step in steps { following[at].loss <= step.loss }
}

spec fn are_distinct(steps: [Step]) -> Bool {
  steps.all_distinct(step => (step.parent, step.choice))
}

spec fn has_step(steps: [Step], parent: Int, choice: Choice) -> Bool {
  any step in steps { step.parent == parent and step.choice == choice }
}

spec fn loss_after(
  step: Step,
  junction: Junction,
  here: BySlot,
  next: BySlot,
  choice: Choice,
) -> Int? {
  step.loss + here[Int(step.slot)] - (try exact_reach(junction, step.slot, choice, next))
}

// Whether a layer has no room for a step with this loss.
spec fn is_full(steps: [Step], count: Int, loss: Int) -> Bool {
  0 < count == steps.size and steps[count - 1].loss <= loss
}

spec fn drops_only_the_worst(
  steps: [Step],
  junction: Junction,
  here: BySlot,
  next: BySlot,
  margin: Int,
  count: Int,
  following: [Step],
) -> Bool {
  opaque
  every parent in 0..steps.size {
    every choice: Choice {
      if loss_after(steps[parent], junction, here, next, choice) is some(loss) and loss <= margin {
        has_step(following, parent, choice) or is_full(following, count, loss)
      }
    }
  }
}

spec fn are_layers(
  junctions: [Junction],
  scores: [BySlot],
  first: Slot,
  margin: Int,
  count: Int,
  layers: [List<Step>],
) -> Bool {
  0 < layers.size <= scores.size
    and scores.size == junctions.size + 1
    and layers[0].size == 1
    and layers[0][0].slot == first
    and (every layer in layers { is_layer(layer, margin, count) })
    and every at in 0..layers.size - 1 {
      is_layer_after(layers[at], junctions[at], scores[at], scores[at + 1], layers[at + 1])
        and drops_only_the_worst(
          layers[at],
          junctions[at],
          scores[at],
          scores[at + 1],
          margin,
          count,
          layers[at + 1],
        )
    }
}

// The choices that lead to a step in the layer at this depth.
spec fn trail(layers: [List<Step>], depth: Int, at: Int) -> [Choice] {
  if not (0 < depth < layers.size and 0 <= at < layers[depth].size) { return [] }
  step = layers[depth][at]
  trail(layers, depth - 1, step.parent) + [step.choice]
}

proof fn trail_has_its_loss(
  junctions: [Junction],
  scores: [BySlot],
  first: Slot,
  margin: Int,
  count: Int,
  layers: [List<Step>],
  depth: Int,
  at: Int,
) {
  require are_layers(junctions, scores, first, margin, count, layers)
  require 0 <= depth < layers.size, 0 <= at < layers[depth].size

  spec choices = trail(layers, depth, at)
  spec step = layers[depth][at]
  claim choices.size == depth and slot_reached(first, choices) == step.slot
  claim points_so_far(junctions, first, choices)
    == scores[0][Int(first)] - step.loss - scores[depth][Int(step.slot)]

  if depth > 0 {
    trail_has_its_loss(junctions, scores, first, margin, count, layers, depth - 1, step.parent)
  }
}

proof fn trails_differ(
  junctions: [Junction],
  scores: [BySlot],
  first: Slot,
  margin: Int,
  count: Int,
  layers: [List<Step>],
  depth: Int,
  one: Int,
  other: Int,
) {
  require are_layers(junctions, scores, first, margin, count, layers)
  require 0 <= depth < layers.size,
    0 <= one < layers[depth].size,
    0 <= other < layers[depth].size,
    one != other
  claim trail(layers, depth, one) != trail(layers, depth, other)

  a = layers[depth][one]
  b = layers[depth][other]
  if a.parent != b.parent {
    trails_differ(junctions, scores, first, margin, count, layers, depth - 1, a.parent, b.parent)
  }
}

// A start that's within the margin is in its layer, unless that's full of others as good. If it was
// crowded out earlier, it still is, since each of those others has a way on that loses nothing.
proof fn close_trail_is_kept(
  junctions: [Junction],
  scores: [BySlot],
  first: Slot,
  margin: Int,
  count: Int,
  layers: [List<Step>],
  choices: [Choice],
) {
  require are_best_scores(junctions, scores),
    are_layers(junctions, scores, first, margin, count, layers)
  require choices.size < layers.size

  spec depth = choices.size
  claim if loss_so_far(junctions, scores, first, choices) is some(loss) and loss <= margin {
    (any at in 0..layers[depth].size { trail(layers, depth, at) == choices })
      or is_full(layers[depth], count, loss)
  }

  loss = loss_so_far(junctions, scores, first, choices) else return
  if loss > margin { return }
  if depth == 0 { return }

  last = choices[depth - 1]
  earlier = choices[..depth - 1]
  junction = junctions[depth - 1]
  here = scores[depth - 1]
  next = scores[depth]
  close_trail_is_kept(junctions, scores, first, margin, count, layers, earlier)
  no_choice_gains(junction, here, next, slot_reached(first, earlier), last)
  if range_list(0, layers[depth - 1].size)
        .first_where(at => trail(layers, depth - 1, at) == earlier)
      is some(parent) {
    trail_has_its_loss(junctions, scores, first, margin, count, layers, depth - 1, parent)
    prove loss_after(layers[depth - 1][parent], junction, here, next, last) == loss
    prove has_step(layers[depth], parent, last) or is_full(layers[depth], count, loss)
    if layers[depth].find_where(step => step.parent == parent and step.choice == last)
        is some(found) {
      prove trail(layers, depth, found) == choices
    }
  }
}

spec fn loss_so_far(
  junctions: [Junction],
  scores: [BySlot],
  first: Slot,
  choices: [Choice],
) -> Int? {
  (try scores.first())[Int(first)]
    - (try points_so_far(junctions, first, choices))
    - (try scores.get(choices.size))[Int(slot_reached(first, choices))]
}
