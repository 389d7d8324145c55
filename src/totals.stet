// What the claims mean by a division's score. This is written apart from the search, and is never
// built. A division is a choice at each mark, and a shorter list of choices is the start of one.
import ./order { Slot }
import ./scoring { Choice, Junction }

// The field that the words after these choices are in.
pub spec fn slot_reached(first: Slot, choices: [Choice]) -> Slot {
  last = choices.last() else return first
  if last is :cut(to) { to } else { slot_reached(first, choices[..choices.size - 1]) }
}

// The sum of the points for these choices, or none if one of them isn't allowed.
pub spec fn points_so_far(junctions: [Junction], first: Slot, choices: [Choice]) -> Int? {
  last = choices.last() else return 0
  earlier = choices[..choices.size - 1]
  junction = try junctions.get(earlier.size)
  (try points_so_far(junctions, first, earlier))
    + (try junction.points(slot_reached(first, earlier), last))
}

// Returns none unless the choices are a whole division that's allowed.
pub spec fn score_of(junctions: [Junction], first: Slot, choices: [Choice]) -> Int? {
  if choices.size != junctions.size { return none }
  (try points_so_far(junctions, first, choices)) + scoring.closing(slot_reached(first, choices))
}

pub spec fn label_of(choice: Choice) -> Str? {
  if choice is :cut(to) { to.label } else { none }
}

// Several slots are labeled "remainder", but only one of them is allowed at a time.
pub proof fn some_label_differs(
  junctions: [Junction],
  first: Slot,
  one: [Choice],
  other: [Choice],
) {
  require one.size == other.size, one != other
  require points_so_far(junctions, first, one) is not none,
    points_so_far(junctions, first, other) is not none
  claim any at in 0..one.size { label_of(one[at]) != label_of(other[at]) }

  last = one.size - 1
  if one[..last] != other[..last] {
    some_label_differs(junctions, first, one[..last], other[..last])
  }
}

// The fields that these choices make, in order.
pub spec fn slots_of(first: Slot, choices: [Choice]) -> [Slot] {
  claim result.first() == first and result.last() == slot_reached(first, choices)

  last = choices.last() else return [first]
  slots_of(first, choices[..choices.size - 1]) + if last is :cut(to) { [to] } else { [] }
}

pub proof fn allowed_is_conventional(junctions: [Junction], first: Slot, choices: [Choice]) {
  require points_so_far(junctions, first, choices) is not none
  claim order.is_conventional(slots_of(first, choices))

  last = choices.last() else return
  earlier = choices[..choices.size - 1]
  allowed_is_conventional(junctions, first, earlier)
  if last is :cut(to) { order.stays_conventional(slots_of(first, earlier), to) }
}
