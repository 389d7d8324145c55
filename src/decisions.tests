import unicode
import ./order { Slot }

fn decision(source: Str, card: Str, chosen: [(Slot, Str)]) -> Decision {
  Decision(source, card, chosen.map(((slot, text)) => Field { slot, chars: text.char_list() }))
}

fn texts_for(all: Decisions, card: Str) -> List<Text>? {
  (try all.for_card(card)).fields_for(card).map(field => field.text())
}

fn face_off() -> Decisions {
  var all = Decisions()
  all.add(decision("d:2", "Face/Off", [(:title, "Face"), (:subtitle, "Off")]))
  all
}

test "a decision is for cards with exactly its text" {
  expect texts_for(face_off(), "Face/Off") == ["Face", "Off"]
  expect texts_for(face_off(), each("Face/Off.", "Face / Off", "face/off", "Face")) is none
}

test "a second decision for a card has to equal the first" {
  var all = face_off()
  all.add(decision("e:2", "Face/Off", [(:title, "Face"), (:subtitle, "Off")]))

  others = [
    decision("e:7", "Face/Off", [(:title, "Face/Off")]),
    decision("e:7", "Face/Off", [(:title, "Face"), (:note, "Off")]),
    decision("e:7", "Face/Off", [(:title, "Face"), (:subtitle, "Off.")]),
  ]

  expect all.add(others[each(0..3)]) fails Refusal {
    source: "e:7",
    reason: "this differs from the decision for the same card at d:2",
  }

  expect texts_for(all, "Face/Off") == ["Face", "Off"]
}

test "cards that the list shows alike each keep their own control characters" {
  var all = Decisions()
  all.add(decision("d:2", "a<U+001B>b/[<U+009B>]", [
    (:title, "a<U+001B>b:"),
    (:note, "[<U+009B>]"),
  ]))
  (first, second) = (each("\u{1b}", "<U+001B>"), each("\u{9b}", "<U+009B>"))
  expect texts_for(all, "a{first}b/[{second}]") == ["a{first}b:", "[{second}]"]
}

test "any card gets its text back from the spelled-out form" (text: Text) {
  card = unicode.words("\u{0}{text}").join(" ")
  var all = Decisions()
  all.add(decision("d:2", printable(card), [(:title, printable(card))]))
  expect texts_for(all, card) == [card]
}
