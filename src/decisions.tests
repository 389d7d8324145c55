import unicode
import ./order { Slot }
import ./samples { jumbles }

fn decision(source: Str, card: Str, chosen: [(Slot, Str)]) -> Decision {
  Decision(source, card, chosen.map(((slot, text)) => Field { slot, chars: text.char_list() }))
}

fn texts_for(all: Decisions, card: Str) -> List<Text>? {
  (try all.for_card(card)).fields_for(card).map(field => field.text())
}

fn face_off() -> Decisions {
  var all = Decisions()
  all.add(decision("d:2", "Face/Off", [(:title, "Face"), (:subtitle, "Off")]))
  all
}

test "a decision is for cards with its text, or one like it" {
  expect texts_for(face_off(), each("Face/Off", "Face / Off")) == ["Face", "Off"]
  expect texts_for(face_off(), each("Face/Off.", "Face/-Off", "face/off", "Face")) is none
}

test "a card with no decision of its own takes the first of those that agree" {
  var all = Decisions()
  all.add(decision("d:2", "a-b:c", [(:title, "a -- b"), (:note, "c")]))
  all.add(decision("d:7", "a-b: c", [(:title, "a—b"), (:note, "c")]))
  expect texts_for(all, "a – b : c") == ["a -- b", "c"]
  expect texts_for(all, "a-b: c") == ["a—b", "c"]
}

test "a card takes no alike decision if any two disagree, in a label, a cut or a mark" {
  others = [
    decision("d:7", "Face /Off", [(:title, "Face"), (:note, "Off")]),
    decision("d:7", "Face /Off", [(:subtitle, "Face"), (:title, "Off")]),
    decision("d:7", "Face /Off", [(:title, "Face/Off")]),
    decision("d:7", "Face /Off", [(:title, "Face"), (:subtitle, "Off.")]),
    decision("d:7", "Face /Off", [(:title, "Face"), (:subtitle, "Off"), (:note, "-")]),
  ]

  other = others[each(0..others.size)]
  var all = face_off()
  all.add(other)
  all.add(decision("d:12", "Face/ Off", [(:title, "Face"), (:subtitle, "Off")]))
  expect texts_for(all, "Face / Off") is none
  expect texts_for(all, each("Face/Off", "Face/ Off")) == ["Face", "Off"]
  expect all.for_card("Face /Off")?.fields == other.fields
}

test "no decision joins, parts or drops the words of a card that's like it" {
  var all = Decisions()
  all.add(decision("d:2", "The rapist-480 p.", [(:title, "The rapist"), (:physical, "480 p.")]))
  card = each("Therapist-480 p.", "Ther apist-480 p.", "The rapist-480p.", "The rapist ⸺ 480 p.")
  expect texts_for(all, card) is none
}

test "a decision with other words is passed over if it agrees, and still counts if it doesn't" {
  var all = Decisions()
  all.add(decision("d:2", "a/New York", [(:title, "a"), (:place, "New York")]))
  all.add(decision("d:7", "a/NewYork", [(:title, "a"), (:place, "NewYork")]))
  expect texts_for(all, "a / NewYork") == ["a", "NewYork"]
  all.add(decision("d:12", "a/N ewYork", [(:title, "a/N ewYork")]))
  expect texts_for(all, "a / NewYork") is none
}

test "a second decision for a card has to equal the first" {
  var all = face_off()
  all.add(decision("e:2", "Face/Off", [(:title, "Face"), (:subtitle, "Off")]))

  others = [
    decision("e:7", "Face/Off", [(:title, "Face/Off")]),
    decision("e:7", "Face/Off", [(:title, "Face"), (:note, "Off")]),
    decision("e:7", "Face/Off", [(:title, "Face"), (:subtitle, "Off.")]),
  ]

  expect all.add(others[each(0..3)]) fails Refusal {
    source: "e:7",
    reason: "this differs from the decision for the same card at d:2",
  }

  expect texts_for(all, "Face/Off") == ["Face", "Off"]
}

test "cards that the list shows the same or alike each keep their own control characters" {
  var all = Decisions()
  all.add(decision("d:2", "a<U+001B>b/[<U+009B>]", [
    (:title, "a<U+001B>b:"),
    (:note, "[<U+009B>]"),
  ]))
  (first, second) = (each("\u{1b}", "<U+001B>"), each("\u{9b}", "<U+009B>"))
  slash = each("/", " / ")
  expect texts_for(all, "a{first}b{slash}[{second}]") == ["a{first}b:", "[{second}]"]
}

test "any card gets its text back from the spelled-out form" (text: Text) {
  card = unicode.words("\u{0}{text}").join(" ")
  var all = Decisions()
  all.add(decision("d:2", printable(card), [(:title, printable(card))]))
  expect texts_for(all, card) == [card]
}

// The wide dash is a word, so these are alike and have the same words.
test "no decision moves a word of an alike card into or out of brackets" {
  var all = Decisions()
  all.add(decision("d:2", "a [－] -", [(:title, "a [－]")]))
  expect texts_for(all, "a [-] －") is none
  expect texts_for(all, "a[－]--") == ["a [－]"]
}

test "a short jumble takes the decision for another only if it keeps its words and guesses" {
  bracketed = jumbles(["a", " ", "-", "－", "[", "]", "\u{1b}"], 4).map(jumble => "[{jumble}]")
  for _, cards in bracketed.group_by(card => likeness(card.char_list())) {
    for decided in cards {
      var all = Decisions()
      chosen = decision("d:2", printable(decided), [(:title, printable(decided))])
      all.add(chosen)
      for card in cards {
        is_kept = wording.first_difference(printable(card).char_list(), chosen.fields) is none
        expect texts_for(all, card) == if is_kept { some([decided]) } else { none }
      }
    }
  }
}
