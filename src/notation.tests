fn paragraph(text: Str) -> Document { document.read("<article>{text}</article>") }

// Describes the list that begins at the text's first number.
fn list_in(text: Str, kind: Kind) -> Text {
  words = paragraph(text).words
  first = words.find_where(word => word.kind == :digits) else panic("each case has a number")
  var numeral = numeral_at(words, first) else return "none"
  var parts: List<Text> = ["{words[numeral.at].text}{numeral.letter}"]
  while joint_after(words, numeral, kind) is some(joint) {
    numeral = joint.next
    parts.push("{joint.connector.name} {words[numeral.at].text}{numeral.letter}")
  }

  parts.join(" ")
}

test "lists are followed through brackets, captions, panels and markup" {
  expect list_in("[1, 3–5]", :reference) == "1 comma 3 dash 5"
  expect list_in("[ 1 ] -- [ 4 ], and [?]", :reference) == "1 dash 4 conjunction ?"
  expect list_in("<sup>1</sup><sup>&#x2212;</sup><sup>4</sup>", :reference) == "1 dash 4"
  expect list_in("Figs. 1a–c, 2(a, b) and Fig. 3", :figure) == "1a comma 2a conjunction 3"
  expect list_in("Eq. (3a) through Eq. (5′) to (6)", :equation) == "3a through 5′ to 6"
}

test "a list ends where prose begins" {
  expect list_in("(Fig. 2) – Fig. 4 shows", :figure) == "2"
  expect list_in("Fig. 2, a beam", :figure) == "2"
  expect list_in("Fig. 2 and Eq. 4", :figure) == "2"
  expect list_in("<td>1</td><td>–4</td>", :reference) == "1"
  expect list_in("1, 2.5", :reference) == "1"
  expect list_in(each("2.3", "<bold>1</bold>2", "99999999999999999999"), :equation) == "none"
}

test "a lead has the caption and the bracket" {
  words = paragraph("see Eqs. (4)").words
  expect lead_of(words, 7) == Lead { start: 3, caption: :equation, is_plural: true, bracket: "(" }
}

test "a plural is carried past a singular or a square bracket, but isn't then the nearest lead" {
  (text, is_nearest): (Text, Bool) =
    each(("Figs. 1 and 2", true), ("Figs. 1 and Fig. 2", false), ("Figs. [1] and [2]", false))
  words = paragraph(text).words
  numerals = List.filled_by(words.size, at => at).filter_map(at => numeral_at(words, at))
  expect lead_of(words, numerals[0].at).with_plural_of(words, numerals[1]).is_plural
  expect nearest_lead(words, numerals[1], :figure).is_plural == is_nearest
}
