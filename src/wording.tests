// A kept entry's words never change, apart from its own number and its citations. The audit finds
// that number with the same code as the correction does. This test knows where it put it.
import ./renumber
import ./samples

// How an entry's own text may begin, and how a link may name it. `#` is a digit, and `%` a capital.
table Opening | text: Str                          | name: Str {
  initial     | "%. Li, Stirrups"                  | "%. Li (2019)"
  initials    | "%.-Y. Li, Stirrups"               | "%.-Y. Li"
  tagged      | "<given-names>%.</given-names> Li" | "Li, %., 2019"
  styled      | "<bold>%</bold>. Li, Stirrups"     | "Li"
  brand       | "#%. (2019). Epoxy"                | "#% (2019)"
  listed      | "#%, Epoxy, 2019"                  | "#%, 2019"
  collab      | "<collab>#%.</collab> Epoxy"       | "#%"
  company     | "#% Company. Epoxy"                | "#% Company"
  ordinal     | "#th. Congress on Bridges"         | "Congress"
}

table Capital | text: Str {
  x           | "X"
  y           | "Y"
  m           | "M"
}

// Where an entry has its number, which is `#`, before and after the run.
table Numbering | before: Str                   | after: Str {
  labeled       | "<label>#</label><citation>"  | "<label>#</label><citation>"
  inner         | "<citation><label>#.</label>" | "<citation><label>#.</label>"
  typed         | "<citation>#. "               | "<citation>#. "
  bracketed     | "<citation>[#] "              | "<citation>[#] "
  placeholder   | "<citation>[X] "              | "<citation>[#] "
  labeled_x     | "<citation><label>X.</label>" | "<citation><label>#.</label>"
  missing       | "<citation>"                  | "<label>#</label><citation>"
}

type Number = Int where 1 <= it <= 3

test "an entry and a link that names it keep their words, wherever its number is and goes" (
  opening: Opening,
  capital: Capital,
  digit: Number,
  numbering: Numbering,
  places: (Number, Number),
  are_others_labeled: Bool,
) {
  (old_place, new_place) = places
  text = opening.text.replace("#", "{digit}").replace("%", capital.text)
  link = "@r{old_place}:{opening.name.replace("#", "{digit}").replace("%", capital.text)}@"
  others = if are_others_labeled or numbering != :missing { Numbering.labeled } else { :missing }

  // The two others are cited around it, so as to give it its new place.
  var order = [1, 2, 3].filter(n => n != old_place)
  order.insert(new_place - 1, old_place)

  // Each entry's id goes by its old place.
  entries = [1, 2, 3].map(id => if id == old_place {
    Entry { id, numbering, text }
  } else {
    Entry { id, numbering: others, text: "Work {id}" }
  })

  var old_text = "", new_text = "", old_list = "", new_list = ""
  for at, id in order {
    old_text.add("@r{id}:[{id}]@ and so ")
    new_text.add("@r{id}:[{at + 1}]@ and so ")
    old_list.add(entries[at].xml(entries[at].numbering.before, at + 1))
    new_list.add(entries[id - 1].xml(entries[id - 1].numbering.after, at + 1))
  }

  expect renumber.correct(samples.source(old_text + link, old_list)).file.utf8_lossy()
    == samples.source(new_text + link, new_list)
}

data Entry { id: Int, numbering: Numbering, text: Text }

fn Entry.xml(self, start: Str, number: Int) -> Text {
  "<ref id=\"r{@id}\">{start.replace("#", "{number}")}{@text}</citation></ref>"
}
