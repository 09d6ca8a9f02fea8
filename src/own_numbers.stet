// An equation may print its own number, as well as or in place of a label. That's left alone, so
// it's reported if the equation's number changes.
import ./document { Document }
import ./items { Catalog, Item }
import ./naming
import ./report { Note }

pub fn find_stale(article: Document, catalog: Catalog, numbers: [Int]) -> List<Note> {
  var notes = List<Note>()
  for index, item in catalog.items {
    new_name = naming.new_name(item, numbers[index])
    if item.kind == :equation
        and naming.old_name(item) != new_name
        and shows_own_number(article, item) {
      text = "{naming.old_name(item)} is now {new_name}, but may show its old number too"
      notes.push(report.note(article, :doubtful, item.place(article), text))
    }
  }

  notes
}

fn shows_own_number(article: Document, equation: Item) -> Bool {
  text = " {equation.wording(article)}"
  text.contains(`\tag`)
    or text.contains(`\eqno`)
    or (equation.old_number is some(number) and text.contains(" ({number}{equation.letter})"))
}
