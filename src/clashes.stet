// A label that isn't plain, such as "Fig. 2 Test rig", is left alone, and still shows its number.
import ./document { Document }
import ./items { Catalog }
import ./labels { OddLabel }
import ./naming
import ./report { Note }

// Lists the labels whose numbers would go to other items.
pub fn find_clashes(article: Document, catalog: Catalog, numbers: [Int]) -> List<Note> {
  require numbers.size == catalog.items.size
  claim result.is_empty() == have_no_clash(catalog, numbers)
  claim every note in result { note.topic == :problem }

  var notes = List<Note>()
  for label in catalog.odd_labels {
    index = newly_given(catalog, numbers, label) else continue
    text = "{label.complaint()}, and {naming.old_name(catalog.items[index])} would get its {numbers[index]}"
    notes.push(report.note(article, :problem, article.elements[label.element].open_tag, text))
  }

  notes
}

// An item has a number that such a label shows only if its own label, or its duplicate's, had it.
pub spec fn have_no_clash(catalog: Catalog, numbers: [Int]) -> Bool {
  every label in catalog.odd_labels {
    every index, item in catalog.items {
      if item.kind == label.kind
          and numbers.get(index) is some(number)
          and label.numbers.has(number) {
        any same in catalog.items {
          same.unit == item.unit and same.label is :printed(_) and same.old_number == number
        }
      }
    }
  }
}

// An item with no label of its own was only counted, and that count passed over this label.
fn newly_given(catalog: Catalog, numbers: [Int], label: OddLabel) -> Size? {
  for index, item in catalog.items {
    if item.kind != label.kind or not label.numbers.has(numbers[index]) { continue }
    had_it = catalog.items.any(same => {
      same.unit == item.unit and same.label is :printed(_) and same.old_number == numbers[index]
    })

    if not had_it { return index }
  }

  none
}
