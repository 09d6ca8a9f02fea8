// What the program makes of a small article, for the tests of several modules.
import ./document
import ./items
import ./naming
import ./plain
import ./renumber
import ./report { Note }
import ./samples

// Returns the corrected paragraph of an article that has five of everything.
pub fn corrected(paragraph: Str) -> Text {
  output = renumber.correct(samples.source(paragraph, samples.five_of_each())).file
  plain.inside(output.utf8() else panic("it's UTF-8"), "<p>", "</p>")
}

// Lists each item with its unit, and then the notes.
pub fn items_in(body: Str) -> List<Text> {
  var notes = List<Note>()
  catalog = items.find(document.read("<article>{body}</article>"), edit notes)
  catalog.items.map(item => "{naming.old_name(item)} in {item.unit}") + notes.map(note => note.text)
}

pub const unnumbered: List<Text> = ["the references have no numbers"]

// The numbers that link to nothing, in an article where what was first is now second, and the
// reverse.
pub fn reported(paragraph: Str) -> List<Text> {
  rest = samples.all_kinds("1 2")
  source = samples.source("@r2:[2]@ @f2:Fig. 2@ @e2:(2)@. {paragraph}", rest)
  renumber.correct(source).notes.filter(note => note.topic == :unlinked).map(note => note.text)
}

// The notes on what links to nothing, or was left as it was.
pub fn notes_on(paragraph: Str, rest: Str) -> List<Text> {
  notes = renumber.correct(samples.source(paragraph, rest)).notes
  notes.filter(note => note.topic is :unlinked | :doubtful).map(note => note.text)
}
