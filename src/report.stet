// What the authors are told. Lines are those of the original article.
import printf
import ./document { Document }
import ./splice { Span }

pub table Topic | heading: Str {
  problem       | "Nothing was written, because"
  renumbered    | "Renumbered"
  merged        | "Merged"
  uncited       | "Uncited"
  linked        | "Linked"
  unlinked      | "Numbers that link to nothing"
  doubtful      | "Left as it was, so check by hand"
  changed       | "Changed, so check by hand"
}

// `place` is the stretch of the source that a note is about.
pub data Note { topic: Topic, line: Int, place: Span, text: Text }

// A reason why the article can't be renumbered without guessing which works it cites.
pub data Unclear { reason: Text }

pub fn note(article: Document, topic: Topic, place: Span, text: Str) -> Note {
  Note { topic, line: article.line_of(place), place, text }
}

pub fn format(notes: [Note]) -> Text {
  var output = ""
  for topic in Topic.all {
    section = notes.filter(each => each.topic == topic).sorted_by(each => each.line)
    if not section.is_empty() { output.add("{topic.heading}:\n") }
    for Note { line, text, .. } in section {
      output.add("  line {line}: {printf.replace_control_chars(text)}\n")
    }
  }

  output
}

test "notes are grouped by topic, in the article's order, and are safe to print" {
  place = Span { start: 0, end: 0 }
  notes = [
    Note { topic: :uncited, line: 9, place, text: "b\u{9b}" },
    Note { topic: :uncited, line: 2, place, text: "a" },
    Note { topic: :merged, line: 5, place, text: "c" },
  ]

  expect format(notes) == "Merged:\n  line 5: c\nUncited:\n  line 2: a\n  line 9: b\u{fffd}\n"
}
