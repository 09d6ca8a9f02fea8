// Builds articles for the tests.
import ./document { Document }

// Writes out each `@ids:text@` as a link. An id begins with r, f or e, for its kind.
pub fn with_links(text: Str) -> Text {
  var output = ""
  for at, part in text.split('@').list() {
    (ids, rest) = part.cut(':')
    if at % 2 == 1 and rest is some(printed) {
      ref_type = match ids[0] {
        'f' => "fig"
        'e' => "disp-formula"
        else => "bibr"
      }

      output.add("<xref ref-type=\"{ref_type}\" rid=\"{ids}\">{printed}</xref>")
    } else {
      output.add(part)
    }
  }

  output
}

// Entries r1, r2 and so on, with these labels.
pub fn references(labels: Str) -> Text {
  var output = "<ref-list>"
  for at, label in labels.split(' ').list() {
    output.add("<ref id=\"r{at + 1}\"><label>{label}</label>Work {at + 1}</ref>")
  }

  output + "</ref-list>"
}

pub fn figures(labels: Str) -> Text {
  var output = ""
  for at, label in labels.split(' ').list() {
    output.add("<fig id=\"f{at + 1}\"><label>Figure {label}</label></fig>")
  }

  output
}

pub fn equations(labels: Str) -> Text {
  var output = ""
  for at, label in labels.split(' ').list() {
    output.add("<disp-formula id=\"e{at + 1}\"><label>({label})</label></disp-formula>")
  }

  output
}

// References, figures and equations, each with these labels.
pub fn all_kinds(labels: Str) -> Text { references(labels) + figures(labels) + equations(labels) }

pub fn five_of_each() -> Text { all_kinds("1 2 3 4 5") }

// How the tests write each kind of item. `id` is the letter that its ids begin with.
pub table Family | id: Str | element: Str   | caption: Str | plural: Str {
  reference      | "r"     | "ref"          | "Ref."       | "Refs."
  figure         | "f"     | "fig"          | "Fig."       | "Figs."
  equation       | "e"     | "disp-formula" | "Eq."        | "Eqs."
}

pub fn source(paragraph: Str, rest: Str) -> Text {
  with_links("<article><p>{paragraph}</p>{rest}</article>")
}

pub fn article(paragraph: Str, rest: Str) -> Document { document.read(source(paragraph, rest)) }

// The first of these lines is the article's second.
pub fn article_of(lines: [Text]) -> Text {
  with_links("<article><body>\n{lines.join("\n")}\n</body></article>\n")
}

// A reference list with a line for each entry.
pub fn entry_lines(texts: [Text]) -> List<Text> {
  entries = List.filled_by(texts.size, at => {
    "<ref id=\"r{at + 1}\"><label>{at + 1}</label><mixed-citation>{texts[at]}</mixed-citation></ref>"
  })

  ["<ref-list>"] + entries + ["</ref-list>"]
}
