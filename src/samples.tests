// Builds articles for the tests.
import ./document { Document }

// Writes out each `@ids:text@` as a link. An id begins with r, f or e, for its kind.
pub fn with_links(text: Str) -> Text {
  var output = ""
  for at, part in text.split('@').list() {
    (ids, rest) = part.cut(':')
    if at % 2 == 1 and rest is some(printed) {
      ref_type = match ids[0] {
        'f' => "fig"
        'e' => "disp-formula"
        else => "bibr"
      }

      output.add("<xref ref-type=\"{ref_type}\" rid=\"{ids}\">{printed}</xref>")
    } else {
      output.add(part)
    }
  }

  output
}

// Entries r1, r2 and so on, with these labels.
pub fn references(labels: Str) -> Text {
  var output = "<ref-list>"
  for at, label in labels.split(' ').list() {
    output.add("<ref id=\"r{at + 1}\"><label>{label}</label>Work {at + 1}</ref>")
  }

  output + "</ref-list>"
}

pub fn figures(labels: Str) -> Text {
  var output = ""
  for at, label in labels.split(' ').list() {
    output.add("<fig id=\"f{at + 1}\"><label>Figure {label}</label></fig>")
  }

  output
}

pub fn equations(labels: Str) -> Text {
  var output = ""
  for at, label in labels.split(' ').list() {
    output.add("<disp-formula id=\"e{at + 1}\"><label>({label})</label></disp-formula>")
  }

  output
}

// References, figures and equations, each with these labels.
pub fn all_kinds(labels: Str) -> Text { references(labels) + figures(labels) + equations(labels) }

pub fn five_of_each() -> Text { all_kinds("1 2 3 4 5") }

// How the tests write each kind of item. `id` is the letter that its ids begin with.
pub table Family | id: Str | element: Str   | caption: Str | plural: Str {
  reference      | "r"     | "ref"          | "Ref."       | "Refs."
  figure         | "f"     | "fig"          | "Fig."       | "Figs."
  equation       | "e"     | "disp-formula" | "Eq."        | "Eqs."
}

pub fn source(paragraph: Str, rest: Str) -> Text {
  with_links("<article><p>{paragraph}</p>{rest}</article>")
}

pub fn article(paragraph: Str, rest: Str) -> Document { document.read(source(paragraph, rest)) }

// The first of these lines is the article's second.
pub fn article_of(lines: [Text]) -> Text {
  with_links("<article><body>\n{lines.join("\n")}\n</body></article>\n")
}

// A reference list with a line for each entry.
pub fn entry_lines(texts: [Text]) -> List<Text> {
  entries = List.filled_by(texts.size, at => {
    "<ref id=\"r{at + 1}\"><label>{at + 1}</label><mixed-citation>{texts[at]}</mixed-citation></ref>"
  })

  ["<ref-list>"] + entries + ["</ref-list>"]
}

pub const papers: List<Text> = [
  "Okafor C. Struts and ties. 2004.",
  "Novak P. Size effect in shear. 2011.",
  "Haddad R. Deep beam tests. 2015.",
  "Lee J. Corroded stirrups. 2019.",
  "Berg A. Timber joints. 1998.",
  "Rossi M. Bond of lapped bars. 2007.",
]

// A reference list of the first few papers.
pub fn paper_lines(count: Size) -> List<Text> { entry_lines(papers[..count]) }

// Figures f1, f2 and so on, labeled in order.
pub fn figure_lines(count: Size) -> List<Text> {
  List.filled_by(count, at => "<fig id=\"f{at + 1}\"><label>Fig. {at + 1}</label></fig>")
}

// Equations e1, e2 and so on, labeled in order.
pub fn equation_lines(count: Size) -> List<Text> {
  List.filled_by(count, at => display("e{at + 1}", "{at + 1}"))
}

pub fn display(id: Str, label: Str) -> Text {
  "<disp-formula id=\"{id}\"><label>({label})</label><tex-math>x</tex-math></disp-formula>"
}

// What a citation may follow, even a superscript one.
pub table Before | text: Str {
  word           | "beams"
  short_word     | "the law"
  name           | "Lee"
  short_name     | "Xu"
  acronym        | "FRP"
  others         | "Ng et al"
  year           | "in 2019"
  dated          | "Kim (2019)"
  aside          | "(see the tests)"
  quoted         | "“ductile”"
  stop           | "it failed."
}
