// Compares whole articles with a plain model of the spec, and tries the program on odd markup.
import ./renumber
import ./samples

type Small = Int where 0 <= it <= 7
pub type Author = lee | kim | ng
pub type Doi = missing | first | second
pub data Entry { author: Author, doi: Doi }

// A citation of the old numbers from `start` on, which is a range if `length` isn't 0.
data Cite { start: Small, length: Small }

pub fn entry_xml(entries: [Entry], index: Int, label: Int) -> Text {
  Entry { author, doi } = entries[index]
  id = if doi == :missing { "" } else { "<pub-id>10.1/{author.name}{Int(doi)}</pub-id>" }
  "\n<ref id=\"r{index}\"><label>{label}</label>{author.name} 2019{id}</ref>"
}

// One author's entries are one work, unless their DOIs disagree. Then each DOI is its own work.
pub fn kept_entry(entries: [Entry], index: Int) -> Int {
  author = entries[index].author
  first = entries.find(Entry { author, doi: :first })
  second = entries.find(Entry { author, doi: :second })
  earliest_copy = entries.find(entries[index]) else panic("it's there")
  if first is not none and second is not none {
    earliest_copy
  } else {
    first else second else earliest_copy
  }
}

test "references match a plain model" (
  first: Entry,
  others: List<Entry>,
  shift: Small,
  cites: List<Cite>,
) {
  entries = [first] + others
  count = entries.size

  // The labels are rotated, so that they aren't the entries' positions.
  var by_label = List.filled(count + 1, 0), list = ""
  for index in 0..count {
    label = (index + shift) % count + 1
    by_label[label] = index
    list.add(entry_xml(entries, index, label))
  }

  var order = List<Int>(), before = "", after = ""
  for cite in cites {
    low = cite.start % count + 1
    high = min(low + cite.length, count)
    end = if high > low { "–@r{by_label[high]}:{high}@" } else { "" }
    before.add("See [@r{by_label[low]}:{low}@{end}]. ")

    works = by_label[low..high + 1].map(index => kept_entry(entries, index))
    for work in works { order.push_unique(work) }
    var printed = List<Text>()
    for at, work in order {
      if works.has(work) { printed.push("@r{work}:{at + 1}@") }
    }

    after.add("See [{printed.join(", ")}]. ")
  }

  cited_count = order.size
  for index in 0..count {
    if kept_entry(entries, index) == index { order.push_unique(index) }
  }

  var sorted_list = ""
  for at, work in order { sorted_list.add(entry_xml(entries, work, at + 1)) }

  corrected = renumber.correct(samples.source(before, list))
  expect corrected.file.utf8() == samples.source(after, sorted_list)[..]
  expect corrected.notes.count(note => note.topic == :uncited) == order.size - cited_count
  expect corrected.notes.count(note => note.topic == :merged) == count - order.size
}

// Pieces of a paragraph, in any order. A number picks the item that's linked or printed.
type Scrap =
  | reference(Small)
  | bracketed(Small)
  | raised(Small)
  | silent(Small)
  | linked_dash(Small)
  | span(Small, Small)
  | pair(Small, Small)
  | stale(Small, Small)
  | figure(Small)
  | captioned(Small)
  | equation(Small)
  | typed(Small)
  | sign(Sign)

table Sign    | text: Str {
  dash        | "–"
  entity_dash | "&#x2013;"
  raised_dash | "<sup>-</sup>"
  comma       | ", "
  to          | " to "
  and_also    | " and "
  space       | " "
  open        | "["
  close       | "]"
  open_round  | "("
  close_round | ")"
  plural      | " Figs. "
  panel       | "b"
  prose       | ". Beams "
  comment     | "<!-- -->"
  paragraph   | "</p><p>"
  display     | "<disp-formula><label>(4)</label></disp-formula>"
}

const labels: List<Text> = ["1", "2", "2a", "2b", "3", "5", "6", "6"]

fn Scrap.text(self) -> Text {
  match self {
    :reference(n) => "@r{n + 1}:{labels[n]}@"
    :bracketed(n) => "@r{n + 1}:[{labels[n]}]@"
    :raised(n) => "@r{n + 1}:<sup>{labels[n]}</sup>@"
    :silent(n) => "@r{n + 1}:@"
    :linked_dash(n) => "@r{n + 1}:–@"
    :span(a, b) => "@r{a + 1}:{labels[a]}–{labels[b]}@"
    :pair(a, b) => "@r{a + 1} r{b + 1}:{labels[a]},{labels[b]}@"
    :stale(a, b) => "@r{a + 1}:{labels[b]}@"
    :figure(n) => "@f{n + 1}:{labels[n]}@"
    :captioned(n) => "@f{n + 1}:Fig. {labels[n]}@"
    :equation(n) => "(@e{n + 1}:{labels[n]}@)"
    :typed(n) => labels[n]
    :sign(sign) => sign.text
  }
}

// A paragraph may be refused as unclear. But the edits never fail their audit, and a second run has
// nothing to change.
test "odd markup is corrected for good, or refused" (scraps: List<(Scrap, Sign)>, in_entry: Scrap) {
  all = labels.join(" ")
  entries = samples.references(all).replace("Work 2", "Lee 2019").replace("Work 5", "Lee 2019")
  inner = in_entry.text().replace("</p><p>", "")
  rest = entries.replace("Work 3", "Work {inner}") + samples.figures(all) + samples.equations(all)
  paragraph = scraps.map(((scrap, sign)) => scrap.text() + sign.text).join("")
  once = renumber.correct(samples.source(paragraph, rest)) catch renumber.Refused(_) { return }
  expect renumber.correct(once.file).file.utf8() == once.file.utf8()
}
