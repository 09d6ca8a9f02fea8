// Compares whole articles with a plain model of the spec, and tries the program on odd markup.
import ./closing
import ./plain
import ./renumber
import ./samples

type Small = Int where 0 <= it <= 7
pub type Author = lee | kim | ng
pub type Doi = missing | first | second
pub data Entry { author: Author, doi: Doi }

// A citation of the old numbers from `start` on, which is a range if `length` isn't 0.
data Cite { start: Small, length: Small }

pub fn entry_xml(entries: [Entry], index: Int, label: Int) -> Text {
  Entry { author, doi } = entries[index]
  id = if doi == :missing { "" } else { "<pub-id>10.1/{author.name}{Int(doi)}</pub-id>" }
  "\n<ref id=\"r{index}\"><label>{label}</label>{author.name} 2019{id}</ref>"
}

// One author's entries are one work, unless their DOIs disagree. Then each DOI is its own work.
pub fn kept_entry(entries: [Entry], index: Int) -> Int {
  author = entries[index].author
  first = entries.find(Entry { author, doi: :first })
  second = entries.find(Entry { author, doi: :second })
  earliest_copy = entries.find(entries[index]) else panic("it's there")
  if first is not none and second is not none {
    earliest_copy
  } else {
    first else second else earliest_copy
  }
}

test "references match a plain model" (
  first: Entry,
  others: List<Entry>,
  shift: Small,
  cites: List<Cite>,
) {
  entries = [first] + others
  count = entries.size

  // The labels are rotated, so that they aren't the entries' positions.
  var by_label = List.filled(count + 1, 0), list = ""
  for index in 0..count {
    label = (index + shift) % count + 1
    by_label[label] = index
    list.add(entry_xml(entries, index, label))
  }

  var order = List<Int>(), before = "", after = ""
  for cite in cites {
    low = cite.start % count + 1
    high = min(low + cite.length, count)
    end = if high > low { "–@r{by_label[high]}:{high}@" } else { "" }
    before.add("See [@r{by_label[low]}:{low}@{end}]. ")

    works = by_label[low..high + 1].map(index => kept_entry(entries, index))
    for work in works { order.push_unique(work) }
    var printed = List<Text>()
    for at, work in order {
      if works.has(work) { printed.push("@r{work}:{at + 1}@") }
    }

    after.add("See [{printed.join(", ")}]. ")
  }

  cited_count = order.size
  for index in 0..count {
    if kept_entry(entries, index) == index { order.push_unique(index) }
  }

  var sorted_list = ""
  for at, work in order { sorted_list.add(entry_xml(entries, work, at + 1)) }

  corrected = renumber.correct(samples.source(before, list))
  expect corrected.file.utf8() == samples.source(after, sorted_list)[..]
  expect corrected.notes.count(note => note.topic == :uncited) == order.size - cited_count
  expect corrected.notes.count(note => note.topic == :merged) == count - order.size
}

// Pieces of a paragraph, in any order. A number picks the item that's linked or printed.
type Scrap =
  | reference(Small)
  | bracketed(Small)
  | raised(Small)
  | silent(Small)
  | linked_dash(Small)
  | span(Small, Small)
  | pair(Small, Small)
  | stale(Small, Small)
  | figure(Small)
  | captioned(Small)
  | equation(Small)
  | typed(Small)
  | sign(Sign)

table Sign    | text: Str {
  dash        | "–"
  entity_dash | "&#x2013;"
  raised_dash | "<sup>-</sup>"
  comma       | ", "
  to          | " to "
  and_also    | " and "
  space       | " "
  open        | "["
  close       | "]"
  open_round  | "("
  close_round | ")"
  plural      | " Figs. "
  panel       | "b"
  prose       | ". Beams "
  comment     | "<!-- -->"
  paragraph   | "</p><p>"
  display     | "<disp-formula><label>(4)</label></disp-formula>"
}

const labels: List<Text> = ["1", "2", "2a", "2b", "3", "5", "6", "6"]

fn Scrap.text(self) -> Text {
  match self {
    :reference(n) => "@r{n + 1}:{labels[n]}@"
    :bracketed(n) => "@r{n + 1}:[{labels[n]}]@"
    :raised(n) => "@r{n + 1}:<sup>{labels[n]}</sup>@"
    :silent(n) => "@r{n + 1}:@"
    :linked_dash(n) => "@r{n + 1}:–@"
    :span(a, b) => "@r{a + 1}:{labels[a]}–{labels[b]}@"
    :pair(a, b) => "@r{a + 1} r{b + 1}:{labels[a]},{labels[b]}@"
    :stale(a, b) => "@r{a + 1}:{labels[b]}@"
    :figure(n) => "@f{n + 1}:{labels[n]}@"
    :captioned(n) => "@f{n + 1}:Fig. {labels[n]}@"
    :equation(n) => "(@e{n + 1}:{labels[n]}@)"
    :typed(n) => labels[n]
    :sign(sign) => sign.text
  }
}

fn odd_article(scraps: [(Scrap, Sign)], in_entry: Scrap) -> Text {
  all = labels.join(" ")
  entries = samples.references(all).replace("Work 2", "Lee 2019").replace("Work 5", "Lee 2019")
  inner = in_entry.text().replace("</p><p>", "")
  rest = entries.replace("Work 3", "Work {inner}") + samples.figures(all) + samples.equations(all)
  samples.source(scraps.map(((scrap, sign)) => scrap.text() + sign.text).join(""), rest)
}

fn body_of(article: Str) -> Text { article.cut_text("<ref-list>").0 }

// The ids that an article's paragraphs link to. The entry r5 is a duplicate of r2.
fn works_in(article: Str) -> Set<Text> {
  Set.of(
    plain.links_in(body_of(article)).flat_map(link => link.ids).map(id => id.replace("r5", "r2"))
  )
}

// The paragraphs' tags and comments, but for those that a citation may gain or lose. An equation in
// a range's middle may be given an id.
fn markup_of(article: Str) -> List<Text> {
  tags = body_of(article).split('<').map(rest => copy rest.cut('>').0.cut_text(` id="equation-`).0)
  tags.filter(tag => not tag.trim_prefix("/").starts_with("xref") and not tag.ends_with("sup"))
}

// The id's first letter, and the item, if a scrap is one link that prints its target's label.
fn Scrap.target(self) -> (Text, Small)? {
  match self {
    :reference(n) | :bracketed(n) | :raised(n) => ("r", n)
    :figure(n) | :captioned(n) => ("f", n)
    :equation(n) => ("e", n)
    else => none
  }
}

// The items that a dash hides, by their labels. Parts 2a and 2b may be left to a 2 at the start.
fn hidden_by_dashes(scraps: [(Scrap, Sign)]) -> List<Text> {
  var ids = List<Text>()
  for at in 1..scraps.size {
    (scrap, sign) = scraps[at - 1]
    (some((kind, low)), some((other_kind, high))) =
      (scrap.target(), scraps[at].0.target()) else continue
    if sign is not :dash | :entity_dash | :raised_dash or kind != other_kind { continue }
    for n in low + 1..high {
      is_inside = labels[low][0] < labels[n][0] < labels[high][0]
      if is_inside { ids.push("{kind}{n + 1}".replace("r5", "r2")) }
    }
  }

  ids
}

// Checks what has to hold of any article that's written, and returns it.
fn corrects_soundly(before: Str) -> Text {
  after = renumber.correct(before).file.into_text() else panic("it's UTF-8")
  expect works_in(after).has_all(works_in(before))
  expect markup_of(after) == markup_of(before)
  expect after.count(". Beams ") == before.count(". Beams ")

  // A link that prints numbers prints those of its targets.
  for link in plain.links_in(after) {
    if link.numbers.is_empty() { continue }
    targets = link.ids.map(id => plain.inside(after, " id=\"{id}\"><label>", "<"))
    expect Set.of(link.numbers.map(digits_of)) == Set.of(targets.map(digits_of))
  }

  // A second run has nothing to change.
  expect renumber.correct(after).file.utf8() == after[..]

  // Closing it up loses no work, and changes no label.
  reopened = renumber.correct(closing.close_up(after)).file.utf8_lossy()
  expect works_in(reopened) == works_in(after)
  expect labels_in(reopened) == labels_in(after)
  after
}

fn labels_in(article: Str) -> List<Text> {
  article.split_text(" id=").list()[1..].map(rest => copy rest.cut_text("</label>").0)
}

fn digits_of(label: Str) -> List<u8> { label.bytes.filter(b => b.is_digit()) }

// Only a range, or a letter that may belong to an entry's label, can make a paragraph unclear.
fn Sign.may_be_unclear(self) -> Bool { self is :dash | :entity_dash | :raised_dash | :to | :panel }

fn Scrap.may_be_unclear(self) -> Bool {
  self is :span(_, _) | :linked_dash(_) or (self is :sign(sign) and sign.may_be_unclear())
}

// A paragraph may be refused as unclear, but the edits never fail their audit.
test "odd markup is corrected for good, or refused" (scraps: List<(Scrap, Sign)>, in_entry: Scrap) {
  after = corrects_soundly(odd_article(scraps, in_entry)) catch renumber.Refused(_) {
    expect in_entry.may_be_unclear()
      or scraps.any(((scrap, sign)) => scrap.may_be_unclear() or sign.may_be_unclear())
    return
  }

  expect works_in(after).has_all(Set.of(hidden_by_dashes(scraps)))
}

test "odd markup with no range is never refused, and gains no work" (scraps: List<(Scrap, Sign)>) {
  clear = scraps.filter(((scrap, sign)) => not scrap.may_be_unclear() and not sign.may_be_unclear())
  before = odd_article(clear, :reference(0))
  expect works_in(corrects_soundly(before)) == works_in(before)
}

// Drawn paragraphs seldom have a whole range that isn't refused for something else.
test "a dash between any two links keeps what it hides, or is refused" (
  first: Small,
  last: Small,
  first_style: Small,
  last_style: Small,
  lead: Sign,
  tail: Sign,
) {
  kind = first_style % 3
  scraps = [
    (Scrap.sign(:prose), lead),
    (link_to(kind, first_style / 3, first), Sign.dash),
    (link_to(kind, last_style % 3, last), tail),
  ]
  after = corrects_soundly(odd_article(scraps, :reference(0))) catch renumber.Refused(_) { return }
  expect works_in(after).has_all(Set.of(hidden_by_dashes(scraps)))
}

fn link_to(kind: Int, style: Int, n: Small) -> Scrap {
  match (kind, style) {
    (0, 0) => :reference(n)
    (0, 1) => :bracketed(n)
    (0, _) => :raised(n)
    (1, 0) => :figure(n)
    (1, _) => :captioned(n)
    else => :equation(n)
  }
}
