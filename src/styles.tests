// Compares articles with a plain model, in many styles of citation. The output is read by the few
// lines in plain.tests, so none of the program's own reading judges it.
import ./model { Entry, entry_xml, kept_entry }
import ./plain
import ./renumber
import ./samples

type Small = Int where 0 <= it <= 7

// What's around a citation, and around each of its numbers.
table Dress | before: Str    | open: Str | close: Str | comma: Str | after: Str | is_sorted: Bool {
  square    | "["            | ""        | ""         | ", "       | "]"        | true
  raised    | "<sup>"        | ""        | ""         | ","        | "</sup>"   | true
  separate  | "Refs. "       | "["       | "]"        | ", "       | ""         | true
  worded    | "Refs. "       | ""        | ""         | ", "       | " too"     | false
  figs      | "Figs.&#160;"  | ""        | ""         | ", "       | " too"     | false
  aside     | "(FIGURES "    | ""        | ""         | ", "       | ")"        | false
  bold      | "<bold>Figs. " | ""        | ""         | ", "       | "</bold>"  | false
}

table Sign | text: Str {
  en_dash  | "–"
  hyphen   | "-"
  entity   | "&#x2013;"
  double   | "--"
  minus    | "−"
  tilde    | "~"
  ellipsis | "…"
  through  | " through "
  to       | " to "
}

// Which parts of a range are links.
type Linking =
  | both_ends
  | with_brackets
  | only_start
  | only_end
  | whole_to_start
  | whole_to_all
  | empty_links
  | linked_dash

// A citation picks its ends from the things, in the order of their old labels.
data Cite { start: Small, length: Small, dress: Small, sign: Sign, linking: Linking }

// A reference or a figure. Those of one unit share a new number. `kept_id` is what a link to it has
// to name afterward.
data Thing { id: Text, label: Text, unit: Int, kept_id: Text, letter: Text = "" }

fn Cite.picks(self, things: [Thing]) -> List<Thing> {
  copy things[@start % things.size..].first_items(@length + 1)
}

fn Cite.source(self, dress: Dress, picked: [Thing]) -> Text {
  (first, last) = (picked[0], picked[picked.size - 1])
  (open, close, sign) = (dress.open, dress.close, @sign.text)
  start = "{open}@{first.id}:{first.label}@{close}"
  if picked.size == 1 { return "{dress.before}{start}{dress.after}" }

  end = "{open}@{last.id}:{last.label}@{close}"
  (typed_start, typed_end) = ("{open}{first.label}{close}", "{open}{last.label}{close}")
  hidden = picked[1..picked.size - 1].map(thing => thing.id)
  range = match @linking {
    :with_brackets => "@{first.id}:{typed_start}@{sign}@{last.id}:{typed_end}@"
    :only_start => "{start}{sign}{typed_end}"
    :only_end => "{typed_start}{sign}{end}"
    :whole_to_start => "@{first.id}:{typed_start}{sign}{typed_end}@"
    :whole_to_all => "@{picked.map(thing => thing.id).join(" ")}:{typed_start}{sign}{typed_end}@"
    :empty_links => "{start}{hidden.map(id => "@{id}:@").join("")}{sign}{end}"
    :linked_dash if not hidden.is_empty() => "{start}@{hidden.join(" ")}:{sign}@{end}"
    :both_ends | :linked_dash => "{start}{sign}{end}"
  }

  "{dress.before}{range}{dress.after}"
}

// The new numbers, and what the links have to be, as (printed label, id) in the file's order.
data Model { order: List<Int> = [], links: List<(Text, Text)> = [] }

fn Model.number(self, unit: Int) -> Int {
  1 + (@order.find(unit) else panic("each unit has its number by now"))
}

fn Model.label(self, thing: Thing) -> Text { "{@number(thing.unit)}{thing.letter}" }

fn Model.mention(edit self, things: [Thing]) {
  for thing in things { @order.push_unique(thing.unit) }
}

// Returns the corrected citation, without its links' tags.
fn Model.write(edit self, dress: Dress, picked: [Thing], between: Str) -> Text {
  var printed = copy picked
  if dress.is_sorted {
    printed.sort_by(thing => @number(thing.unit))
    printed.dedup_by(thing => thing.unit)
  }

  for thing in printed { @links.push((@label(thing), thing.kept_id)) }
  numbers = printed.map(thing => "{dress.open}{@label(thing)}{dress.close}")
  "{dress.before}{numbers.join(between)}{dress.after}"
}

fn Model.check(self, before: Str, after: Str, uncited: Int) {
  corrected = renumber.correct(samples.with_links("<article>{before}</article>"))
  output = corrected.file.utf8() else panic("it's UTF-8")
  expect plain.without_links(output) == "<article>{after}</article>"
  expect corrected.notes.count(note => note.topic == :uncited) == uncited

  // Every number is in a link, and each link names just what it prints.
  var next = 0
  for link in plain.links_in(output) {
    wanted = @links[next..].first_items(link.numbers.size)
    expect link.numbers == wanted.map(each => each.0)
    expect Set.of(link.ids) == Set.of(wanted.map(each => each.1))
    next += wanted.size
  }

  expect next == @links.size
}

const reference_dresses: List<Dress> = [:square, :raised, :separate, :worded]

// The labels are rotated, so that they aren't the entries' positions.
fn references(entries: [Entry], shift: Int) -> List<Thing> {
  List.filled_by(entries.size, at => {
    index = (at + shift) % entries.size
    kept = kept_entry(entries, index)
    Thing { id: "r{index}", label: "{at + 1}", unit: kept, kept_id: "r{kept}" }
  })
}

fn reference_list(entries: [Entry], things: [Thing]) -> Text {
  List
    .filled_by(entries.size, index => {
      at = things.find_where(thing => thing.id == "r{index}") else panic("each entry is there")
      entry_xml(entries, index, at + 1)
    })
    .join("")
}

test "references in any style match a plain model" (
  first: Entry,
  others: List<Entry>,
  shift: Small,
  cites: List<Cite>,
  in_entry: Cite,
) {
  entries = [first] + others
  things = references(entries, shift)
  var model = Model {}, before = "", after = ""
  for cite in cites {
    (dress, picked) = (reference_dresses[cite.dress % 4], cite.picks(things))
    model.mention(picked)
    before.add("<p>See {cite.source(dress, picked)}.</p>")
    after.add("<p>See {model.write(dress, picked, dress.comma)}.</p>")
  }

  cited_count = model.order.size
  for index in 0..entries.size {
    if kept_entry(entries, index) == index { model.order.push_unique(index) }
  }

  before.add(reference_list(entries, things))
  for at, work in model.order { after.add(entry_xml(entries, work, at + 1)) }

  // A last entry cites some others, which keeps its works but doesn't mention them.
  (dress, picked) = (reference_dresses[in_entry.dress % 4], in_entry.picks(things))
  count = model.order.size + 1
  before.add("<ref><label>{entries.size + 1}</label>As {in_entry.source(dress, picked)}.</ref>")
  after.add("<ref><label>{count}</label>As {model.write(dress, picked, dress.comma)}.</ref>")
  model.check(before, after, count - cited_count)
}

test "a range that runs backward is refused, in any style" (cite: Cite, entry: Entry) {
  entries = List.filled(9, entry)
  things = references(entries, 0)
  picked = Cite { ..cite, length: max(cite.length, 1) }.picks(things).reversed()
  paragraph = cite.source(reference_dresses[cite.dress % 4], picked)
  expect renumber.correct(
    samples.source(paragraph, reference_list(entries, things))
  ) fails renumber.Refused { .. }
}

const figure_dresses: List<Dress> = [:figs, :aside, :bold]

// A figure may skip a number, as if the one before it had been deleted. It floats to just before
// the paragraph at `place`, and its caption may name it or its other part.
type Shape = single | lettered | grouped | continued | translated
data Figure { shape: Shape, skips: Bool, place: Small, names_itself: Bool }

fn Figure.things(self, unit: Int, number: Int) -> List<Thing> {
  letters: List<Text> = if @shape == :lettered { ["a", "b"] } else { [""] }
  letters.map(letter => {
    id = "f{unit}{letter}"
    Thing { id, label: "{number}{letter}", unit, kept_id: id, letter }
  })
}

fn Figure.xml(self, unit: Int, number: Int, caption: Str) -> Text {
  parts =
    ["a", "b"].map(letter => "<fig id=\"f{unit}{letter}\"><label>Fig. {number}{letter}</label>")
  whole = "id=\"f{unit}\"><label>Figure {number}.</label><p>{caption}</p>"
  match @shape {
    :single => "<fig {whole}</fig>"
    :lettered => "{parts[0]}<p>{caption}</p></fig>{parts[1]}</fig>"
    :grouped => "<fig-group {whole}{parts[0]}</fig>{parts[1]}</fig></fig-group>"
    :continued => "<fig {whole}</fig><fig><label>Figure {number}.</label><p>Continued.</p></fig>"
    :translated => "<fig-group><fig {whole}</fig><fig xml:lang=\"pt\"><label>Figura {number}</label></fig></fig-group>"
  }
}

test "figures in any style match a plain model" (
  first: Figure,
  others: List<Figure>,
  cites: List<Cite>,
) {
  figures = [first] + others
  var things = List<Thing>(), old_numbers = List<Int>()
  for unit, figure in figures {
    old_numbers.push((old_numbers.last() else 0) + if figure.skips { 2 } else { 1 })
    things.append(figure.things(unit, old_numbers[unit]))
  }

  // Only links order the figures. Those that have none follow, in the file's order.
  var model = Model {}
  for cite in cites { model.mention(cite.picks(things)) }
  cited_count = model.order.size
  places = figures.map(figure => min(figure.place, cites.size))
  for unit in List.filled_by(figures.size, unit => unit).sorted_by(unit => places[unit]) {
    model.order.push_unique(unit)
  }

  var before = "", after = ""
  for at in 0..=cites.size {
    for unit, figure in figures {
      if places[unit] != at { continue }
      parts = figure.things(unit, old_numbers[unit])
      own = parts[parts.size - 1]
      (old_caption, new_caption): (Text, Text) = if figure.names_itself {
        ("Figs.&#160;@{own.id}:{own.label}@ too", model.write(:figs, [own], ""))
      } else {
        ("Rig", "Rig")
      }

      before.add(figure.xml(unit, old_numbers[unit], old_caption))
      after.add(figure.xml(unit, model.number(unit), new_caption))
    }

    cite = cites.get(at) else continue
    (dress, picked) = (figure_dresses[cite.dress % 3], cite.picks(things))

    // "3a–3b" hides nothing, and stays as it is.
    is_within_one = picked.all(thing => thing.unit == picked[0].unit)
    linking = if is_within_one { Linking.both_ends } else { cite.linking }
    between = if is_within_one { cite.sign.text } else { dress.comma }
    before.add("<p>See {Cite { ..cite, linking }.source(dress, picked)}.</p>")
    after.add("<p>See {model.write(dress, picked, between)}.</p>")
  }

  model.check(before, after, figures.size - cited_count)
}
