// Finds the references, figures and equations that have numbers, or need them.
import ./document { Document }
import ./labels { Label, OddLabel }
import ./name_or_number
import ./notation { Kind, Numeral }
import ./report { Note, Unclear }
import ./splice { Span }

pub data Item {
  kind: Kind,
  element: Size,
  label: Label,
  old_number: Int?,  // none if it's new to the article
  letter: Text,      // the a of 3a, or empty
  parent: Size?,     // the numbered group that it's in, or the figure that it shows again

  // Items that share a number, such as (3a) and (3b) or duplicate entries, name the same one here.
  unit: Size,
}

// What would be an item if it had a plain label. `number` is the one that its label begins with.
data Stray { kind: Kind, element: Size, number: Int? }

pub type Catalog {
  pub readonly items: List<Item> = [],
  pub readonly elements_by_id: Map<Text, List<Size>> = Map(),
  pub readonly odd_labels: List<OddLabel> = [],
  item_at: Map<Size, Size> = Map(),  // by element
  strays: List<Stray> = [],
}
  // A unit is an item of the same kind, which stands for itself.
  claim every item in @items {
    item.unit < @items.size
      and @items[item.unit].unit == item.unit
      and @items[item.unit].kind == item.kind
  }

  // Figures and equations only share a number if they already did.
  claim every item in @items {
    if item.kind != :reference { @items.get(item.unit)?.old_number == item.old_number }
  }

  // A group comes before its parts.
  claim every index, item in @items {
    if item.parent is some(group) { group < index }
  }

  claim every _, index in @item_at { index < @items.size }

table kind_named(element: Str) -> Kind? {
  "ref"                                  => :reference
  "fig" or "fig-group"                   => :figure
  "disp-formula" or "disp-formula-group" => :equation
  else                                   => none
}

// What's inside these is numbered separately, if at all.
const other_works: List<Text> = ["sub-article", "response", "ref"]

// `holder` is the element's parent. The label is none if it's odd, as "Figure A1" and "Scheme 2"
// are.
data Candidate { kind: Kind, element: Size, holder: Size, label: Label? }

pub fn find(article: Document, edit notes: List<Note>) -> Catalog {
  var catalog = Catalog {}, candidates = List<Candidate>()
  for index, element in article.elements {
    if element.attribute("id") is some(id) {
      catalog.elements_by_id.get_or_insert(id, []).push(index)
    }

    if kind_named(element.name) is some(kind)
        and element.parent is some(parent)
        and not article.is_within(parent, other_works) {
      label = labels.read(article, index, kind)
      candidates.push(Candidate { kind, element: index, holder: parent, label })
    }
  }

  for kind in Kind.all {
    catalog.add_kind(article, candidates.filter(each => each.kind == kind), edit notes)
  }

  catalog
}

pub fn ids_in(list: Str) -> List<Text> { list.words().map(id => copy id) }

// The elements that some link prints a number for.
fn Catalog.linked_by_number(self, article: Document, kind: Kind) -> Set<Size> {
  var linked = Set<Size>()
  for index, element in article.elements {
    if element.name != "xref" or name_or_number.first_in_link(article, index, kind, []) is none {
      continue
    }

    for id in ids_in(element.attribute("rid") else "") {
      if @elements_by_id.get(id) is some(targets) { linked.extend(targets) }
    }
  }

  linked
}

// What the labels and the links of one kind say about its elements that have no number.
data Survey {
  linked: Set<Size>,           // the elements that some link prints a number for
  labeled_parents: Set<Size>,  // those that hold a candidate with a number
  cited_parents: Set<Size>,    // those that hold a linked candidate
}

fn Survey.new(candidates: [Candidate], take linked: Set<Size>) -> Survey {
  labeled = candidates.filter(each => each.label is some(:printed(_)))
  cited = candidates.filter(each => linked.has(each.element))
  Survey {
    linked,
    labeled_parents: Set.of(labeled.map(each => each.holder)),
    cited_parents: Set.of(cited.map(each => each.holder)),
  }
}

fn Survey.has_no_numbers(self) -> Bool { @labeled_parents.is_empty() and @cited_parents.is_empty() }

// If the numbers are left to a style sheet, they're the items' positions.
fn Survey.is_by_position(self) -> Bool {
  @labeled_parents.is_empty() and not @cited_parents.is_empty()
}

// Whether a candidate that prints no number should get one.
fn Survey.expects_number(self, article: Document, candidate: Candidate) -> Bool {
  Candidate { kind, element, holder, .. } = candidate
  is_group = article.elements[element].name.ends_with("-group")
  @linked.has(element)
    or (@is_by_position() and not is_group)
    or (kind == :reference and (@labeled_parents.has(holder) or @cited_parents.has(holder)))
}

fn Catalog.add_kind(edit self, article: Document, candidates: [Candidate], edit notes: List<Note>) {
  kind = (candidates.first() else return).kind
  survey = Survey(candidates, @linked_by_number(article, kind))
  if kind == :reference and survey.has_no_numbers() {
    place = article.elements[candidates[0].element].open_tag
    notes.push(report.note(article, :doubtful, place, "the references have no numbers"))
  }

  var position = 0, families = Families()
  for candidate in candidates {
    Candidate { element, holder, .. } = candidate
    is_in_group = kind_named(article.elements[holder].name) == kind
    parent = if is_in_group { @item_at.get(holder) } else { none }
    label = candidate.label else {
      @add_odd_label(article, labels.read_odd(article, element, kind), parent, edit notes)
      continue
    }

    var item = Item {
      kind,
      element,
      label,
      old_number: none,
      letter: "",
      parent,
      unit: @items.size,
    }

    if label is :printed(numeral) {
      item.old_number = numeral.value
      item.letter = numeral.letter
    } else if parent is not none or survey.labeled_parents.has(element) {
      continue  // Its number is on its group, or on its parts.
    } else if survey.expects_number(article, candidate) {
      position += 1
      if survey.is_by_position() { item.old_number = position }
    } else {
      // Many equations are displayed with no number, and never had one.
      if kind != :equation or label != :missing {
        @strays.push(Stray { kind, element, number: none })
      }

      continue
    }

    @add_item(article, item, edit families)
  }
}

// `group` is the numbered group that its element is in.
fn Catalog.add_odd_label(
  edit self,
  article: Document,
  odd: OddLabel,
  group: Size?,
  edit notes: List<Note>,
) {
  // A group's part may be labeled by a letter alone.
  if group is none or not odd.numbers.is_empty() {
    place = article.elements[odd.element].open_tag
    notes.push(report.note(article, :doubtful, place, odd.complaint()))
    @odd_labels.push(odd)
  }

  if group is none and not odd.has_series_letter() {
    @strays.push(Stray { kind: odd.kind, element: odd.element, number: odd.opening_number })
  }
}

// By old number, the latest figures or equations to share it, as (3a) and (3b) do.
type Families = Map<Int?, List<Size>>

spec fn are_led_by_units(families: Families, all: [Item], kind: Kind) -> Bool {
  every number, family in families {
    if family.first() is some(first) {
      first < all.size
        and all[first].unit == first
        and all[first].kind == kind
        and all[first].old_number == number
    }
  }
}

// Takes an item that's its own unit, and adds it to any family that it belongs in.
fn Catalog.add_item(edit self, article: Document, take alone: Item, edit families: Families) {
  proved require alone.unit == @items.size and are_led_by_units(families, @items, alone.kind)
  proved require if alone.parent is some(group) { group < @items.size }
  claim are_led_by_units(families, @items, alone.kind)

  var item = alone
  if item.kind != :reference and (item.old_number is not none or not item.letter.is_empty()) {
    edit family = families.get_or_insert(item.old_number, [])
    if family.first() is some(first) and is_shown_again(article, @items[first], item) {
      item.parent = first
      item.unit = first
    } else {
      item.unit = @join_family(edit family, item.letter)
    }
  }

  @item_at[item.element] = @items.size
  @items.push(item)
}

// Adds the next item to those that had its number, and returns its unit. If its letter is taken,
// two authors have used one number, so it begins a new family.
fn Catalog.join_family(self, edit family: List<Size>, letter: Str) -> Size {
  if family.any(member => @items[member].letter == letter) { family.clear() }
  family.push(@items.size)
  family[0]
}

// Whether an item that has an earlier one's number is more of it, or is it in another language.
fn is_shown_again(article: Document, first: Item, item: Item) -> Bool {
  (earlier, element) = (article.elements[first.element], article.elements[item.element])
  holder = element.parent else panic("only <article> has no parent")
  is_version = match article.elements[holder].name {
    "block-alternatives" => true
    "fig-group" => earlier.attribute("lang") != element.attribute("lang")
    else => false
  }

  :printed(numeral) = item.label else return false
  (is_version and (earlier.parent == holder or first.element == holder))
    or labels.says_continued(article.text_between(numeral.end, element.end_word))
}

// The item that an element stands for: itself, the one that it's in, as a panel is, or the first of
// a group whose numbers are on its parts.
pub fn Catalog.item_for(self, article: Document, element: Size, ref_type: Str?) -> Size? {
  if @item_at.get(element) is some(item) { return item }
  if article.elements[element].name is "fig-group" | "disp-formula-group" | "block-alternatives" {
    parts = article.children(element).filter_map(child => @item_at.get(child))
    if parts.first() is some(part) { return part }
  }

  // A note or a table inside a figure has its own numbers, so the link has to say what it means.
  var next = article.elements[element].parent
  while next is some(outer) {
    if @item_at.get(outer) is some(item) {
      kind = @items[item].kind
      is_meant = ref_type == kind.ref_type or (kind == :reference and ref_type is none)
      return if is_meant { item } else { none }
    }

    next = article.elements[outer].parent
  }

  none
}

// Whether an item had a number, and none that stays apart from it had that very label.
pub spec fn had_number(catalog: Catalog, index: Int, kind: Kind, numeral: Numeral) -> Bool {
  item = catalog.items.get(index) else return false
  item.kind == kind
    and numeral.value is not none
    and item.old_number == numeral.value
    and every other in catalog.items {
      if other.kind == kind
          and other.old_number == numeral.value
          and other.letter == numeral.letter {
        other.unit == item.unit
      }
    }
}

// The item that a reader of the original article would take a printed number to mean.
pub fn Catalog.item_labeled(self, kind: Kind, numeral: Numeral) -> Size {
  claim if succeeds { had_number(self, result, kind, numeral) }

  number = numeral.value else fail Unclear { reason: "has a placeholder that links to nothing" }
  var found = List<Size>()
  for index, item in @items {
    invariant every seen in found {
      seen < index and @items[seen].kind == kind and @items[seen].old_number == number
    }

    invariant every seen in 0..index {
      if @items[seen].kind == kind and @items[seen].old_number == number { found.has(seen) }
    }

    if item.kind == kind and item.old_number == number { found.push(index) }
  }

  exact = found.filter(index => @items[index].letter == numeral.letter)
  if not exact.is_empty() { found = exact }
  first = found.first() else fail Unclear { reason: "needs {kind.name} {number}, and there's none" }
  if found.any(other => @items[other].unit != @items[first].unit) {
    fail Unclear { reason: "needs {kind.name} {number}, and more than one has that label" }
  }

  first
}

// Whether something with no plain number may be what a gap between two items stands for.
pub fn Catalog.may_fill_gap(self, first: Item, last: Item) -> Bool {
  (start, end) = (min(first.element, last.element), max(first.element, last.element))
  has_new_item = @items.any(
    item => item.kind == first.kind and item.old_number is none and start < item.element < end
  )
  has_new_item or @strays.any(stray => {
    is_labeled_between = (first.old_number, stray.number, last.old_number)
        is (some(low), some(number), some(high))
      and low < number < high
    stray.kind == first.kind and (start < stray.element < end or is_labeled_between)
  })
}

// Takes, for each entry, the one that's kept in its place.
pub fn Catalog.merge_entries(edit self, kept: [Size]) {
  // References come first, so an entry's index is its item's.
  require kept.size <= @items.size
  require every index, item in @items { (item.kind == :reference) == (index < kept.size) }
  proved require every entry in kept { entry < kept.size and kept[entry] == entry }
  claim @items.size == (old @items).size
  claim every index, item in old @items {
    @items[index] == Item { ..item, unit: kept.get(index) else item.unit }
  }

  for done, entry in kept { @items[done].unit = entry }
}

// The item that takes this one's place: itself, unless it's an entry that was merged into another.
pub fn Catalog.kept(self, index: Size) -> Size {
  if @items[index].kind == :reference { @items[index].unit } else { index }
}

// An id for an item, which nothing in the article has or names.
pub fn Catalog.fresh_id(self, article: Document, index: Size) -> Text {
  var fresh = "{@items[index].kind.name}-{index + 1}"
  while article.source.contains(fresh) { fresh.add("x") }
  fresh
}

// An id that's empty or has a space counts as none, since a link can't name it.
pub fn Item.id(self, article: Document) -> Text? {
  id = try article.elements[@element].attribute("id")
  if ids_in(id) == [id] { id } else { none }
}

// Where a note about this item points.
pub fn Item.place(self, article: Document) -> Span { article.elements[@element].open_tag }

// What an item says after its number.
pub fn Item.wording(self, article: Document) -> Text {
  element = article.elements[@element]
  start = if @label is :printed(numeral) { numeral.end } else { element.first_word }
  article.text_between(start, element.end_word).trim_start_chars(label_punctuation)
}

const label_punctuation = ascii_set(" .:)]|")
