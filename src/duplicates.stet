// Decides which bibliography entries are the same work.
import ./authors
import ./document { Document }
import ./entries { Entry }
import ./identifiers
import ./items { Catalog, Item }
import ./naming
import ./report { Note }
import ./works { Works }

// An ISBN or an ISSN isn't among these, since the chapters of a book share one.
const work_schemes: List<Text> = ["doi", "pmid", "pmcid", "arxiv"]

// Gives each duplicate the unit of the entry that's kept for its work.
pub fn merge(article: Document, edit catalog: Catalog, edit notes: List<Note>) {
  claim are_kept_apart(article, catalog)

  // Nothing changes but the entries' units.
  claim catalog.items.size == (old catalog.items).size
  claim every index, item in old catalog.items {
    catalog.items[index]
      == if item.kind == :reference {
        Item { ..item, unit: catalog.items[index].unit }
      } else {
        item
      }
  }

  references = copy catalog.items[..catalog.items.count(item => item.kind == :reference)]
  all = references.map(item => entries.read(article, item.element, item.label))
  work_of = group(all)
  catalog.merge_entries(kept_entries(all, work_of))
  for (first, other) in look_alikes(all, work_of) {
    why = if works.differ(all[first].identifiers, all[other].identifiers) {
      "identifiers"
    } else {
      "details"
    }

    text = "{naming.old_name(references[other])} looks like {naming.old_name(references[first])}, but their {why} differ"
    notes.push(report.note(article, :doubtful, references[other].place(article), text))
  }
}

// Entries with different identifiers, or that name different parts, never end up as one.
pub spec fn are_kept_apart(article: Document, catalog: Catalog) -> Bool {
  every a, one in catalog.items {
    every b, other in catalog.items {
      if a != b
          and one.kind == :reference
          and one.unit == other.unit
          and entries.read(article, one.element, one.label) returns first
          and entries.read(article, other.element, other.label) returns second {
        works.could_be_one(first.identity(), second.identity())
      }
    }
  }
}

// Returns the entry that's kept for each one's work: the one with the most identifiers, or else the
// first.
fn kept_entries(all: [Entry], work_of: [Size]) -> List<Size> {
  require work_of.size == all.size
  claim result.size == all.size
  claim every index, entry in result {
    entry < all.size and work_of[entry] == work_of[index] and result[entry] == entry
  }

  var kept = Map<Size, Size>()
  for index, entry in all {
    invariant every work, best in kept { best < all.size and work_of[best] == work }

    edit best = kept.get_or_insert(work_of[index], index)
    if entry.identifiers.size > all[best].identifiers.size { best = index }
  }

  work_of.map(work => kept[work])
}

// Returns a number for each entry's work.
fn group(all: [Entry]) -> List<Size> {
  claim result.size == all.size
  claim every a in 0..all.size {
    every b in 0..all.size {
      if a != b and result[a] == result[b] {
        works.could_be_one(all[a].identity(), all[b].identity())
      }
    }
  }

  var merged = Works(all.map(entry => entry.identity()))
  for sharing in sharing_keys(all, identifier_keys) + sharing_keys(all, description_keys) {
    if is_one_subject(all, sharing) and merged.merge(sharing) { continue }

    // They can't all be one work, and an entry that could be either of two stays apart from both.
    for _, alike in sharing.group_by(index => identity_key(all[index])) {
      if is_one_subject(all, alike) { _ = merged.merge(alike) }
    }
  }

  merged.work_of
}

fn identity_key(entry: Entry) -> (List<(Text, Text)>, List<Text>) {
  (entry.identifiers.entry_list().map(each => (each.key, each.value)), entry.parts)
}

// Lists the entries that have each key, if there are several.
fn sharing_keys(all: [Entry], keys: fn(Entry) -> List<Text>) -> List<List<Size>> {
  holders_by_key(all, keys).values().filter(sharing => sharing.size > 1)
}

fn holders_by_key(all: [Entry], keys: fn(Entry) -> List<Text>) -> Map<Text, List<Size>> {
  var holders = Map<Text, List<Size>>()
  for index, entry in all {
    for key in keys(entry) { holders.get_or_insert(key, []).push(index) }
  }

  holders
}

fn identifier_keys(entry: Entry) -> List<Text> {
  if entry.has_several_citations { return [] }
  work_schemes.filter_map(scheme => {
    value = try entry.identifiers.get(scheme)
    if identifiers.is_well_formed(scheme, value) {
      "{scheme}|{value}|{entry.chapter}"
    } else {
      none
    }
  })
}

fn description_keys(entry: Entry) -> List<Text> {
  var keys = List<Text>()

  // "Ibid." and "Personal communication" can mean another work each time.
  words = entry.wording.words().list()
  has_year = words.any(word => word.size == 4 and word.to_int() is not none)
  is_relative = words.any(word => word is "ibid" | "ibidem" | "idem" | "cit")
  if (has_year or not entry.title.is_empty()) and not is_relative {
    keys.push("wording|{entry.wording}|{entry.addresses}")
  }

  fields = [entry.title, entry.tagged_surname, entry.year, entry.volume, entry.tagged_first_page]
  if not entry.has_several_citations and fields.all(field => not field.is_empty()) {
    keys.push("fields|{fields.join("|")}|{entry.addresses}")
  }

  keys
}

// An identifier may have been pasted into the wrong entry, or be that of a whole volume, so the
// rest must be alike too.
fn is_one_subject(all: [Entry], sharing: [Size]) -> Bool {
  sharing.all(a => sharing.all(b => are_alike(all[a], all[b])))
}

fn are_alike(a: Entry, b: Entry) -> Bool {
  if a.title.is_empty() or b.title.is_empty() {
    return share_half(a.wording, b.wording) and not details_clash(a, b)
  }

  // A paper's pages change between its first appearance online and its printing.
  is_settled = a.title == b.title and not a.identifiers.is_empty() and not b.identifiers.is_empty()
  is_settled or (share_half(a.title, b.title) and not details_clash(a, b))
}

fn details_clash(a: Entry, b: Entry) -> Bool {
  (pages, other_pages) = (a.likely_first_pages, b.likely_first_pages)
  (author, other_author) = (a.likely_first_author, b.likely_first_author)
  (not a.issue.is_empty() and not b.issue.is_empty() and a.issue != b.issue)
    or not (pages.has_all(other_pages) or other_pages.has_all(pages))
    or not (a.wording == b.wording or authors.could_be_one(author, other_author))
    or not (has_opening_of(a, b) or has_opening_of(b, a))
}

// An entry's first word of three letters is its first author's name, or else, after a name such as
// "Li J", a co-author's or the start of its title.
fn has_opening_of(entry: Entry, other: Entry) -> Bool {
  name = other.wording.words().first_where(word => word.char_count() >= 3) else return true
  entry.wording.words().has(name)
}

fn share_half(a: Str, b: Str) -> Bool {
  (first, second) = (Set.of(a.words().list()), Set.of(b.words().list()))
  2 * first.count(word => second.has(word)) >= min(first.size, second.size)
}

// Pairs of entries that weren't merged, though a person might want to merge them.
fn look_alikes(all: [Entry], work_of: [Size]) -> Set<(Size, Size)> {
  var pairs = Set<(Size, Size)>()
  for sharing in sharing_keys(all, entry => {
    titled: List<Text> = if entry.title.is_empty() {
      []
    } else {
      ["title|{entry.title}|{entry.year}"]
    }

    identifier_keys(entry) + description_keys(entry) + titled + preprint_keys(entry)
  }) {
    for other in sharing {
      if work_of[other] != work_of[sharing[0]] { pairs.add((sharing[0], other)) }
    }
  }

  for doi, sharing in holders_by_key(all, possible_dois) {
    for at, other in sharing {
      first = sharing[..at].first_where(earlier => {
        work_of[earlier] == work_of[other] or may_share(doi, all[earlier], all[other])
      }) else continue

      if work_of[first] != work_of[other] { pairs.add((first, other)) }
    }
  }

  pairs
}

// An address often names one version of a preprint, where another entry names none.
fn preprint_keys(entry: Entry) -> List<Text> {
  ids = (entry.identifiers.get("arxiv") else "").words().map(id => {
    (unversioned, version) = id.cut_last('v')
    if version?.to_int() is none { copy id } else { copy unversioned }
  })

  Set.of(ids.filter(id => identifiers.is_well_formed("arxiv", id))).map(id => "preprint|{id}")
}

fn possible_dois(entry: Entry) -> List<Text> {
  var dois = copy entry.shorter_dois
  for doi in (entry.identifiers.get("doi") else "").words() { dois.add(doi) }
  dois.keys().filter(doi => identifiers.is_well_formed("doi", doi))
}

// Whether two entries would both have this DOI, if it hadn't been read past a space. Many DOIs
// begin alike, so if both would have to end early, the rest of the entries must be alike too.
fn may_share(doi: Str, a: Entry, b: Entry) -> Bool {
  match (a.shorter_dois.has(doi), b.shorter_dois.has(doi)) {
    (false, false) => false
    (true, true) => are_alike(a, b)
    else => true
  }
}
