// Groups the bibliography's entries into works. This is the only place where entries are merged.

// An entry's publication identifiers, by scheme, as in "doi" to "10.1061/a1".
pub type Identifiers = Map<Text, Text>

// What tells one work from another. `parts` has the 2 of "Part II".
pub data Identity { identifiers: Identifiers, parts: List<Text> }

// Two entries differ if they disagree on a scheme, or if each has identifiers and they share none.
pub fn differ(a: Identifiers, b: Identifiers) -> Bool {
  claim result == not identifiers_agree(a, b)

  if a.is_empty() or b.is_empty() { return false }
  a.any((scheme, value) => b.get(scheme) is some(other) and other != value)
    or not a.any((scheme, _) => b.has(scheme))
}

spec fn identifiers_agree(a: Identifiers, b: Identifiers) -> Bool {
  a.is_empty()
    or b.is_empty()
    or ((every scheme, value in a {
      if b.has(scheme) { b.get(scheme) == value }
    }) and (any scheme, _ in a { b.has(scheme) }))
}

fn must_stay_apart(a: Identity, b: Identity) -> Bool {
  claim result == not could_be_one(a, b)

  differ(a.identifiers, b.identifiers)
    or (not a.parts.is_empty() and not b.parts.is_empty() and a.parts != b.parts)
}

pub spec fn could_be_one(a: Identity, b: Identity) -> Bool {
  identifiers_agree(a.identifiers, b.identifiers)
    and (a.parts.is_empty() or b.parts.is_empty() or a.parts == b.parts)
}

pub type Works {
  pub readonly identities: List<Identity>,  // by entry
  pub readonly work_of: List<Size>,         // Entries of one work have the same number here.
}
  claim @work_of.size == @identities.size

  // Entries with different identifiers or parts are never one work, after any number of merges.
  claim every a in 0..@work_of.size {
    every b in 0..@work_of.size {
      if a != b and @work_of[a] == @work_of[b] { could_be_one(@identities[a], @identities[b]) }
    }
  }

pub fn Works.new(take identities: List<Identity>) -> Works {
  var work_of = List<Size>()
  for entry in 0..identities.size { work_of.push(entry) }
  Works { identities, work_of }
}

// Makes these entries one work, along with all that they're already merged with. If any two of
// those differ, it changes nothing, and returns false.
pub fn Works.merge(edit self, entries: [Size]) -> Bool {
  require not entries.is_empty(), every entry in entries { entry < @work_of.size }
  claim identical(@identities, old @identities)
  claim if not result { @work_of == old @work_of }
  claim if result {
    every entry in entries { @work_of[entry] == @work_of[entries[0]] }
  }

  joining = entries.map(entry => @work_of[entry])
  var members = List<Size>()
  for entry, work in @work_of {
    invariant every seen in 0..entry {
      if joining.has(@work_of[seen]) { members.has(seen) }
    }

    if joining.has(work) { members.push(entry) }
  }

  if @any_differ(members) { return false }
  @work_of = @work_of.map(work => if joining.has(work) { joining[0] } else { work })
  true
}

fn Works.any_differ(self, entries: [Size]) -> Bool {
  require every entry in entries { entry < @identities.size }
  claim result or every a in entries {
    every b in entries { could_be_one(@identities[a], @identities[b]) }
  }

  entries.any(a => entries.any(b => must_stay_apart(@identities[a], @identities[b])))
}
