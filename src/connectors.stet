// Decides whether the sign or the word between two numbers of a list makes a range. This goes by
// the wording alone. citations.stet knows the items, and ranges.stet finds those in the middle.
import ./document { Word }
import ./notation { Joint, Kind, Lead, Numeral }

// A number with no link may be prose, as in "Fig. 2 – 3 beams failed", so it takes more to believe
// that it's the end of a range.
pub type Meaning =
  | list               // "2, 4" and "2 and 4"
  | two_items          // "compare Fig. 2 to Fig. 4"
  | end_of_list        // "applying Eqs. (1) and (2) to Eq. (5)"
  | range_if_linked    // "Fig. 2 – 4", where a typed 4 is prose
  | range_if_numbered  // "Figs. 1 and 2—4", where a typed 4 is prose if no figure had it
  | range              // "Figs. 2 to 4", even with a typed end

// Two numbers of a list. `list` is the lead of the whole list, and not just of `start`.
data Pair { words: [Word], list: read Lead, start: read Numeral, joint: read Joint }

pub fn meaning(words: [Word], kind: Kind, list: Lead, start: Numeral, joint: Joint) -> Meaning {
  pair = Pair { words, list, start, joint }
  match joint.connector {
    :comma | :conjunction => :list
    :dash => pair.meaning_of_dash()
    :through => pair.meaning_of_through()
    :to | :long_dash => pair.meaning_of_to(kind)
  }
}

fn Pair.meaning_of_dash(self) -> Meaning {
  is_tight = @words[@joint.start..@joint.end].all(word => word.kind != :space)
  are_in_links = @words[@start.at].xref is not none and @words[@joint.next.at].xref is not none
  is_sure = is_tight
    or are_in_links
    or @joint.has_brackets
    or @is_enclosed()
    or @opens_plural()
    or @repeats_caption()
  if is_sure and @is_level() { :range } else { :range_if_linked }
}

fn Pair.meaning_of_through(self) -> Meaning {
  is_sure = @list.is_plural or @joint.has_brackets or @is_enclosed() or @repeats_caption()
  if is_sure and @is_level() { :range } else { :range_if_linked }
}

// A long dash is read as "to" is, but it's less sure once a plural has its two numbers.
fn Pair.meaning_of_to(self, kind: Kind) -> Meaning {
  is_list_full = @follows_full_list()
  if is_list_full and @end_has_caption() { return :end_of_list }

  has_plural = if @joint.connector == :to { @list.is_plural } else { @opens_plural() }
  if (has_plural or @is_enclosed()) and @is_level() { return :range }
  if is_list_full and kind != :reference and not @ends_in_marker() { return :range_if_numbered }

  // Two typed numbers count as being in one link.
  is_in_one_link = @words[@start.at].xref == @words[@joint.next.at].xref
  if @list.is_plural or is_in_one_link or @is_enclosed() { :range_if_linked } else { :two_items }
}

// Whether what was read as a range may be something else. "Eq. (2) − Eq. (4)" may be a subtraction.
// "Fig. 1-3 specimens" may be prose, and so may "Figs. 1 and 2 to 4 decimal places".
pub fn is_doubtful_range(words: [Word], kind: Kind, start: Numeral, joint: Joint) -> Bool {
  has_minus = words[joint.start..joint.end].any(word => word.text == "−")
  ends_typed = words[joint.next.at].xref is none
  has_typed_end = words[start.at].xref is none or ends_typed
  if kind == :reference or not (has_minus or has_typed_end) { return false }
  list = notation.nearest_lead(words, start, kind)
  pair = Pair { words, list, start, joint }
  not list.is_plural
    or (ends_typed and joint.connector is :to | :long_dash and pair.follows_full_list())
}

// Whether the start is a plural's first number, as in "Figs. 2", and so has to have a second.
fn Pair.opens_plural(self) -> Bool { notation.lead_of(@words, @start.at).is_plural }

// Whether a plural already has two numbers, as in "Figs. 1 and 2", and so needs no range to make
// sense.
fn Pair.follows_full_list(self) -> Bool { @list.is_plural and not @opens_plural() }

fn Pair.end_has_caption(self) -> Bool {
  notation.lead_of(@words, @joint.next.at).caption is not none
}

// As in "Fig. 2 – Fig. 5".
fn Pair.repeats_caption(self) -> Bool { @list.caption is not none and @end_has_caption() }

// Whether the end has brackets that the start lacks, as the marker of "(Figs. 1 and 2)—(4) rigs"
// has.
fn Pair.ends_in_marker(self) -> Bool {
  @joint.has_brackets and notation.lead_of(@words, @start.at).bracket == ""
}

// Whether the two share a pair of square brackets, or a superscript.
fn Pair.is_enclosed(self) -> Bool {
  (@list.bracket == "[" and not @joint.has_brackets)
    or @words[@start.at..@joint.next.at + 1].all(word => word.is_raised)
}

fn Pair.is_level(self) -> Bool {
  @words[@start.at].is_raised == @words[@joint.next.at].is_raised
}
