import ./samples

// What the last connector of a list means.
fn last_in(text: Str, kind: Kind = :figure) -> Meaning? {
  words = samples.article(text, "").words
  first = try words.find_where(word => word.kind == :digits)
  var start = try notation.numeral_at(words, first), last: Meaning? = none
  while notation.joint_after(words, start, kind) is some(joint) {
    last = meaning(words, kind, notation.nearest_lead(words, start, kind), start, joint)
    start = joint.next
  }

  last
}

test "a comma or a conjunction makes no range" {
  expect last_in(each("Figs. 2, 4", "Figs. 2 and 4")) == :list
}

test "a dash or \"through\" makes a range, though a typed end may be prose" {
  expect last_in(each("Fig. 2–4", "Figs. 2 – 4", "Fig. 2 through Fig. 4")) == :range
  expect last_in(each("Fig. 2 – 4", "Fig. 2 through 4", "Figs. 2–<sup>4</sup>")) == :range_if_linked
}

test "\"to\" and a long dash need a plural or square brackets, and may end a full list" {
  to: Text = each(" to ", "—")
  expect last_in("Figs. 2{to}4") == :range and last_in("[2{to}4]", :reference) == :range
  expect last_in("Figs. 2{to}Fig. 4") == :range
  expect last_in("Figs. 1 and 2{to}Fig. 4") == :end_of_list
  expect last_in("@f2:Fig. 2@{to}@f4:Fig. 4@") == :two_items
}

test "after a full list, a long dash is less sure than \"to\"" {
  expect last_in("Figs. 1 and 2 to 4") == :range
  expect last_in("Figs. 1 and 2—4") == :range_if_numbered
  expect last_in("Refs. 1 and 2—4", :reference) == :range_if_linked
  expect last_in("(Figs. 1 and 2)—(4) rigs") == :range_if_linked
}
