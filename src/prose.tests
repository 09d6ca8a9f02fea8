// The audit tells prose from numbers just as the correction does, so it can't see prose that's
// taken for a number. These tests know which is which.
import ./outcomes { corrected }
import ./renumber
import ./samples { Family }

test "a table's number doesn't begin a range of figures" {
  expect corrected("Table 2–@f4:Fig. 4@") fails renumber.Refused { .. }
}

type Target = Int where 1 <= it <= 5

table Noun | text: Str {
  table_of | "Table "
  section  | "Section "
  specimen | "specimen B"
  standard | "Eurocode "
}

table Sign | text: Str {
  dash     | "–"
  spaced   | " - "
  to       | " to "
  through  | " through "
  comma    | ", "
}

test "the number of something else stays as it is beside a link, or the run is refused" (
  noun: Noun,
  number: Target,
  sign: Sign,
  family: Family,
  target: Target,
) {
  prose = "{noun.text}{number}{sign.text}@{family.id}{target}:{family.caption}"
  after = corrected("{prose} {target}@") catch renumber.Refused(_) {
    expect sign == :dash
    return
  }

  expect after == samples.with_links("{prose} 1@")
}
