import unicode
import ./plain
import ./renumber
import ./samples

fn outcome(paragraph: Str) -> Text {
  rest = samples.five_of_each() + `<table-wrap id="t"/>`
  corrected = renumber.correct(samples.source(paragraph, rest)) catch renumber.Refused(refused) {
    return "refused: {refused.problems[0].text}"
  }

  doubt = corrected.notes.first_where(note => note.topic == :doubtful) else return "written"
  "reported: {doubt.text}"
}

test "a range that can't be read is refused, so that its middle isn't lost" {
  range: Text = each(
    "Eq. (@e2:2@)–Eq. @e5:5@",
    "Eqs. @e2:2@–(@e5:5@)",
    "Eqs. (@e2:2@)–5",
    "Eqs. 2–(@e5:5@)",
    "（@e2:2@）–（@e5:5@）",
    "(Fig. @f2:2@) – (Fig. @f5:5@)",
    "Figs. @f2:2@ THROUGH @f5:5@",
    "Figs. @f2:2@ through to @f5:5@",
    "[@r2:2@]–[Ref. @r5:5@]",
    "[@r2:2@---@r5:5@]",
    "[@r2:2@---@r9:5@]",
    "@r2:[2---5]@",
    "[@r2:2@...@r5:5@]",
    "[@r2:2@, …, @r5:5@]",
    "[@r2:2@〜@r5:5@]",
    "[@r2:2@&#xad;–@r5:5@]",
    "<sup>@r2:2@</sup>⁻<sup>@r5:5@</sup>",
    "[@r2:2@–<break/>@r5:5@]",
    `[@r2:2@<inline-formula><tex-math>$\sim$</tex-math></inline-formula>@r5:5@]`,
    "[@r2:@--@r5:@]",
  )

  expect outcome(range).contains("looks like a range")
}

test "the refusal of a range that can't be read says what to repair" {
  expect outcome("Eqs. (@e2:2@)–5")
    == `refused: "2)–5" looks like a range, so join its ends with one dash, and bracket them alike, `
      + other_advice
}

test "two links that may be a range are reported" {
  doubt: Text = each(
    "(@f2:Fig. 2@) – @f4:Fig. 4@ shows",
    "Figs. @f2:2@ up to @f5:5@",
    "Eqs. (@e2:2@) to @e5:5@",
    "[@r2:2@]—Ref. @r5:5@ found",
  )

  expect outcome(doubt).ends_with("was read as two items, and not as a range")
}

test "prose near a link is left in peace" {
  prose: Text = each(
    "[@r2:2@]. – [@r5:5@] found",
    "[@r2:2@], –, [@r5:5@]",
    "@f2:Fig. 2@ (–) @f5:Fig. 5@",
    "[@r2:2@] – refined in [@r5:5@]",
    "[@r2:2@]–@f5:Fig. 5@",
    "<td>[@r2:2@]</td><td>–</td><td>[@r5:5@]</td>",
    "ACI 318-[@r2:2@]",
    "[@r2:2@] – 4 beams",
    "<sup>@r2:2@</sup>–4 mm",
    "@r2:[2, pp. 3–5]@",
    "@r2:EN 1992-1-1@",
    "Figs. @f2:2@–5.3 beams",
    "Figs. @f2:2a@–(@f2:2c@)",
    `<xref ref-type="table" rid="t">Table 2</xref>–(@f5:Fig. 5@)`,
    "from @r2:Lee (2019)@ to @r5:Kim (2020)@",
  )

  expect outcome(prose) == "written"
}

test "a range with a rarer sign, or with something between its start and its sign, is refused" {
  range: Text = each(
    "[@r2:2@÷@r5:5@]",
    "@r2:[2÷5]@",
    "[@r2:2@&#150;@r5:5@]",
    "[@r2:2@..@r5:5@]",
    "Figs. @f2:2@ (a)–@f5:5@ (a)",
    "@f2:Figs. 2 (a)–5 (a)@",
    "Figs. @f2:2@(ii)–@f5:5@(ii)",
    "Fig. @f2:2@. – Fig. @f5:5@.",
    "tests (@r2:2@ – 5) show",
  )

  expect outcome(range).contains("looks like a range")
}

test "a range in rarer words is reported" {
  doubt: Text = each(
    "Figs. @f2:2@-a to @f5:5@-a",
    "Figs. @f2:2@ up to and including @f5:5@",
    "[@r2:2@â€“@r5:5@]",
    "[@r2:2@<inline-graphic/>@r5:5@]",
    "@f2:Fig. 2@ through 5 show",
  )

  expect outcome(doubt).ends_with("was read as two items, and not as a range")
}

// Whether a paragraph about figures 2 to 5 still cites 3 and 4, or its author is told.
fn is_kept_or_told(paragraph: Str) -> Bool {
  corrected = renumber.correct(
    samples.source(paragraph, samples.figures("1 2 3 4 5"))
  ) catch renumber.Refused(_) {
    return true
  }

  ids = plain.links_in(corrected.file.utf8_lossy()).flat_map(link => link.ids)
  (ids.has("f3") and ids.has("f4")) or corrected.notes.any(note => note.topic == :doubtful)
}

type CodePoint = u32 where 0x21 <= it <= 0x30ff

test "no sign between two links is passed over, unless it makes a list" (code: CodePoint) {
  sign = Char.of(code) else panic("it's below the surrogates")
  is_sign = unicode.is_punctuation_or_symbol(sign)
    and unicode.category(sign) is not :open_punctuation | :close_punctuation

  // A prime is part of the number before it, as in (2′).
  if is_sign and sign != '′' and not `,;:&/+.$\、，；`.contains("{sign}") {
    expect is_kept_or_told("Figs. @f2:2@&#{code};@f5:5@")
  }
}

table Panel | text: Str {
  no_panel  | ""
  glued     | "a"
  round     | "(a)"
  spaced    | " (a)"
  loose     | " a"
  several   | " (a, b)"
  roman     | "(iii)"
  stop      | "."
}

table Sign | text: Str {
  dash     | "–"
  spaced   | " - "
  long     | "—"
  divide   | " ÷ "
  to       | " to "
  up_to    | " up to "
  through  | " through "
}

type Linked = both | start | end

test "a range is kept, refused or reported, however its ends are written" (
  is_plural: Bool,
  is_in_list: Bool,
  panel: Panel,
  sign: Sign,
  linked: Linked,
) {
  lead = (if is_plural { "Figs. " } else { "Fig. " }) + if is_in_list { "1, " } else { "" }
  start = if linked == :end { "2" } else { "@f2:2@" }
  end = if linked == :start { "5" } else { "@f5:5@" }
  expect is_kept_or_told("See {lead}{start}{panel.text}{sign.text}{end}{panel.text} too")
}

// An editor's tracked change leaves such marks, even in the middle of a number.
fn outcome_of_twelve(paragraph: Str) -> Text {
  rest = samples.references("1 2 3 4 5 6 7 8 9 10 11 12")
  corrected = renumber.correct(samples.source(paragraph, rest)) catch renumber.Refused(_) {
    return "refused"
  }

  if corrected.notes.any(note => note.topic == :doubtful) { "reported" } else { "written" }
}

test "a number that markup has cut in two isn't read as its last digit, or passed over" {
  expect outcome_of_twelve("[1<?insert?>1–@r12:12@]") == "refused"
  expect outcome_of_twelve("[@r9:9@–1<?insert?>2]") == "refused"
  expect outcome_of_twelve("[@r12:<bold>1</bold>2@]") == "reported"
  expect outcome("@f1:Fig. 1@–1<!-- -->1–@f1:Fig. 1@") == "written"
}

table Mark    | text: Str {
  instruction | "<?insert?>"
  comment     | "<!-- -->"
  style       | "<italic></italic>"
}

test "a range with a mark inside one of its numbers is refused or reported" (
  mark: Mark,
  linked: Linked,
  is_start_cut: Bool,
  sign: Sign,
) {
  (low, high): (Text, Text) = if is_start_cut {
    ("1{mark.text}0", "12")
  } else {
    ("10", "1{mark.text}2")
  }

  start = if linked == :end { low } else { "@r10:{low}@" }
  end = if linked == :start { high } else { "@r12:{high}@" }
  expect outcome_of_twelve("[{start}{sign.text}{end}]") != "written"
}

const other_advice = "or, if it's no range, put a space or a word in place of the sign"

test "the refusal of prose that looks like a range says what to do if it's none" {
  expect outcome("The beams follow Eurocode 2-@r4:[4]@ throughout.").ends_with(other_advice)
}

table Prose | text: Str {
  standard  | "Eurocode 2#@r4:[4]@"
  table_of  | "Table 2#@f4:Fig. 4@"
  section   | "Section 3#@e5:Eq. (5)@"
  amount    | "@r2:[2]@#4 beams"
}

table TightSign | text: Str {
  hyphen        | "-"
  dash          | "–"
  minus         | "−"
  tilde         | "~"
  dots          | "..."
  divide        | "÷"
}

test "prose that's refused as a range comes with advice that gets it written" (
  prose: Prose,
  sign: TightSign,
) {
  verdict = outcome(prose.text.replace("#", sign.text))
  expect verdict.starts_with("refused") and verdict.ends_with(other_advice)
  expect outcome(prose.text.replace("#", each(" ", " in "))) == "written"
}
