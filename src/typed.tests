import ./renumber
import ./samples

// In each article here, what was first is now second, and the reverse.
fn reported(paragraph: Str) -> List<Text> {
  rest = samples.references("1 2") + samples.figures("1 2") + samples.equations("1 2")
  source = samples.source("@r2:[2]@ @f2:Fig. 2@ @e2:(2)@. {paragraph}", rest)
  renumber.correct(source).notes.filter(note => note.topic == :unlinked).map(note => note.text)
}

test "a typed number is reported with what it may have meant" {
  expect reported("See [1] and Eq.&#160;(2).")
    == [`"[1]": reference 1 is now reference 2`, `"Eq. (2)": equation 2 is now equation 1`]
  expect reported("(Figures 1a and 7)")
    == [`"Figures 1a and 7": figure 1 is now figure 2; no one figure was numbered 7`]
  expect reported("It failed.<sup>2</sup>") == [`"2": reference 2 is now reference 1`]
  expect reported("[?]") == [`"[?]": no one reference was numbered ?`]
}

test "so is one in a list with links" {
  expect reported("[@r1:1@, 2]") == [`"[1, 2]": reference 2 is now reference 1`]
  expect reported("[1, @r2:2@]") == [`"[1, 2]": reference 1 is now reference 2`]
  expect reported("@f1:Figs. 1@, 2") == [`"Figs. 1, 2": figure 2 is now figure 1`]
}

test "so is one that's inside a link to something else" {
  expect reported("@f1:Fig. 1 vs. Fig. 2@") == [`"Fig. 2": figure 2 is now figure 1`]
  expect reported("@r1:[1][2]@") == [`"[2]": reference 2 is now reference 1`]
}

test "other numbers aren't" {
  prose: Text = each(
    "in [0, 1]",
    "[5 mm]",
    "[1.5, 2]",
    "30 mm<sup>2</sup>",
    "10<sup>2</sup>",
    "step (1)",
    "Table 1",
    "<tex-math>x[1]</tex-math>",
    "in @f1:Fig. 1@, 2 beams",
    "[@r1:1@–2]",
    "@r1:[1, p. 2]@",
    "<sup>@r1:1@</sup>, 2 beams",
  )

  expect reported(prose).is_empty()
}
