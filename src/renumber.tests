import ./samples { Family }

fn output(paragraph: Str, rest: Str) -> Text {
  correct(samples.source(paragraph, rest)).file.into_text() else panic("it's UTF-8")
}

// Checks the paragraph of an article that has five of everything.
fn becomes(before: Str, after: Str) {
  text = output(before, samples.five_of_each())
  expect text.cut_text("</p>").0 == "<article><p>{samples.with_links(after)}"
}

fn notes(paragraph: Str, rest: Str, topic: report.Topic) -> List<Text> {
  all = correct(samples.source(paragraph, rest)).notes
  all.filter(note => note.topic == topic).map(note => note.text)
}

test "each kind is numbered by first mention, and only the number changes" {
  becomes(
    "@r4:[4]@ @f3:Fig.&#160;3b@, @e2:Eq. (2)@ &amp; @r2:Lee [2, p. 4]@ <!-- 4 --> @r4:4@",
    "@r4:[1]@ @f3:Fig.&#160;1b@, @e2:Eq. (1)@ &amp; @r2:Lee [2, p. 4]@ <!-- 4 --> @r4:1@",
  )
  becomes("@r5:Lee (2019)@ @r3:[?]@", "@r5:Lee (2019)@ @r3:[2]@")
}

test "a range is written out in the style of its ends" {
  becomes("[@r3:3@–@r5:5@]", "[@r3:1@, @r4:2@, @r5:3@]")
  becomes("[@r3:3@] – [@r5:5@]", "[@r3:1@], [@r4:2@], [@r5:3@]")
  becomes("@r3:[3–5]@", "@r3 r4 r5:[1, 2, 3]@")
  becomes("[@r1:1@,@r3:3@--5]", "[@r1:1@,@r3:2@,@r4:3@,@r5:4@]")
  becomes("[@r1:1@, 3–@r5:5@]", "[@r1:1@, @r3:2@, @r4:3@, @r5:4@]")
  becomes("[3@r4:@–@r5:5@]", "[@r3:1@, @r4:2@, @r5:3@]")
  becomes("[3–@r4:4@]", "[@r3:1@, @r4:2@]")
  becomes("<sup>@r3:3@@r4:–@@r5:5@</sup>", "<sup>@r3:1@,@r4:2@,@r5:3@</sup>")
  becomes(
    "<sup>@r3:3@</sup>–<sup>@r5:5@</sup>",
    "<sup>@r3:1@</sup><sup>,@r4:2@,</sup><sup>@r5:3@</sup>",
  )
  becomes("@f5:5@; then Figs. @f3:3@ to @f5:5@", "@f5:1@; then Figs. @f3:2@, @f4:3@, @f5:1@")
  becomes("@e2:Eq. (2)@ through @e4:Eq. (4)@", "@e2:Eq. (1)@, Eq. (@e3:2@), @e4:Eq. (3)@")
}

test "lettered equations keep their letters, and share a number" {
  expect output("@e2:(2a)@–@e4:(3)@ @e2 e3:(2)@", samples.equations("1 2a 2b 3"))
    == samples.source("@e2:(1a)@, (@e3:1b@), @e4:(2)@ @e2 e3:(1)@", samples.equations("3 1a 1b 2"))
}

test "an item is given the label or the id that it lacks" {
  before = `<fig id="f1"><label>Fig. 1.</label></fig><fig><label>2</label></fig><fig id="f3"><label>3</label></fig><fig id="f4"/>`
  after = `<fig id="f1"><label>Fig. 2.</label></fig><fig id="figure-2"><label>3</label></fig><fig id="f3"><label>4</label></fig><fig id="f4"><label>Fig. 1.</label></fig>`
  expect output("@f4:Fig. X@ has @f1:1@–@f3:3@", before)
    == samples.source("@f4:Fig. 1@ has @f1:2@, @figure-2:3@, @f3:4@", after)
}

test "an empty label is filled in" {
  before = `<ref id="r1"><label>1</label>A</ref><ref id="r2"><label/>B</ref>`
  after = `<ref id="r2"><label>1</label>B</ref><ref id="r1"><label>2</label>A</ref>`
  expect output("@r2:[?]@", before) == samples.source("@r2:[1]@", after)
}

test "a new id is given once, and is none that the article has" {
  before = samples.figures("1 2 3").replace(` id="f2"`, "") + `<p id="figure-2"/>`
  after = samples.figures("1 2 3").replace("f2", "figure-2x") + `<p id="figure-2"/>`
  expect output("@f1:1@–@f3:3@. Both @f1:1@–@f3:3@", before)
    == samples.source("@f1:1@, @figure-2x:2@, @f3:3@. Both @f1:1@, @figure-2x:2@, @f3:3@", after)
}

test "entries with no labels are numbered by position, merged and listed" {
  before = `<ref id="r1">Lee 2019</ref><ref id="r2">Kim 1998</ref><ref id="r3">Lee 2019</ref>`
  after = `<ref id="r1"><label>1</label>Lee 2019</ref><ref id="r2"><label>2</label>Kim 1998</ref>`
  expect output("@r3:[3]@", before) == samples.source("@r1:[1]@", after)
  expect notes("@r3:[3]@", before, :uncited) == ["reference 2: Kim 1998"]
}

test "an item is uncited if only it or the bibliography mentions it" {
  rest = `<fig id="f1"><label>1</label><p>@f1:Fig. 1@ here</p></fig>`
    + samples.references("1 2 3 4").replace("Work 1", "As @r4:4@")
  expect notes("@r1:1@–@r3:3@", rest, :uncited) == ["reference 4: Work 4", "figure 1: Fig. 1 here"]
}

test "references in one bracket are sorted, and none is printed twice" {
  becomes("@r5:5@ and so [@r2:2@, @r4:4@–@r5:5@]", "@r5:1@ and so [@r5:1@, @r2:2@, @r4:3@]")
  becomes("[@r2:2@–@r4:4@, @r3:3@]", "[@r2:1@, @r3:2@, @r4:3@]")
  becomes("<sup>@r2 r3:2,3@,@r2:2@</sup>", "<sup>@r2 r3:1,2@</sup>")
}

test "an order that may mean something is kept" {
  becomes("@r5:5@ in [@r2:2@], [@r5:5@] found", "@r5:1@ in [@r2:2@], [@r5:1@] found")
  becomes("@r5:5@ in [@r2:2@, @r5:5@, p. 9]", "@r5:1@ in [@r2:2@, @r5:1@, p. 9]")
  becomes("@r5:5@, <sup>@r5:5@</sup>b", "@r5:1@, <sup>@r5:1@</sup>b")
  becomes("@r5:5@ in [@r2:2b@, @r5:5@]", "@r5:1@ in [@r2:2b@, @r5:1@]")
}

test "each reference list is put in its new order, and 12a gets a number to itself" {
  before = """
    <ref-list><title>Works</title>
      <ref id="r1"><label>[12]</label>A, as in @r3:13@</ref> <!-- new -->
      <ref id="r2"><label>[12a]</label>B</ref>
    </ref-list><ref-list><ref id="r3"><label>[13]</label>C</ref></ref-list>
    """
  after = """
    <ref-list><title>Works</title>
      <ref id="r2"><label>[2]</label>B</ref> <!-- new -->
      <ref id="r1"><label>[3]</label>A, as in @r3:1@</ref>
    </ref-list><ref-list><ref id="r3"><label>[1]</label>C</ref></ref-list>
    """
  expect output("@r3:[13]@ @r2:[12a]@", before) == samples.source("@r3:[1]@ @r2:[2]@", after)
  expect output("@r2:[12a,b]@", before) fails Refused { .. }
}

test "a duplicate goes, and all that cited it cite the entry that's kept" {
  before = """
    <ref-list>
      <ref id="r1"><label>1</label>Kim 1998</ref>
      <ref id="r2"><label>2</label><citation id="rc">Lee 2019</citation></ref>
      <ref id="r3"><label>3</label>Ng 2004</ref>
      <ref id="r4"><label>4</label>Lee 2019, doi:10.1/a1</ref>
    </ref-list>
    """
  after = """
    <ref-list>
      <ref id="r1"><label>1</label>Kim 1998</ref>
      <ref id="r4"><label>2</label>Lee 2019, doi:10.1/a1</ref>
      <ref id="r3"><label>3</label>Ng 2004</ref>
    </ref-list>
    """
  expect output(`[@r1:1@–@r3:3@] [@r2:2@, @r4:4@] @rc:Lee@ <named-content rid="r2"/>`, before)
    == samples.source(`[@r1:1@, @r4:2@, @r3:3@] [@r4:2@] @r4:Lee@ <named-content rid="r4"/>`, after)
  expect notes("@r2:2@", before, :merged)
    == ["reference 2 was the same work as reference 4, and is now reference 1: Lee 2019"]
  expect notes("@r2:2@", before, :uncited) == ["reference 2: Kim 1998", "reference 3: Ng 2004"]
}

test "a link that can't be put where it's needed stops the run" {
  expect output("[@r1:1@–<![CDATA[3]]>]", samples.references("1 2 3")) fails audit.Flaw { .. }
}

test "a typed start that becomes a link doesn't change the order of mention" {
  becomes("(3)@r5:@–(@r3:3@) @r5:5@", "(@r3:1@)@r5:@–(@r3:1@) @r5:2@")
  becomes("[@r1:1@, 2 to 3–@r4:4@]", "[@r1:1@, @r2:2@, @r3:3@, @r4:4@]")
}

// What an author may have made of the label 2.
table Spelling | label: Str {
  plain        | "<label>2</label>"
  missing      | ""
  blank        | "<label/>"
  placeholder  | "<label>?</label>"
  starred      | "<label>2*</label>"
  bulleted     | "<label>••2</label>"
  titled       | "<label>2 Test rig</label>"
  dotted       | "<label>(2.a)</label>"
  spaced       | "<label>2 (a)</label>"
  misspelled   | "<label>Fgi. 2</label>"
}

test "what stands in a range is cited afterward, or the run is refused" (
  family: Family,
  spelling: Spelling,
  is_moved: Bool,
) {
  // That's an ordinary unnumbered display, which the model in equations.tests covers.
  if family == :equation and spelling == :missing { return }

  (id, element) = (family.id, family.element)
  labels: List<Text> = ["<label>1</label>", spelling.label, "<label>3</label>"]
  var all =
    List.filled_by(3, at => "<{element} id=\"{id}{at + 1}\">{labels[at]}Work {at}</{element}>")

  // Away from its neighbors, it's only known by a label that begins with its number.
  if is_moved and spelling is :plain | :starred | :titled | :dotted | :spaced { all.swap(1, 2) }
  after = output("@{id}1:1@–@{id}3:3@", all.join("")) catch Refused(_) {
    expect spelling != :plain
    return
  }

  expect after.contains("rid=\"{id}2\"")
}

test "a figure that's continued or translated keeps one number" {
  again: Text = each(
    `<fig id="f1"><label>Fig. #</label></fig><fig><label>Fig. #</label><caption><p>(continued)</p></caption></fig>`,
    `<fig id="f1"><label>Fig. #</label></fig><fig><label>Fig. # (cont.)</label></fig>`,
    `<fig-group id="f1"><fig><label>Figure #</label></fig><fig xml:lang="pt"><label>Figura #</label></fig></fig-group>`,
    `<block-alternatives id="f1"><fig><label>Fig. #</label></fig><fig><label>Fig. #</label></fig></block-alternatives>`,
  )

  other = `<fig id="f2"><label>Fig. #</label></fig>`
  expect output("@f1:Fig. 2@", other.replace("#", "1") + again.replace("#", "2"))
    == samples.source("@f1:Fig. 1@", other.replace("#", "2") + again.replace("#", "1"))
}

test "new lettered equations share a number" {
  expect output("", samples.equations("?a ?b ? ? ?a ?b"))
    == samples.source("", samples.equations("1a 1b 2 3 4a 4b"))
}

test "a figure isn't cited by the caption of its group, or of its other part" {
  part = `<fig id="f1"><label>1a</label></fig>`
  figure: Text = each(
    "<fig-group><label>1</label><p>@f1:1a@ is on the left</p>{part}</fig-group>",
    "{part}<fig><label>1b</label><p>As in @f1:Fig. 1a@</p></fig>",
  )

  rest = figure + `<p>@f2:Fig. 2@</p><fig id="f2"><label>2</label></fig>`
  expect output("", rest).contains(samples.with_links("@f2:Fig. 1@"))
  expect notes("", rest, :uncited).size == 1
}

test "an Ibid. isn't moved away from the work that it means" {
  list = samples.references("1 2 3").replace("Work 2", "Ibid., p. 4.")
  expect output("@r1:[1]@ @r3:[3]@ @r2:[2]@", list) fails Refused { .. }
}

test "an empty label that holds a link to a duplicate is filled in" {
  list = `<ref id="r1"><label>1</label>Lee 2019</ref><ref id="r2"><label>2</label>Lee 2019</ref>`
    + `<ref id="r3"><label><xref rid="r2"/></label>Kim</ref>`
  expect output("@r3:[?]@", list).contains(`<label>1<xref rid="r1"/></label>`)
}

table Hollow | before: Str                       | after: Str {
  closed     | `<label id="l"/>`                 | `<label id="l">#</label>`
  open       | `<label></label>`                 | `<label>#</label>`
  anchored   | `<label><target id="t"/></label>` | `<label>#<target id="t"/></label>`
  remarked   | `<label> <!-- new --></label>`    | `<label># <!-- new --></label>`
}

test "filling in a label only adds its number" (family: Family, hollow: Hollow) {
  (id, element) = ("{family.id}1", family.element)
  number = match family {
    :reference => "1"
    :figure => "Figure 1"
    :equation => "(1)"
  }

  expect output("@{id}:?@", "<{element} id=\"{id}\">{hollow.before}</{element}>") == samples.source(
    "@{id}:1@",
    "<{element} id=\"{id}\">{hollow.after.replace("#", number)}</{element}>",
  )
}
