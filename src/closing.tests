import ./plain
import ./renumber
import ./samples

const ten = "1 2 3 4 5 6 7 8 9 10"

// Its title cites every item in order, so that none changes its number.
fn in_order(paragraph: Str) -> Text {
  title = "<title>@r{ten.replace(" ", " r")}:Works@ on @f1 f2 f3:rigs@</title>"
  rest = samples.references(ten) + samples.figures("1 2 3") + samples.equations("1 2 3")
  samples.with_links("<article>{title}<p>{paragraph}</p>{rest}</article>")
}

// Writes out each `#2` as a link to reference 2.
fn linked(paragraph: Str) -> Text {
  var text = copy paragraph
  for n in reverse 1..11 { text = text.replace("#{n}", "@r{n}:{n}@") }
  text
}

fn closed(article: Str) -> Text {
  close_up(renumber.correct(article).file).into_text() else panic("it's UTF-8")
}

fn becomes(before: Str, after: Str) {
  expect closed(in_order(linked(before))) == in_order(linked(after))
}

fn stays(paragraph: Str) { becomes(paragraph, paragraph) }

test "the longest runs are closed up, however they were written" {
  becomes("[#1, #2, #3, #5, #6, #8, #9, #10]", "[#1–#3, #5, #6, #8–#10]")
  becomes(each("[#4, #1-#3]", "[#1–#2,#3 to 4]", "[#1 ,\n#2,&#xa0;#3, #4, #2]"), "[#1–#4]")
  becomes("[#1–#2]", "[#1, #2]")
}

test "a run's brackets may be round, and may hold other words" {
  around: Text = each(
    "(*)",
    "[see *, p. 4]",
    "(as (a) and Refs. * show [in part])",
    "[* for <inline-formula>(x</inline-formula>]",
    "[*], [#4], [*]",
    "[*] – (5) rigs",
  )

  becomes(around.replace("*", "#1, #2, #3"), around.replace("*", "#1–#3"))
}

test "a superscript is closed up, in however many pieces it's marked up" {
  becomes("<sup>#1,#2,#3</sup>", "<sup>#1–#3</sup>")
  becomes("<sup>#1</sup>–<sup>#3</sup>", "<sup>#1</sup><sup>–</sup><sup>#3</sup>")
  pieces: Text = each(
    "@r1:<sup>1</sup>@<sup>,</sup>@r2:<sup>2</sup>@<sup>,</sup>@r3:<sup>3</sup>@",
    "@r1:<sup>1,</sup>@@r2:<sup>2,</sup>@@r3:<sup>3</sup>@",
  )

  becomes(pieces, "@r1:<sup>1</sup>@<sup>–</sup>@r3:<sup>3</sup>@")
}

test "numbers stay written out unless they're references in one pair of brackets or superscript" {
  paragraph: Text = each(
    "(Figs. @f1:1@, @f2:2@, @f3:3@)",
    "Eqs. [@e1:1@, @e2:2@, @e3:3@]",
    "(a) Refs. #1, #2, #3 (b)",
    "([#1], [#2], [#3])",
    "<sup>[#1],[#2],[#3]</sup>",
    "<sup>#1</sup>,<sup>#2</sup>,<sup>#3</sup>",
    "(Refs. #1, #2, #3</p><p>b)",
    "(</p><p>Refs. #1, #2, #3 b)",
    "(beams<fn>Refs. #1, #2, #3</fn>)",
  )

  stays(paragraph)
}

test "only a comma joins a run" {
  between: Text = each("; ", " and ", ", and ", ", Ref. ", " ", ", @r9:@", "@r9:,@")
  becomes("[#1, #2, #3{between}#4, #5]", "[#1–#3{between}#4, #5]")
}

test "a typed number, a broken link and a number with a letter are in no run" {
  stays(each("[1, 2, 3]", "[#1, 2, #3]", "[#1, #2b, #3]", "[#1a, #2, #3]"))
  odd: Text = each("4", "@r99:4@", "#4b", "@r4:4(b)@")
  becomes("[#1, #2, #3, {odd}]", "[#1–#3, {odd}]")
}

test "a link that holds a whole run keeps all its targets" {
  becomes("@r3 r1 r2 r5:[1, 2, 3, 5]@", "@r3 r1 r2 r5:[1–3, 5]@")
  becomes("@r1:Lee [1-3]@", "@r1 r2 r3:Lee [1–3]@")
}

test "a link that holds only part of a run loses the targets of the middle" {
  becomes("@r1 r2:[1, 2@, @r3 r4:3, 4]@", "@r1:[1@–@r4:4]@")
  becomes("[#1, @r2 r3 r4:2–4@, #5]", "[#1–#5]")
  becomes("[@r1 r2:1, 2, @#3]", "[@r1:1–@#3]")
  becomes("[@r1 r2 r3 r5 r6:1–3, 5, 6@, #7]", "[@r1 r2 r3 r5:1–3, 5@–#7]")
  becomes("[@r1 r2:2, 1, 2@, #3, p. 4]", "[@r1 r2:2, 1@–#3, p. 4]")
}

test "markup that held only the middle goes, and the rest stays" {
  becomes(
    "[<bold>#1</bold>, <bold><italic>#2</italic></bold>, <bold>#3</bold>]",
    "[<bold>#1</bold>–<bold>#3</bold>]",
  )
  becomes("[#1<x>, </x>#2<x>, </x>#3]", "[#1<x>–</x>#3]")
  becomes("[#1, <bold>#2, #3</bold>]", "[#1–<bold>#3</bold>]")
  becomes(
    `[#1, <?new?><sc id="a">#2</sc><!-- b -->, <target/>#3]`,
    `[#1–<?new?><sc id="a"></sc><!-- b --><target/>#3]`,
  )
}

test "a citation in the bibliography is closed up too" {
  (before, after) =
    (samples.with_links(linked("[#1, #2, #3]")), samples.with_links(linked("[#1–#3]")))
  expect closed(in_order("").replace("Work 5", before)) == in_order("").replace("Work 5", after)
}

test "the dash is an entity if the encoding lacks it, even in CDATA" {
  declaration = `<?xml version="1.0" encoding="ISO-8859-1"?>`
  written = closed(declaration + in_order(linked("[#1, #2, #3] @r1 r2 r3:<![CDATA[(1,2,3)]]>@")))
  expect plain.inside(plain.without_links(written), "<p>", "</p>")
    == "[1&#8211;3] <![CDATA[(1]]>&#8211;<![CDATA[3)]]>"
  becomes("[#1<![CDATA[, ]]>#2, #3]", "[#1<![CDATA[–]]>#3]")
}

test "a citation that would read differently stays, and holds back no other" {
  row = "[*]. [#1, @r2 r3:2, 3 Lee@]. [*]. ".repeat(each(1, 2))
  becomes(row.replace("*", "#4, #5, #6"), row.replace("*", "#4–#6"))
  stays("[#1, @r2 r3:2, 3 Lee@]")
}

// What a citation does with one of the ten references.
type Choice = left_out | own_link | shared_link | bold_link

table Around | before: Str   | after: Str {
  square     | "["           | "]"
  round      | "(see Refs. " | ")"
  raised     | "tests<sup>"  | "</sup>"
}

// A number is hidden just if both of its neighbors are cited.
fn plain_ranges(numbers: [Int]) -> Text {
  var text = ""
  for n in numbers {
    if numbers.has(n - 1) and numbers.has(n + 1) { continue }
    text.add(if numbers.has(n - 1) and numbers.has(n - 2) { "–{n}" } else { ", {n}" })
  }

  text.trim_prefix(", ")
}

test "any citation matches a plain model, and can be written out again" (
  choices: [Choice; 10],
  around: Around,
) {
  var groups = List<List<Int>>()
  for at, choice in choices {
    if choice == :left_out { continue }
    if choice != :shared_link or groups.is_empty() { groups.push([]) }
    groups[groups.size - 1].push(at + 1)
  }

  written = groups.map(group => {
    link = "@{group.map(n => "r{n}").join(" ")}:{group.map(n => "{n}").join(", ")}@"
    if choices[group[0] - 1] == :bold_link { "<bold>{link}</bold>" } else { link }
  })

  numbers = groups.flat_map(group => group)
  after = closed(in_order("{around.before}{written.join(", ")}{around.after}"))
  expect plain.without_links(after).replace("<bold>", "").replace("</bold>", "")
    == plain.without_links(in_order("{around.before}{plain_ranges(numbers)}{around.after}"))

  again = plain.inside(renumber.correct(after).file.utf8_lossy(), "<p>", "</p>")
  expect plain.links_in(again).flat_map(link => link.ids) == numbers.map(n => "r{n}")
}

// Entry 5 lists two works, r5a and r5b, and entry 8 has one, r8a.
fn with_works(paragraph: Str) -> Text {
  in_order(linked(paragraph))
    .replace("Work 5", `<citation id="r5a">Berg</citation><citation id="r5b">Kim</citation>`)
    .replace("Work 8", `<citation id="r8a">Patel</citation>`)
}

test "a link that's named, or that points to one of its entry's works, isn't dropped" {
  kept = `[#1, <xref id="x2" ref-type="bibr" rid="r2">2</xref>, #3] [#4, @r5b:5@, #6]`
  piers = `[#7, <xref id="x8" ref-type="bibr" rid="r8">8</xref>, #9]`
  above = `<xref ref-type="other" rid="x2">above</xref>`
  expect closed(with_works("{kept} {piers} {above}")) == with_works("{kept} [#7–#9] {above}")
}

// How a citation links to entry 5, and what else the article has.
table Fifth  | link: Str                                        | other: Str               | is_needed: Bool {
  whole      | "@r5:5@"                                         | ""                       | false
  both_works | "@r5a r5b:5@"                                    | ""                       | false
  first_work | "@r5a:5@"                                        | ""                       | true
  last_work  | "@r5b:5@"                                        | ""                       | true
  with_id    | `<xref id="x" ref-type="bibr" rid="r5">5</xref>` | `<sc id="xx" rid="xx"/>` | false
  named      | `<xref id="x" ref-type="bibr" rid="r5">5</xref>` | `<sc rid="r1 x"/>`       | true
  addressed  | `<xref id="x" ref-type="bibr" rid="r5">5</xref>` | `<uri href="#x"/>`       | true
}

test "a link that a range couldn't stand for is in no run, and the others are closed up around it" (
  fifth: Fifth,
  is_cited: [Bool; 10],
) {
  numbers = List.filled_by(10, at => at + 1).filter(n => n == 5 or is_cited[n - 1])
  links = numbers.map(n => match n {
    5 => copy fifth.link
    8 => "@r8a:8@"
    else => "#{n}"
  })

  after = closed(with_works("[{links.join(", ")}]{fifth.other}"))
  pieces = if fifth.is_needed {
    numbers.chunks_by(n => (n - 5).sign()).map(run => copy run)
  } else {
    [numbers]
  }

  printed = pieces.map(piece => plain_ranges(piece)).join(", ")
  expect plain.without_links(after) == plain.without_links(with_works("[{printed}]{fifth.other}"))
  expect not fifth.is_needed or after.contains(samples.with_links(fifth.link))
}

test "a link to one work of an entry keeps it, wherever sorting puts its number" (order: [u8; 4]) {
  links: List<Text> = ["#3", "#4", "@r5b:5@", "#6"]
  shuffled = [0, 1, 2, 3].sorted_by(at => order[at]).map(at => links[at])
  expect closed(with_works("[{shuffled.join(", ")}]")) == with_works("[{links.join(", ")}]")
}

test "a link to one work keeps it when it's sorted into a range's place, or beside the other work" {
  expect closed(with_works("[#1–#2, #6–#7, @r5b:5@]")) == with_works("[#1, #2, @r5b:5@, #6, #7]")
  expect closed(with_works("[#7–#10, @r5b:5@, #1]")) == with_works("[#1, @r5b:5@, #7–#10]")
  expect closed(with_works("[@r5b:5@, #1, @r5a:5@]")) == with_works("[#1, @r5b r5a:5@]")
  apart = with_works("[@r5b:5@], [@r5a:5@]")
  expect closed(apart) == apart
}
