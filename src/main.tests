// These tests run the real main on a simulated machine.
import server/scenarios { CommandResult, check_all_or_nothing, read_file, run_command, write_file }
import ./samples { papers }

const article = "<article><p>Steel &amp; timber</p></article>\n"

fn with_tool(scene: fn()) {
  scenarios.run(main, autostart: false, files: [("in", article), ("out", "earlier")], scene)
}

test "an article with nothing to correct is written as it is" with scenarios {
  with_tool(() => {
    expect run_command("in out") == CommandResult {}
    expect read_file("out") == article
  })
}

test "the corrected article is written, and the report is printed" with scenarios {
  with_tool(() => {
    write_file("in", samples.source("See @f2:Fig. 2@.", "\n" + samples.figures("1 2")))
    expect run_command("in out") == CommandResult {
      stdout: """
        Renumbered:
          line 2: figure 1 is now figure 2
          line 2: figure 2 is now figure 1
        Uncited:
          line 2: figure 2

        """,
    }

    expect read_file("out") == samples.source("See @f2:Fig. 1@.", "\n" + samples.figures("2 1"))
  })
}

test "every unclear citation is listed, and nothing is written" with scenarios {
  with_tool(() => {
    write_file("in", samples.source("@f2:2@–@f1:1@ then\n@f1:1–3@", samples.figures("1 2")))
    expect run_command("in out") == CommandResult {
      exit_code: 1,
      stderr: """
        Nothing was written, because:
          line 1: the citation at "2" has the range "2–1", which runs backward
          line 2: the link "1–3" needs figure 3, and there's none

        """,
    }

    expect read_file("out") == "earlier"
  })
}

test "a correction that fails its audit isn't saved" with scenarios {
  with_tool(() => {
    write_file("in", samples.source("[@r1:1@–<![CDATA[3]]>]", samples.references("1 2 3")))
    expect run_command("in out") == CommandResult {
      exit_code: 1,
      stderr: "renumber: nothing was written, since the correction would change the prose or the entries\n",
    }

    expect read_file("out") == "earlier"
  })
}

test "a run that fails says why, and changes no file" with scenarios {
  with_tool(() => {
    write_file("broken", "<article>")
    expect run_command("broken out") == CommandResult {
      exit_code: 1,
      stderr: "renumber: broken: it isn't well-formed XML: no element found: line 1, column 9\n",
    }

    expect run_command("x out")
      == CommandResult { exit_code: 2, stderr: "renumber: \"x\": no such file or folder\n" }
    expect run_command("in ./in") == CommandResult {
      exit_code: 2,
      stderr: "renumber: the output would replace the article, so give it another name\n",
    }

    expect run_command("in in") == run_command("in ./in")
    expect run_command("in").exit_code == 2
    expect read_file("in") == article and read_file("out") == "earlier"
  })
}

test "whatever fails, the output is the old file or the whole article" with scenarios {
  with_tool(() => check_all_or_nothing("in out"))
}

const lee_twice: List<Text> = papers[..4] + [papers[3]]

// Writes an article that has a line for each paragraph and each item.
fn write_article(paragraphs: List<Text>, entries: [Text], figures: Size = 0, equations: Size = 0) {
  lines = paragraphs.map(paragraph => "<p>{paragraph}</p>")
    + samples.figure_lines(figures)
    + samples.equation_lines(equations)
    + samples.entry_lines(entries)
  write_file("in", samples.article_of(lines))
}

fn report_of(command: Str) -> Text {
  outcome = run_command(command)
  expect outcome.exit_code == 0 and outcome.stderr == ""
  outcome.stdout
}

// Runs on an article of one paragraph and these items, and returns the report.
fn report_on(paragraph: Str, items: List<Text>) -> Text {
  write_file("in", samples.article_of(["<p>{paragraph}</p>"] + items))
  report_of("in out")
}

fn has_written(text: Str) -> Bool {
  read_file("out") is some(written) and written.contains(samples.with_links(text))
}

test "a deleted entry is left out of its range, and a link to it is reported" with scenarios {
  with_tool(() => {
    list = samples.entry_lines(papers[..4]).filter(line => not line.contains(`id="r3"`))
    paragraphs = "Tests [@r1:1@–@r4:4@] agree.</p>\n<p>So does a deleted paper [@r3:3@]."
    expect report_on(paragraphs, list) == """
      Renumbered:
        line 7: reference 4 is now reference 3
      Numbers that link to nothing:
        line 2: "1–4" hid 1 number that no label has, now left out
        line 3: the link "3" names a missing id: r3

      """

    expect has_written("[@r1:1@, @r2:2@, @r4:3@] agree") and has_written("paper [@r3:3@]")
  })
}

test "a new figure gets a number, a continued one shares its own, and an appendix's is left alone"
    with scenarios {
  with_tool(() => {
    figures: List<Text> = [
      `<fig id="f1"><label>Fig. 1</label><caption><p>Loads.</p></caption></fig>`,
      `<fig id="f2"><label>Fig. 2</label><caption><p>Test rig.</p></caption></fig>`,
      `<fig id="f3"><label>Fig. 2</label><caption><p>Test rig (continued).</p></caption></fig>`,
      `<fig id="f4"><label>Fig. X</label><caption><p>Cracks.</p></caption></fig>`,
      `<fig id="f5"><label>Fig. A1</label><caption><p>Gauges.</p></caption></fig>`,
    ]

    expect report_on("@f4:Fig. X@ formed in @f2:Fig. 2@ under @f1:Fig. 1@.", figures) == """
      Renumbered:
        line 3: figure 1 is now figure 3
        line 6: unnumbered figure is now figure 1
      Left as it was, so check by hand:
        line 7: the label "Fig. A1" isn't a plain figure number

      """

    expect has_written("@f4:Fig. 1@ formed in @f2:Fig. 2@ under @f1:Fig. 3@.")
  })
}

test "a lettered entry gets a number to itself, and an equation's own tag is reported"
    with scenarios {
  with_tool(() => {
    equation: Text = `<disp-formula id="e2"><label>(2)</label><tex-math>V = k b d \tag{2}</tex-math></disp-formula>`
    list = samples.entry_lines(papers[..3]).map(line => line.replace("<label>3", "<label>2a"))
    paragraph = "Haddad [@r3:2a@] fitted @e2:Eq. (2)@ to the tests [@r1:1@, @r2:2@]."
    expect report_on(paragraph, [equation] + list) == """
      Renumbered:
        line 3: equation 2 is now equation 1
        line 5: reference 1 is now reference 2
        line 6: reference 2 is now reference 3
        line 7: reference 2a is now reference 1
      Left as it was, so check by hand:
        line 3: equation 2 is now equation 1, but may show its old number too

      """

    expect has_written("Haddad [@r3:1@] fitted @e2:Eq. (1)@ to the tests [@r1:2@, @r2:3@].")
  })
}

test "an entry of two works stays, and tagged details merge a paper on a Roman page"
    with scenarios {
  with_tool(() => {
    lee = "{papers[3]} doi:10.1000/a1"
    preface = "<surname>Berg</surname> <article-title>Preface</article-title> <source>#</source> "
      + "<year>1998</year> <volume>4</volume> <fpage>xii</fpage>"
    list = samples.entry_lines([
      lee,
      "{lee}</mixed-citation><mixed-citation>{papers[1]}",
      preface.replace("#", "Eng Struct"),
      preface.replace("#", "Engineering Structures"),
    ])

    expect report_on("Tests [@r1:1@–@r4:4@] agree.", list) == """
      Merged:
        line 7: reference 4 was the same work as reference 3, and is now reference 3: Berg Preface Engineering Structures 1998 4 xii

      """

    expect has_written("Tests [@r1:1@, @r2:2@, @r3:3@] agree.")
  })
}

test "a later copy with more identifiers takes the first one's place" with scenarios {
  with_tool(() => {
    list = samples.entry_lines([papers[3], papers[0], "{papers[3]} doi:10.1000/a1 PMID: 5"])
    expect report_on("Tests [@r1:1@–@r3:3@] agree.", list) == """
      Renumbered:
        line 6: reference 3 is now reference 1
      Merged:
        line 4: reference 1 was the same work as reference 3, and is now reference 1: Lee J. Corroded stirrups. 2019.

      """

    expect has_written("Tests [@r3:1@, @r2:2@] agree.")
  })
}

test "a range after a plural's two numbers is listed as changed only if its end stays typed"
    with scenarios {
  with_tool(() => {
    write_article(
      ["The cracks are in Figs. 1 and 2 to 4.", "The loads are in Figs. @f1:1@ and @f2:2@—4."],
      [],
      figures: 4,
    )
    expect report_of("--link in out") == """
      Linked:
        line 2: "Figs. 1 and 2 to 4": figure 1 keeps its number; figure 2 keeps its number; figure 4 keeps its number
      Changed, so check by hand:
        line 3: figures 2 to 4 were read as a range

      """

    all = "Figs. @f1:1@ and @f2:2@, @f3:3@, @f4:4@."
    expect has_written("cracks are in {all}") and has_written("loads are in {all}")
  })
}

test "a range of references that runs backward makes no output file" with scenarios {
  with_tool(() => {
    write_article(["Tests [@r3:3@–@r1:1@] agree."], papers[..3])
    outcome = run_command("in new")
    expect outcome.exit_code == 1 and outcome.stdout == "" and outcome.stderr.contains("backward")
    expect read_file("new") is none
  })
}

test "new links count as first mentions, follow merges, and have their ranges written out"
    with scenarios {
  with_tool(() => {
    write_article(
      [
        "Lee [4] tested the rig shown in Fig. 2b, and fitted Eq. (2).",
        "Older models [1–3] use @e1:Eq. (1)@ and the truss of @f1:Fig. 1@, as others do [@r3:3@, 5].",
      ],
      lee_twice,
      figures: 2,
      equations: 2,
    )
    expect report_of("--link in out") == """
      Renumbered:
        line 4: figure 1 is now figure 2
        line 5: figure 2 is now figure 1
        line 6: equation 1 is now equation 2
        line 7: equation 2 is now equation 1
        line 9: reference 1 is now reference 2
        line 10: reference 2 is now reference 3
        line 11: reference 3 is now reference 4
        line 12: reference 4 is now reference 1
      Merged:
        line 13: reference 5 was the same work as reference 4, and is now reference 1: Lee J. Corroded stirrups. 2019.
      Linked:
        line 2: "[4]": reference 4 is now reference 1
        line 2: "Fig. 2b": figure 2 is now figure 1
        line 2: "Eq. (2)": equation 2 is now equation 1
        line 3: "[1–3]": reference 1 is now reference 2; reference 3 is now reference 4
        line 3: "[3, 5]": reference 5 is now reference 1

      """

    sorted = samples.with_links("as others do [@r4:1@, @r3:4@]")
    expect read_file("out") is some(written) and written.contains(sorted)
    expect report_of("out again") == "" and read_file("again") == read_file("out")
  })
}

test "a phrase that stays typed is reported with the final numbers" with scenarios {
  with_tool(() => {
    write_article(
      [
        "Tests [1, 9] and models [3–1] give x[2] for the design equation [2] that we use.",
        "Fig. 2 of Haddad [3, Fig. 1] is like Fig. 1 and 2 beams failed.",
        "Take Eq. (1) − Eq. (3) for the tests<sup>2</sup> and the beams² here.",
      ],
      papers[..3],
      figures: 2,
      equations: 3,
    )
    expect report_of("--link in out") == """
      Renumbered:
        line 11: reference 1 is now reference 2
        line 12: reference 2 is now reference 3
        line 13: reference 3 is now reference 1
      Uncited:
        line 5: figure 1
        line 6: figure 2
        line 7: equation 1
        line 8: equation 2
        line 9: equation 3
        line 11: reference 2: Okafor C. Struts and ties. 2004.
        line 12: reference 3: Novak P. Size effect in shear. 2011.
      Linked:
        line 3: "[3": reference 3 is now reference 1
      Numbers that link to nothing:
        line 2: "[1, 9]": reference 1 is now reference 2; no one reference was numbered 9
        line 2: "[3–1]": reference 3 is now reference 1; reference 1 is now reference 2
        line 2: "[2]": reference 2 is now reference 3
        line 2: "equation [2]": equation 2 keeps its number
        line 3: "Fig. 2": figure 2 keeps its number
        line 3: "Fig. 1": figure 1 keeps its number
        line 3: "Fig. 1 and 2": figure 1 keeps its number; figure 2 keeps its number
        line 4: "Eq. (1) − Eq. (3)": equation 1 keeps its number; equation 3 keeps its number
        line 4: "2": reference 2 is now reference 3
        line 4: "²": reference 2 is now reference 3

      """
  })
}

test "superscripts, ranges in words and panels are linked" with scenarios {
  with_tool(() => {
    write_article(
      [
        "Older tests<sup>2–4</sup> and struts<sup>@r1:1@</sup> used 50 mm<sup>2</sup> bars, as Figs. 2 to 4 show, unlike Figure 1(a).",
      ],
      papers[..4],
      figures: 4,
    )
    expect report_of("--link in out") == """
      Renumbered:
        line 3: figure 1 is now figure 4
        line 4: figure 2 is now figure 1
        line 5: figure 3 is now figure 2
        line 6: figure 4 is now figure 3
        line 8: reference 1 is now reference 4
        line 9: reference 2 is now reference 1
        line 10: reference 3 is now reference 2
        line 11: reference 4 is now reference 3
      Linked:
        line 2: "2–4": reference 2 is now reference 1; reference 4 is now reference 3
        line 2: "Figs. 2 to 4": figure 2 is now figure 1; figure 4 is now figure 3
        line 2: "Figure 1(a)": figure 1 is now figure 4

      """
  })
}

const intervals: List<Text> = [
  "On the interval [1, 2] and the interval [2, 3] we follow Haddad [3] and Novak [see 2].",
]

test "--keep leaves the phrases that it quotes" with scenarios {
  with_tool(() => {
    write_article(intervals, papers[..3])
    expect report_of("--link --keep '[1, 2]' --keep '[2, 3]' in out") == """
      Renumbered:
        line 4: reference 1 is now reference 3
        line 6: reference 3 is now reference 1
      Uncited:
        line 4: reference 3: Okafor C. Struts and ties. 2004.
      Linked:
        line 2: "[3]": reference 3 is now reference 1
        line 2: "[see 2]": reference 2 keeps its number
      Numbers that link to nothing:
        line 2: "[1, 2]": reference 1 is now reference 3; reference 2 keeps its number
        line 2: "[2, 3]": reference 2 keeps its number; reference 3 is now reference 1

      """
  })
}

test "--keep needs --link, and a phrase that it matches exactly" with scenarios {
  with_tool(() => {
    write_article(intervals, papers[..3])
    for options in ["--link --keep [1,2]", "--link --keep [3] --keep 3", "--keep '[1, 2]'"] {
      outcome = run_command("{options} in out")
      expect outcome.exit_code == 2 and outcome.stdout == "" and outcome.stderr.contains("--keep")
    }

    expect read_file("out") == "earlier"
  })
}

test "new links that would strand an \"Ibid.\" are refused" with scenarios {
  with_tool(() => {
    write_article(
      ["Haddad [3] is cited first, then a page [2] of Okafor [1]."],
      [papers[0], "Ibid., p. 12.", papers[2]],
    )
    outcome = run_command("--link in out")
    expect outcome.exit_code == 1 and outcome.stdout == ""
    expect outcome.stderr.contains("reference 2 would no longer follow reference 1")
    expect read_file("out") == "earlier"
  })
}

test "a range across unlike brackets is refused at its own line" with scenarios {
  with_tool(() => {
    write_article(["Struts [@r3:3@] through (5) rigs."], papers[..5])
    expect run_command("in out") == CommandResult {
      exit_code: 1,
      stderr: """
        Nothing was written, because:
          line 2: "3] through (5" is a range with one end in square brackets and the other in round ones, so bracket them alike, or, if it's no range, put a comma between them

        """,
    }

    expect run_command("--link in out") == run_command("in out")

    write_article(["Struts [@r1:1@],\n[@r3:3@] – (@r5:5@) were tested."], papers)
    outcome = run_command("in out")
    expect outcome.exit_code == 1 and outcome.stderr.contains(`line 3: "3] – (5" is a range`)

    write_article(["Struts [@r3:3@] – (@r5:5@) were tested."], papers[..5])
    closed = run_command("--ranges in out")
    expect closed.exit_code == 1 and closed.stdout == "" and closed.stderr.contains("line 2")
    expect read_file("out") == "earlier"
  })
}

test "--ranges goes by the merged and sorted references, and leaves figures" with scenarios {
  with_tool(() => {
    write_article(
      ["Corrosion [@r5:5@] matters, as tests [@r1:1@–@r4:4@] and Figs. @f1:1@–@f3:3@ show."],
      lee_twice,
      figures: 3,
    )
    expect report_of("--ranges in out") == """
      Renumbered:
        line 7: reference 1 is now reference 2
        line 8: reference 2 is now reference 3
        line 9: reference 3 is now reference 4
        line 10: reference 4 is now reference 1
      Merged:
        line 11: reference 5 was the same work as reference 4, and is now reference 1: Lee J. Corroded stirrups. 2019.

      """

    expect has_written("as tests [@r4:1@–@r3:4@] and Figs. @f1:1@, @f2:2@, @f3:3@ show.")
    expect report_of("--ranges out again") == "" and read_file("again") == read_file("out")
  })
}

test "--ranges leaves pairs and typed numbers, and the report quotes the original" with scenarios {
  with_tool(() => {
    write_article(
      [
        "Struts [@r1:1@, @r2:2@], beams [@r3:3@] and stirrups [@r4:4@] were tested.",
        "All agree [@r6:6@, @r3:3@, @r1:1@, @r5:5@, @r2:2@].",
        "So do the reviews [@r1:1@, @r2:2@, @r3:3@, @r6:6@, @r5:5@, 40].",
      ],
      papers,
    )
    expect report_of("--ranges in out") == """
      Renumbered:
        line 10: reference 5 is now reference 6
        line 11: reference 6 is now reference 5
      Numbers that link to nothing:
        line 4: "[1, 2, 3, 6, 5, 40]": no one reference was numbered 40

      """

    expect has_written("All agree [@r1:1@–@r3:3@, @r6:5@, @r5:6@].")
    expect report_of("out again") == """
      Numbers that link to nothing:
        line 4: "[1–3, 5, 6, 40]": no one reference was numbered 40

      """
  })
}

test "--ranges closes up what --link has linked" with scenarios {
  with_tool(() => {
    write_article(
      [
        "Stirrups<sup>@r4:4@</sup> corrode, as earlier tests<sup>1,2,4</sup> and models<sup>@r1 r2 r3:1–3@</sup> show.",
      ],
      papers[..4],
    )
    expect report_of("--link --ranges in out") == """
      Renumbered:
        line 4: reference 1 is now reference 2
        line 5: reference 2 is now reference 3
        line 6: reference 3 is now reference 4
        line 7: reference 4 is now reference 1
      Linked:
        line 2: "1,2,4": reference 1 is now reference 2; reference 2 is now reference 3; reference 4 is now reference 1

      """

    expect has_written("tests<sup>@r4:1@–@r2:3@</sup> and models<sup>@r1 r2 r3:2–4@</sup> show.")
    expect report_of("out again") == ""
  })
}
