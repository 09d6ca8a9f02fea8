// These tests run the real main on a simulated machine.
import server/scenarios { CommandResult, check_all_or_nothing, read_file, run_command, write_file }
import ./samples

const article = "<article><p>Steel &amp; timber</p></article>\n"

fn with_tool(scene: fn()) {
  scenarios.run(main, autostart: false, files: [("in", article), ("out", "earlier")], scene)
}

test "an article with nothing to correct is written as it is" with scenarios {
  with_tool(() => {
    expect run_command("in out") == CommandResult {}
    expect read_file("out") == article
  })
}

test "the corrected article is written, and the report is printed" with scenarios {
  with_tool(() => {
    write_file("in", samples.source("See @f2:Fig. 2@.", "\n" + samples.figures("1 2")))
    expect run_command("in out") == CommandResult {
      stdout: """
        Renumbered:
          line 2: figure 1 is now figure 2
          line 2: figure 2 is now figure 1
        Uncited:
          line 2: figure 2

        """,
    }

    expect read_file("out") == samples.source("See @f2:Fig. 1@.", "\n" + samples.figures("2 1"))
  })
}

test "every unclear citation is listed, and nothing is written" with scenarios {
  with_tool(() => {
    write_file("in", samples.source("@f2:2@–@f1:1@ then\n@f1:1–3@", samples.figures("1 2")))
    expect run_command("in out") == CommandResult {
      exit_code: 1,
      stderr: """
        Nothing was written, because:
          line 1: the citation at "2" has the range "2–1", which runs backward
          line 2: the link "1–3" needs figure 3, and there's none

        """,
    }

    expect read_file("out") == "earlier"
  })
}

test "a correction that fails its audit isn't saved" with scenarios {
  with_tool(() => {
    write_file("in", samples.source("[@r1:1@–<![CDATA[3]]>]", samples.references("1 2 3")))
    expect run_command("in out") == CommandResult {
      exit_code: 1,
      stderr: "renumber: nothing was written, since the correction would change the prose or the entries\n",
    }

    expect read_file("out") == "earlier"
  })
}

test "a run that fails says why, and changes no file" with scenarios {
  with_tool(() => {
    write_file("broken", "<article>")
    expect run_command("broken out") == CommandResult {
      exit_code: 1,
      stderr: "renumber: broken: it isn't well-formed XML: no element found: line 1, column 9\n",
    }

    expect run_command("x out")
      == CommandResult { exit_code: 2, stderr: "renumber: \"x\": no such file or folder\n" }
    expect run_command("in ./in") == CommandResult {
      exit_code: 2,
      stderr: "renumber: the output would replace the article, so give it another name\n",
    }

    expect run_command("in").exit_code == 2
    expect read_file("in") == article and read_file("out") == "earlier"
  })
}

test "whatever fails, the output is the old file or the whole article" with scenarios {
  with_tool(() => check_all_or_nothing("in out"))
}
