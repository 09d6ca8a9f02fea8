// These tests run the real main on a simulated machine.
import server/scenarios { CommandResult, check_all_or_nothing, read_file, run_command, write_file }

const article = "<article><p>Steel &amp; timber</p></article>\n"

fn with_tool(scene: fn()) {
  scenarios.run(main, autostart: false, files: [("in", article), ("out", "earlier")], scene)
}

test "an article with nothing to correct is written as it is" with scenarios {
  with_tool(() => {
    expect run_command("in out") == CommandResult {}
    expect read_file("out") == article
  })
}

test "a run that fails says why, and changes no file" with scenarios {
  with_tool(() => {
    write_file("broken", "<article>")
    expect run_command("broken out") == CommandResult {
      exit_code: 1,
      stderr: "renumber: broken: it isn't well-formed XML: no element found: line 1, column 9\n",
    }

    expect run_command("x out")
      == CommandResult { exit_code: 2, stderr: "renumber: \"x\": no such file or folder\n" }
    expect run_command("in ./in") == CommandResult {
      exit_code: 2,
      stderr: "renumber: the output would replace the article, so give it another name\n",
    }

    expect run_command("in").exit_code == 2
    expect read_file("in") == article and read_file("out") == "earlier"
  })
}

test "whatever fails, the output is the old file or the whole article" with scenarios {
  with_tool(() => check_all_or_nothing("in out"))
}
