// renumber [--link [--keep PHRASE]...] [--ranges] ARTICLE OUTPUT
//
// Writes the corrected article to OUTPUT, and prints what its authors should look at.
import cli
import io
import system
import ./audit
import ./closing
import ./etree
import ./linking { Linked }
import ./renumber
import ./report

// Renumbers the references, figures and equations of a JATS article by first mention.
data Options {
  article: cli.File,  // the article to read, which is never changed
  output: cli.File,   // where to write the corrected article
  link: Bool,         // first link the numbers that were only typed
  keep: List<Text>,   // with --link, leave typed each phrase that the report quotes so
  ranges: Bool,       // close up three or more consecutive references, as in [1–3]
} where link or keep.is_empty(), "--keep needs --link"

Options is cli.Cli {
  article as "ARTICLE", output as "OUTPUT", keep as "--keep PHRASE"
}

type SameFile {}

// The only thing that's ever written is a whole article, just as `correct` or `close_up` returned
// it.
claim never uses files except [io.is_same_file, io.read, io.save]

// It's corrected in the same way whether its links were made by hand or by `link`.
claim before io.save(_, saved) {
  any io.read(_) returned file {
    any renumber.correct(given) returned corrected {
      (saved == corrected.file or any closing.close_up(open) returned closed {
        open == corrected.file and saved == closed
      })
        and (given == file
          or any linking.link(typed, _) returned linked { typed == file and given == linked.file })
    }
  }
}

// It's never written over the original.
claim before io.save(output, _) {
  any io.read(article) returned _ { io.is_same_file(article, output) returned false }
}

fn run(options: Options) {
  claim if not options.link { linking.link never called }
  claim if not options.ranges { closing.close_up never called }

  // A run that succeeds has saved the article, and printed all of its notes.
  claim if succeeds {
    io.save returned _ and any renumber.correct(_) returned corrected {
      any io.write_stdout(printed) returned _ {
        if options.link {
          any linking.link(_, _) returned linked {
            printed == report.format(corrected.notes + linked.notes).bytes
          }
        } else {
          printed == report.format(corrected.notes).bytes
        }
      }
    }
  }

  if io.is_same_file(options.article.path(), options.output.path()) { fail SameFile {} }

  file = io.read(options.article.path())
  linked = if options.link { linking.link(file, options.keep) } else { Linked { file, notes: [] } }
  corrected = renumber.correct(linked.file)
  finished = if options.ranges { closing.close_up(corrected.file) } else { corrected.file }
  io.save(options.output.path(), finished)
  io.write_stdout(report.format(corrected.notes + linked.notes))
}

fn complain(exit_code: u8, message: Str) -> u8 {
  io.report(exit_code, "renumber: {system.unquoted_line(message)}")
}

fn main() -> u8 {
  options = cli.read<Options>("renumber") catch e { return cli.report(e) }
  run(options) catch e {
    return match e {
      etree.Unreadable(file) => complain(1, "{options.article}: {file.reason}")
      renumber.Refused(refused) => {
        io.print_error(report.format(refused.problems).trim_end())
        1
      }
      audit.Flaw(flaw) =>
        complain(1, "nothing was written, since the correction would {flaw.effect}")
      linking.NoSuchPhrase(kept) => complain(
        2,
        "--keep \"{kept.quotation}\" matches no phrase, so give it just as the report quotes it",
      )
      SameFile(_) => complain(2, "the output would replace the article, so give it another name")
      io.Error(error) => complain(2, "{error}")
    }
  }

  0
}
