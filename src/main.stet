// renumber ARTICLE OUTPUT
//
// Writes the corrected article to OUTPUT, and prints what its authors should look at.
import cli
import io
import system
import ./audit
import ./etree
import ./renumber
import ./report

// Renumbers the references, figures and equations of a JATS article by first mention.
data Options {
  article: cli.File,  // the article to read, which is never changed
  output: cli.File,   // where to write the corrected article
}

Options is cli.Cli { article as "ARTICLE", output as "OUTPUT" }

type SameFile {}

// The only thing that's ever written is a whole article, just as `correct` returned it.
claim never uses files except [io.is_same_file, io.read, io.save]

claim before io.save(_, saved) {
  any io.read(_) returned file {
    any renumber.correct(given) returned corrected { given == file and saved == corrected.file }
  }
}

// It's never written over the original.
claim before io.save(output, _) {
  any io.read(article) returned _ { io.is_same_file(article, output) returned false }
}

fn run(options: Options) {
  // A run that succeeds has saved the article, and printed all of its notes.
  claim if succeeds {
    io.save returned _ and any renumber.correct(_) returned corrected {
      any io.write_stdout(printed) returned _ { printed == report.format(corrected.notes).bytes }
    }
  }

  if io.is_same_file(options.article.path(), options.output.path()) { fail SameFile {} }

  corrected = renumber.correct(io.read(options.article.path()))
  io.save(options.output.path(), corrected.file)
  io.write_stdout(report.format(corrected.notes))
}

fn complain(exit_code: u8, message: Str) -> u8 {
  io.report(exit_code, "renumber: {system.unquoted_line(message)}")
}

fn main() -> u8 {
  options = cli.read<Options>("renumber") catch e { return cli.report(e) }
  run(options) catch e {
    return match e {
      etree.Unreadable(file) => complain(1, "{options.article}: {file.reason}")
      renumber.Refused(refused) => {
        io.print_error(report.format(refused.problems).trim_end())
        1
      }
      audit.Flaw(flaw) =>
        complain(1, "nothing was written, since the correction would {flaw.effect}")
      SameFile(_) => complain(2, "the output would replace the article, so give it another name")
      io.Error(error) => complain(2, "{error}")
    }
  }

  0
}
