// The command. No other module reads or prints anything.
import cli
import io
import scan
import ./report
import ./source { Problem }

const exit_refused: u8 = 1
const exit_bad_input: u8 = 2
const exit_output_lost: u8 = 3

// Translates the recursive equations in FILE, or in standard input, into folds.
data Options { file: cli.File? }

Options is cli.Cli { file as "FILE" }

fn main() -> u8 {
  // No problem is ever hidden behind an exit code of 0.
  claim if result == 0 {
    every report.of(_) returned found { found.problems.is_empty() }
  }

  options = cli.read<Options>("folds") catch e { return cli.report(e) }
  bytes = io.reader_or_stdin(options.file?.path()).read_all() catch e {
    return io.report(exit_bad_input, "folds: {e}")
  }

  text = bytes.utf8() else return io.report(exit_bad_input, "folds: the input isn't UTF-8")
  name = if options.file is some(file) { "{file.text()}" } else { "<stdin>" }
  run(name, with_lf_endings(text.trim_prefix("\u{feff}")))
}

fn with_lf_endings(text: Str) -> Text { text.replace("\r\n", "\n").replace("\r", "\n") }

fn run(name: Str, text: Str) -> u8 {
  // Only an LF ends a comment, starts a declaration or counts as a line in a message.
  proved require not text.bytes.has('\r')

  // It exits with 0 only if there's no problem, and with 1 only once the problems are printed.
  claim if result == 0 {
    any report.of(_) returned found { found.problems.is_empty() }
  }

  claim if result == exit_refused {
    any report.of(_) returned found {
      not found.problems.is_empty() and print_problems(problems: found.problems) called
    }
  }

  found = report.of(text) catch mistake {
    print_problems(name, text, [mistake])
    return exit_bad_input
  }

  io.with_stdout(add => add(found.output())) catch e {
    return io.report(exit_output_lost, "folds: the output is incomplete: {e}")
  }

  print_problems(name, text, found.problems)
  if found.problems.is_empty() { 0 } else { exit_refused }
}

fn print_problems(name: Str, text: Str, problems: [Problem]) {
  lines = scan.LineIndex(text)
  for problem in problems {
    position = lines.position(problem.at)
    io.print_error("{name}:{position.line}:{position.column}: {problem.message}")
  }
}
