// running-days [--previous OLD] [FILE]
//
// Reads the planners' dates from the named file, or from standard input if there's none, and prints
// a footnote for each train. Given a page that it printed earlier, it prints the next edition.
import cli
import io
import system
import ./editions { Edition }
import ./layout
import ./old_pages
import ./periods { Period }
import ./report
import ./timetables

// Turns the dates on which each train runs into a short footnote.
data Options {
  file: cli.FileOrDash?,
  previous: cli.File?,  // print the next edition of this page, keeping its symbols
}

Options is cli.Cli { file as "FILE", previous as "--previous OLD" }

// Each case holds the message for the user.
type Failure = bad_input(Text) | read_failed(Text) | write_failed(Text)

fn read_input(file: cli.FileOrDash?) -> List<u8> {
  reader = io.reader_or_stdin(file?.path())
  reader.read_all()
}

fn read_previous(file: cli.File, period: Period) -> Edition {
  page = io.reader(file.path()).read_all() catch e { fail Failure.read_failed("{e}") }
  old_pages.parse(page, period) catch mistake {
    fail Failure.bad_input("{file.text()}: line {mistake.line_number}: {mistake.message}")
  }
}

fn print_lines(lines: [Text]) fails io.Error {
  claim if succeeds { io.printed() == with_line_ends(lines) }

  io.with_stdout(printer => for line in lines { printer("{line}\n") })
}

spec fn with_line_ends(lines: [Text]) -> [u8] { lines.flat_map(line => "{line}\n".bytes) }

fn run(options: Options) {
  // It parses just what it read, and prints that timetable's page and nothing else.
  claim before timetables.parse(text) {
    any read_input(_) returned input { text.bytes == input }
  }

  claim if succeeds {
    any timetables.parse(_) returned timetable {
      any layout.lines(page) returned lines {
        report.is_page_of(page, timetable)
          and (if options.previous is none {
            report.comes_after(page, none)
          } else {
            any old_pages.parse(_, period) returned previous {
              period == timetable.period and report.comes_after(page, previous)
            }
          })
          and layout.shows(lines, page)
          and io.printed() == with_line_ends(lines)
      }
    }
  }

  // A file that's refused prints nothing.
  claim if fails Failure.bad_input(_) { io.printed() == "".bytes }

  input = read_input(options.file) catch e { fail Failure.read_failed("{e}") }
  text = input.utf8() else fail Failure.bad_input("the input isn't UTF-8")
  timetable = timetables.parse(text) catch mistake {
    fail Failure.bad_input("line {mistake.line_number}: {mistake.message}")
  }

  previous = options.previous.map(file => read_previous(file, timetable.period))
  lines = layout.lines(report.page(timetable, previous))
  print_lines(lines) catch e {
    fail Failure.write_failed("the output is incomplete: {e.text()}")
  }
}

// Prints the message on standard error, with any control characters escaped, and returns the code.
fn report_error(exit_code: u8, message: Str) -> u8 {
  io.report(exit_code, "running-days: {system.unquoted_line(message)}")
}

fn main() -> u8 {
  claim not (run returned _)
    or any layout.lines(_) returned lines { io.printed() == with_line_ends(lines) }
  claim if run failed _ { result != 0 }
  claim if run failed Failure.bad_input(_) { io.printed() == "".bytes }

  // Once the command line is understood, the exit code is 0 only if the page was printed.
  claim result != 0 or cli.read failed _ or run returned _

  options = cli.read<Options>("running-days") catch e { return cli.report(e) }
  run(options) catch failure {
    return match failure {
      :bad_input(message) => report_error(1, message)
      :read_failed(message) => report_error(2, message)
      :write_failed(message) => report_error(3, message)
    }
  }

  0
}
