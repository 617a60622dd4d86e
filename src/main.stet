// crossid [--no-shorthand] CATALOG LOG...
//
// Reads the files, and prints the report. Nothing is printed unless every file can be used.
import cli
import io
import system
import ./catalog
import ./key_search
import ./links { Linker }
import ./logs
import ./report
import ./season

// Links observing log entries to the objects of a catalog.
data Options {
  catalog: cli.File,   // an object on each line, with its designations separated by | or tabs
  logs: LogFiles,      // an entry on each line, after an optional YYYY-MM-DD (- is standard input)
  no_shorthand: Bool,  // don't read lists and ranges, such as M81/82 and M36-38
}

type LogFiles = List<cli.FileOrDash> where it.size > 0

Options is cli.Cli { catalog as "CATALOG", logs as "LOG" }

type Failure = bad_input(messages: List<Text>) | output_lost(io.Error)

fn bad_line(name: Str, line_number: Int, message: Str) -> Failure {
  :bad_input(["{name}:{line_number}: {message}"])
}

// Reads standard input if there's no path. Lines may end with LF, CR LF or CR.
fn read_text(name: Str, path: Path?) -> Text {
  bytes = io.reader_or_stdin(path).read_all() catch e { fail Failure.bad_input([e.unquoted()]) }
  var text = ""
  for index, line in bytes.replace("\r\n", "\n").replace("\r", "\n").split('\n').list() {
    text.add(line.utf8() else fail bad_line(name, index + 1, "the line isn't UTF-8"))
    text.add("\n")
  }

  text
}

fn read_catalog(file: cli.File) -> Linker {
  claim if succeeds {
    any read_text(_, _) returned contents { identical(result.catalog, catalog.parse(contents)) }
  }

  name: Str = file.text()
  text = read_text(name, file.path())
  Linker(catalog.parse(text)) catch e {
    fail Failure.bad_input(match e {
      catalog.InvalidCatalog(invalid) =>
        invalid.problems.map(problem => "{name}:{problem.line_number}: {problem.message()}")
      key_search.TooManyKeys(_) => ["{name}: searching for these designations would take over 4 GB"]
    })
  }
}

fn read_log(file: cli.FileOrDash) -> List<logs.Entry> {
  claim if succeeds {
    any read_text(log_name, _) returned contents { result == logs.parse(log_name, contents) }
  }

  name: Str = if file.path() is none { "stdin" } else { file.text() }
  text = read_text(name, file.path())
  logs.parse(name, text) catch e {
    fail bad_line(name, e.line_number, "{e.written} isn't a date")
  }
}

fn read_logs(files: [cli.FileOrDash]) -> List<logs.Entry> {
  // Each log is read, and its entries are kept.
  claim if succeeds { read_log.calls.size == files.size }
  claim if succeeds {
    every file in files {
      any read_log(given) returned found {
        identical(given, file) and every entry in found { result.has(entry) }
      }
    }
  }

  claim if succeeds {
    every entry in result {
      any read_log(_) returned found { found.has(entry) }
    }
  }

  var entries = List<logs.Entry>()
  for file in files { entries.append(read_log(file)) }
  entries
}

fn run(options: Options) {
  // All that's printed is the report of those entries, linked with that catalog.
  claim never uses Stdout except [report.write]
  claim report.write.calls.size <= 1
  claim if succeeds { report.write returned _ }
  claim before report.write(used, written) {
    any read_catalog(file) returned loaded {
      any read_logs(files) returned entries {
        identical(file, options.catalog)
          and identical(files, options.logs)
          and identical(used, loaded.catalog)
          and written == season.cross_identify(loaded, entries, not options.no_shorthand)
      }
    }
  }

  linker = read_catalog(options.catalog)
  linked = season.cross_identify(linker, read_logs(options.logs), not options.no_shorthand)
  report.write(linker.catalog, linked) catch e { fail Failure.output_lost(e) }
}

fn main() -> u8 {
  options = cli.read<Options>("crossid") catch e { return cli.report(e) }
  run(options) catch failure {
    match failure {
      :bad_input(messages) => {
        for message in messages { Log.line("crossid: {system.unquoted_line(message)}") }
        return 2
      }
      :output_lost(e) => return io.report(3, "crossid: the report is incomplete: {e}")
    }
  }

  0
}
