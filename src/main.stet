// The command line, and all reading and writing of files.
must only panic explicitly

import cli
import io
import system
import ./allowance { Tolerances }
import ./c_file { Accuracy, Header }
import ./check
import ./grid { Grid }
import ./number { Places }
import ./parser { Parser }
import ./problem { Problem }
import ./question { Refusal }
import ./report
import ./thinning

// The only thing that's ever saved is a text that has just passed the check. That was against the
// table, the columns and the tolerances that the command line names, and the text keeps the promise
// for those.
claim before io.save(_, bytes) {
  any cli.read<Options>(_, _, _, _, _) returned options {
    options.command is :pack(named, asked)
      and any Tolerances.read(overall, zones) returned tolerances {
        overall == asked.tolerance
          and zones == asked.zones
          and last parse(input, _) returned parser
          and input == named.path()
          and parser.ignored == asked.ignored
          and last check.passes(checked, text) returned true
          and bytes == text.bytes
          and checked.stands_for(parser.sheet, tolerances)
          and Header.read(text) is some(header)
          and check.keeps_promise(header.table, parser.sheet, tolerances)
      }
  }
}

// The only file that's ever replaced is one that was found to be empty, or a header.
claim before io.save(path, _) { last must_keep(path) returned false }

// That finding isn't stale: it was made once all the input had been read, and the header checked.
claim before io.save(path, _) {
  (after parse(_, _) returned _ { must_keep(path) returned false })
    and (after check.passes(_, _) returned _ { must_keep(path) returned false })
}

// `ask` prints nothing but the answer to the question on the command line.
claim before io.write_stdout(bytes) {
  any cli.read<Options>(_, _, _, _, _) returned options {
    options.command is :ask(_, coordinates)
      and last Header.read returned some(header)
      and last question.answer(table, words) returned answer
      and table == header.table
      and words == coordinates
      and bytes == "{answer}\n".bytes
  }
}

claim never uses files except [files.read, io.save]

// Thins a lookup table until it fits a small controller.
data Options { command: Command }

type Command =
  | pack(table: cli.FileOrDash, Pack)  // thin a table, write it with its reader as C, and report
  | ask(header: cli.File, coordinates: List<Text>)  // ask a packed table, as in speed=900 heat=20

data Pack {
  tolerance: Text,  // how far an answer may be from an entry: 0.05, 1% or 1%+0.05
  ignored: List<Text>,  // leave out a column, which needn't hold numbers
  zones: List<Text>,  // also hold a part of the table to a tolerance, as in speed=1400:1600,0.2%
  out: cli.File,  // the C header to write
  places: List<Text>,  // have the reader count a column with N decimal places
  entries: report.Listed = 3,  // name up to N entries for each breakpoint, worst first
}

Options is cli.Cli { command as "COMMAND" }

Pack is cli.Cli {
  tolerance as "-t --tolerance TOLERANCE",
  ignored as "--ignore NAME",
  zones as "--zone ZONE",
  out as "-o --out FILE",
  places as "--places NAME=N"
}

// Unlike an io.Error from reading, this exits with 3.
data WriteFailed { message: Text }

fn pack(input: Path?, options: Pack) {
  // The file at --out also has to be safe to replace before any input is read.
  claim before parse(_, _) { must_keep(options.out.path()) returned false }

  tolerances = Tolerances.read(options.tolerance, options.zones)
  places = read_places(options.places)

  // `must_keep` goes only by contents, so it would let the input be replaced if that started as a
  // header does. This also names the likely slip.
  if input is some(path) and io.is_same_file(path, options.out.path()) {
    fail Problem { message: "--out is the input, which would be lost" }
  }

  refuse_to_lose(options.out.path())
  grid = Grid.of_sheet(parse(input, options.ignored).sheet, tolerances, places)
  draft = thinning.thin(grid)
  table = draft.table(grid)
  text = Header {
    prefix: c_file.prefix_for(options.out.text()),
    accuracy: Accuracy.of_allowances(grid.allowances),
    table,
  }.text()

  if not check.passes(grid, text) { failed_its_check() }

  // The file may have changed meanwhile, as it does if `tee` is writing the input to it.
  refuse_to_lose(options.out.path())
  io.save(options.out.path(), text) catch e { fail WriteFailed { message: "{e}" } }
  io.with_stdout(add => report.write(grid, draft, options.entries, add)) catch e {
    fail WriteFailed { message: "the table was saved, but its report is incomplete: {e}" }
  }
}

fn refuse_to_lose(out: Path) {
  would_be_lost = must_keep(out) catch e { fail WriteFailed { message: "{e}" } }
  if would_be_lost {
    fail Problem {
      message: "--out is neither empty nor a header that thin wrote, and would be lost",
    }
  }
}

// Standard input may have come from any file, so only a file's contents can show that it's safe to
// replace.
fn must_keep(path: Path) -> Bool {
  // An existing file is always opened, and one that can't be read is never taken to be safe.
  claim if succeeds {
    last io.stat(path) returned stat and (stat?.kind is not some(:file) or io.reader(path) called)
  }

  claim if succeeds {
    io.stat never failed and io.reader never failed and io.Reader.fill never failed
  }

  // An ordinary file may be replaced just if it's empty, or starts as thin's headers do.
  claim never uses files except [files.read]
  claim every contents: List<u8> {
    if succeeds and io.holds(path.display(), contents) {
      last io.stat(path) returned stat
        and result == (stat?.kind is some(:file) and not is_expendable(contents))
    }
  }

  if io.stat(path)?.kind is not some(:file) { return false }
  var reader = io.reader(path)
  reader.fill(c_file.signature.size) > 0 and not reader.buffered().starts_with(c_file.signature)
}

spec fn is_expendable(contents: [u8]) -> Bool {
  contents.is_empty()
    or "// A lookup table and its reader, written by thin.".bytes.is_prefix_of(contents)
}

// This panic has its own function so that main's claim can allow it by name. Naming `pack` there
// would allow any other panic in `pack` too.
fn failed_its_check() -> never {
  panic("the packed table failed its check, so it wasn't written")
}

fn read_places(choices: [Text]) -> Map<Text, Places> {
  var places = Map<Text, Places>()
  for choice in choices {
    (name, count) = choice.cut_last('=')
    if count?.to_int() is some(n) and Places.of(n) is some(chosen) and not places.has(name) {
      places[name] = chosen
    } else {
      fail Problem { message: "--places: expected NAME=N, once for a column, but found {choice}" }
    }
  }

  places
}

fn parse(input: Path?, ignored: [Text]) -> Parser {
  // A bad line is never skipped.
  claim if succeeds { Parser.add_line never failed }
  claim if succeeds { result.ignored == ignored }

  var parser = Parser(ignored)
  io.reader_or_stdin(input).each_line(line => parser.add_line(line))
  parser
}

fn ask(path: Path, coordinates: [Text]) {
  claim never panics except ["deep recursion"]
  claim never uses Stdout except [io.write_stdout]

  // A header may have been through a tool that changes line endings.
  header = Header.read(io.read_text(path).replace("\r\n", "\n"))
    else fail Problem { message: "that isn't a header that thin wrote, or it has been edited" }

  answer = question.answer(header.table, coordinates)
  io.write_stdout("{answer}\n") catch e { fail WriteFailed { message: "{e}" } }
}

fn run(command: Command) {
  match command {
    :pack(table, options) => pack(table.path(), options)
    :ask(header, coordinates) => ask(header.path(), coordinates)
  }
}

fn report_error(exit_code: u8, message: Str) -> u8 {
  io.report(exit_code, "thin: {system.unquoted_line(message)}")
}

fn main() -> u8 {
  // Nothing crashes, here or in a library, unless thinning fails one of its two run-time checks.
  // The recursions go one call deeper for each axis. `stet prove` says that the list doesn't need
  // the two functions, but without them the claim isn't proved.
  claim never panics except [failed_its_check, report.reason_to_keep, "deep recursion"]

  // Exit code 1 means a question that's out of range, and such a question never gets another.
  claim if run called { (result == 1) == (question.answer failed Refusal(_)) }

  // But for --help, exit code 0 means that a header was saved or an answer was printed.
  claim if result == 0 {
    run never called or io.save returned _ or io.write_stdout returned _
  }

  options = cli.read<Options>("thin", reject_repeats: true) catch e { return cli.report(e) }
  run(options.command) catch e {
    return match e {
      Refusal(refusal) => report_error(1, refusal.message)
      Problem(problem) => report_error(2, problem.message)
      io.Error(reason) => report_error(2, "{reason}")
      WriteFailed(failure) => report_error(3, failure.message)
    }
  }

  0
}
