// pinstack [--plan FILE] [--tolerance VOLTS] [FILE]...
//
// Reads pictures of connectors from the files, or from standard input if there are none, and
// reports which pins meet when the boards are stacked.
import cli
import io
import system
import ./labels
import ./pictures { Picture }
import ./plans { Plan }
import ./problems { Tolerance }
import ./report
import ./source

// Shows which pins meet when circuit boards are stacked. A FILE holds pictures like this one, in
// which * is the pin in the corner that all the boards share. With no FILE, reads standard input.
//
//     board: Power
//     connector: H1
//     view: top
//     VBAT supply 7.4V  * o  GND
//          TX out 3.3V  o o  NC
//
// A view is top or underside. A label is GND, NC, NAME ground, NAME nc, or NAME ROLE VOLTAGE, where
// ROLE is supply, load, out, in or io. Pins are counted, never measured, so don't leave a gap for a
// missing pin: draw it, and label it NC. Leave a space between a line such as ---- and a word.
//
// A plan lists what the teams have agreed, with a section like this one for each connector:
//
//     connector: H1
//     pins: 52
//     17 TX,RX 3V3
//     29-30,32 GND 0V required
//
// A row gives pins, the names that are allowed on them, and their voltage. A board may leave a pin
// nc unless it's required. A pin with no row is spare, and has to be nc on every board.
//
// Voltages have to be equal, unless you give a tolerance. With --tolerance 0.3V, a signal of 3V
// matches 3.3V on a contact or in the plan. But 0V only matches 0V, and opposite signs never match.
// A supply or a load always needs the same voltage as the other supplies and loads on its contact,
// and as its row of the plan.
//
// Exits with 0 if the stack is clean, 1 if it has problems, and 2 if the input is refused.
data Options {
  files: List<cli.File>,
  plan: cli.File?,         // also check the boards against the pin plan in FILE
  tolerance: Text = "0V",  // let voltages differ by up to VOLTS, from 0V to 1V
}

Options is cli.Cli {
  files as "FILE", plan as "--plan FILE", tolerance as "--tolerance VOLTS"
}

// Input that can't be used, with the message for the user.
type Refused { message: Text }

// Reads standard input if there's no file. `parse` is given the file's name and its text.
fn read_input<T: Owned>(file: cli.File?, parse: fn(Str, Str) -> T fails source.Refusal) -> T {
  name: Text = if file is some(named) { "{named.text()}" } else { "stdin" }
  bytes = io.reader_or_stdin(file?.path()).read_all() catch e { fail Refused { message: "{e}" } }
  text = bytes.utf8() else fail Refused { message: "{name}: this isn't UTF-8 text" }
  parse(name, text) catch source.Refusal(refusal) {
    fail Refused { message: "{name}:{refusal.line}: {refusal.reason}" }
  }
}

fn read_pictures(file: cli.File?) -> List<Picture> { read_input(file, pictures.read_all) }
fn read_plan(file: cli.File) -> Plan { read_input(file, (_, text) => plans.read(text)) }

fn check(files: [cli.File], plan_file: cli.File?, tolerance: Tolerance) -> report.Report {
  // A stack is only judged once every file has been read, and with all of their pictures.
  claim before report.check(judged, _, _) {
    read_pictures never failed
      and (files.size > 0 or read_pictures called)
      and (every file in files {
        any read_pictures(named) returned _ { named == file }
      })
      and every read_pictures(_) returned found {
        every picture in found { judged.has(picture) }
      }
  }

  // It's judged by the plan that was named, and by none if none was.
  claim before report.check(_, used, _) {
    if plan_file is some(file) {
      any read_plan(named) returned found { named == file and identical(used, some(found)) }
    } else {
      used is none
    }
  }

  claim before report.check(_, _, used) { used == tolerance }
  claim if succeeds { last report.check returned verdict and verdict == result }

  plan = if plan_file is some(file) { read_plan(file) } else { none }
  var all = List<Picture>()
  if files.is_empty() { all = read_pictures(none) }
  for file in files { all.append(read_pictures(file)) }
  report.check(all, plan, tolerance) catch misfit {
    fail Refused { message: "{misfit.picture.file}:{misfit.picture.line}: {misfit.reason()}" }
  }
}

// Prints the message on standard error, with any control characters escaped, and returns the code.
fn report_error(exit_code: u8, message: Str) -> u8 {
  io.report(exit_code, "pinstack: {system.unquoted_line(message)}")
}

fn check_and_print(files: [cli.File], plan_file: cli.File?, tolerance: Tolerance) -> u8 {
  // 0 and 1 mean that the whole report was printed, and say whether the stack is clean.
  claim if result <= 1 {
    any check(named, named_plan, used) returned checked {
      named == files
        and named_plan == plan_file
        and used == tolerance
        and io.printed() == checked.text.bytes
        and (result == 0) == checked.is_clean
    }
  }

  // 2 means that the input was refused, and then no table is printed.
  claim (result == 2) == (check failed _)
  claim if result == 2 { io.with_stdout never called }

  checked = check(files, plan_file, tolerance) catch refused {
    return report_error(2, refused.message)
  }

  io.with_stdout(print => print(checked.text)) catch e {
    return report_error(3, "the output is incomplete: {e}")
  }

  if checked.is_clean { 0 } else { 1 }
}

fn parse_tolerance(word: Str) -> Tolerance? { Tolerance.of(try labels.parse_volts(word)) }

fn main() -> u8 {
  options = cli.read<Options>("pinstack", reject_repeats: true) catch e { return cli.report(e) }
  tolerance = parse_tolerance(options.tolerance)
    else return report_error(2, "--tolerance has to be a voltage from 0V to 1V, such as 0.3V")
  check_and_print(options.files, options.plan, tolerance)
}
