// frame-gauge MEASURED REFERENCE
//
// Only this file uses files and streams. The other modules take values and return values.
import cli
import io
import printf
import ./alignment
import ./point_file { Entries, Kind }
import ./report
import ./survey

// A refused frame gets no numbers: apart from the help, nothing is printed until it's accepted.
claim before io.with_stdout(_) { alignment.align returned _ }
claim never uses Stdout except [io.with_stdout, cli.read, cli.report]

// Aligns measured points on a vehicle frame with their reference positions, and prints how many
// millimeters each is off.
//
// Both files are CSV in millimeters, with a first line of name,x,y,z. MEASURED also has a column
// named weight, where a number above 0 makes the point a datum. Only datums influence the fit. It
// needs at least three that aren't near one line.
//
// Exits with 1 if the datums are refused, and with 2 for a mistake in the command or a file.
data Options {
  measured: cli.File,   // the points as measured in the shop
  reference: cli.File,  // where the points should be
}

Options is cli.Cli { measured as "MEASURED", reference as "REFERENCE" }

table Cause   | exit_code: u8 {
  refused     | 1
  bad_input   | 2
  lost_output | 101
}

type Failure { cause: Cause, message: Text }

// The message may quote a file, so it's made safe for a terminal, and kept to one line.
fn bad_input(message: Str) -> Failure {
  Failure { cause: :bad_input, message: printf.replace_control_chars(message) }
}

fn load(file: cli.File, kind: Kind) -> Entries {
  text = io.read_text(file.path()) catch e { fail bad_input(e.unquoted()) }
  point_file.parse(text, kind) catch e {
    fail bad_input("{file.text()}: line {e.line}: {e.problem.message()}")
  }
}

fn run(options: Options) {
  // It prints just the report of the points that it paired.
  claim if succeeds {
    any survey.pair(_, _) returned paired {
      any alignment.align(points) returned aligned {
        identical(points, paired.points)
          and io.printed() == report.text(aligned, paired.unmeasured).bytes
      }
    }
  }

  // Once a frame is accepted, no warning can fail the run. Only a report that's lost can.
  claim after alignment.align(_) returned _ { io.with_stdout called }
  claim if io.with_stdout returned _ { succeeds }

  // Each file plays the part that the command line gave it.
  claim before load(file, kind) {
    identical(file, if kind is :measured { options.measured } else { options.reference })
  }

  claim before survey.pair(first, second) {
    load(kind: :measured) returned first and load(kind: :reference) returned second
  }

  measured = load(options.measured, :measured)
  reference = load(options.reference, :reference)
  paired = survey.pair(measured, reference) catch e {
    fail bad_input(
      "{options.reference.text()} has no point named \"{e.name}\", but it was measured"
    )
  }

  aligned = alignment.align(paired.points) catch refusal {
    fail Failure { cause: :refused, message: report.explain(refusal) }
  }

  io.with_stdout(add => add(report.text(aligned, paired.unmeasured))) catch e {
    fail Failure { cause: :lost_output, message: "the report is incomplete: {e.unquoted()}" }
  }
}

fn main() -> u8 {
  // A run that didn't print its whole report never looks like a success to a script.
  claim if result == 0 and run called { run returned _ }
  claim if run returned _ { result == 0 }

  options = cli.read<Options>("frame-gauge") catch e { return cli.report(e) }
  run(options) catch failure {
    io.print_error("frame-gauge: {failure.message}")
    return failure.cause.exit_code
  }

  0
}
