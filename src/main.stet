// frame-gauge [--agree MM] MEASURED REFERENCE
//
// Only this file uses files and streams. The other modules take values and return values.
import cli
import io
import printf
import ./agreement { Agreement }
import ./alignment { Refusal }
import ./groups { max_datums }
import ./point_file { Entries, Kind }
import ./report
import ./survey { Point }

// A refused frame gets no numbers: apart from the help, nothing is printed until it's accepted.
claim before io.with_stdout(_) { alignment.align returned _ }
claim never uses Stdout except [io.with_stdout, cli.read, cli.report]

// Aligns measured points on a vehicle frame with their reference positions, and prints how many
// millimeters each is off.
//
// Both files are CSV in millimeters, with a first line of name,x,y,z. MEASURED also has a column
// named weight, where a number above 0 makes the point a datum. Only datums influence the fit. It
// needs at least three that aren't near one line.
//
// Names match whatever their capitals (A to Z only) or the spaces around them, and the report
// spells them as REFERENCE does. If it has names that differ only in capitals, such as A and a,
// those have to be spelled exactly. Each point may be measured once.
//
// With --agree, it finds the bent datums. It keeps the largest group whose own fit leaves each
// member within MM, and sets the rest aside, as if their weights were blank. The group needs more
// than half of the datums, and at least three. There may be up to 20 datums. The report keeps any
// mirror warning that it would have without the option.
//
// The measurements can't always show which datums are sound. Bent datums that moved together can
// outnumber the sound ones, and three datums can hardly check one another, so six or more are best.
//
// Exits with 1 if the datums are refused, and with 2 for a mistake in the command or a file.
data Options {
  measured: cli.File,   // the points as measured in the shop
  reference: cli.File,  // where the points should be
  agree: Millimeters?,  // how closely the datums must agree, from 0.01 to 100 mm
}

Options is cli.Cli {
  measured as "MEASURED", reference as "REFERENCE", agree as "--agree MM"
}

type Millimeters = F64 where 0.01 <= it <= 100.0, "has to be from 0.01 to 100"
type Hundredths = Decimal(2)

// This goes by the digits that were typed, where round_to would take 1.005 down to 1.
fn tolerance_of(typed: Millimeters) -> F64 {
  rounded = Hundredths.from_float(typed, :half_up) else panic("it's at most 100")
  F64(rounded.units) / 100.0
}

table Cause   | exit_code: u8 {
  refused     | 1
  bad_input   | 2
  lost_output | 101
}

type Failure { cause: Cause, message: Text }

// The message may quote a file, so it's made safe for a terminal, and kept to one line.
fn bad_input(message: Str) -> Failure {
  Failure { cause: :bad_input, message: printf.replace_control_chars(message) }
}

fn refused(refusal: Refusal) -> Failure {
  Failure { cause: :refused, message: report.explain(refusal) }
}

fn unpaired(problem: survey.Problem, reference: cli.File) -> Failure {
  bad_input(match problem {
    :unmatched(name) => "{reference.text()} has no point named \"{name}\", but it was measured"
    :ambiguous(name, candidates) => "the measured \"{name}\" could be \"{candidates.join(`" or "`)}\" in {reference.text()}. Spell it exactly as the one that you mean"
    :measured_twice(first, second, name) =>
      "\"{name}\" in {reference.text()} was measured twice, as \"{first}\" and as \"{second}\""
  })
}

fn load(file: cli.File, kind: Kind) -> Entries {
  text = io.read_text(file.path()) catch e { fail bad_input(e.unquoted()) }
  point_file.parse(text, kind) catch e {
    fail bad_input("{file.text()}: line {e.line}: {e.problem.message()}")
  }
}

fn align_by_agreement(points: [Point], tolerance: F64) -> Agreement {
  agreement.align(points, tolerance) catch problem {
    fail match problem {
      :too_many_datums(count) =>
        bad_input("--agree allows at most {max_datums} datums, but the measured file has {count}")
      :refused(refusal) => refused(refusal)
      :too_few_agree => Failure { cause: :refused, message: report.explain_disagreement(tolerance) }
    }
  }
}

fn run(options: Options) {
  // It prints just the report of the points that it paired.
  claim if succeeds and options.agree is none {
    any survey.pair(_, _) returned paired {
      any alignment.align(points) returned aligned {
        identical(points, paired.points)
          and io.printed() == report.text(aligned, paired.unmeasured).bytes
      }
    }
  }

  claim if succeeds and options.agree is some(typed) {
    any survey.pair(_, _) returned paired {
      any agreement.align(points, tolerance) returned agreed {
        identical(points, paired.points)
          and identical(tolerance, tolerance_of(typed))
          and io.printed() == report.text(agreed.alignment, paired.unmeasured, agreed.choice).bytes
      }
    }
  }

  // Once a frame is accepted, no warning can fail the run. Only a report that's lost can.
  claim after alignment.align(_) returned _ { options.agree is not none or io.with_stdout called }
  claim after agreement.align(_, _) returned _ { io.with_stdout called }
  claim if io.with_stdout returned _ { succeeds }

  // Each file plays the part that the command line gave it.
  claim before load(file, kind) {
    identical(file, if kind is :measured { options.measured } else { options.reference })
  }

  claim before survey.pair(first, second) {
    load(kind: :measured) returned first and load(kind: :reference) returned second
  }

  measured = load(options.measured, :measured)
  reference = load(options.reference, :reference)
  paired = survey.pair(measured, reference) catch problem {
    fail unpaired(problem, options.reference)
  }

  text = if options.agree is some(typed) {
    agreed = align_by_agreement(paired.points, tolerance_of(typed))
    report.text(agreed.alignment, paired.unmeasured, agreed.choice)
  } else {
    aligned = alignment.align(paired.points) catch refusal { fail refused(refusal) }
    report.text(aligned, paired.unmeasured)
  }

  io.with_stdout(add => add(text)) catch e {
    fail Failure { cause: :lost_output, message: "the report is incomplete: {e.unquoted()}" }
  }
}

fn main() -> u8 {
  // A run that didn't print its whole report never looks like a success to a script.
  claim if result == 0 and run called { run returned _ }
  claim if run returned _ { result == 0 }

  options = cli.read<Options>("frame-gauge") catch e { return cli.report(e) }
  run(options) catch failure {
    io.print_error("frame-gauge: {failure.message}")
    return failure.cause.exit_code
  }

  0
}
