// bedfit ROOM SETS
//
// Reads the two files, prints the report, saves the plan if asked, and gives the verdict in the
// exit code.
import cli
import io
import system
import ./assessment { Assessment, assess }
import ./furniture { FurnitureSet }
import ./geometry { Length }
import ./partitions
import ./plan
import ./report
import ./room { Room }
import ./rules { lists_both_faces, outranks }
import ./search { Limits }

// Finds the most demanding furniture set that fits a room, and draws it.
data Options {
  room: cli.File,             // the room's outline, doors, windows and radiators, in JSON
  sets: cli.File,             // the furniture sets, in JSON
  svg: cli.File?,             // also save a plan to scale in this file
  grid: Length = 50,          // millimetres between the positions tried along a wall
  steps: Size = 100_000_000,  // the most steps to spend on each set
}

Options is cli.Cli {
  room as "ROOM", sets as "SETS", svg as "--svg FILE", grid as "--grid MM", steps as "--steps N"
}

table Exit     | code: u8 {
  earned       | 0
  nothing_fits | 1
  bad_input    | 2
  undecided    | 3
  output_lost  | 4
}

data Failure { exit: Exit, message: Text }

fn load<T: Owned, E: Shown>(file: cli.File, parse: fn([u8]) -> T fails E) -> T {
  source = io.read(file.path()) catch e { fail Failure { exit: :bad_input, message: "{e}" } }
  parse(source) catch e { fail Failure { exit: :bad_input, message: "{file}: {e}" } }
}

fn plan_lost(error: io.Error) -> Failure {
  Failure { exit: :output_lost, message: "the plan wasn't saved: {error}" }
}

// Refuses what's wrong with files that could be read. Only the first fault is named.
fn check_inputs(options: Options, listed: Room, sets: [FurnitureSet]) {
  if listed.doors.is_empty() and sets.first_where(set => set.route is not none) is some(set) {
    message =
      "{options.room}: the room has no door, but \"{set.description}\" needs a route from one"
    fail Failure { exit: :bad_input, message }
  }

  if options.svg is some(file) {
    for input in [options.room, options.sets] {
      is_input = io.is_same_file(file.path(), input.path()) catch e { fail plan_lost(e) }
      if is_input {
        fail Failure { exit: :bad_input, message: "--svg names one of the inputs" }
      }
    }
  }

  // The room's other faults are refused as it's read. This one is left until here, since every
  // other refusal has to come before it, including those of the sets and of --svg.
  partitions.check(listed) catch e {
    fail Failure { exit: :bad_input, message: "{options.room}: {e}" }
  }
}

fn exit_for(assessment: Assessment) -> Exit {
  claim result is :earned | :nothing_fits | :undecided
  claim (result is :undecided) == assessment.is_in_doubt()
  claim (result is :nothing_fits) == assessment.rules_out_every_set()

  // Nobody is told that a description is the best one while a more demanding set might earn
  // another.
  claim if result is :earned {
    assessment.earned() is some(evidence) and every trial in assessment.trials {
      not outranks(trial.set, evidence.set)
        or trial.outcome is :does_not_fit
        or trial.set.description == evidence.set.description
    }
  }

  if not assessment.open_questions().is_empty() { return :undecided }
  if assessment.earned() is none { :nothing_fits } else { :earned }
}

fn run(options: Options) -> Exit {
  // The report, the plan and the exit code all come from one assessment.
  claim assess.calls.size <= 1
  claim before assess(_, _, limits) {
    limits.grid == options.grid and limits.steps == options.steps
  }

  claim before assess(tested, tried, _) {
    (last room.read returned listed and identical(listed, tested))
      and (last furniture.read returned sets and sets == tried)
  }

  claim before assess(tested, tried, _) {
    not tested.doors.is_empty() or every set in tried { set.route is none }
  }

  claim before assess(tested, _, _) { lists_both_faces(tested) }
  claim before plan.draw(drawn) { last assess returned made and identical(made, drawn) }
  claim if succeeds {
    last assess returned made and io.printed() == report.write(made) and result == exit_for(made)
  }

  claim if fails Failure(failure) { failure.exit is :bad_input | :output_lost }

  listed = load(options.room, source => room.read(source))
  sets = load(options.sets, source => furniture.read(source))
  check_inputs(options, listed, sets)

  assessment = assess(listed, sets, Limits { grid: options.grid, steps: options.steps })
  if options.svg is some(file) {
    io.save(file.path(), plan.draw(assessment)) catch e { fail plan_lost(e) }
  }

  io.with_stdout(add => add(report.write(assessment))) catch e {
    fail Failure { exit: :output_lost, message: "the report is incomplete: {e}" }
  }

  exit_for(assessment)
}

fn main() -> u8 {
  claim if run returned :earned { result == 0 }
  claim if run returned :nothing_fits { result == 1 }
  claim if run returned :undecided { result == 3 }
  claim if run failed _ { result == 2 or result == 4 }

  options = cli.read<Options>("bedfit") catch e { return cli.report(e) }
  exit = run(options) catch failure {
    return io.report(failure.exit.code, "bedfit: {system.unquoted_line(failure.message)}")
  }

  exit.code
}
