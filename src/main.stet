// axleplan TRUCK PALLETS [--effort N]
import cli
import io
import system
import ./pallets
import ./report
import ./search { Effort, NotFound }
import ./truck
import ./windows { Impossible }

// Positions pallets in a trailer so that every axle is within its limits on every leg.
data Options {
  truck: cli.File,     // the truck's geometry, empty weights and limits, as JSON
  pallets: cli.File,   // CSV with id, length_mm, width_mm, weight_kg, stop and optionally
                       // can_turn, order and priority
  effort: Effort = 1,  // search N times as long
}

Options is cli.Cli { truck as "TRUCK", pallets as "PALLETS" }

table Exit    | code: u8 {
  impossible  | 1
  bad_input   | 2
  not_found   | 3
  output_lost | 4
}

data Failure { exit: Exit, message: Text }

// Reads and parses a file, and names it in any failure.
fn read<T: Owned, E: Shown>(file: cli.File, parse: fn(Str) -> T fails E) -> T {
  text = io.read_text(file.path()) catch e {
    fail Failure { exit: :bad_input, message: e.unquoted() }
  }

  parse(text) catch e {
    fail Failure { exit: :bad_input, message: "{file.text()}: {e}" }
  }
}

fn run(options: Options) {
  claim before search.find_plan(_, _, effort) { effort == options.effort }
  claim before search.find_plan(given_truck, given_pallets, _) {
    (any truck.parse(_) returned parsed { parsed == given_truck })
      and any pallets.parse(_) returned parsed { parsed == given_pallets }
  }

  // What's printed is the page of the plan that was found, and nothing else.
  claim if succeeds {
    any search.find_plan(_, _, _) returned plan { io.printed() == report.of_plan(plan) }
  }

  vehicle = read(options.truck, text => truck.parse(text))
  listed = read(options.pallets, text => pallets.parse(text))
  plan = search.find_plan(vehicle, listed, options.effort) catch e {
    fail match e {
      Impossible(reason) => Failure { exit: :impossible, message: report.of_impossible(reason) }
      NotFound(reason) => Failure { exit: :not_found, message: report.of_not_found(reason) }
    }
  }

  io.with_stdout(print => print(report.of_plan(plan))) catch e {
    fail Failure { exit: :output_lost, message: "the output is incomplete: {e}" }
  }
}

fn main() -> u8 {
  // A search that only gave up never gets the code for an impossible load.
  claim (result == 1) == (search.find_plan failed Impossible(_))

  options = cli.read<Options>("axleplan") catch e { return cli.report(e) }
  run(options) catch failure {
    return io.report(failure.exit.code, "axleplan: {system.unquoted_line(failure.message)}")
  }

  0
}
