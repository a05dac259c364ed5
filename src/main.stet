// axleplan TRUCK PALLETS [--effort N] [--fill [--rest FILE]]
import cli
import io
import system
import ./fill
import ./orders
import ./pallets { Pallet }
import ./report
import ./schedule { Effort }
import ./search { Refusal }
import ./sheets { Sheet }
import ./truck { Truck }

// Positions pallets in a trailer so that every axle is within its limits on every leg.
data Options {
  truck: cli.File,  // the truck's geometry, empty weights and limits, as JSON
  // CSV: id, length_mm, width_mm, weight_kg, stop [can_turn, order, priority, quantity]
  pallets: cli.File,
  effort: Effort = 1,  // search N times as long
  fill: Bool,          // load the most urgent orders that fit, and list those that wait
  rest: cli.File?,     // save the pallets that wait in FILE, as the next truck's list
} where fill or rest is none, "--rest needs --fill"

Options is cli.Cli {
  truck as "TRUCK", pallets as "PALLETS", rest as "--rest FILE"
}

table Exit    | code: u8 {
  impossible  | 1
  bad_input   | 2
  not_found   | 3
  output_lost | 4
}

data Failure { exit: Exit, message: Text }

// Reads and parses a file, and names it in any failure.
fn read<T: Owned, E: Shown>(file: cli.File, parse: fn(Str) -> T fails E) -> T {
  text = io.read_text(file.path()) catch e {
    fail Failure { exit: :bad_input, message: e.unquoted() }
  }

  parse(text) catch e {
    fail Failure { exit: :bad_input, message: "{file.text()}: {e}" }
  }
}

fn refused(reason: Refusal, preface: Str = "") -> Failure {
  exit: Exit = match reason {
    :impossible(_) => :impossible
    :not_found(_) => :not_found
  }

  Failure { exit, message: preface + report.of_refusal(reason) }
}

fn not_printed(cause: io.Error) -> Failure {
  Failure { exit: :output_lost, message: "the output is incomplete: {cause}" }
}

fn print_page(page: Str) {
  io.with_stdout(print => print(page)) catch e { fail not_printed(e) }
}

fn load_everything(vehicle: Truck, listed: [Pallet], effort: Effort) {
  claim (fails Failure { exit: :impossible, .. }) == (search.find_plan failed :impossible(_))

  plan = search.find_plan(vehicle, listed, effort) catch reason { fail refused(reason) }
  print_page(report.of_plan(plan))
}

fn load_what_fits(vehicle: Truck, sheet: Sheet, options: Options) {
  claim (fails Failure { exit: :impossible, .. })
    == (fill.choose failed fill.NoLoad { reason: :impossible(_), .. })
  claim if succeeds {
    any fill.choose(_, _, _) returned choice { io.printed() == report.of_choice(choice) }
  }

  // A refusal leaves the file untouched.
  claim before io.save_with { fill.choose returned _ }

  choice = fill.choose(vehicle, sheet.pallets, options.effort) catch e {
    preface = if e.has_must_orders { "for just the orders that must go, " } else { "" }
    fail refused(e.reason, preface)
  }

  page = report.of_choice(choice)
  rest = options.rest else return print_page(page)
  waiting = Set.of(fill.line_of(choice.waiting))

  // The page is printed in the middle of the save. So there's no page if the file can't be opened,
  // and the file isn't replaced if the page is lost. With `print_page`, a closed pipe would end the
  // program before the unfinished file was removed.
  io.save_with(rest.path(), add => {
    add(sheet.excerpt(pallet => waiting.has(orders.of(pallet))))
    io.write_stdout(page) catch e { fail not_printed(e) }
  }) catch io.Error(e) {
    fail not_saved(e)
  }
}

fn not_saved(cause: io.Error) -> Failure {
  Failure {
    exit: :output_lost,
    message: "the next truck's list can't be written: {cause.unquoted()}",
  }
}

fn check_is_not_input(rest: cli.File, input: cli.File) {
  is_input = io.is_same_file(rest.path(), input.path()) catch e { fail not_saved(e) }
  if is_input {
    fail Failure {
      exit: :bad_input,
      message: "--rest {rest.text()} would replace the input {input.text()}",
    }
  }
}

fn run(options: Options) {
  claim before search.find_plan(_, _, effort) { effort == options.effort }
  claim before search.find_plan(given_truck, given_pallets, _) {
    (any truck.parse(_) returned parsed { parsed == given_truck })
      and (options.fill or any sheets.parse(_) returned parsed { parsed.pallets == given_pallets })
  }

  claim before fill.choose(_, given_pallets, _) {
    any sheets.parse(_) returned parsed { parsed.pallets == given_pallets }
  }

  // What's printed is the page of the plan that was found, and nothing else.
  claim if succeeds and not options.fill {
    any search.find_plan(_, _, _) returned plan { io.printed() == report.of_plan(plan) }
  }

  vehicle = read(options.truck, text => truck.parse(text))
  sheet = read(options.pallets, text => sheets.parse(text))
  if options.rest is some(rest) {
    check_is_not_input(rest, options.truck)
    check_is_not_input(rest, options.pallets)
  }

  if options.fill {
    load_what_fits(vehicle, sheet, options)
  } else {
    load_everything(vehicle, sheet.pallets, options.effort)
  }
}

fn main() -> u8 {
  // A search that only gave up never gets the code for an impossible load.
  claim (result == 1)
    == (load_everything failed Failure { exit: :impossible, .. }
      or load_what_fits failed Failure { exit: :impossible, .. })

  options = cli.read<Options>("axleplan") catch e { return cli.report(e) }
  run(options) catch failure {
    return io.report(failure.exit.code, "axleplan: {system.unquoted_line(failure.message)}")
  }

  0
}
