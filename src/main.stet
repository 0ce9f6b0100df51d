// water [FILE] [--seed N] [--summary] [--losses]
//
// Simulates the gauges of a made-up river, and prints the balances that they post.
import cli
import io
import system
import ./journal { Journal }
import ./loss_list
import ./releases
import ./river_file
import ./simulation { Scenario, Simulation }
import ./statements
import ./summary

const demo: Str = embed "../rivers/demo.river"

// Finds the stretches of a made-up river where water is unaccounted for.
data Options {
  file: cli.File?,  // a river file, or the built-in demo if there's none
  seed: Int = 1,    // chooses the meters' errors and the network's luck
  summary: Bool,    // print only the final balances, the releases and the statements
  losses: Bool,     // print only the flagged losses, worst first, and what wasn't checked
}

Options is cli.Cli { file as "FILE", seed as "--seed N" }

// The ways that a run can fail. Each one holds the message for the user.
type Failure = bad_river(Text) | read_failed(Text) | write_failed(Text)

fn read_scenario(file: cli.File?) -> Scenario {
  text = if file is some(named) {
    io.read_text(named.path()) catch e { fail Failure.read_failed("{e}") }
  } else {
    demo
  }

  river_file.parse(text) catch bad {
    place = if bad.line is some(line) { "line {line}: " } else { "" }
    fail Failure.bad_river(place + bad.message)
  }
}

fn run(options: Options) {
  scenario = read_scenario(options.file)
  var simulation = Simulation(scenario, options.seed) catch dry {
    time = if dry.hour < 0 { "before hour 0" } else { "in hour {dry.hour}" }
    name = scenario.river.sites[dry.gauge].name
    fail Failure.bad_river("more is taken above {name} than the river holds {time}")
  }

  journal = Journal(scenario.river)
  io.with_stdout(print => {
    if options.losses {
      simulation.finish_without_radios()
      print(loss_list.report(scenario.river, simulation.gauges))
      return
    }

    if not options.summary { print(journal.heading()) }
    while simulation.step() is some(postings) {
      if options.summary { continue }
      for posting in postings { print(journal.row(simulation.now, posting)) }
    }

    if not options.summary { print("\n") }
    print(summary.final_balances(scenario.river, simulation.gauges))
    print(releases.report(scenario.river, simulation.gauges))
    print(statements.report(scenario.river, simulation.gauges))
    print("\n" + summary.traffic(simulation.network.traffic))
  }) catch e {
    fail Failure.write_failed("the output is incomplete: {e.text()}")
  }
}

// Prints the message on standard error, with any control characters escaped, and returns the code.
fn report_error(exit_code: u8, message: Str) -> u8 {
  io.report(exit_code, "water: {system.unquoted_line(message)}")
}

fn main() -> u8 {
  options = cli.read<Options>("water") catch e { return cli.report(e) }
  run(options) catch failure {
    return match failure {
      :bad_river(message) => report_error(1, message)
      :read_failed(message) => report_error(2, message)
      :write_failed(message) => report_error(3, message)
    }
  }

  0
}
