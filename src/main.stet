import cli
import io
import system
import ./circle { Circle }
import ./product
import ./summary

// Finds the whole points on the circle x^2 + y^2 = N. Write N as a number or as a product, such as
// 325 or '5^2*13'. Several arguments are multiplied together.
type Command =
  | count(n: Terms)  // count the points, and show how N's primes split

type Terms = List<Text> where it.size > 0

Command is cli.Cli

// The reasons that a run can end without its answer.
table Exit    | code: u8 {
  bad_input   | 2
  lost_output | 3
}

fn refuse(exit: Exit, message: Str) -> u8 {
  io.report(exit.code, "circle: {system.unquoted_line(message)}")
}

fn read_circle(terms: [Text]) -> Circle { Circle.of(terms.flat_map(term => product.parse(term))) }

fn print_summary(circle: Circle) -> u8 {
  io.write_stdout(summary.describe(circle))
  0
}

fn run(command: Command) -> u8 {
  match command {
    :count(terms) => print_summary(read_circle(terms))
  }
}

// A shell reports this code for a program that a closed pipe ended, as with `| head`.
const closed_pipe_code = 141

fn main() -> u8 {
  command = cli.read<Command>("circle") catch e { return cli.report(e) }
  run(command) catch e {
    match e {
      product.Invalid(problem) => refuse(:bad_input, problem.message)
      io.Error(error) if error.reason == :closed => closed_pipe_code
      io.Error(error) => refuse(:lost_output, "the output is incomplete: {error}")
    }
  }
}
