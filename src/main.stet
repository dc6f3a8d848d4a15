import cli
import io
import system
import ./admission
import ./center { Center, origin }
import ./circle { Circle }
import ./fraction { Fraction }
import ./halves { PointCount }
import ./layout { Layout }
import ./listing
import ./primes { test_is_exact_on_words }
import ./product
import ./summary { count_line }
import ./theory/divisors { is_prime }
import ./theory/listings { is_listing }
import ./theory/spokes { count_around }

// Finds the whole points on the circle (x - X)^2 + (y - Y)^2 = N. Write N as a number or a product,
// which may end in a denominator: 325, '5^2*13', 25/2 or '5^2*13 / 4'. Several arguments are
// multiplied together. The center is the origin, unless a command is given one, as in
// --center -5/6,2. Its least common denominator can be at most 1,000. With --families, points
// prints one line for each family of mirror images.
type Command =
  | points(n: Terms, Listed)              // list the points as "x y", in order of angle
  | count(n: Terms, Around)               // count the points, and show how N's primes split
  | smallest(points: PointCount, Search)  // find the smallest circle with exactly this many points

type Terms = List<Text> where it.size > 0

data Listed {
  center: Text?,   // the center, such as -5/6,2, if it isn't the origin
  families: Bool,  // print "x y k" for each family of mirror images: its first point and its size
}

data Around {
  center: Text?,  // the center, such as -5/6,2, if it isn't the origin
}

data Search {
  at_least: Bool,  // allow more points, if that makes the circle smaller
  center: Text?,   // the center, in multiples of 1/2, such as 3,-1/2
}

Command is cli.Cli
Search is cli.Cli { center as "--center X,Y" }
Listed is cli.Cli { center as "--center X,Y" }
Around is cli.Cli { center as "--center X,Y" }

// The reasons that a run can end without its answer.
table Exit      | code: u8 {
  nothing_found | 1
  bad_input     | 2
  lost_output   | 3
}

fn refuse(exit: Exit, message: Str) -> u8 {
  io.report(exit.code, "circle: {system.unquoted_line(message)}")
}

fn read_center(given: Text?) -> Center {
  if given is some(text) { Center.parse(text) } else { origin }
}

fn Listed.layout(self) -> Layout {
  if @families { :by_family } else { :by_point }
}

fn list_points(n: Fraction, center: Center, layout: Layout) {
  // Each line is a different point of the circle, they're in order of angle, and they stand for
  // as many as were predicted. Unless the prime test was fooled, that's all of them.
  claim if succeeds {
    any Circle.of(_, _) returned circle {
      is_listing(io.printed(), n, center, layout, circle.point_count().value())
        and if circle.has_true_primes() {
          circle.point_count().value() == count_around(n, center.offset)
        }
    }
  }

  // It only says that there are no points if that's so.
  claim if fails admission.Refusal.no_points(:obstacle(prime, _)) and is_prime(prime.value()) {
    count_around(n, center.offset) == 0
  }

  // The reason that it gives is the one that factoring n turned up.
  claim if fails admission.Refusal.no_points(reason) {
    any Circle.of(radius, around) returned circle {
      radius == n
        and around == center
        and circle.point_count().is_zero()
        and reason == (if circle.spokes is :ruled_out(found) { found } else { :misses_grid })
        and if circle.has_true_primes() { count_around(n, center.offset) == 0 }
    }
  }

  found = Circle.of(n, center)
  listing.print_points(found, layout)
  prove every count: Int {
    if is_listing(io.printed(), found.squared_radius, center, layout, count) {
      is_listing(io.printed(), n, center, layout, count)
    }
  } by {
    listings.equal_radii_have_one_listing(
      io.printed(),
      found.squared_radius,
      n,
      center,
      layout,
      count,
    )
  }
}

fn count_points(n: Fraction, center: Center, shows_center: Bool) {
  // Unless the prime test was fooled, the first line has the true count.
  claim if succeeds {
    any Circle.of(_, _) returned circle {
      io.printed() is some(text)
        and if circle.has_true_primes() {
          count_line(count_around(n, center.offset)).is_prefix_of(text)
        }
    }
  }

  // The rest of the summary follows it.
  claim if succeeds {
    any Circle.of(radius, around) returned circle {
      radius == n and around == center and print_summary(circle, shows_center) returned _
    }
  }

  print_summary(Circle.of(n, center), shows_center)
}

spec fn Search.is_met_by(self, count: Int, n: Fraction, center: Center) -> Bool {
  found = count_around(n, center.offset)
  if @at_least { found >= count } else { found == count }
}

fn find_smallest(count: PointCount, search: Search, center: Center) -> Circle {
  // The circle has the points that were asked for, and no composite can spoil its count.
  claim if succeeds {
    n = result.squared_radius
    result.center == center and search.is_met_by(count, n, center) and result.has_true_primes()
  }

  // No smaller one has. For no points at all, only whole squared radii compete.
  claim if succeeds and (search.at_least or test_is_exact_on_words()) {
    every n: Fraction {
      if n.is_below(result.squared_radius) and (count > 0 or n.bottom() == 1) {
        not search.is_met_by(count, n, center)
      }
    }
  }

  // It only says that there's no such circle if that's so.
  claim if fails halves.Refusal.impossible(_, _, _) {
    every n: Fraction { not search.is_met_by(count, n, center) }
  }

  if search.at_least {
    halves.with_at_least(count, center)
  } else {
    halves.with_exactly(count, center)
  }
}

fn print_summary(circle: Circle, shows_center: Bool) {
  claim if succeeds { io.printed() == summary.describe(circle, shows_center) }

  // Unless the prime test was fooled, the first line has the circle's true count.
  claim if succeeds and circle.has_true_primes() {
    count = count_around(circle.squared_radius, circle.center.offset)
    io.printed() is some(text) and count_line(count).is_prefix_of(text)
  }

  io.write_stdout(summary.describe(circle, shows_center))
}

fn run(command: Command) {
  // It only succeeds if the command that was asked for did, on the arguments that were given.
  claim if succeeds {
    match command {
      :points(terms, listed) => any fraction.parse(given) returned n {
        given == terms and any read_center(text) returned center {
          text == listed.center and list_points(n, center, listed.layout()) returned _
        }
      }
      :count(terms, around) => any fraction.parse(given) returned n {
        given == terms and any read_center(text) returned center {
          text == around.center and count_points(n, center, text is not none) returned _
        }
      }
      :smallest(count, search) => any read_center(text) returned center {
        text == search.center and any find_smallest(wanted, how, around) returned circle {
          wanted == count
            and how == search
            and around == center
            and print_summary(circle, text is not none) returned _
        }
      }
    }
  }

  match command {
    :points(terms, listed) =>
      list_points(fraction.parse(terms), read_center(listed.center), listed.layout())
    :count(terms, around) =>
      count_points(fraction.parse(terms), read_center(around.center), around.center is not none)
    :smallest(count, search) => {
      circle = find_smallest(count, search, read_center(search.center))
      print_summary(circle, search.center is not none)
    }
  }
}

fn print_help(lines: [LogLine]) { io.write_stdout(lines.map(line => "{line}\n").join("")) }

fn run_command_line() {
  claim if succeeds { run returned _ or print_help returned _ }

  // The library would print help itself, but it couldn't report that the help was lost.
  command = cli.read<Command>("circle", prints_help: false) catch e {
    if e.reason != :help { fail e }
    return print_help(e.help)
  }

  run(command)
}

// A shell reports this code for a program that a closed pipe ended, as with `| head`.
const closed_pipe_code = 141

fn main() -> u8 {
  // The exit code is only 0 after a whole answer, or after `--help`.
  claim if result == 0 { run_command_line returned _ }

  // Everything is printed in the one way that reports lost output, which then gets its own code.
  claim Console.print never called and Console.line never called
  claim never uses Stdout except [list_points, print_summary, print_help, cli.read]

  run_command_line() catch e {
    return match e {
      cli.Error(mistake) => refuse(:bad_input, "{mistake} (see --help)")
      admission.Refusal(:no_points(reason)) =>
        refuse(:nothing_found, "no points: {summary.explain(reason)}")
      admission.Refusal(:too_large) =>
        refuse(:bad_input, "that circle can be counted, but is too large to list")
      halves.Refusal(:impossible(count, middle, spot)) => {
        place = if middle == origin { "the origin" } else { "{middle}" }
        wanted = if count == 1 { "1 point" } else { "{count} points" }
        refuse(:nothing_found, "no circle around {place} has {wanted}: they come in {spot.groups}")
      }
      halves.Refusal(:not_halves) =>
        refuse(:bad_input, "smallest needs a center whose coordinates are multiples of 1/2")
      center.Invalid(problem) => refuse(:bad_input, problem.message)
      product.Invalid(problem) => refuse(:bad_input, problem.message)
      io.Error(error) if error.reason == :closed => closed_pipe_code
      io.Error(error) => refuse(:lost_output, "the output is incomplete: {error}")
    }
  }

  0
}
