// These tests run the real main on a simulated machine.
import server/scenarios { CommandResult, run_command, start_command }

fn with_tool(scene: fn()) { scenarios.run(main, autostart: false, scene) }

fn prints(lines: [Str]) -> CommandResult { CommandResult { stdout: lines.join("\n") + "\n" } }

fn refuses(exit_code: u8, message: Str) -> CommandResult {
  CommandResult { exit_code, stderr: "circle: {message}\n" }
}

test "points lists a circle, or says why it can't" with scenarios {
  with_tool(() => {
    expect run_command("points 5")
      == prints(["2 1", "1 2", "-1 2", "-2 1", "-2 -1", "-1 -2", "1 -2", "2 -1"])
    expect run_command("points 3^2") == prints(["3 0", "0 3", "-3 0", "0 -3"])
    expect run_command("points 0") == prints(["0 0"])
    expect run_command("points 315")
      == refuses(1, "no points: the prime 7 is 3 mod 4, and its exponent (1) is odd")
    expect run_command("points 65^99999999")
      == refuses(2, "that circle can be counted, but is too large to list")
  })
}

test "count shows how the primes split" with scenarios {
  with_tool(() => {
    for n in ["5850", "2*3^2*5^2*13", "65 90"] {
      expect run_command("count {n}") == prints([
        "points: 24",
        "squared radius: 5850",
        "factors: 2 * 3^2 * 5^2 * 13",
        "  2 = 1^2 + 1^2",
        "  5 = 2^2 + 1^2",
        "  13 = 3^2 + 2^2",
      ])
    }

    expect run_command("count 0") == prints(["points: 1", "squared radius: 0"])
    expect run_command("count 1") == prints(["points: 4", "squared radius: 1", "factors: 1"])
    expect run_command("count 3^2*7^3") == prints([
      "points: 0",
      "squared radius: 3087",
      "reason: the prime 7 is 3 mod 4, and its exponent (3) is odd",
    ])
  })
}

test "a squared radius of over 1,000 digits is shown as a product" with scenarios {
  with_tool(() => {
    expect run_command("count 10^999").stdout.lines()[1] == "squared radius: 1" + "0".repeat(999)
    expect run_command("count 10^1000").stdout.lines()[1] == "squared radius: 2^1000 * 5^1000"
    expect run_command("count 5^999999999999").stdout.lines()[0] == "points: 4000000000000"
  })
}

test "smallest describes the circle that it finds" with scenarios {
  with_tool(() => {
    for (count, n) in [(0, "3"), (1, "0"), (4, "1"), (24, "325"), (4000000028, "5^1000000006")] {
      expect run_command("smallest {count}") == run_command("count {n}")
    }

    expect run_command("smallest 18 --at-least") == run_command("count 325")
    expect run_command("smallest 10")
      == refuses(1, "no circle around the origin has 10 points: they come in fours")
  })
}

test "a wrong command line exits with 2" with scenarios {
  with_tool(() => {
    expect run_command("count -5") == refuses(2, product.Invalid.not_a_product.message)
    expect run_command("count 4^9223372036854775807")
      == refuses(2, product.Invalid.huge_exponent.message)
    for arguments in ["", "count", "325", "smallest -4", "smallest x"] {
      expect run_command(arguments).exit_code == 2
    }
  })
}

test "a reader that goes away ends the tool with 141" with scenarios {
  with_tool(() => {
    process = start_command(each("count 25", "points 25"))
    process.close_output()
    expect process.wait_for_exit(1m) == 141
  })
}
