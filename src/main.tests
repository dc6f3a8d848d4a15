// These tests run the real main on a simulated machine.
import server/scenarios { CommandResult, run_command, start_command }
import ./helpers { points_by_search }
import ./naturals { nat }

fn with_tool(scene: fn()) { scenarios.run(main, autostart: false, scene) }

fn prints(lines: [Str]) -> CommandResult { CommandResult { stdout: lines.join("\n") + "\n" } }

fn refuses(exit_code: u8, message: Str) -> CommandResult {
  CommandResult { exit_code, stderr: "circle: {message}\n" }
}

test "points lists a circle, or says why it can't" with scenarios {
  with_tool(() => {
    expect run_command("points 5")
      == prints(["2 1", "1 2", "-1 2", "-2 1", "-2 -1", "-1 -2", "1 -2", "2 -1"])
    expect run_command("points 3^2") == prints(["3 0", "0 3", "-3 0", "0 -3"])
    expect run_command("points 0") == prints(["0 0"])
    expect run_command("points 315")
      == refuses(1, "no points: the prime 7 is 3 mod 4, and its exponent (1) is odd")
    expect run_command("points 65^99999999")
      == refuses(2, "that circle can be counted, but is too large to list")
  })
}

test "a list that would take too much memory is refused, but is still counted" with scenarios {
  with_tool(() => {
    for arguments in [
      "5^1000002",
      "5 13 17 29 37 41 53 61 73 89 97 101 109 113 137 10^200000 --families",
      "2^100000000000 --center 3,-4",
    ] {
      expect run_command("points {arguments}")
        == refuses(2, "that circle can be counted, but is too large to list")
    }

    expect run_command("count 5^1000002") == prints([
      "points: 4000012",
      "squared radius: 5^1000002",
      "factors: 5^1000002",
      "  5 = 2^2 + 1^2",
    ])
    expect run_command("smallest 4000012") == run_command("count 5^1000002")
  })
}

test "a circle without points says so before it can be refused as too large" with scenarios {
  with_tool(() => {
    expect run_command("points 2^100000000000*5^1000002*7")
      == refuses(1, "no points: the prime 7 is 3 mod 4, and its exponent (1) is odd")
    for n in ["5^9223372036854775807", "5^9223372036854775807/9", "13^1000000000000000000/2"] {
      expect run_command("points {n} --center 1/3,0") == refuses(1, "no points: {misses_grid}")
    }

    expect run_command("points 13^1000000000000000000/9 --center 1/3,0")
      == refuses(2, "that circle can be counted, but is too large to list")
  })
}

test "points takes fractions and a center" with scenarios {
  with_tool(() => {
    expect run_command("points 25/4 --center 1/2,0")
      == prints(["3 0", "2 2", "-1 2", "-2 0", "-1 -2", "2 -2"])
    expect run_command("points 25/2 25/9 --center -5/6,13/6")
      == prints(["5 3", "0 8", "-6 5", "-5 -2", "2 -3"])
    expect run_command("points 2*3^2*5^2*13*17 --center 1/5,2/5")
      == prints(["74 307", "-298 103", "50 -311", "236 -209"])
    expect run_command("points --center=-3,8/2 0") == prints(["-3 4"])
    expect run_command("points 0/7 --center -3,8/2") == prints(["-3 4"])
    expect run_command("points 0 --center 1/2,0") == refuses(1, "no points: {misses_grid}")
    expect run_command("points 25/3")
      == refuses(1, "no points: the prime 3 is 3 mod 4, and its exponent (-1) is odd")
  })
}

test "points lists long coordinates, from a far center or a long radius" with scenarios {
  with_tool(() => {
    (across, down) = (nat(10).pow(60).to_integer(), nat(10).pow(45).to_integer().neg())
    near = [(3, 0), (2, 2), (-1, 2), (-2, 0), (-1, -2), (2, -2)]
    expect run_command("points 25/4 --center {across.mul_int(2).add_int(1)}/2,{down}").stdout
      == near.map(((x, y)) => "{across.add_int(x)} {down.add_int(y)}\n").join("")

    unit = nat(2).pow(150).mul(nat(3).pow(20)).to_integer()
    expect run_command("points 5*2^301*3^40").stdout
      == points_by_search(10).map(((x, y)) => "{unit.mul_int(x)} {unit.mul_int(y)}\n").join("")
  })
}

test "count takes a prime's power that's multiplied out" with scenarios {
  with_tool(() => {
    expect run_command("count {nat(1000000009).pow(2000)}") == prints([
      "points: 8004",
      "squared radius: 1000000009^2000",
      "factors: 1000000009^2000",
      "  1000000009 = 31400^2 + 3747^2",
    ])
  })
}

test "--families prints a line for each family of mirror images" with scenarios {
  with_tool(() => {
    expect run_command("points 325 --families") == prints(["18 1 8", "17 6 8", "15 10 8"])
    expect run_command("points --families 5^4") == prints(["25 0 4", "24 7 8", "20 15 8"])
    expect run_command("points 50 --center -3,10 --families") == prints(["4 11 8", "2 15 4"])
    expect run_command("points '5^4 / 2' --families --center 1/2,-1/2")
      == prints(["18 2 8", "16 8 8", "13 12 4"])
    for arguments in ["2^130 25 --families", "2^130 --families 25"] {
      expect run_command("points {arguments}")
        == prints(["184467440737095516160 0 4", "147573952589676412928 110680464442257309696 8"])
    }

    expect run_command("points 0 --center 3,-4 --families") == prints(["3 -4 1"])
  })
}

test "--families loses no point where some mirror images miss the grid" with scenarios {
  with_tool(() => {
    expect run_command("points 25/4 --center 1/2,0 --families") == prints(["3 0 2", "2 2 4"])
    expect run_command("points 625/4 --center 0,-1/2 --families")
      == prints(["12 3 4", "10 7 4", "0 12 2"])
    expect run_command("points 25/9 --center 0,1/3 --families") == prints(["0 2 1", "-1 -1 2"])
    expect run_command("points 25/2 25/9 --center -5/6,13/6 --families")
      == prints(["5 3 2", "-6 5 2", "-5 -2 1"])
  })
}

test "--families changes no refusal, and only points takes it" with scenarios {
  with_tool(() => {
    for n in ["315", "25/2", "0 --center 1/2,0", "65^99999999", "5^70368744177664", "5/0"] {
      expect run_command("points {n} --families") == run_command("points {n}")
    }

    for command in ["count 325", "smallest 24"] {
      expect run_command("{command} --families")
        == refuses(2, "unknown option --families (see --help)")
    }
  })
}

data Term { base: Int where 0 <= it <= 30, exponent: Int where 0 <= it <= 2, is_own_argument: Bool }

// The claims start from the product that was read, so this covers the way there.
test "a command line stands for the product of its terms" (terms: [Term; 3]) with scenarios {
  var arguments = "1", n = 1
  for term in terms {
    arguments.add(if term.is_own_argument { " " } else { "*" })
    arguments.add(if term.exponent == 1 { "{term.base}" } else { "{term.base}^{term.exponent}" })
    n *= term.base.pow(term.exponent)
  }

  lines = points_by_search(n).map(((x, y)) => "{x} {y}\n")
  with_tool(() => {
    expect run_command("count {arguments}").stdout
      .starts_with("points: {lines.size}\nsquared radius: {n}\n")
    listed = run_command("points {arguments}")
    expect listed.stdout == lines.join("")
    expect listed.exit_code == if lines.is_empty() { 1 } else { 0 }
  })
}

test "count shows how the primes split" with scenarios {
  with_tool(() => {
    for n in ["5850", "2*3^2*5^2*13", "65 90"] {
      expect run_command("count {n}") == prints([
        "points: 24",
        "squared radius: 5850",
        "factors: 2 * 3^2 * 5^2 * 13",
        "  2 = 1^2 + 1^2",
        "  5 = 2^2 + 1^2",
        "  13 = 3^2 + 2^2",
      ])
    }

    expect run_command("count 0") == prints(["points: 1", "squared radius: 0"])
    expect run_command("count 1") == prints(["points: 4", "squared radius: 1", "factors: 1"])
    expect run_command("count 3^2*7^3") == prints([
      "points: 0",
      "squared radius: 3087",
      "reason: the prime 7 is 3 mod 4, and its exponent (3) is odd",
    ])
  })
}

test "a squared radius of over 1,000 digits is shown as a product" with scenarios {
  with_tool(() => {
    expect run_command("count 10^999").stdout.lines()[1] == "squared radius: 1" + "0".repeat(999)
    expect run_command("count 10^1000").stdout.lines()[1] == "squared radius: 2^1000 * 5^1000"
    expect run_command("count 2^3321").stdout.lines()[1] == "squared radius: {nat(2).pow(3321)}"
    expect run_command("count 2^3322").stdout.lines()[1] == "squared radius: 2^3322"
    expect run_command("count 5^999999999999").stdout.lines()[0] == "points: 4000000000000"
  })
}

test "count takes fractions and a center" with scenarios {
  with_tool(() => {
    expect run_command("count '5^4*13*34 / 484' --center 18/44,5/22") == prints([
      "points: 7",
      "squared radius: 138125/242",
      "center: 9/22,5/22",
      "factors: 5^4 * 13 * 17 / 242",
      "  5 = 2^2 + 1^2",
      "  13 = 3^2 + 2^2",
      "  17 = 4^2 + 1^2",
    ])
    expect run_command("count 5^1000000000000/9 --center 1/3,0") == prints([
      "points: 1000000000001",
      "squared radius: 5^1000000000000/9",
      "center: 1/3,0",
      "factors: 5^1000000000000 / 9",
      "  5 = 2^2 + 1^2",
    ])
    expect run_command("count 1/4 --center -1/2,0")
      == prints(["points: 2", "squared radius: 1/4", "center: -1/2,0", "factors: 1 / 4"])
    expect run_command("count 0/3 --center 0,0")
      == prints(["points: 1", "squared radius: 0", "center: 0,0"])
    expect run_command("count 50/2") == run_command("count 25")
  })
}

const misses_grid = "no whole point is at that distance from the center"

test "count says why a fraction or a center leaves no points" with scenarios {
  with_tool(() => {
    expect run_command("count 29/49 --center 1/7,0")
      == prints(["points: 0", "squared radius: 29/49", "center: 1/7,0", "reason: {misses_grid}"])
    expect run_command("count 0 --center 1/2,0")
      == prints(["points: 0", "squared radius: 0", "center: 1/2,0", "reason: {misses_grid}"])
    expect run_command("count 25/2")
      == prints(["points: 0", "squared radius: 25/2", "reason: {misses_grid}"])
    expect run_command("count 75/9") == prints([
      "points: 0",
      "squared radius: 25/3",
      "reason: the prime 3 is 3 mod 4, and its exponent (-1) is odd",
    ])
    expect run_command("count 11*65/343 --center 1/7,0") == prints([
      "points: 0",
      "squared radius: 715/343",
      "center: 1/7,0",
      "reason: the prime 7 is 3 mod 4, and its exponent (-3) is odd",
    ])
    expect run_command("count 5^2000*13/75").stdout.lines()[1] == "squared radius: 5^1998 * 13/3"
  })
}

test "smallest describes the circle that it finds" with scenarios {
  with_tool(() => {
    for (count, n) in [(0, "3"), (1, "0"), (4, "1"), (24, "325"), (4000000028, "5^1000000006")] {
      expect run_command("smallest {count}") == run_command("count {n}")
    }

    expect run_command("smallest 18 --at-least") == run_command("count 325")
    expect run_command("smallest 10")
      == refuses(1, "no circle around the origin has 10 points: they come in fours")
    expect run_command("smallest 1001")
      == refuses(1, "no circle around the origin has 1001 points: they come in fours")
  })
}

test "smallest takes a center in halves" with scenarios {
  with_tool(() => {
    expect run_command("smallest 9 --at-least --center 3,-1/2") == prints([
      "points: 12",
      "squared radius: 325/4",
      "center: 3,-1/2",
      "factors: 5^2 * 13 / 4",
      "  5 = 2^2 + 1^2",
      "  13 = 3^2 + 2^2",
    ])
    expect run_command("smallest 10 --center 0,-1/2") == prints([
      "points: 10",
      "squared radius: 625/4",
      "center: 0,-1/2",
      "factors: 5^4 / 4",
      "  5 = 2^2 + 1^2",
    ])
    for (count, n, middle) in [
      (12, "25/2", "1/2,1/2"),
      (0, "0", "1/2,0"),
      (0, "3", "1,2"),
      (1, "0", "1,2"),
    ] {
      expect run_command("smallest {count} --center {middle}")
        == run_command("count {n} --center {middle}")
    }

    expect run_command("smallest 6 --center 1/2,1/2")
      == refuses(1, "no circle around 1/2,1/2 has 6 points: they come in fours")
    expect run_command("smallest 1 --center 0,1/2")
      == refuses(1, "no circle around 0,1/2 has 1 point: they come in twos")
    expect run_command("smallest 0 --center 1/3,0")
      == refuses(2, "smallest needs a center whose coordinates are multiples of 1/2")
  })
}

test "a wrong command line exits with 2" with scenarios {
  with_tool(() => {
    expect run_command("count -5") == refuses(2, product.Invalid.not_a_product.message)
    expect run_command("count 4^9223372036854775807")
      == refuses(2, product.Invalid.huge_exponent.message)
    expect run_command("smallest -4") == refuses(2, "POINTS must be at least 0 (see --help)")
    expect run_command("count 5/0") == refuses(2, product.Invalid.zero_denominator.message)
    expect run_command("count 5 --center 0.5,0") == refuses(2, center.Invalid.not_a_pair.message)
    expect run_command("count 5 --center 1/7,1/143") == refuses(2, center.Invalid.too_fine.message)
    for arguments in ["", "count", "325", "smallest -4", "smallest x"] {
      expect run_command(arguments).exit_code == 2
    }
  })
}

test "a reader that goes away ends the tool with 141" with scenarios {
  with_tool(() => {
    process = start_command(each("count 25", "points 25", "points 25 --families", "--help"))
    process.close_output()
    expect process.wait_for_exit(1m) == 141
  })
}
