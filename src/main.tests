// Runs the real main on a simulated machine. This file has the setup, and tests what the commands
// share. Each command's own tests are in commands/.
import server/scenarios { CommandResult, run_command, start_command, write_file }
import ./helpers { farm_text }
import ./market { Printed }

// Runs `scene` on a machine that has the tool, and this text in farm.txt.
pub fn with_farm(file: Str, scene: fn()) {
  scenarios.run(main, autostart: false, files: [("farm.txt", file)], scene)
}

pub const two_cut_farm = """
  currency USD
  currency VND = 0.00004
  cut HOSO = 100% per kg: head on, shell on
  cut HLSO = 65% per lb: headless, shell on
  grades HLSO = 16/20 21/25 26/30
  alias $ = USD

  """

pub const three_cut_farm = """
  currency USD
  cut HOSO = 100% per kg: head on, shell on
  cut HLSO = 65% per lb: headless, shell on
  cut PUD = 54%: peeled
  grades HLSO = U/15 21/25 26/30
  grades HOSO = 40/50 30/40
  alias $ = USD
  alias head on = HOSO
  cost HOSO = 0.30

  """

pub fn refused(message: Str) -> CommandResult {
  CommandResult { exit_code: 2, stderr: "shrimp: {message}\n" }
}

// Runs a command, and gives what it printed in the form that the model does.
pub fn printed(arguments: Str, input: Str) -> Printed {
  result = run_command(arguments, input: input)
  expect result.stderr.is_empty() == (result.exit_code != 2)
  lines = result.stdout.lines().map(line => line.words().list().join(" "))
  Printed {
    exit_code: result.exit_code,
    lines: lines.filter(line => not line.is_empty()),
    error: result.stderr,
  }
}

const readme: [u8] = embed "../README.md"
const example_files = embed "../examples/"

test "README.md's example prints what it shows" with scenarios {
  command = each("rank offers.txt", "harvest offers.txt pond.txt --kg 5000")
  with_farm(farm_text(), () => {
    for (name, contents) in example_files { write_file("./{name}", contents) }
    expect readme.contains("$ shrimp {command}\n{run_command(command).stdout}```")
  })
}

test "prices are in the farm's own currency, whichever that is" with scenarios {
  file = "currency USD = 35\ncurrency THB\ncurrency PAR = 1\ncut A = 100% per kg: a"
  with_farm(file, () => {
    write_file("offers", "A 30/40 @170/kg\nA 30/40 USD 5/kg")
    expect run_command("decode offers").stdout
      .contains("THB 170 per kg\n  live price   THB 170.0000")
    expect run_command("rank offers").stdout.starts_with("Rank  THB/live kg")
    expect run_command("buyers offers", input: "30").stdout
      .contains("A 30/40 USD 5/kg (THB 175.0000/live kg)")
  })
}

test "a file that's missing or wrong ends the run with 2" with scenarios {
  with_farm(farm_text(), () => {
    expect run_command("decode x") == refused("x: no such file or folder")
    expect run_command("decode", input: [0xff]) == refused("standard input: it isn't UTF-8 text")
    write_file("bad", "currency USD\nterm IQF")
    expect run_command("decode --farm bad") == refused("bad, line 2: the meaning is missing")
    expect run_command("--help").stdout.contains("usage")
  })
}

test "a comment in a file with CR line ends doesn't hide the lines after it" with scenarios {
  with_farm(farm_text(), () => {
    expect run_command("rank", input: "# Monday\rHLSO 21/25 $9/kg\r").stdout
      .ends_with(" 2  HLSO 21/25 $9/kg\n")
    expect run_command("fit", input: "20 21\r\n# second cast\r22 23\r").stdout
      .contains("4     100.0%  20.000 to 23.000 g  (whole sample)\n")
  })
}

test "a row number in a sample isn't taken for an animal" with scenarios {
  with_farm(two_cut_farm, () => {
    write_file("offers", "HLSO 21/25 $9/kg")
    expect run_command(each("fit", "buyers offers"), input: "24.6 28 g.\n30. 29\n")
      == refused("standard input, line 2: a number that ends with a point may be a row number")
  })
}

test "a mistyped weight stops each command that reads a sample" with scenarios {
  command = each("fit", "buyers offers", "harvest offers --kg 2450")
  with_farm(farm_text(), () => {
    write_file("offers", "HLSO U/15 10x2kg $15/kg")
    expect run_command(command, input: "24.6 27.1\n283 29.0 25.8\n")
      == refused("standard input, line 2: 283 g is more than five times the median, 27.1 g")
    expect run_command(command, input: "# pond 4\n2 29\n30 150.001\n")
      == refused("standard input, line 3: 150.001 g is more than five times the median, 30 g")
  })
}

test "a reader that goes away ends the tool with 141" with scenarios {
  with_farm(farm_text(), () => {
    write_file("offers", "HLSO 21/25")
    process = start_command("decode offers")
    process.close_output()
    expect process.wait_for_exit(1m) == 141
  })
}
