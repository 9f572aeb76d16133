// These tests run the real main on a simulated machine.
import random
import server/scenarios { CommandResult, run_command, start_command, write_file }
import ./helpers { buyer_lines, farm_text }
import ./market { Printed, random_farm_file, random_market }

// Runs `scene` on a machine that has the tool, and this text in farm.txt.
pub fn with_farm(file: Str, scene: fn()) {
  scenarios.run(main, autostart: false, files: [("farm.txt", file)], scene)
}

pub const two_cut_farm = """
  currency USD
  currency VND = 0.00004
  cut HOSO = 100% per kg: head on, shell on
  cut HLSO = 65% per lb: headless, shell on
  grades HLSO = 16/20 21/25 26/30
  alias $ = USD

  """

pub const three_cut_farm = """
  currency USD
  cut HOSO = 100% per kg: head on, shell on
  cut HLSO = 65% per lb: headless, shell on
  cut PUD = 54%: peeled
  grades HLSO = U/15 21/25 26/30
  grades HOSO = 40/50 30/40
  alias $ = USD
  alias head on = HOSO
  cost HOSO = 0.30

  """

pub fn refused(message: Str) -> CommandResult {
  CommandResult { exit_code: 2, stderr: "shrimp: {message}\n" }
}

// Runs a command, and gives what it printed in the form that the model does.
pub fn printed(arguments: Str, input: Str) -> Printed {
  result = run_command(arguments, input: input)
  expect result.stderr.is_empty() == (result.exit_code != 2)
  lines = result.stdout.lines().map(line => line.words().list().join(" "))
  Printed {
    exit_code: result.exit_code,
    lines: lines.filter(line => not line.is_empty()),
    error: result.stderr,
  }
}

test "decode spells out the spec's example" with scenarios {
  stdout = """
    Line 1: HLSO 21/25 6x1.8kg 10% glaze $9/kg
      cut          headless, shell on (65% of the live weight)
      size         21 to 25 pieces per pound
      packing      6 blocks of 1.8 kg, with 9.72 kg of shrimp in all
      glaze        10% ice, included in the stated weight; pieces are counted without it
      price        USD 9 per kg
      live price   USD 6.5000 per kg
      live weight  27.914 to 33.231 g per animal

    """
  with_farm(farm_text(), () => {
    expect run_command("decode", input: "HLSO 21/25 6x1.8kg 10% glaze $9/kg")
      == CommandResult { stdout }
  })
}

test "decode says where the ice is by the weight's basis, and how it's counted by the count's"
    with scenarios {
  (weight, shrimp, place) = each(("gross weight", "8", "included in"), ("NW", "10", "on top of"))
  (count, counted) = each(("RC", "without"), ("FC", "with"))
  with_farm(farm_text(), () => {
    stdout = run_command("decode", input: "HLSO 21/25 5x2kg 20% glaze {weight} {count}").stdout
    expect stdout.contains("5 blocks of 2 kg, with {shrimp} kg of shrimp in all\n")
    expect stdout.contains("20% ice, {place} the stated weight; pieces are counted {counted} it\n")
  })
}

test "a price that's too large is said to be, and isn't ranked" with scenarios {
  input = "HLSO 21/25 1x0.001g 99% glaze $999999999/block"
  with_farm(farm_text(), () => {
    expect run_command("decode", input: input).stdout
      .contains("per block\n  FLAGGED      the price is too large to work out\n")
    ranked = run_command("rank", input: input)
    expect ranked.exit_code == 1 and ranked.stdout.starts_with("There are no offers to rank.\n")
    expect ranked.stdout.ends_with("    the price is too large to work out\n")
  })
}

test "decode flags a price that's too large, but not a missing one" with scenarios {
  stdout = """
    Line 1: HOSO 30/40 1x0.001g $999999999/block
      cut          head on, shell on (100% of the live weight)
      size         30 to 40 pieces per kilogram
      packing      1 block of 0.001 g, with 0 kg of shrimp in all
      glaze        none
      price        USD 999999999 per block
      FLAGGED      the price is too large to work out
      live weight  25.000 to 33.334 g per animal

    """
  with_farm(two_cut_farm, () => {
    expect run_command("decode", input: "HOSO 30/40 1x0.001g $999999999/block")
      == CommandResult { exit_code: 1, stdout }
    unpriced = run_command("decode", input: "HOSO 30/40 1x0.001g")
    expect unpriced.exit_code == 0 and not unpriced.stdout.contains("FLAGGED")
  })
}

test "decode flags what it can't read, and goes on" with scenarios {
  stdout = """
    Line 1: hello\u{fffd}
      FLAGGED  can't tell what "hello" means here

    Line 2: PUD U15 IQF
      cut      peeled, not deveined (54% of the live weight)
      size     up to 15 pieces
      glaze    none
      IQF      individually quick frozen
      FLAGGED  the count unit is unknown: ask whether it's per lb or per kg

    """
  with_farm(farm_text(), () => {
    expect run_command("decode -", input: "hello\u{1b}\nPUD\tU15 IQF")
      == CommandResult { exit_code: 1, stdout }
  })
}

test "rank leaves out an offer whose count unit is unknown, however well it pays" with scenarios {
  input = "A: HOSO 40/50 $5/kg\nB: PUD 41/50 $99/kg\nC: HLSO U/15 10% glaze $9/kg"
  stdout = """
    Rank  USD/live kg  Live weight         Line  Offer
       1       6.5000  46.523 g or more       3  C: HLSO U/15 10% glaze $9/kg
       2       5.0000  20.000 to 25.000 g     1  A: HOSO 40/50 $5/kg

    FLAGGED, and left out of the ranking:
      Line 2: B: PUD 41/50 $99/kg
        the count unit is unknown: ask whether it's per lb or per kg

    """
  with_farm(farm_text(), () => {
    expect run_command("rank", input: input) == CommandResult { exit_code: 1, stdout }
    expect run_command("rank") == CommandResult { stdout: "There are no offers to rank.\n" }
  })
}

test "prices are in the farm's own currency, whichever that is" with scenarios {
  file = "currency USD = 35\ncurrency THB\ncurrency PAR = 1\ncut A = 100% per kg: a"
  with_farm(file, () => {
    write_file("offers", "A 30/40 @170/kg\nA 30/40 USD 5/kg")
    expect run_command("decode offers").stdout
      .contains("THB 170 per kg\n  live price   THB 170.0000")
    expect run_command("rank offers").stdout.starts_with("Rank  THB/live kg")
    expect run_command("buyers offers", input: "30").stdout
      .contains("A 30/40 USD 5/kg (THB 175.0000/live kg)")
  })
}

test "a file that's missing or wrong ends the run with 2" with scenarios {
  with_farm(farm_text(), () => {
    expect run_command("decode x") == refused("x: no such file or folder")
    expect run_command("decode", input: [0xff]) == refused("standard input: it isn't UTF-8 text")
    write_file("bad", "currency USD\nterm IQF")
    expect run_command("decode --farm bad") == refused("bad, line 2: the meaning is missing")
    expect run_command("--help").stdout.contains("usage")
  })
}

test "a comment in a file with CR line ends doesn't hide the lines after it" with scenarios {
  with_farm(farm_text(), () => {
    expect run_command("rank", input: "# Monday\rHLSO 21/25 $9/kg\r").stdout
      .ends_with(" 2  HLSO 21/25 $9/kg\n")
    expect run_command("fit", input: "20 21\r\n# second cast\r22 23\r").stdout
      .contains("4     100.0%  20.000 to 23.000 g  (whole sample)\n")
  })
}

test "once buyers are listed, a unit or a currency isn't lost as part of a name" with scenarios {
  input = """
    Acme libras: HOSO 21/25 $9/kg
    Acme GBP: HLSO 21/25 @9/kg
    Acme: HLSO 21/25 $9/kg
    HLSO 21/25 glaze: 10% $9/kg
    Acme: HLSO 21/25 jumbo $9/kg
    21/25: HLSO 26/30 $9/kg
    """
  stdout = """
    Rank  USD/live kg  Live weight         Line  Offer
       1       6.5000  27.914 to 33.231 g     4  HLSO 21/25 glaze: 10% $9/kg
       2       5.8500  27.914 to 33.231 g     3  Acme: HLSO 21/25 $9/kg

    FLAGGED, and left out of the ranking:
      Line 1: Acme libras: HOSO 21/25 $9/kg
        "Acme libras" isn't a listed buyer
      Line 2: Acme GBP: HLSO 21/25 @9/kg
        "Acme GBP" isn't a listed buyer
      Line 5: Acme: HLSO 21/25 jumbo $9/kg
        can't tell what "jumbo" means here
      Line 6: 21/25: HLSO 26/30 $9/kg
        the grade is given twice

    """
  with_farm(two_cut_farm + buyer_lines(["Acme"]), () => {
    expect run_command("rank", input: input) == CommandResult { exit_code: 1, stdout }
  })
}

test "a listed name is passed over, whatever its words, case and spacing" with scenarios {
  input = """
    FISH  net ltd : HLSO 26/30 $8/kg
    Acme (UK): HLSO 21/25 $9/kg
    Per Hansen: HOSO 30/40 $6/kg
    Hoso: HLSO 16/20 $11/kg
    """
  stdout = """
    Rank  USD/live kg  Live weight         Line  Offer
       1       7.1500  34.892 to 43.615 g     4  Hoso: HLSO 16/20 $11/kg
       2       6.0000  25.000 to 33.334 g     3  Per Hansen: HOSO 30/40 $6/kg
       3       5.8500  27.914 to 33.231 g     2  Acme (UK): HLSO 21/25 $9/kg
       4       5.2000  23.262 to 26.840 g     1  FISH net ltd : HLSO 26/30 $8/kg

    """
  with_farm(two_cut_farm + buyer_lines(["Fish Net Ltd", "Acme (UK)", "Per Hansen", "HOSO"]), () => {
    expect run_command("rank", input: input) == CommandResult { stdout }
  })
}

test "a buyer whose offers would be comments can't be listed" with scenarios {
  with_farm(two_cut_farm + buyer_lines(["#1 Seafoods"]), () => {
    expect run_command("rank", input: "HLSO 21/25 $9/kg")
      == refused("farm.txt, line 7: a buyer's name can't begin with #")
  })
}

test "a thousands point isn't read as a decimal point" with scenarios {
  input = """
    HOSO 30/40 VND 150.000/kg
    HOSO 30/40 VND 150000/kg
    HLSO 21/25 6x1.800g $90/carton
    HLSO 21/25 6x1.800kg $90/carton
    Gulf Trading: HLSO 21/25 $4.125/lb
    HLSO 21/25 $9.0000/kg
    """
  stdout = """
    Rank  USD/live kg  Live weight         Line  Offer
       1       6.0000  25.000 to 33.334 g     2  HOSO 30/40 VND 150000/kg
       2       5.9111  27.914 to 33.231 g     5  Gulf Trading: HLSO 21/25 $4.125/lb
       3       5.8500  27.914 to 33.231 g     6  HLSO 21/25 $9.0000/kg
       4       5.4167  27.914 to 33.231 g     4  HLSO 21/25 6x1.800kg $90/carton

    FLAGGED, and left out of the ranking:
      Line 1: HOSO 30/40 VND 150.000/kg
        the point in "150.000" may mark thousands
      Line 3: HLSO 21/25 6x1.800g $90/carton
        the point in "1.800" may mark thousands

    """
  with_farm(two_cut_farm, () => {
    expect run_command("rank", input: input) == CommandResult { exit_code: 1, stdout }
  })
}

test "a row number in a sample isn't taken for an animal" with scenarios {
  with_farm(two_cut_farm, () => {
    write_file("offers", "HLSO 21/25 $9/kg")
    expect run_command(each("fit", "buyers offers"), input: "24.6 28 g.\n30. 29\n")
      == refused("standard input, line 2: a number that ends with a point may be a row number")
  })
}

test "a flag shows a left-to-right mark by its code" with scenarios {
  stdout = """
    There are no offers to rank.

    FLAGGED, and left out of the ranking:
      Line 1: HLSO 21/25 $9/kg
        can't tell what "<U+200E>" means here

    """
  with_farm(two_cut_farm, () => {
    expect run_command("rank", input: "HLSO 21/25 \u{200e}$9/kg\n")
      == CommandResult { exit_code: 1, stdout }
  })
}

test "decode shows an offer's limits" with scenarios {
  input = """
    Max Foods: HLSO 21/25 MAX 2000kgs 6x1.8kg 10% glaze $9/kg min 50 cartons
    max 1 carton: HOSO 30/40 10x2kg
    """
  stdout = """
    Line 1: Max Foods: HLSO 21/25 MAX 2000kgs 6x1.8kg 10% glaze $9/kg min 50 cartons
      cut          headless, shell on (65% of the live weight)
      size         21 to 25 pieces per pound
      packing      6 blocks of 1.8 kg, with 9.72 kg of shrimp in all
      glaze        10% ice, included in the stated weight; pieces are counted without it
      amount       at least 50 cartons, at most 2000 kg
      price        USD 9 per kg
      live price   USD 6.5000 per kg
      live weight  27.914 to 33.231 g per animal

    Line 2: max 1 carton: HOSO 30/40 10x2kg
      cut          head on, shell on (100% of the live weight)
      size         30 to 40 pieces per kilogram
      packing      10 blocks of 2 kg, with 20 kg of shrimp in all
      glaze        none
      amount       at most 1 carton
      live weight  25.000 to 33.334 g per animal

    """
  with_farm(farm_text(), () => {
    expect run_command("decode", input: input) == CommandResult { stdout }
  })
}

test "limits that can't be used flag their offer" with scenarios {
  input = """
    HOSO 30/40 $6/kg max 50 cartons
    HOSO 30/40 10x2kg $6/kg min 51 cartons max 1000 kg
    HOSO 30/40 10x2kg $6/kg min 50 cartons max 1000 kg
    Acme max 50 cartons: HOSO 30/40 10x2kg $6/kg
    """
  stdout = """
    Rank  USD/live kg  Live weight         Line  Offer
       1       6.0000  25.000 to 33.334 g     3  HOSO 30/40 10x2kg $6/kg min 50 cartons max 1000 kg

    FLAGGED, and left out of the ranking:
      Line 1: HOSO 30/40 $6/kg max 50 cartons
        a limit in cartons needs a pack
      Line 2: HOSO 30/40 10x2kg $6/kg min 51 cartons max 1000 kg
        the minimum is above the maximum
      Line 4: Acme max 50 cartons: HOSO 30/40 10x2kg $6/kg
        can't tell what "acme" means here

    """
  with_farm(farm_text(), () => {
    expect run_command("rank", input: input) == CommandResult { exit_code: 1, stdout }
  })
}

test "decode ends the amount with the pallet" with scenarios {
  input = """
    HOSO 30/40 10x2kg $6/kg pallet 40 cartons
    HOSO 30/40 pallet 1 carton 10x2kg $6/kg max 2000 kg
    """
  stdout = """
    Line 1: HOSO 30/40 10x2kg $6/kg pallet 40 cartons
      cut          head on, shell on (100% of the live weight)
      size         30 to 40 pieces per kilogram
      packing      10 blocks of 2 kg, with 20 kg of shrimp in all
      glaze        none
      amount       in pallets of 40 cartons
      price        USD 6 per kg
      live price   USD 6.0000 per kg
      live weight  25.000 to 33.334 g per animal

    Line 2: HOSO 30/40 pallet 1 carton 10x2kg $6/kg max 2000 kg
      cut          head on, shell on (100% of the live weight)
      size         30 to 40 pieces per kilogram
      packing      10 blocks of 2 kg, with 20 kg of shrimp in all
      glaze        none
      amount       at most 2000 kg, in pallets of 1 carton
      price        USD 6 per kg
      live price   USD 6.0000 per kg
      live weight  25.000 to 33.334 g per animal

    """
  with_farm(farm_text(), () => {
    expect run_command("decode", input: input) == CommandResult { stdout }
  })
}

test "a pallet that can't be used flags its offer" with scenarios {
  input = """
    Pallet Foods: HOSO 30/40 10x2kg $6/kg
    HOSO 30/40 10x2kg $7/kg pallet 40 cartons
    HOSO 30/40 $8/kg pallet 40 cartons
    HOSO 30/40 10x2kg $8/kg pallet 40 cartons pallet 40 cartons
    Acme pallet 40 cartons: HOSO 30/40 10x2kg $8/kg
    """
  stdout = """
    Rank  USD/live kg  Live weight         Line  Offer
       1       7.0000  25.000 to 33.334 g     2  HOSO 30/40 10x2kg $7/kg pallet 40 cartons
       2       6.0000  25.000 to 33.334 g     1  Pallet Foods: HOSO 30/40 10x2kg $6/kg

    FLAGGED, and left out of the ranking:
      Line 3: HOSO 30/40 $8/kg pallet 40 cartons
        a pallet needs a pack
      Line 4: HOSO 30/40 10x2kg $8/kg pallet 40 cartons pallet 40 cartons
        the pallet is given twice
      Line 5: Acme pallet 40 cartons: HOSO 30/40 10x2kg $8/kg
        can't tell what "acme" means here

    """
  with_farm(farm_text(), () => {
    expect run_command("rank", input: input) == CommandResult { exit_code: 1, stdout }
  })
}

test "a mistyped weight stops each command that reads a sample" with scenarios {
  command = each("fit", "buyers offers", "harvest offers --kg 2450")
  with_farm(farm_text(), () => {
    write_file("offers", "HLSO U/15 10x2kg $15/kg")
    expect run_command(command, input: "24.6 27.1\n283 29.0 25.8\n")
      == refused("standard input, line 2: 283 g is more than five times the median, 27.1 g")
    expect run_command(command, input: "# pond 4\n2 29\n30 150.001\n")
      == refused("standard input, line 3: 150.001 g is more than five times the median, 30 g")
  })
}

test "an invisible character doesn't lose a pallet or a limit, and is named in the flag"
    with scenarios {
  input = """
    pallet \u{200e}40 cartons: HOSO 30/40 10x2kg $6/kg
    Acme max \u{200e}50 cartons: HOSO 30/40 10x2kg $6/kg
    HOSO 30/40 per\u{200e} kg $6/kg
    Acme\u{200e}: HOSO 30/40 $6/kg
    """
  stdout = """
    Rank  USD/live kg  Live weight         Line  Offer
       1       6.0000  25.000 to 33.334 g     4  Acme: HOSO 30/40 $6/kg

    FLAGGED, and left out of the ranking:
      Line 1: pallet 40 cartons: HOSO 30/40 10x2kg $6/kg
        can't tell what "<U+200E>" means here
      Line 2: Acme max 50 cartons: HOSO 30/40 10x2kg $6/kg
        can't tell what "<U+200E>" means here
      Line 3: HOSO 30/40 per kg $6/kg
        can't tell what "<U+200E>" means here

    """
  with_farm(farm_text(), () => {
    expect run_command("rank", input: input) == CommandResult { exit_code: 1, stdout }
  })
}

test "a price that begins with a comma isn't read as a whole number" with scenarios {
  input = """
    HOSO 30/40 ,95 USD/lb
    HOSO 30/40 $6/kg (,5% glaze)
    HOSO,30/40,USD 6/kg
    HOSO 30/40, 7 USD/kg
    """
  stdout = """
    Rank  USD/live kg  Live weight         Line  Offer
       1       7.0000  25.000 to 33.334 g     4  HOSO 30/40, 7 USD/kg
       2       6.0000  25.000 to 33.334 g     3  HOSO,30/40,USD 6/kg

    FLAGGED, and left out of the ranking:
      Line 1: HOSO 30/40 ,95 USD/lb
        can't tell what "," means here
      Line 2: HOSO 30/40 $6/kg (,5% glaze)
        can't tell what "," means here

    """
  with_farm(farm_text(), () => {
    expect run_command("rank", input: input) == CommandResult { exit_code: 1, stdout }
  })
}

test "rank gives the first reason that applies to an offer" with scenarios {
  input = """
    PUD 30/40 ,95 USD/lb
    HOSO 30/40 1x0.001g ,999999999 USD/block
    HOSO 30/40 ,5% glaze
    HOSO 30/40 ,95 USD/lb jumbo
    HOSO 30/40 jumbo \u{200e},95 USD/lb
    PUD 30/40
    HOSO 30/40
    PUD 41/50 1x0.001g 99% glaze $999999999/block
    """
  stdout = """
    There are no offers to rank.

    FLAGGED, and left out of the ranking:
      Line 1: PUD 30/40 ,95 USD/lb
        the count unit is unknown: ask whether it's per lb or per kg
      Line 2: HOSO 30/40 1x0.001g ,999999999 USD/block
        the price is too large to work out
      Line 3: HOSO 30/40 ,5% glaze
        can't tell what "," means here
      Line 4: HOSO 30/40 ,95 USD/lb jumbo
        can't tell what "jumbo" means here
      Line 5: HOSO 30/40 jumbo ,95 USD/lb
        can't tell what "<U+200E>" means here
      Line 6: PUD 30/40
        the count unit is unknown: ask whether it's per lb or per kg
      Line 7: HOSO 30/40
        no price is given
      Line 8: PUD 41/50 1x0.001g 99% glaze $999999999/block
        the count unit is unknown: ask whether it's per lb or per kg

    """
  with_farm(three_cut_farm, () => {
    expect run_command("rank", input: input) == CommandResult { exit_code: 1, stdout }
  })
}

test "decode shows both a price that's too large and an unknown count unit" with scenarios {
  input = """
    PUD 41/50 1x0.001g 99% glaze $999999999/block
    HOSO 30/40
    """
  stdout = """
    Line 1: PUD 41/50 1x0.001g 99% glaze $999999999/block
      cut      peeled (54% of the live weight)
      size     41 to 50 pieces
      packing  1 block of 0.001 g, with 0 kg of shrimp in all
      glaze    99% ice, included in the stated weight; pieces are counted without it
      price    USD 999999999 per block
      FLAGGED  the price is too large to work out
      FLAGGED  the count unit is unknown: ask whether it's per lb or per kg

    Line 2: HOSO 30/40
      cut          head on, shell on (100% of the live weight)
      size         30 to 40 pieces per kilogram
      glaze        none
      live weight  25.000 to 33.334 g per animal

    """
  with_farm(three_cut_farm, () => {
    expect run_command("decode", input: input) == CommandResult { exit_code: 1, stdout }
  })
}

test "after a semicolon, a dash is a minus sign but a comma only separates" with scenarios {
  input = """
    HOSO 30/40;-$9/kg
    HOSO 30/40,-$9/kg
    HOSO 30/40 - $7/kg
    HOSO 30/40-$6/kg
    HOSO (30/40)-$5/kg
    HOSO 30/40;,95 USD/lb
    HOSO 30/40:,95 USD/lb
    """
  stdout = """
    Rank  USD/live kg  Live weight         Line  Offer
       1     209.4391  25.000 to 33.334 g     6  HOSO 30/40;,95 USD/lb
       2       7.0000  25.000 to 33.334 g     3  HOSO 30/40 - $7/kg
       3       6.0000  25.000 to 33.334 g     4  HOSO 30/40-$6/kg
       4       5.0000  25.000 to 33.334 g     5  HOSO (30/40)-$5/kg

    FLAGGED, and left out of the ranking:
      Line 1: HOSO 30/40;-$9/kg
        a price can't have a minus sign
      Line 2: HOSO 30/40,-$9/kg
        a price can't have a minus sign
      Line 7: HOSO 30/40:,95 USD/lb
        can't tell what "," means here

    """
  with_farm(three_cut_farm, () => {
    expect run_command("rank", input: input) == CommandResult { exit_code: 1, stdout }
  })
}

test "a listed name may have a comma, and an unlisted one is the first reason" with scenarios {
  input = """
    Acme ,5 Ltd: HOSO 30/40 $6/kg
    Acme ,5 Ltd: HOSO 30/40 ,95 USD/lb
    Nord: HOSO \u{200e}30/40 $6/kg
    """
  stdout = """
    Rank  USD/live kg  Live weight         Line  Offer
       1       6.0000  25.000 to 33.334 g     1  Acme ,5 Ltd: HOSO 30/40 $6/kg

    FLAGGED, and left out of the ranking:
      Line 2: Acme ,5 Ltd: HOSO 30/40 ,95 USD/lb
        can't tell what "," means here
      Line 3: Nord: HOSO 30/40 $6/kg
        "Nord" isn't a listed buyer

    """
  with_farm(three_cut_farm + "buyer Acme ,5 Ltd", () => {
    expect run_command("rank", input: input) == CommandResult { exit_code: 1, stdout }
  })
}

test "a reader that goes away ends the tool with 141" with scenarios {
  with_farm(farm_text(), () => {
    write_file("offers", "HLSO 21/25")
    process = start_command("decode offers")
    process.close_output()
    expect process.wait_for_exit(1m) == 141
  })
}

test "decode and rank print what a plain model does" (seed: u64) with scenarios {
  var rng = random.new(seed)
  offers = random_market(edit rng)
  with_farm(random_farm_file(edit rng), () => {
    expect printed("decode", offers.offers_file) == offers.decode()
    expect printed("rank", offers.offers_file) == offers.rank()
  })
}
