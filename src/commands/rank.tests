// Tests `shrimp rank` from end to end.
import random
import server/scenarios { CommandResult, run_command }
import ../helpers { buyer_lines, farm_text }
import ../main { printed, refused, three_cut_farm, two_cut_farm, with_farm }
import ../market { random_farm_file, random_market }

test "rank leaves out an offer whose count unit is unknown, however well it pays" with scenarios {
  input = "A: HOSO 40/50 $5/kg\nB: PUD 41/50 $99/kg\nC: HLSO U/15 10% glaze $9/kg"
  stdout = """
    Rank  USD/live kg  Live weight         Line  Offer
       1       6.5000  46.523 g or more       3  C: HLSO U/15 10% glaze $9/kg
       2       5.0000  20.000 to 25.000 g     1  A: HOSO 40/50 $5/kg

    FLAGGED, and left out of the ranking:
      Line 2: B: PUD 41/50 $99/kg
        the count unit is unknown: ask whether it's per lb or per kg

    """
  with_farm(farm_text(), () => {
    expect run_command("rank", input: input) == CommandResult { exit_code: 1, stdout }
    expect run_command("rank") == CommandResult { stdout: "There are no offers to rank.\n" }
  })
}

test "rank leaves out a price that's too large, and says so" with scenarios {
  input = "HLSO 21/25 1x0.001g 99% glaze $999999999/block"
  with_farm(farm_text(), () => {
    ranked = run_command("rank", input: input)
    expect ranked.exit_code == 1 and ranked.stdout.starts_with("There are no offers to rank.\n")
    expect ranked.stdout.ends_with("    the price is too large to work out\n")
  })
}

test "rank gives the first reason that applies to an offer" with scenarios {
  input = """
    PUD 30/40 ,95 USD/lb
    HOSO 30/40 1x0.001g ,999999999 USD/block
    HOSO 30/40 ,5% glaze
    HOSO 30/40 ,95 USD/lb jumbo
    HOSO 30/40 jumbo \u{200e},95 USD/lb
    PUD 30/40
    HOSO 30/40
    PUD 41/50 1x0.001g 99% glaze $999999999/block
    """
  stdout = """
    There are no offers to rank.

    FLAGGED, and left out of the ranking:
      Line 1: PUD 30/40 ,95 USD/lb
        the count unit is unknown: ask whether it's per lb or per kg
      Line 2: HOSO 30/40 1x0.001g ,999999999 USD/block
        the price is too large to work out
      Line 3: HOSO 30/40 ,5% glaze
        can't tell what "," means here
      Line 4: HOSO 30/40 ,95 USD/lb jumbo
        can't tell what "jumbo" means here
      Line 5: HOSO 30/40 jumbo ,95 USD/lb
        can't tell what "<U+200E>" means here
      Line 6: PUD 30/40
        the count unit is unknown: ask whether it's per lb or per kg
      Line 7: HOSO 30/40
        no price is given
      Line 8: PUD 41/50 1x0.001g 99% glaze $999999999/block
        the count unit is unknown: ask whether it's per lb or per kg

    """
  with_farm(three_cut_farm, () => {
    expect run_command("rank", input: input) == CommandResult { exit_code: 1, stdout }
  })
}

test "limits that can't be used flag their offer" with scenarios {
  input = """
    HOSO 30/40 $6/kg max 50 cartons
    HOSO 30/40 10x2kg $6/kg min 51 cartons max 1000 kg
    HOSO 30/40 10x2kg $6/kg min 50 cartons max 1000 kg
    Acme max 50 cartons: HOSO 30/40 10x2kg $6/kg
    """
  stdout = """
    Rank  USD/live kg  Live weight         Line  Offer
       1       6.0000  25.000 to 33.334 g     3  HOSO 30/40 10x2kg $6/kg min 50 cartons max 1000 kg

    FLAGGED, and left out of the ranking:
      Line 1: HOSO 30/40 $6/kg max 50 cartons
        a limit in cartons needs a pack
      Line 2: HOSO 30/40 10x2kg $6/kg min 51 cartons max 1000 kg
        the minimum is above the maximum
      Line 4: Acme max 50 cartons: HOSO 30/40 10x2kg $6/kg
        can't tell what "acme" means here

    """
  with_farm(farm_text(), () => {
    expect run_command("rank", input: input) == CommandResult { exit_code: 1, stdout }
  })
}

test "a pallet that can't be used flags its offer" with scenarios {
  input = """
    Pallet Foods: HOSO 30/40 10x2kg $6/kg
    HOSO 30/40 10x2kg $7/kg pallet 40 cartons
    HOSO 30/40 $8/kg pallet 40 cartons
    HOSO 30/40 10x2kg $8/kg pallet 40 cartons pallet 40 cartons
    Acme pallet 40 cartons: HOSO 30/40 10x2kg $8/kg
    """
  stdout = """
    Rank  USD/live kg  Live weight         Line  Offer
       1       7.0000  25.000 to 33.334 g     2  HOSO 30/40 10x2kg $7/kg pallet 40 cartons
       2       6.0000  25.000 to 33.334 g     1  Pallet Foods: HOSO 30/40 10x2kg $6/kg

    FLAGGED, and left out of the ranking:
      Line 3: HOSO 30/40 $8/kg pallet 40 cartons
        a pallet needs a pack
      Line 4: HOSO 30/40 10x2kg $8/kg pallet 40 cartons pallet 40 cartons
        the pallet is given twice
      Line 5: Acme pallet 40 cartons: HOSO 30/40 10x2kg $8/kg
        can't tell what "acme" means here

    """
  with_farm(farm_text(), () => {
    expect run_command("rank", input: input) == CommandResult { exit_code: 1, stdout }
  })
}

test "once buyers are listed, a unit or a currency isn't lost as part of a name" with scenarios {
  input = """
    Acme libras: HOSO 21/25 $9/kg
    Acme GBP: HLSO 21/25 @9/kg
    Acme: HLSO 21/25 $9/kg
    HLSO 21/25 glaze: 10% $9/kg
    Acme: HLSO 21/25 jumbo $9/kg
    21/25: HLSO 26/30 $9/kg
    """
  stdout = """
    Rank  USD/live kg  Live weight         Line  Offer
       1       6.5000  27.914 to 33.231 g     4  HLSO 21/25 glaze: 10% $9/kg
       2       5.8500  27.914 to 33.231 g     3  Acme: HLSO 21/25 $9/kg

    FLAGGED, and left out of the ranking:
      Line 1: Acme libras: HOSO 21/25 $9/kg
        "Acme libras" isn't a listed buyer
      Line 2: Acme GBP: HLSO 21/25 @9/kg
        "Acme GBP" isn't a listed buyer
      Line 5: Acme: HLSO 21/25 jumbo $9/kg
        can't tell what "jumbo" means here
      Line 6: 21/25: HLSO 26/30 $9/kg
        the grade is given twice

    """
  with_farm(two_cut_farm + buyer_lines(["Acme"]), () => {
    expect run_command("rank", input: input) == CommandResult { exit_code: 1, stdout }
  })
}

test "a listed name is passed over, whatever its words, case and spacing" with scenarios {
  input = """
    FISH  net ltd : HLSO 26/30 $8/kg
    Acme (UK): HLSO 21/25 $9/kg
    Per Hansen: HOSO 30/40 $6/kg
    Hoso: HLSO 16/20 $11/kg
    """
  stdout = """
    Rank  USD/live kg  Live weight         Line  Offer
       1       7.1500  34.892 to 43.615 g     4  Hoso: HLSO 16/20 $11/kg
       2       6.0000  25.000 to 33.334 g     3  Per Hansen: HOSO 30/40 $6/kg
       3       5.8500  27.914 to 33.231 g     2  Acme (UK): HLSO 21/25 $9/kg
       4       5.2000  23.262 to 26.840 g     1  FISH net ltd : HLSO 26/30 $8/kg

    """
  with_farm(two_cut_farm + buyer_lines(["Fish Net Ltd", "Acme (UK)", "Per Hansen", "HOSO"]), () => {
    expect run_command("rank", input: input) == CommandResult { stdout }
  })
}

test "a listed name may have a comma, and an unlisted one is the first reason" with scenarios {
  input = """
    Acme ,5 Ltd: HOSO 30/40 $6/kg
    Acme ,5 Ltd: HOSO 30/40 ,95 USD/lb
    Nord: HOSO \u{200e}30/40 $6/kg
    """
  stdout = """
    Rank  USD/live kg  Live weight         Line  Offer
       1       6.0000  25.000 to 33.334 g     1  Acme ,5 Ltd: HOSO 30/40 $6/kg

    FLAGGED, and left out of the ranking:
      Line 2: Acme ,5 Ltd: HOSO 30/40 ,95 USD/lb
        can't tell what "," means here
      Line 3: Nord: HOSO 30/40 $6/kg
        "Nord" isn't a listed buyer

    """
  with_farm(three_cut_farm + "buyer Acme ,5 Ltd", () => {
    expect run_command("rank", input: input) == CommandResult { exit_code: 1, stdout }
  })
}

test "a buyer whose offers would be comments can't be listed" with scenarios {
  with_farm(two_cut_farm + buyer_lines(["#1 Seafoods"]), () => {
    expect run_command("rank", input: "HLSO 21/25 $9/kg")
      == refused("farm.txt, line 7: a buyer's name can't begin with #")
  })
}

test "a thousands point isn't read as a decimal point" with scenarios {
  input = """
    HOSO 30/40 VND 150.000/kg
    HOSO 30/40 VND 150000/kg
    HLSO 21/25 6x1.800g $90/carton
    HLSO 21/25 6x1.800kg $90/carton
    Gulf Trading: HLSO 21/25 $4.125/lb
    HLSO 21/25 $9.0000/kg
    """
  stdout = """
    Rank  USD/live kg  Live weight         Line  Offer
       1       6.0000  25.000 to 33.334 g     2  HOSO 30/40 VND 150000/kg
       2       5.9111  27.914 to 33.231 g     5  Gulf Trading: HLSO 21/25 $4.125/lb
       3       5.8500  27.914 to 33.231 g     6  HLSO 21/25 $9.0000/kg
       4       5.4167  27.914 to 33.231 g     4  HLSO 21/25 6x1.800kg $90/carton

    FLAGGED, and left out of the ranking:
      Line 1: HOSO 30/40 VND 150.000/kg
        the point in "150.000" may mark thousands
      Line 3: HLSO 21/25 6x1.800g $90/carton
        the point in "1.800" may mark thousands

    """
  with_farm(two_cut_farm, () => {
    expect run_command("rank", input: input) == CommandResult { exit_code: 1, stdout }
  })
}

test "a price that begins with a comma isn't read as a whole number" with scenarios {
  input = """
    HOSO 30/40 ,95 USD/lb
    HOSO 30/40 $6/kg (,5% glaze)
    HOSO,30/40,USD 6/kg
    HOSO 30/40, 7 USD/kg
    """
  stdout = """
    Rank  USD/live kg  Live weight         Line  Offer
       1       7.0000  25.000 to 33.334 g     4  HOSO 30/40, 7 USD/kg
       2       6.0000  25.000 to 33.334 g     3  HOSO,30/40,USD 6/kg

    FLAGGED, and left out of the ranking:
      Line 1: HOSO 30/40 ,95 USD/lb
        can't tell what "," means here
      Line 2: HOSO 30/40 $6/kg (,5% glaze)
        can't tell what "," means here

    """
  with_farm(farm_text(), () => {
    expect run_command("rank", input: input) == CommandResult { exit_code: 1, stdout }
  })
}

test "after a semicolon, a dash is a minus sign but a comma only separates" with scenarios {
  input = """
    HOSO 30/40;-$9/kg
    HOSO 30/40,-$9/kg
    HOSO 30/40 - $7/kg
    HOSO 30/40-$6/kg
    HOSO (30/40)-$5/kg
    HOSO 30/40;,95 USD/lb
    HOSO 30/40:,95 USD/lb
    """
  stdout = """
    Rank  USD/live kg  Live weight         Line  Offer
       1     209.4391  25.000 to 33.334 g     6  HOSO 30/40;,95 USD/lb
       2       7.0000  25.000 to 33.334 g     3  HOSO 30/40 - $7/kg
       3       6.0000  25.000 to 33.334 g     4  HOSO 30/40-$6/kg
       4       5.0000  25.000 to 33.334 g     5  HOSO (30/40)-$5/kg

    FLAGGED, and left out of the ranking:
      Line 1: HOSO 30/40;-$9/kg
        a price can't have a minus sign
      Line 2: HOSO 30/40,-$9/kg
        a price can't have a minus sign
      Line 7: HOSO 30/40:,95 USD/lb
        can't tell what "," means here

    """
  with_farm(three_cut_farm, () => {
    expect run_command("rank", input: input) == CommandResult { exit_code: 1, stdout }
  })
}

test "a flag shows a left-to-right mark by its code" with scenarios {
  stdout = """
    There are no offers to rank.

    FLAGGED, and left out of the ranking:
      Line 1: HLSO 21/25 $9/kg
        can't tell what "<U+200E>" means here

    """
  with_farm(two_cut_farm, () => {
    expect run_command("rank", input: "HLSO 21/25 \u{200e}$9/kg\n")
      == CommandResult { exit_code: 1, stdout }
  })
}

test "an invisible character doesn't lose a pallet or a limit, and is named in the flag"
    with scenarios {
  input = """
    pallet \u{200e}40 cartons: HOSO 30/40 10x2kg $6/kg
    Acme max \u{200e}50 cartons: HOSO 30/40 10x2kg $6/kg
    HOSO 30/40 per\u{200e} kg $6/kg
    Acme\u{200e}: HOSO 30/40 $6/kg
    """
  stdout = """
    Rank  USD/live kg  Live weight         Line  Offer
       1       6.0000  25.000 to 33.334 g     4  Acme: HOSO 30/40 $6/kg

    FLAGGED, and left out of the ranking:
      Line 1: pallet 40 cartons: HOSO 30/40 10x2kg $6/kg
        can't tell what "<U+200E>" means here
      Line 2: Acme max 50 cartons: HOSO 30/40 10x2kg $6/kg
        can't tell what "<U+200E>" means here
      Line 3: HOSO 30/40 per kg $6/kg
        can't tell what "<U+200E>" means here

    """
  with_farm(farm_text(), () => {
    expect run_command("rank", input: input) == CommandResult { exit_code: 1, stdout }
  })
}

test "rank prints what a plain model does" (seed: u64) with scenarios {
  var rng = random.new(seed)
  offers = random_market(edit rng)
  with_farm(random_farm_file(edit rng), () => {
    expect printed("rank", offers.offers_file) == offers.rank()
  })
}
