// Tests `shrimp decode` from end to end.
import random
import server/scenarios { CommandResult, run_command }
import ../helpers { farm_text }
import ../main { printed, three_cut_farm, two_cut_farm, with_farm }
import ../market { random_farm_file, random_market }

test "decode spells out the spec's example" with scenarios {
  stdout = """
    Line 1: HLSO 21/25 6x1.8kg 10% glaze $9/kg
      cut          headless, shell on (65% of the live weight)
      size         21 to 25 pieces per pound
      packing      6 blocks of 1.8 kg, with 9.72 kg of shrimp in all
      glaze        10% ice, included in the stated weight; pieces are counted without it
      price        USD 9 per kg
      live price   USD 6.5000 per kg
      live weight  27.914 to 33.231 g per animal

    """
  with_farm(farm_text(), () => {
    expect run_command("decode", input: "HLSO 21/25 6x1.8kg 10% glaze $9/kg")
      == CommandResult { stdout }
  })
}

test "decode says where the ice is by the weight's basis, and how it's counted by the count's"
    with scenarios {
  (weight, shrimp, place) = each(("gross weight", "8", "included in"), ("NW", "10", "on top of"))
  (count, counted) = each(("RC", "without"), ("FC", "with"))
  with_farm(farm_text(), () => {
    stdout = run_command("decode", input: "HLSO 21/25 5x2kg 20% glaze {weight} {count}").stdout
    expect stdout.contains("5 blocks of 2 kg, with {shrimp} kg of shrimp in all\n")
    expect stdout.contains("20% ice, {place} the stated weight; pieces are counted {counted} it\n")
  })
}

test "decode shows an offer's limits" with scenarios {
  input = """
    Max Foods: HLSO 21/25 MAX 2000kgs 6x1.8kg 10% glaze $9/kg min 50 cartons
    max 1 carton: HOSO 30/40 10x2kg
    """
  stdout = """
    Line 1: Max Foods: HLSO 21/25 MAX 2000kgs 6x1.8kg 10% glaze $9/kg min 50 cartons
      cut          headless, shell on (65% of the live weight)
      size         21 to 25 pieces per pound
      packing      6 blocks of 1.8 kg, with 9.72 kg of shrimp in all
      glaze        10% ice, included in the stated weight; pieces are counted without it
      amount       at least 50 cartons, at most 2000 kg
      price        USD 9 per kg
      live price   USD 6.5000 per kg
      live weight  27.914 to 33.231 g per animal

    Line 2: max 1 carton: HOSO 30/40 10x2kg
      cut          head on, shell on (100% of the live weight)
      size         30 to 40 pieces per kilogram
      packing      10 blocks of 2 kg, with 20 kg of shrimp in all
      glaze        none
      amount       at most 1 carton
      live weight  25.000 to 33.334 g per animal

    """
  with_farm(farm_text(), () => {
    expect run_command("decode", input: input) == CommandResult { stdout }
  })
}

test "decode ends the amount with the pallet" with scenarios {
  input = """
    HOSO 30/40 10x2kg $6/kg pallet 40 cartons
    HOSO 30/40 pallet 1 carton 10x2kg $6/kg max 2000 kg
    """
  stdout = """
    Line 1: HOSO 30/40 10x2kg $6/kg pallet 40 cartons
      cut          head on, shell on (100% of the live weight)
      size         30 to 40 pieces per kilogram
      packing      10 blocks of 2 kg, with 20 kg of shrimp in all
      glaze        none
      amount       in pallets of 40 cartons
      price        USD 6 per kg
      live price   USD 6.0000 per kg
      live weight  25.000 to 33.334 g per animal

    Line 2: HOSO 30/40 pallet 1 carton 10x2kg $6/kg max 2000 kg
      cut          head on, shell on (100% of the live weight)
      size         30 to 40 pieces per kilogram
      packing      10 blocks of 2 kg, with 20 kg of shrimp in all
      glaze        none
      amount       at most 2000 kg, in pallets of 1 carton
      price        USD 6 per kg
      live price   USD 6.0000 per kg
      live weight  25.000 to 33.334 g per animal

    """
  with_farm(farm_text(), () => {
    expect run_command("decode", input: input) == CommandResult { stdout }
  })
}

test "decode flags what it can't read, and goes on" with scenarios {
  stdout = """
    Line 1: hello\u{fffd}
      FLAGGED  can't tell what "hello" means here

    Line 2: PUD U15 IQF
      cut      peeled, not deveined (54% of the live weight)
      size     up to 15 pieces
      glaze    none
      IQF      individually quick frozen
      FLAGGED  the count unit is unknown: ask whether it's per lb or per kg

    """
  with_farm(farm_text(), () => {
    expect run_command("decode -", input: "hello\u{1b}\nPUD\tU15 IQF")
      == CommandResult { exit_code: 1, stdout }
  })
}

test "decode flags a price that's too large, but not a missing one" with scenarios {
  stdout = """
    Line 1: HOSO 30/40 1x0.001g $999999999/block
      cut          head on, shell on (100% of the live weight)
      size         30 to 40 pieces per kilogram
      packing      1 block of 0.001 g, with 0 kg of shrimp in all
      glaze        none
      price        USD 999999999 per block
      FLAGGED      the price is too large to work out
      live weight  25.000 to 33.334 g per animal

    """
  with_farm(two_cut_farm, () => {
    expect run_command("decode", input: "HOSO 30/40 1x0.001g $999999999/block")
      == CommandResult { exit_code: 1, stdout }
    unpriced = run_command("decode", input: "HOSO 30/40 1x0.001g")
    expect unpriced.exit_code == 0 and not unpriced.stdout.contains("FLAGGED")
  })
}

test "decode flags a glazed offer's price that's too large, right below that price" with scenarios {
  input = "HLSO 21/25 1x0.001g 99% glaze $999999999/block"
  with_farm(farm_text(), () => {
    expect run_command("decode", input: input).stdout
      .contains("per block\n  FLAGGED      the price is too large to work out\n")
  })
}

test "decode shows both a price that's too large and an unknown count unit" with scenarios {
  input = """
    PUD 41/50 1x0.001g 99% glaze $999999999/block
    HOSO 30/40
    """
  stdout = """
    Line 1: PUD 41/50 1x0.001g 99% glaze $999999999/block
      cut      peeled (54% of the live weight)
      size     41 to 50 pieces
      packing  1 block of 0.001 g, with 0 kg of shrimp in all
      glaze    99% ice, included in the stated weight; pieces are counted without it
      price    USD 999999999 per block
      FLAGGED  the price is too large to work out
      FLAGGED  the count unit is unknown: ask whether it's per lb or per kg

    Line 2: HOSO 30/40
      cut          head on, shell on (100% of the live weight)
      size         30 to 40 pieces per kilogram
      glaze        none
      live weight  25.000 to 33.334 g per animal

    """
  with_farm(three_cut_farm, () => {
    expect run_command("decode", input: input) == CommandResult { exit_code: 1, stdout }
  })
}

test "decode prints what a plain model does" (seed: u64) with scenarios {
  var rng = random.new(seed)
  offers = random_market(edit rng)
  with_farm(random_farm_file(edit rng), () => {
    expect printed("decode", offers.offers_file) == offers.decode()
  })
}
