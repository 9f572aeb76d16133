// Tests `shrimp buyers` from end to end.
import random
import server/scenarios { CommandResult, run_command, write_file }
import ../helpers { farm_text }
import ../main { printed, three_cut_farm, with_farm }
import ../market { random_farm_file, random_market }

test "buyers gives an animal only to the best offer that it fits" with scenarios {
  stdout = """
    Animals  By weight  Sampled weights     Best offer
          1      30.0%  30.000 to 30.000 g  B: HLSO 21/25 $10/kg (USD 6.5000/live kg)
          1      25.0%  25.000 to 25.000 g  A: HOSO 30/40 $6/kg (USD 6.0000/live kg)
          1      45.0%  45.000 to 45.000 g  (fit none)
          3     100.0%  25.000 to 45.000 g  (whole sample)

    FLAGGED, and left out of the ranking:
      Line 3: C: PUD U/90 $99/kg
        the count unit is unknown: ask whether it's per lb or per kg

    """
  with_farm(farm_text(), () => {
    write_file("offers", "A: HOSO 30/40 $6/kg\nB: HLSO 21/25 $10/kg\nC: PUD U/90 $99/kg")
    expect run_command("buyers offers", input: "25 30 45") == CommandResult { exit_code: 1, stdout }
  })
}

test "buyers goes by a grade's exact edges, whatever the offer's limits" with scenarios {
  offers = """
    A: HOSO 30/40 10x2kg $6/kg
    B: HLSO 21/25 10x1kg $10/kg max 1 carton pallet 40 cartons
    C: HLSO 21/25 10% glaze $9/kg
    D: PUD U/90 $99/kg
    """
  stdout = """
    Animals  By weight  Sampled weights     Best offer
          2      41.7%  27.914 to 34.891 g  B: HLSO 21/25 10x1kg $10/kg max 1 carton pallet 40 cartons (USD 6.5000/live kg)
          2      35.1%  25.000 to 27.913 g  A: HOSO 30/40 10x2kg $6/kg (USD 6.0000/live kg)
          1      23.2%  34.892 to 34.892 g  (fit none)
          5     100.0%  25.000 to 34.892 g  (whole sample)

    FLAGGED, and left out of the ranking:
      Line 4: D: PUD U/90 $99/kg
        the count unit is unknown: ask whether it's per lb or per kg

    """
  with_farm(three_cut_farm, () => {
    write_file("offers.txt", offers)
    expect run_command("buyers offers.txt", input: "25 27.913 27.914 34.891 34.892\n")
      == CommandResult { exit_code: 1, stdout }
  })
}

test "buyers prints what a plain model does" (seed: u64) with scenarios {
  var rng = random.new(seed)
  offers = random_market(edit rng)
  trial = offers.buyers(edit rng)
  with_farm(random_farm_file(edit rng), () => {
    write_file("offers", offers.offers_file)
    expect printed("buyers offers", trial.sample) == trial.printed
  })
}
