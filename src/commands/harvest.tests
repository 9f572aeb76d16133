// Tests `shrimp harvest` from end to end.
import random
import server/scenarios { CommandResult, run_command, write_file }
import ../helpers { farm_text }
import ../main { printed, refused, three_cut_farm, with_farm }
import ../market { random_farm_file, random_market }

const example_pond: [u8] = embed "../../examples/pond.txt"

const costless_farm = """
  currency USD
  currency EUR = 1.08
  cut HOSO = 100% per kg: head on, shell on
  cut HLSO = 65% per lb: headless, shell on
  cut PDTO = 56% per lb: peeled and deveined, tail on
  cut PUD = 54%: peeled, not deveined
  grades HLSO = 21/25 26/30
  alias $ = USD

  """

const costed_farm = costless_farm + "cost HOSO = 0.30\ncost HLSO = 0.80\ncost PDTO = 2\n"

test "harvest plans a sale, and lists the flagged offers" with scenarios {
  offers = """
    Harbor Foods: HLSO 21/25 6x1.8kg 10% glaze $9.00/kg max 100 cartons
    Marisco Sur: HOSO 30/40 10x2kg EUR 5.70/kg
    Gulf Trading: HLSO 26/30 10x4lb $3.90/lb
    Delta Packers: PUD 41/50 10x1kg $14/kg
    """
  stdout = """
    Cartons   Live kg  USD paid  USD cost   USD net  Offer
        100  1495.385   9720.00    777.60   8942.40  Harbor Foods: HLSO 21/25 6x1.8kg 10% glaze $9.00/kg max 100 cartons
        122  2440.000  15020.64    732.00  14288.64  Marisco Sur: HOSO 30/40 10x2kg EUR 5.70/kg
         15   418.701   2340.00    217.72   2122.28  Gulf Trading: HLSO 26/30 10x4lb $3.90/lb
               41.894                                (left over)
              604.020                                (fit none)
             5000.000  27080.64   1727.32  25353.32  (whole harvest)

    FLAGGED, and left out of the ranking:
      Line 4: Delta Packers: PUD 41/50 10x1kg $14/kg
        the count unit is unknown: ask whether it's per lb or per kg

    """
  with_farm(costed_farm, () => {
    write_file("offers.txt", offers)
    write_file("pond.txt", example_pond)
    expect run_command("harvest offers.txt pond.txt --kg 5000")
      == CommandResult { exit_code: 1, stdout }
  })
}

test "harvest serves the highest margin first, and skips a margin of 0" with scenarios {
  offers = """
    HOSO 30/40 10x2kg $5.90/kg max 10 cartons
    PDTO 26/30 10x1kg $120/carton max 14 cartons
    HOSO 30/40 $6/kg max 100 kg
    HOSO 80/100 $0.30/kg
    """
  stdout = """
    Cartons   Live kg  USD paid  USD cost  USD net  Offer
          -   100.000    600.00     30.00   570.00  HOSO 30/40 $6/kg max 100 kg
         14   250.000   1680.00    280.00  1400.00  PDTO 26/30 10x1kg $120/carton max 14 cartons
         10   200.000   1180.00     60.00  1120.00  HOSO 30/40 10x2kg $5.90/kg max 10 cartons
              450.000                               (left over)
             1000.000   3460.00    370.00  3090.00  (whole harvest)

    """
  with_farm(costed_farm, () => {
    write_file("offers.txt", offers)
    expect run_command("harvest offers.txt --kg 1000", input: "30 10\n") == CommandResult { stdout }
  })
}

test "harvest never counts glaze as shrimp, in a limit or in a cost" with scenarios {
  offers = """
    HLSO 21/25 10x1kg 20% glaze $9/kg max 1005 kg
    HLSO 21/25 10x1kg 20% glaze net weight $9/bag max 1005 kg
    HLSO 21/25 10% glaze $3/lb max 1000 lbs
    """
  stdout = """
    Cartons   Live kg  USD paid  USD cost   USD net  Offer
        100  1230.770   9000.00    640.00   8360.00  HLSO 21/25 10x1kg 20% glaze $9/kg max 1005 kg
        100  1538.462   9000.00    800.00   8200.00  HLSO 21/25 10x1kg 20% glaze net weight $9/bag max 1005 kg
          -   627.231   2996.08    326.16   2669.92  HLSO 21/25 10% glaze $3/lb max 1000 lbs
              603.537                                (left over)
             4000.000  20996.08   1766.16  19229.92  (whole harvest)

    """
  with_farm(costed_farm, () => {
    write_file("offers.txt", offers)
    write_file("pond.txt", "30 31 32\n")
    expect run_command("harvest offers.txt pond.txt --kg 4000") == CommandResult { stdout }
  })
}

test "harvest gives nothing short of a minimum, and sells the lightest animals first"
    with scenarios {
  offers = """
    HOSO 30/50 10x2kg $8/kg min 51 cartons
    HOSO 30/50 10x2kg $7.50/kg min 101 kg max 119 kg
    HOSO 30/50 10x2kg $7/kg max 25 cartons
    HOSO 41/50 10x2kg $6.50/kg
    HOSO 30/40 10x2kg $6/kg min 500 kg
    """
  stdout = """
    Cartons   Live kg  USD paid  USD cost  USD net  Offer
         25   500.000   3500.00      0.00  3500.00  HOSO 30/50 10x2kg $7/kg max 25 cartons
         25   500.000   3000.00      0.00  3000.00  HOSO 30/40 10x2kg $6/kg min 500 kg
             1000.000   6500.00      0.00  6500.00  (whole harvest)

    """
  with_farm(costless_farm, () => {
    write_file("offers.txt", offers)
    write_file("pond.txt", "30 20\n")
    expect run_command("harvest offers.txt pond.txt --kg 1000") == CommandResult { stdout }
  })
}

test "harvest rounds down to full pallets, and pays and costs just those" with scenarios {
  offers = """
    Harbor Foods: HLSO 21/25 6x1.8kg 10% glaze $9.00/kg max 100 cartons
    Marisco Sur: HOSO 30/40 10x2kg EUR 5.70/kg pallet 40 cartons
    Gulf Trading: HLSO 26/30 10x4lb $3.90/lb
    """
  stdout = """
    Cartons   Live kg  USD paid  USD cost   USD net  Offer
        100  1495.385   9720.00    777.60   8942.40  Harbor Foods: HLSO 21/25 6x1.8kg 10% glaze $9.00/kg max 100 cartons
        120  2400.000  14774.40    720.00  14054.40  Marisco Sur: HOSO 30/40 10x2kg EUR 5.70/kg pallet 40 cartons
         15   418.701   2340.00    217.72   2122.28  Gulf Trading: HLSO 26/30 10x4lb $3.90/lb
               81.894                                (left over)
              604.020                                (fit none)
             5000.000  26834.40   1715.32  25119.08  (whole harvest)

    """
  with_farm(costed_farm, () => {
    write_file("offers.txt", offers)
    write_file("pond.txt", example_pond)
    expect run_command("harvest offers.txt pond.txt --kg 5000") == CommandResult { stdout }
  })
}

test "an offer that doesn't reach a pallet has no row, and later offers get what a pallet leaves"
    with scenarios {
  offers = """
    HOSO 30/40 10x2kg $7/kg pallet 51 cartons
    pallet 12 cartons HOSO 30/40 10x2kg $6/kg
    HOSO 30/40 $5/kg
    """
  stdout = """
    Cartons   Live kg  USD paid  USD cost  USD net  Offer
         48   960.000   5760.00    288.00  5472.00  pallet 12 cartons HOSO 30/40 10x2kg $6/kg
          -    40.000    200.00     12.00   188.00  HOSO 30/40 $5/kg
             1000.000   5960.00    300.00  5660.00  (whole harvest)

    """
  with_farm(costed_farm, () => {
    write_file("offers.txt", offers)
    write_file("pond.txt", "30 31\n")
    expect run_command("harvest offers.txt pond.txt --kg 1000") == CommandResult { stdout }
  })
}

test "harvest rounds down to pallets after it applies the maximum" with scenarios {
  offers = """
    HLSO 21/25 10x1kg 20% glaze $9/kg max 1000 kg PALLET 48 MC
    HOSO 30/40 10x2kg $6/kg pallet 20 cartons max 40 cartons
    HOSO 30/40 10x1kg $5/kg pallet 1 carton
    """
  stdout = """
    Cartons   Live kg  USD paid  USD cost   USD net  Offer
         96  1181.539   8640.00    614.40   8025.60  HLSO 21/25 10x1kg 20% glaze $9/kg max 1000 kg PALLET 48 MC
         40   800.000   4800.00    240.00   4560.00  HOSO 30/40 10x2kg $6/kg pallet 20 cartons max 40 cartons
        101  1010.000   5050.00    303.00   4747.00  HOSO 30/40 10x1kg $5/kg pallet 1 carton
                8.461                                (left over)
             3000.000  18490.00   1157.40  17332.60  (whole harvest)

    """
  with_farm(costed_farm + "alias MC = carton", () => {
    write_file("offers.txt", offers)
    write_file("pond.txt", "30 31 32\n")
    expect run_command("harvest offers.txt pond.txt --kg 3000") == CommandResult { stdout }
  })
}

test "harvest needs its kilograms, as a whole number" with scenarios {
  option =
    each("", "--kg", "--kg 5.000", "--kg 5,000", "--kg 5e3", "--kg 0", "--kg -5", "--kg 1000000000")
  with_farm(costed_farm, () => {
    write_file("offers.txt", "HOSO 30/40 $6/kg")
    result = run_command("harvest offers.txt {option}", input: "30")
    expect result.exit_code == 2 and result.stdout == "" and result.stderr.contains("--kg")
  })
}

test "a cut's second cost stops the command" with scenarios {
  with_farm(costed_farm + "cost hlso = 0.90", () => {
    write_file("offers.txt", "HOSO 30/40 $6/kg")
    expect run_command("harvest offers.txt --kg 5000", input: "30")
      == refused("farm.txt, line 12: HLSO already has a cost")
  })
}

fn planned(offers: Str, weights: Str, kilograms: Int) -> List<Text> {
  write_file("offers", offers)
  result = printed("harvest offers --kg {kilograms}", weights)
  expect result.exit_code == 0
  result.lines[1..]
}

test "a plan may sell nothing, and leaves out a row that comes to 0" with scenarios {
  with_farm(farm_text(), () => {
    total = "1.000 0.00 0.00 0.00 (whole harvest)"
    expect planned("", "30", 1) == ["1.000 (fit none)", total]
    expect planned("HOSO 30/40 $0.29/kg", "30 0.001", 1) == ["1.000 (left over)", total]
  })
}

test "an offer whose full pallets fall short of its minimum leaves its shrimp to the next"
    with scenarios {
  offers = "HOSO 30/40 10x2kg $7/kg min 121 cartons pallet 40 cartons\nHOSO 30/40 10x2kg $6/kg"
  with_farm(farm_text(), () => {
    expect planned(offers, "30", 2440) == [
      "122 2440.000 14640.00 732.00 13908.00 HOSO 30/40 10x2kg $6/kg",
      "2440.000 14640.00 732.00 13908.00 (whole harvest)",
    ]
  })
}

test "equal margins keep the ranking's order, and a margin isn't rounded" with scenarios {
  offers = "HOSO 30/40 $6.28/kg\nHLSO 21/25 $10/kg"
  (cost, first) = each(("0.80", "HLSO"), ("0.8001", "HOSO"))
  with_farm(costless_farm + "cost HOSO = 0.30\ncost HLSO = {cost}", () => {
    expect planned(offers, "30", 100)[0].contains(first)
  })
}

test "a live price that was rounded up may clear less than nothing" with scenarios {
  with_farm(costless_farm + "cost HLSO = 0.0003", () => {
    expect planned("HLSO 21/25 $0.0002/kg 20% glaze", "30", 1000)[0]
      .starts_with("- 999.385 0.16 0.19 -0.03 ")
  })
}

test "the largest harvest can be planned with the largest and smallest numbers" with scenarios {
  file = "currency USD\ncurrency BIG = 999999999.99999999\ncut A = 100% per kg: a\n"
    + "cut B = 0.01% per kg: b\ncost A = {each("0", "999999999.9999")}"
  pack = each("1x0.001g", "1x999999999kg", "9999x999999999kg", "999999999x999999999.999kg")
  with_farm(file, () => {
    for goods in ["A no glaze", "A 99.99% glaze", "B no glaze", "B 99.99% glaze max 999999999 kg"] {
      for price in ["@0.0001/block", "@999999999.9999/g", "BIG 999999999.9999/carton"] {
        write_file("offers", "{goods} U/999999999 {pack} {price}")
        result = printed("harvest offers --kg 999999999", "999999999.999 999999999.998")
        expect result.lines.any(line => line.ends_with("(whole harvest)"))
      }
    }
  })
}

test "there may be more cartons than fit in 64 bits" with scenarios {
  with_farm(farm_text(), () => {
    expect planned("HOSO 30/40 1x0.001g 99.99% glaze $1/carton", "30", 999_999_999)[0]
      .starts_with("9999999990000000000 999999999.000 9999999990000000000.00 299999999.70 ")
    palleted = "HOSO 30/40 1x0.001g 99.99% glaze $1/carton pallet 999999998 cartons"
    expect planned(palleted, "30", 999_999_999)[0].starts_with("9999999989999999980 ")
  })
}

test "an offer that's commented out isn't sold, after files with byte order marks are joined"
    with scenarios {
  offers = "\u{feff}Harbor: HOSO 30/40 10x2kg $6/kg max 100 cartons\r\n"
    + "\u{feff}# Gone Foods: HOSO 30/40 10x2kg $9/kg\r\n\u{200b}\r\n"
    + "\u{200e} # Late Foods: HOSO 30/40 10x2kg $8/kg\r\n\u{feff}HOSO 30/40 10x2kg $5/kg\r\n"
  stdout = """
    Cartons   Live kg  USD paid  USD cost   USD net  Offer
        100  2000.000  12000.00    600.00  11400.00  Harbor: HOSO 30/40 10x2kg $6/kg max 100 cartons
         22   440.000   2200.00    132.00   2068.00  HOSO 30/40 10x2kg $5/kg
               10.000                                (left over)
             2450.000  14200.00    732.00  13468.00  (whole harvest)

    """
  with_farm(farm_text(), () => {
    write_file("offers.txt", offers)
    expect run_command("harvest offers.txt --kg 2450", input: "\u{feff}30\n\u{feff}31\n")
      == CommandResult { stdout }
  })
}

test "harvest keeps a limit whose word has an invisible character, or flags the offer"
    with scenarios {
  offers = """
    upto 50 cartons: HOSO 30/40 10x2kg $9/kg
    HOSO 30/40 10x2kg $8/kg min 121 cartons pallet 40 cartons
    up\u{200c}to 50 cartons: HOSO 30/40 10x2kg $7/kg
    Upto Foods: HOSO 30/40 10x2kg $6/kg
    """
  stdout = """
    Cartons   Live kg  USD paid  USD cost   USD net  Offer
         50  1000.000   7000.00    300.00   6700.00  up\u{200c}to 50 cartons: HOSO 30/40 10x2kg $7/kg
         72  1440.000   8640.00    432.00   8208.00  Upto Foods: HOSO 30/40 10x2kg $6/kg
               10.000                                (left over)
             2450.000  15640.00    732.00  14908.00  (whole harvest)

    FLAGGED, and left out of the ranking:
      Line 1: upto 50 cartons: HOSO 30/40 10x2kg $9/kg
        can't tell what "upto" means here

    """
  with_farm(three_cut_farm + "alias up\u{200c}to = max", () => {
    write_file("offers.txt", offers)
    expect run_command("harvest offers.txt --kg 2450", input: "30 31\n")
      == CommandResult { exit_code: 1, stdout }
  })
}

test "a farm's word is found when its accent is typed separately, and is printed as typed"
    with scenarios {
  file = farm_text() + "alias m\u{e1}x = max\nalias t\u{f4}m nguy\u{ea}n con = HOSO\n"
  whole = "to\u{302}m nguye\u{302}n con"
  offers = "ma\u{301}x 50 cartons: HOSO 30/40 10x2kg $6/kg\n{whole} 30/40 10x2kg $5/kg\n"
  stdout = """
    Cartons   Live kg  USD paid  USD cost   USD net  Offer
         50  1000.000   6000.00    300.00   5700.00  ma\u{301}x 50 cartons: HOSO 30/40 10x2kg $6/kg
         72  1440.000   7200.00    432.00   6768.00  {whole} 30/40 10x2kg $5/kg
               10.000                                (left over)
             2450.000  13200.00    732.00  12468.00  (whole harvest)

    """
  with_farm(file, () => {
    write_file("offers.txt", offers)
    expect run_command("harvest offers.txt --kg 2450", input: "30 31\n") == CommandResult { stdout }
  })
}

test "harvest prints what a plain model does" (seed: u64) with scenarios {
  var rng = random.new(seed)
  offers = random_market(edit rng)
  largest = rng.choice([3, 300, 30_000, 999_999_999]) else never
  kilograms = rng.between(1, largest)
  trial = offers.harvest(edit rng, kilograms)
  with_farm(random_farm_file(edit rng), () => {
    write_file("offers", offers.offers_file)
    expect printed("harvest offers --kg {kilograms}", trial.sample) == trial.printed
  })
}
