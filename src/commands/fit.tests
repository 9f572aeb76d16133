// Tests `shrimp fit` from end to end.
import random
import server/scenarios { CommandResult, run_command, write_file }
import ../helpers { farm_text }
import ../main { printed, refused, three_cut_farm, two_cut_farm, with_farm }
import ../market { random_grading }

test "fit shows the grades that a sample makes" with scenarios {
  stdout = """
    Animals  By weight  Sampled weights     Grade
          2      55.0%  25.000 to 30.000 g  HOSO, 30 to 40 pieces per kilogram
          2      40.0%  20.000 to 20.000 g  HOSO, 40 to 50 pieces per kilogram
          1       5.0%  5.000 to 5.000 g    (fit none)
          5     100.0%  5.000 to 30.000 g   (whole sample)

    Offer lines:
    HOSO 30/40 per kg
    HOSO 40/50 per kg

    """
  with_farm(farm_text(), () => {
    expect run_command("fit --cut 'head on'", input: "20 25 5 30 20") == CommandResult { stdout }
    expect run_command("fit --cut PUD", input: "20")
      == refused("the farm file lists no grades for PUD")
    expect run_command("fit") == refused("standard input: the sample has no weights")
  })
}

test "fit writes the packing, and glaze lifts a grade only in a stated frozen count"
    with scenarios {
  with_farm(farm_text(), () => {
    expect run_command("fit --packing '6x1.8kg 10% GLZ'", input: "27").stdout
      .ends_with(":\nHLSO 26/30 per lb 6x1.8kg 10% glaze\n")
    expect run_command("fit --packing '10% glaze FC'", input: "27").stdout
      .ends_with(":\nHLSO 21/25 per lb 10% glaze frozen count\n")
    expect run_command("fit --packing '$9/kg'", input: "27")
      == refused("--packing: the price isn't part of the packing")
  })
}

test "fit grades a frozen count with its ice, to the milligram" with scenarios {
  stdout = """
    Animals  By weight  Sampled weights     Grade
          2      37.4%  20.000 to 27.586 g  HOSO, 30 to 40 pieces per kilogram
          2      28.3%  16.000 to 19.999 g  HOSO, 40 to 50 pieces per kilogram
          2      34.3%  15.999 to 27.587 g  (fit none)
          6     100.0%  15.999 to 27.587 g  (whole sample)

    Offer lines:
    HOSO 30/40 per kg 10x1kg 20% glaze frozen count
    HOSO 40/50 per kg 10x1kg 20% glaze frozen count

    """
  with_farm(three_cut_farm, () => {
    expect run_command(
      "fit --cut 'head on' --packing 'frozen count 20% glaze 10x1kg'",
      input: "20 19.999 16 15.999 27.586 27.587\n",
    ) == CommandResult { stdout }
  })
}

test "fit offers nothing if no animal makes a grade" with scenarios {
  stdout = """
    Animals  By weight  Sampled weights   Grade
          1     100.0%  2.000 to 2.000 g  (fit none)
          1     100.0%  2.000 to 2.000 g  (whole sample)

    """
  with_farm(farm_text(), () => {
    expect run_command("fit", input: "2") == CommandResult { stdout }
  })
}

test "an offer line is printed just as it was checked, whatever is in the farm's names"
    with scenarios {
  with_farm(farm_text(), () => {
    write_file("tab", "currency USD\ncut head\ton = 100% per kg: whole\ngrades head on = 30/40")
    expect run_command("fit --farm tab", input: "30").stdout.ends_with(":\nhead on 30/40 per kg\n")
    expect run_command("decode --farm tab", input: "head on 30/40 per kg").exit_code == 0

    name = "A{each("\u{1b}", "\u{200e}", "\u{202e}")}B"
    write_file("odd", "currency USD\ncut {name} = 100% per kg: whole\ngrades {name} = 30/40")
    expect run_command("fit --farm odd", input: "30")
      == refused("the farm's abbreviations would change the meaning of \"A\u{fffd}B 30/40 per kg\"")
  })
}

test "--cut finds a farm's word when its accent is typed separately" with scenarios {
  whole = "to\u{302}m nguye\u{302}n con"
  with_farm(farm_text() + "alias t\u{f4}m nguy\u{ea}n con = HOSO", () => {
    expect run_command("fit --cut '{whole}'", input: "30").stdout.ends_with("\nHOSO 30/40 per kg\n")
  })
}

test "--packing refuses limits" with scenarios {
  with_farm(farm_text(), () => {
    expect run_command("fit --packing '6x2kg min 5 kg'", input: "27")
      == refused("--packing: the minimum isn't part of the packing")
    expect run_command("fit --packing 'max 5 cartons'", input: "27")
      == refused("--packing: the maximum isn't part of the packing")
  })
}

test "--packing refuses a pallet" with scenarios {
  with_farm(farm_text(), () => {
    expect run_command("fit --packing '6x1.8kg pallet 40 cartons'", input: "30 31")
      == refused("--packing: the pallet isn't part of the packing")
  })
}

test "--packing refuses a point that may mark thousands" with scenarios {
  with_farm(two_cut_farm, () => {
    expect run_command("fit --packing 6x1.800g", input: "28.5")
      == refused("--packing: the point in \"1.800\" may mark thousands")
  })
}

test "--packing and a sample refuse a comma that could begin a number" with scenarios {
  with_farm(farm_text(), () => {
    expect run_command("fit --packing ',5% glaze'", input: "30")
      == refused("--packing: can't tell what \",\" means here")
    expect run_command("fit", input: "30\n28 ,5")
      == refused("standard input, line 2: can't tell what \",\" means here")
  })
}

test "a light animal isn't doubted, and nor is one of just five times the median" with scenarios {
  stdout = """
    Animals  By weight  Sampled weights       Grade
          1      71.1%  150.000 to 150.000 g  HLSO, up to 15 pieces per pound
          2      28.0%  29.000 to 30.000 g    HLSO, 21 to 25 pieces per pound
          1       0.9%  2.000 to 2.000 g      (fit none)
          4     100.0%  2.000 to 150.000 g    (whole sample)

    Offer lines:
    HLSO U/15 per lb
    HLSO 21/25 per lb

    """
  with_farm(farm_text(), () => {
    expect run_command("fit", input: "2 29\n30 150\n") == CommandResult { stdout }
  })
}

test "a sample's unreadable word is named before its comma or a heavy weight" with scenarios {
  wanted = "a weight such as 1.8, above 0 and below a billion, with at most 3 decimals"
  with_farm(three_cut_farm, () => {
    expect run_command("fit", input: "30 900 31\n28 ,5 oz\n")
      == refused("standard input, line 2: expected {wanted}, but found \"oz\"")
  })
}

test "fit prints what a plain model does" (seed: u64) with scenarios {
  var rng = random.new(seed)
  grading = random_grading(edit rng)
  trial = grading.fit(edit rng)
  with_farm(grading.farm_file, () => {
    expect printed("fit {grading.options}", trial.sample) == trial.printed
  })
}
