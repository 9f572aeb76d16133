# Shrimp Grade Codes

`shrimp` is a command that helps a shrimp farm decide whom to sell a pond to. Buyers send their offers
in shorthand, such as `HLSO 21/25 6x1.8kg 10% glaze $9/kg`, and two such prices are seldom for the same
thing. The command restates each offer as a live weight per animal and a price per live kilogram. Given
the weights of a few animals from the pond, it then plans the sale of the whole harvest.

## The trade's words
- A **cut** is the form that the shrimp are sold in. `HOSO` is the whole animal (head on, shell on), and
  `HLSO` is headless, with the shell on.
- A cut's **yield** is the share of the live weight that's left in it. At 65%, a live kilogram makes
  650 g of `HLSO`.
- A **grade** is a size, given as a count of pieces. `21/25` is 21 to 25 pieces, and `U/15` is up to 15,
  so a lower count means larger shrimp. The **count unit** says whether that's per pound or per kilogram.
- A **pack** is what one carton holds. `6x1.8kg` is six blocks or bags of 1.8 kg each.
- **Glaze** is the coat of ice on frozen shrimp. With `10% glaze`, a tenth of the glazed weight is ice.

So the offer above pays $9 for 900 g of headless shrimp, which is $10 a kilogram. At a yield of 65%,
that's $6.50 for each live kilogram, which is its **live price**.

## From offers to a harvest plan
Build the program, and go to the folder of examples:

```
stet build && cp tmp/main tmp/shrimp && PATH="$PWD/tmp:$PATH"
cd examples
```

A plan needs three files. The **farm file** has the farm's cuts with their yields and costs, and its
grades, currencies, abbreviations and buyers. It's `farm.txt` in the working folder, unless `--farm FILE`
names another. Start from [examples/farm.txt](examples/farm.txt), which explains each kind of line, and
put in your own yields.

The **offers** are the lines that the buyers sent:

```
$ cat offers.txt
# One offer to a line. The buyer's name is optional.
Harbor Foods: HLSO 21/25 6x1.8kg 10% glaze $9.00/kg max 100 cartons
Marisco Sur: HOSO 30/40 10x2kg €5.70/kg
Gulf Trading: HLSO 26/30 10x4lb BQF $3.90/lb
Nordfrost: PDTO 31/40 10x1kg IQF 20% glaze FC 78 EUR/carton
Delta Packers: PUD 41/50 10x1kg $14/kg
```

The **sample** is the live weights of single animals from the pond, in grams, with any number to a line:

```
$ cat pond.txt
# Pond 4, cast net. Live weights in grams.
24.6 27.1 28.3 29.0 25.8 31.2 26.4 30.1 22.9 28.8
27.9 33.5 29.7 25.0 26.9 35.4 28.1 23.7 30.6 7.2
```

First see which offer pays best for a live kilogram:

```
$ shrimp rank offers.txt
Rank  USD/live kg  Live weight         Line  Offer
   1       6.5000  27.914 to 33.231 g     2  Harbor Foods: HLSO 21/25 6x1.8kg 10% glaze $9.00/kg max 100 cartons
   2       6.1560  25.000 to 33.334 g     3  Marisco Sur: HOSO 30/40 10x2kg €5.70/kg
   3       5.8968  16.200 to 20.903 g     5  Nordfrost: PDTO 31/40 10x1kg IQF 20% glaze FC 78 EUR/carton
   4       5.5887  23.262 to 26.840 g     4  Gulf Trading: HLSO 26/30 10x4lb BQF $3.90/lb

FLAGGED, and left out of the ranking:
  Line 6: Delta Packers: PUD 41/50 10x1kg $14/kg
    the count unit is unknown: ask whether it's per lb or per kg
```

An offer is **flagged** when the program can't be sure what it means. Neither Delta Packers nor the farm
file says how `PUD` is counted, so that offer is left out until you add `per lb` or `per kg` after its grade.

Then plan a harvest of 5,000 live kilograms:

```
$ shrimp harvest offers.txt pond.txt --kg 5000
Cartons   Live kg  USD paid  USD cost   USD net  Offer
    100  1495.385   9720.00    777.60   8942.40  Harbor Foods: HLSO 21/25 6x1.8kg 10% glaze $9.00/kg max 100 cartons
    122  2440.000  15020.64    732.00  14288.64  Marisco Sur: HOSO 30/40 10x2kg €5.70/kg
     15   418.701   2340.00    217.72   2122.28  Gulf Trading: HLSO 26/30 10x4lb BQF $3.90/lb
           41.894                                (left over)
          604.020                                (fit none)
         5000.000  27080.64   1727.32  25353.32  (whole harvest)

FLAGGED, and left out of the ranking:
  Line 6: Delta Packers: PUD 41/50 10x1kg $14/kg
    the count unit is unknown: ask whether it's per lb or per kg
```

Each row gives a buyer's cartons, the live weight that fills them, what the buyer pays, what they cost to
process and ship, and what the farm clears. Nordfrost has no row, because no sampled animal is of its size.
`(fit none)` is the share of the harvest that fits no ranked offer, and `(left over)` is the rest of
what's unsold.

Read [Limits to know about](#limits-to-know-about) before you rely on a plan.

## The commands
- `shrimp decode offers.txt` spells out each offer in plain words.
- `shrimp rank offers.txt` lists the offers, with the best live price first.
- `shrimp fit pond.txt --cut HLSO --packing '6x1.8kg 10% glaze'` shows which of the farm's grades the
  sample fits, and writes offer lines for the farm to send.
- `shrimp buyers offers.txt pond.txt` shows the best offer that each animal fits, as if a buyer took any
  amount. Limits, pallets and costs change no figure here, or in `rank` or `fit`.
- `shrimp harvest offers.txt pond.txt --kg 5000` plans the sale of so many live kilograms, which must be
  a whole number from 1 to 999999999.

If you leave out a command's last file, it reads standard input, as in
`echo 'HLSO 21/25 6x1.8kg 10% glaze' | shrimp decode`.

The program exits with 1 if an offer was flagged (as one in the example is), with 2 for a bad command
line or file, and with 3 if the output couldn't be written. A closed pipe, as after `| head`, ends it
quietly with 141.

## Writing an offer
Offers go one to a line, after an optional `Buyer:`. The cut and the grade are required, and
ranking needs a price. The parts may come in any order, and in upper or lower case.

| Part | Written as |
|-|-|
| Cut, and terms such as IQF | as in the farm file |
| Grade | `21/25`, `21-25`, `U/15`, `U15` |
| Count unit, right after the grade | `/kg`, `lb`, `pcs per lb`. If left out, the cut's usual unit |
| Pack | `6x1.8kg`, in kg, g, lb or oz |
| Glaze | `10% glaze`, `glaze 10%`, `no glaze` |
| Limits | `min 50 cartons`, `max 2000 kg`. A whole number of kg, g, lb, oz or, with a pack, cartons |
| Pallet, for a buyer who collects only full ones | `pallet 40 cartons`. A whole number of cartons, from 1 to 999999999. It needs a pack |
| Whether the pack, limits and price include the ice | `gross weight` (assumed) or `net weight` |
| Whether pieces are counted with their ice | `real count` (without, and assumed) or `frozen count` |
| Price | `USD 9/kg`, `78 EUR per carton`, or `@ 9/kg` in the farm's currency. Per kg, g, lb, oz, block, bag or carton |

**List your buyers** in the farm file, one to a line, as `buyer Fish Net Ltd`. The text before an
offer's first colon is then a name just when all of it is a listed name, apart from case and extra
spaces. Any other line is read whole, so a new buyer's offers are flagged until you list the buyer.
A name can't have `:` or `=`, or be listed twice.

## How a plan is made
Each sampled animal stands for its share of the harvest by weight, and a share may be split among offers.

Each ranked offer is served once, highest margin first, and ties keep the ranking's order. The margin
is the live price that `rank` shows, less the cut's cost times its yield, and one of 0 or less is
skipped. An offer takes the most whole cartons that its maximum allows and the unsold shrimp that fit it
can fill, lightest animals first, or nothing if that's below its minimum. With no pack, it takes whole
kilograms.

If it names a pallet, its cartons are rounded down to full pallets, and the rest of the shrimp stay
unsold for later offers. It takes nothing if that leaves no pallet, or less than its minimum.

`paid` is the offer's own price for its cartons, and `cost` is that of their shrimp without ice. Both are
in the farm's currency, to two decimals with halves up, and `net` is their difference.

## Limits to know about
### Plans and options
- **Another plan may earn more,** since an offer may take shrimp that a later one needed.
- **Half of a wrapped offer can be sold.** If a mail breaks an offer over two lines, each is read by itself.
  The second may be flagged while the first is sold without its glaze or limits, so join them again.
- Each line is its own offer, so one that's pasted twice is served twice.
- Of an option that's given twice, the last wins. So put all of a packing in one `--packing`.

### Names
- **If you list no buyers, the program has to guess** what's a name. It flags some real names, such as
  `Oz Seafoods:`, and takes a word that it doesn't know for part of a name. So `Acme libras:` and
  `Acme GBP:` lose their unit or currency, with no flag, `Acme 50 cartons max:` loses its limit, and
  `Acme pallets of 40:` loses its pallet.
- A buyer's name can't begin with `#`. `#1 Seafoods: HLSO 21/25` is a comment, and is skipped with no
  flag.
- A listed name's case follows Unicode's default rules, so `IŞIK` isn't `Işık`.
- A name that the farm file defines may match across a space, as `NT$` does in `NT $9/kg`.

### Points and commas
- **A point may mark thousands,** so an offer is flagged if its price, or a pack weight in grams, has
  exactly three decimals and the last is 0, as in `VND 150.000/kg` or `6x1.800g`. `--packing` refuses
  such a pack. Any other point is a decimal point, as in `$4.125/lb` and `6x1.800kg`, even where the
  buyer meant thousands, as in `6x1.814g`.
- A point in a rate is always a decimal point, so `currency USD = 25.000` is 25, and not 25000.
- **A comma may be a decimal point,** as in `,95 USD/lb`. So one right before a digit flags the offer if it
  begins the line, or follows a space, `:` or `(`. `--packing`, samples and aliases refuse such a comma.
- After anything else but a digit, a comma separates parts, as in `HOSO,30/40`. That includes `;`, `-`,
  `)` and another comma, so `HOSO 30/40;,95 USD/lb` is priced at 95 a pound, with no flag.

### Samples
- **Don't number the rows.** A bare row number, as in `30 29`, is taken for a weight. A number that ends
  with a point, as in `30. 29`, stops the command, though `28 g.` is a weight.
- A weight of more than five times the sample's median, such as `283` for `28.3`, stops the command too.
  For an even count, the median is the heavier middle weight. Light animals are never doubted, so `2.83`
  for `28.3` is taken as it stands.

### Lines and characters
- In all three files, blank lines and lines that begin with `#` are skipped. A quoted `> # Gone:` isn't
  a comment. A line ends with LF, CR, CR LF or any other of Unicode's line ends.
- Pasted text may have invisible characters (Unicode's class Cf, such as a byte order mark). They count as
  spaces at the start of a line or of a listed buyer's name. Anywhere else in an offer, one flags it,
  unless it's in a buyer's name or in a word that the farm file defines. The reason gives the first one's
  code, as in `can't tell what "<U+200E>" means here`.
- An accent counts in a word or a name, but it doesn't matter whether it's typed as its own character.
  That goes for `--cut` and `--packing` too. Defining both forms is defining one twice, and offers are
  printed as typed.

## What's proved
`stet prove --thorough` proves the rules in this section for every input.

The proofs begin once the files have been read into offers, grades and weights, and end before the
results are put into words. So what a line is taken to say is only tested: its glaze, units, price, limits
and pallet, whether its count unit is unknown, and which text is a buyer's name or a comment.

### Offers and their ranking
- **Glaze is taken off before any weight is used as shrimp.** A price per live kilogram is the price
  of a kilogram of deglazed shrimp times the yield, to the nearest 0.0001, whether it's quoted by
  weight, by the block or by the carton. A live weight is right to the milligram.
- **An offer whose count unit is unknown is flagged and isn't ranked.**
- **The ranking never puts a lower live price above a higher one,** and equal prices keep the order
  of their lines.
- **Each offer is either ranked or flagged.** It's always ranked if it has a count unit, and a price
  that isn't too large to work out.
- **`decode` passes just the offers that `rank` ranks, and those that lack only a price.** Its
  `FLAGGED` rows and its exit code are only tested.
- **A pallet doesn't change an offer's live price, or which animals fit it.** That it changes no other
  figure in `rank`, `fit` or `buyers` is only tested.

### Grading a sample
- **No sample is accepted with a weight of more than five times its median,** and no other weight is
  found too heavy. The line and value in the message are only tested.
- **`fit` and `buyers` count each sampled animal once,** under one grade or offer, or as fitting none.
  It's counted as fitting none only if that's so, and animals of equal weight go to the same place.
- **`fit` gives an animal to the largest grade that it makes,** whatever the order of the grades in
  the farm file. The farm offers only grades that a sampled animal makes, in the cut and packing that
  they were graded for. Finding the cut that `--cut` names is only tested.
- **`buyers` gives an animal to the first offer in the ranking that it fits,** so no ranked offer that
  it fits pays more.
- **No animal goes to a grade that it's too light for,** and none falls between neighbors such as
  21/25 and 26/30, or makes both.

### A harvest plan
- **A plan never promises shrimp that the pond doesn't have.** All its cartons can be filled at once,
  from animals that fit their offers, and no sampled animal supplies more than its share of the harvest.
- **Each offer gets nothing, or one amount within its limits.** A limit by weight includes the ice just
  when the pack does. Each line is its own offer, even if it repeats another.
- **An offer that names a pallet is never promised part of one.**
- **An offer's `cost` is that of its shrimp without ice,** to the nearest cent.

These four take a carton's weight and a cut's cost as given. That the plan uses the offer's whole pack
as its carton, and finds the right cost, is only tested.

**It isn't proved that a plan sells all that it could.** Working out the most cartons, or full pallets,
that an offer can take from a given live weight is proved. That the plan then gives the offer that many,
and uses no more shrimp than they need, is only tested. So are the serving order, taking the lightest
first, `paid`, `net` and the rows `(left over)`, `(fit none)` and `(whole harvest)`.

## What's only tested
`stet test --thorough --scripts` runs the tests. Besides what's named above, reading the three files and
the command line, passing them to the proved code, and wording the results are only tested.

- It isn't proved that an offer line that `fit` writes reads back as the same offer. The program checks
  that on every run, with your farm file.
- What all five commands print, apart from spacing, is compared with a plain model (src/market.tests) on
  random offers, limits, pallets, grades and samples. That model has no aliases, terms or unreadable
  lines, which are tested by example. So is each built-in spelling of a unit, the glaze, and what a
  price is for.
- Live weights and prices are also compared with a second model, in floating point (src/float_model.tests).
- Random files and offers test line ends, minus signs, thousands points and points after a row number.
  They test too that just the listed names are passed over, and that a colon after a well-formed part
  of an offer changes no figure. With no list, other text before a colon can be lost, as "Names" says.
- Random offers test that an invisible character, wherever it goes, changes no figure without a flag and
  brings back no comment, and which commas flag an offer. Accented letters are tested in both forms.
- It isn't proved that the program never crashes, but that's tested on jumbled lines and the largest
  numbers (src/crashes.tests).
