# Notes

## Open questions for the owner
- Should a comma right before a digit flag its offer after `;`, `-`, `)` or another comma too? The ticket
  doesn't name those, so `HOSO 30/40;,95 USD/lb` is priced at 95 a pound, with no flag.

## Rules that must always hold
1. Glaze never counts as shrimp weight, in a price, a size, a limit or a cost.
2. Each sampled animal goes to at most one grade, and none is lost from the tally. In `harvest` it
   stands for many animals, each of which goes to at most one offer.
3. Boundary cases are settled the same way every time, and no animal goes to a grade that it's too
   light for.
4. An offer whose count unit is unknown is flagged and left out of the ranking.
5. No offer is ranked above one that pays more per live kilogram, and none silently disappears.
6. An offer line that the program writes means the same when it's read back, with or without a list of
   buyers.
7. Once the farm lists its buyers, no text of an offer is passed over as a name unless it's a listed
   name.
8. A listed name never changes what its offer means, or gets it flagged.
9. A harvest plan never promises shrimp that the pond doesn't have: all its cartons can be filled at
   once, from animals that fit their offers, with no gram used twice.
10. A plan gives each offer nothing, or an amount within its limits.
11. An offer that names a pallet is never promised part of one.
12. A pallet changes no figure in `rank`, `fit` or `buyers`.
13. An invisible character never changes an offer's figures without a flag, or brings back a comment.
14. How an accent is typed never changes a figure, or whether an offer is flagged.

## Other rules that a user would notice
- A count unit is unknown if neither the line nor the cut has one, or if the line names one that isn't
  the pound or the kilogram.
- `10% glaze` is a tenth of the glazed weight.
- An animal's count is rounded up. One that makes exactly 25 to the pound is a 21/25, and one that
  makes 25.01 is a 26/30.
- Where the farm's grades overlap, as 30/40 and 40/50 do, an animal goes to the one for larger shrimp,
  whatever their order in the file. `U/15` includes exactly 15.
- An offer's live weights are those at the two ends of its grade, rounded up to a milligram. Since
  counts are rounded up, a 21/25 also takes slightly heavier animals, short of 20 to the pound.
- `fit` grades for one cut at a time, which is the first with a `grades` line unless `--cut` names one.
  Its offer lines always state the count unit, and have no price. If one of the farm's names would
  make a line read back differently, as one with a control character does, the command stops.
- `buyers` gives an animal to the best-paying offer that it fits, and assumes that a buyer takes any
  amount, whatever its limits or its pallet.
- Offers whose live prices agree to four decimals keep the order of their lines. Only `harvest` deducts
  anything for processing or freight.
- A minimum and a maximum are compared by their exact weights. Limits that no whole number of cartons
  meets, as in `10x2kg min 101 kg max 119 kg`, aren't flagged, and the offer takes nothing. The same goes
  for limits that no whole number of pallets meets, as in `max 30 cartons pallet 40 cartons`.
- Cartons can be filled only if the unsold shrimp cover their live weight after it's rounded up to a gram.
- An offer with no pack takes whole kilograms that include the ice, unless it says `net weight`.
- A margin starts from the rounded live price, and `paid` from the offer's own. So a `net` can be below
  0 where the margin is under 0.0001.
- A `cost` line may name its cut by an alias. A point in a cost is always a decimal point.
- `decode` flags a price that's too large to work out, but not an offer that has no price.
- A line with no glaze has none. One that says `frozen count` or `gross weight` must state its glaze.
- An unknown word, or a part that's given twice, flags the whole offer. One bad line in the farm file
  or a sample stops the command.
- Of the weights that are too heavy for their sample, the first is named, and only if every line can be read.
- A flag's reason writes each invisible format character (Unicode's class Cf) by its code, as in
  `<U+200E>`. Only `isn't a listed buyer` comes before such a character as the reason.
- A listed name is a name even if it's also a word of the farm's: after `buyer HOSO`, the line
  `HOSO: 21/25` has no cut.
- If the farm lists buyers, a line that has no listed name and can't be read is flagged with
  `"…" isn't a listed buyer` when the text before its first colon has an unknown word.
- If it lists none, text before a colon is read as part of the offer, which may get it flagged, if it
  has:
  - a word that could change the figures: `%`, `percent`, `pct`, `glaze`, `glazed`, `glazing`,
    `deglazed`, `net`, `nett`, `weight`, `count`, `per`, a weight unit (`lb` or `pounds`), a currency
    of the farm's, any currency sign, `dollars` or `euros`. Forms such as `㎏` and `％` count too.
  - `min`, `max` or `pallet` with a number as its next word. `Max Foods 2:` is a name.
  - a slash that isn't between two initials (`A/S`) or two numbers.
  - brackets at its end. `Acme (Thailand) Ltd:` is a name.
  - both a cut and a grade, or one of them and no unknown word. `1/7:` is a grade, but `1/7/2027:` is
    a date. `min`, `max`, `cartons` and `pallet` are known words, so `PD Max:` and `PD Pallet:` aren't
    names.
- With no list, text before a colon is a name only if it would also be one without its invisible
  characters, and with those that the farm's own words have. So after `alias up<U+200C>to = max`,
  `upto 50 cartons:` is flagged.
- A dash separates parts, as in `HLSO - $9/kg` and `HLSO-$9/kg`. But one that touches only the price,
  as in `HLSO -$9/kg`, is a minus sign, and flags the offer.
- A comma that could begin a number is a flag's reason only if `decode` would give no other. It's passed
  over in a listed name (rule 8), but not in one that's guessed.
- A number with a comma in it is refused. Numbers are below a billion, with up to 2 decimals in a
  percentage, 3 in a weight, 4 in a price or a cost, and 8 in a rate.
- The farm file can't redefine a built-in word, and an alias can only use names defined above it. The
  longest name that matches wins.
