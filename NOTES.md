# Notes

## Rules that must always hold
1. Glaze never counts as shrimp weight, in a price, a size, a limit or a cost.
2. Each sampled animal goes to at most one grade, and none is lost from the count.
3. Boundary cases are settled the same way every time, and no animal goes to a grade that it's too
   light for.
4. An offer whose count unit is unknown is flagged and left out of the ranking.
5. No offer is ranked above one that pays more per live kilogram, and none silently disappears.
6. An offer line that the program writes means the same when it's read back.
7. Once the farm lists its buyers, only a listed name is passed over, and it never changes what its
   offer means or gets it flagged.
8. A harvest plan never promises shrimp that the pond doesn't have: all its cartons can be filled at
   once, from animals that fit their offers, with no gram used twice.
9. A plan gives each offer nothing, or an amount that's within its limits and has no part of a pallet.
10. An invisible character never changes an offer's figures without a flag, or brings back a comment.
    So with no list of buyers, text before a colon is a name only if it would also be one without its
    invisible characters, and with those that the farm's own words have. After
    `alias up<U+200C>to = max`, `upto 50 cartons:` is flagged.
11. How an accent is typed never changes a figure, or whether an offer is flagged.

## Other rules that a user would notice
### Reading an offer
- An unknown word, or a part that's given twice, flags the whole offer.
- A count unit is unknown if neither the line nor the cut has one, or if the line names one that isn't
  the pound or the kilogram.
- A line with no glaze has none. One that says `frozen count` or `gross weight` must state its glaze.
- A dash separates parts, as in `HLSO - $9/kg` and `HLSO-$9/kg`. But one that touches only the price,
  as in `HLSO -$9/kg` or `HLSO;-$9/kg`, is a minus sign, and flags the offer.
- A minimum and a maximum are compared by their exact weights. Limits that no whole number of cartons
  or pallets meets, as in `10x2kg min 101 kg max 119 kg` or `max 30 cartons pallet 40 cartons`, aren't
  flagged, and the offer takes nothing.
- A flag gives the first of these reasons that applies: an unlisted buyer, an invisible character,
  shorthand that can't be read, an unknown count unit, a price that's too large to work out, a comma
  that could begin a number, and, except in `decode`, a missing price. `decode` flags both the count unit
  and the price if both are at fault. Any reason writes each invisible character by its code.

### Buyers' names
- A listed name is a name even if it's also a word of the farm's: after `buyer HOSO`, the line
  `HOSO: 21/25` has no cut.
- If the farm lists buyers, a line that has no listed name and can't be read is flagged with
  `"…" isn't a listed buyer` when the text before its first colon has an unknown word.
- If it lists none, text before a colon is read as part of the offer, which may get it flagged, if it
  has:
  - a word that could change the figures: `%`, `percent`, `pct`, `glaze`, `glazed`, `glazing`,
    `deglazed`, `net`, `nett`, `weight`, `count`, `per`, a weight unit (`lb` or `pounds`), a currency
    of the farm's, any currency sign, `dollars` or `euros`. Forms such as `㎏` and `％` count too.
  - `min`, `max` or `pallet` with a number as its next word. `Max Foods 2:` is a name.
  - a slash that isn't between two initials (`A/S`) or two numbers.
  - brackets at its end. `Acme (Thailand) Ltd:` is a name.
  - both a cut and a grade, or one of them and no unknown word. `1/7:` is a grade, but `1/7/2027:` is
    a date. `min`, `max`, `cartons` and `pallet` are known words, so `PD Max:` and `PD Pallet:` aren't
    names.
- A comma that could begin a number is passed over in a listed name, but not in one that's guessed.

### Grades and prices
- An animal's count is rounded up. One that makes exactly 25 to the pound is a 21/25, and one that
  makes 25.01 is a 26/30. `U/15` includes exactly 15.
- An offer's live weights are those at the two ends of its grade, rounded up to a milligram. Since
  counts are rounded up, a 21/25 also takes slightly heavier animals, short of 20 to the pound.
- `fit` grades for one cut at a time, which is the first with a `grades` line unless `--cut` names one.
- The offer lines that `fit` writes always state the count unit, and have no price. If one of the farm's
  names would make a line read back differently, as one with a control character does, the command stops.
- Live prices that agree to four decimals are a tie.

### A harvest plan
- Cartons can be filled only if the unsold shrimp cover their live weight after it's rounded up to a gram.
- The whole kilograms of an offer with no pack include the ice, unless it says `net weight`.
- A margin starts from the rounded live price, and `paid` from the offer's own. So a `net` can be below
  0 where the margin is under 0.0001.

### The farm file, samples and numbers
- One bad line in the farm file or a sample stops the command.
- The farm file can't redefine a built-in word, and an alias can only use names defined above it. The
  longest name that matches wins.
- A `cost` line may name its cut by an alias. A point in a cost is always a decimal point.
- Of the weights that are too heavy for their sample, the first is named, and only if every line can be read.
- A number with a comma in it is refused. Numbers are below a billion, with up to 2 decimals in a
  percentage, 3 in a weight, 4 in a price or a cost, and 8 in a rate.
