# Reviews

## 2027-01-08, at 881296b
Inputs use examples/farm.txt unless they say otherwise, and `pond` is the sample `30 31`.

**Tried,** on the built program:
- `harvest`, `rank` and `buyers`, and `decode`'s exit code, against a separate model in exact fractions.
  On 4,000 random markets, with ties, glaze, limits, pallets, shuffled parts and the largest numbers,
  nothing differed and nothing panicked.
- About 170 odd offers, samples, farm lines and options: colons, points, dashes, invisible characters,
  joined files, a line twice, a link, and each command piped into `rank` and `fit`.
- 20,000 offers with 200,000 animals. `buyers` takes 16 s when most animals fit no offer, and `harvest`,
  `fit` and `decode` take under a second. No farm has that much, so it isn't counted as a bug.

### Bugs
**1. An offer that's commented out is ranked and sold, if an invisible character comes before its `#`.**
This happens with no list of buyers, as when two files that begin with a byte order mark are joined:

    printf '\357\273\277Harbor: HOSO 30/40 10x2kg $6/kg\r\n' > mon
    printf '\357\273\277# Gone Foods: HOSO 30/40 10x2kg $9/kg\r\n' > tue
    cat mon tue > all
    shrimp harvest all pond --kg 1000

- Right: Harbor gets 50 cartons, for 6000.00. README.md says that lines that begin with `#` are skipped,
  and that a name can't begin with one. `shrimp rank tue` does skip that line. A flag would be safe too.
- Seen: `# Gone Foods` gets all 50 cartons, for 9000.00, and Harbor gets none. There's no flag, and the
  exit is 0. `rank` also takes the line after a pasted U+200E or U+200B. With a list, it's flagged.

**2. A listed Turkish name isn't found in another case.** This is minor, since the offer is flagged. Add
`buyer Işık Gıda` to the farm file, and rank `IŞIK GIDA: HOSO 30/40 $6/kg`.

- Right: it's ranked at 6.0000. README.md says that a name is matched apart from case.
- Seen: it's left out, with `"IŞIK GIDA" isn't a listed buyer`. So is `ipek:` after `buyer İpek`.

### For the owner to decide
These follow README.md or NOTES.md, but could hurt a user. None is flagged. The plans are for `--kg 2450`.

1. **With no list of buyers, terms before the colon are lost.** Before `HOSO 30/40 10x2kg $6/kg`, each of
   `Acme pallets of 40:`, `Acme pallet-40 cartons:`, `40 cartons pallet:`, `Acme 50 cartons max:` and
   `Acme maximum 50 cartons:` is promised 122 cartons. `Acme libras: HOSO 21/25 $9/kg` is counted per
   kilogram, and `Acme GBP: HOSO 21/25 @9/kg` is priced in dollars.
2. **A thousands point in the farm file is a decimal point.** With `currency VND` and
   `currency USD = 25.000`, an offer of `USD 6/kg` ranks at VND 150, below one of `VND 100000/kg`. And
   `cost HOSO = 8.000` costs 8 a kilogram. An offer's price in that form is flagged. In an offer,
   `HOSO 30/40 6x1.814g $60/carton` ranks first, at USD 5512.6792.
3. **An offer that's pasted twice is served twice.** Two copies of
   `Acme: HOSO 30/40 10x2kg $6/kg max 50 cartons` promise Acme 100 cartons.
4. **Bare row numbers become animals.** The sample lines `1 28.5` and `2 29`, as from a spreadsheet, are
   four animals, and 5% of the crop fits no grade.
5. **`#1 Seafoods: HOSO 30/40 $6/kg` is a comment,** so that offer is never seen.
6. **An offer that gets nothing has no row and no reason.** `max 30 cartons pallet 40 cartons` can never
   be met. `min 121 cartons pallet 40 cartons` gets none of 122, where the ticket's steps give 120 (the
   open question in NOTES.md).
