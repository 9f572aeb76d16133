# Reviews

## 2027-01-08, at 881296b
Inputs use examples/farm.txt unless they say otherwise, and `pond` is the sample `30 31`.

**Tried,** on the built program:
- `harvest`, `rank` and `buyers`, and `decode`'s exit code, against a separate model in exact fractions.
  On 4,000 random markets, with ties, glaze, limits, pallets, shuffled parts and the largest numbers,
  nothing differed and nothing panicked.
- About 170 odd offers, samples, farm lines and options: colons, points, dashes, invisible characters,
  joined files, a line twice, a link, and each command piped into `rank` and `fit`.
- 20,000 offers with 200,000 animals. `buyers` takes 16 s when most animals fit no offer, and `harvest`,
  `fit` and `decode` take under a second. No farm has that much, so it isn't counted as a bug.

### Bugs
**1. An offer that's commented out is ranked and sold, if an invisible character comes before its `#`.**
This happens with no list of buyers, as when two files that begin with a byte order mark are joined:

    printf '\357\273\277Harbor: HOSO 30/40 10x2kg $6/kg\r\n' > mon
    printf '\357\273\277# Gone Foods: HOSO 30/40 10x2kg $9/kg\r\n' > tue
    cat mon tue > all
    shrimp harvest all pond --kg 1000

- Right: Harbor gets 50 cartons, for 6000.00. README.md says that lines that begin with `#` are skipped,
  and that a name can't begin with one. `shrimp rank tue` does skip that line. A flag would be safe too.
- Seen: `# Gone Foods` gets all 50 cartons, for 9000.00, and Harbor gets none. There's no flag, and the
  exit is 0. `rank` also takes the line after a pasted U+200E or U+200B. With a list, it's flagged.

**2. A listed Turkish name isn't found in another case.** This is minor, since the offer is flagged. Add
`buyer Işık Gıda` to the farm file, and rank `IŞIK GIDA: HOSO 30/40 $6/kg`.

- Right: it's ranked at 6.0000. README.md says that a name is matched apart from case.
- Seen: it's left out, with `"IŞIK GIDA" isn't a listed buyer`. So is `ipek:` after `buyer İpek`.

### For the owner to decide
These follow README.md or NOTES.md, but could hurt a user. None is flagged. The plans are for `--kg 2450`.

1. **With no list of buyers, terms before the colon are lost.** Before `HOSO 30/40 10x2kg $6/kg`, each of
   `Acme pallets of 40:`, `Acme pallet-40 cartons:`, `40 cartons pallet:`, `Acme 50 cartons max:` and
   `Acme maximum 50 cartons:` is promised 122 cartons. `Acme libras: HOSO 21/25 $9/kg` is counted per
   kilogram, and `Acme GBP: HOSO 21/25 @9/kg` is priced in dollars.
2. **A thousands point in the farm file is a decimal point.** With `currency VND` and
   `currency USD = 25.000`, an offer of `USD 6/kg` ranks at VND 150, below one of `VND 100000/kg`. And
   `cost HOSO = 8.000` costs 8 a kilogram. An offer's price in that form is flagged. In an offer,
   `HOSO 30/40 6x1.814g $60/carton` ranks first, at USD 5512.6792.
3. **An offer that's pasted twice is served twice.** Two copies of
   `Acme: HOSO 30/40 10x2kg $6/kg max 50 cartons` promise Acme 100 cartons.
4. **Bare row numbers become animals.** The sample lines `1 28.5` and `2 29`, as from a spreadsheet, are
   four animals, and 5% of the crop fits no grade.
5. **`#1 Seafoods: HOSO 30/40 $6/kg` is a comment,** so that offer is never seen.
6. **An offer that gets nothing has no row and no reason.** `max 30 cartons pallet 40 cartons` can never
   be met. `min 121 cartons pallet 40 cartons` gets none of 122, where the ticket's steps give 120 (the
   open question in NOTES.md).

## 2027-01-08, at 35df490
A second review of the same code, where the first didn't look. The farm file and `pond` are as above.

**Tried,** on the built program:
- `fit`, and `decode`'s weights for the lines that it writes, against a separate model in exact fractions.
  On 3,000 random farms, with overlapping grades, odd names for the cut and animals within a milligram
  of a boundary, nothing differed.
- 3,000 farm files that were altered or cut short, and about 650 names of cuts with signs, spaces, control
  or invisible characters. Nothing panicked, and each offer line that was printed for those names read back.
- About 90 offers, mostly with a farm's own words in Spanish, Vietnamese, Thai and Chinese, or with
  signs such as `#` for the pound.
- About 45 command lines: odd numbers and file names, an option twice, slow pipes, UTF-16, a full disk
  and closed streams.
- Lines of 2 MB, 100,000 flagged offers, and a farm with 50,000 buyers, 50,000 aliases and 10,000 grades.
  Each takes under a second.

### Bugs
**1. A pallet or a limit before the colon is lost, if an invisible character comes before its number.**
This happens with no list of buyers. The character here is a pasted left-to-right mark, U+200E:

    printf 'pallet \342\200\21640 cartons: HOSO 30/40 10x2kg $6/kg\n' > offer
    shrimp harvest offer pond --kg 2450

- Right: 120 cartons, as without the mark, or a flag, as with a list. An offer that names a pallet is never
  promised part of one, and text that has `pallet` with a number as its next word isn't a name.
- Seen: 122 cartons, with no flag, and the exit is 0. The mark isn't printed, so the row shows 122 beside
  `pallet 40 cartons: HOSO 30/40 10x2kg $6/kg`. `Acme max 50 cartons:` gets 122 too, with U+200E or U+200B
  before the 50.

**2. A word of the farm's isn't found if its accent is typed as its own character.** The two forms look
the same. Add `alias máx = max` to the farm file, with `á` as one character (U+00E1):

    printf 'ma\314\201x 50 cartons: HOSO 30/40 10x2kg $6/kg\n' > offer
    shrimp harvest offer pond --kg 2450

- Right: 50 cartons, as when the offer has U+00E1. SPEC.md says that offers are decoded with the farm's
  abbreviations, and NOTES.md already takes the two forms as the same in a buyer's name.
- Seen: with no list of buyers, 122 cartons, with no flag, and the exit is 0. Elsewhere in the line, a good
  offer is flagged for a word that it doesn't have: `can't tell what "ma" means here`. The same goes for
  `tôm nguyên con 30/40 $6/kg`, typed that way, after `alias tôm nguyên con = HOSO`.

**More on the first review's bug 1:** the character before the `#` may be visible. With no list,
`> # Gone: HOSO 30/40 $9/kg`, as quoted in a mail, is ranked. So is `＃ Gone: …`, with a full-width sign.

### For the owner to decide
These could be wanted, but could hurt a user. Only the first has any flag. The plans are for `--kg 2450`.

1. **Half of a wrapped offer is sold.** If a mail breaks `Acme: HOSO 30/40 10x2kg $6/kg` from its
   `20% glaze max 50 cartons`, the second line is flagged with `no cut is given`. But the first is still
   promised 122 cartons, with no glaze.
2. **No sampled weight is doubted.** With `283` for `28.3` in examples/pond.txt, that one animal is 35.5% of
   the crop. `HLSO U/15 10x2kg $15/kg` is promised 28 cartons, though no other animal makes that grade.
3. **"Another plan may earn more" can mean nearly twice as much.** With the sample `26 33`, the offer
   `HOSO 30/40 $6/kg max 1000 kg` takes the light shrimp that `HOSO 36/40 $5.90/kg` needed. The plan clears
   6142.40. Giving the first offer the heavy ones would clear 11742.40.
4. **Two of the farm's words join across a space.** Add `currency TWD = 0.031`, `alias NT$ = TWD` and
   `term NT = not treated`. `HLSO 21/25 NT $9/kg` then ranks at 0.1814, and `HLSO NT 21/25 $9/kg` at 5.8500.
5. **A comma before a number is a separator.** `HOSO 30/40 ,95 USD/lb` is priced at 95 a pound, though
   `.95` and `0,95` are flagged.
6. **Of an option that's given twice, the last wins.** `fit pond --packing '20% glaze frozen count'
   --packing 6x1.8kg` drops the glaze, and offers 21/25. With both in one option, it offers 16/20.
