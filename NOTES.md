# Notes

## Open questions for the owner
1. **When is a count unit unknown?** The spec reads `HLSO 21/25` as per pound, though the line names
   no unit. So the farm file may give each cut a usual unit. The unit is unknown if neither the line
   nor the cut has one, or if the line names one that isn't the pound or the kilogram.
2. **Are pieces counted with the ice on?** We assume not: `21/25` is per pound of deglazed shrimp,
   unless the line says `frozen count`.
3. **Do pack weights and prices include the ice?** We assume so, since the spec calls the blocks
   "partly ice", unless the line says `net weight`. `10% glaze` is a tenth of the glazed weight.
4. **Where does an animal between two grades go?** Its count is rounded up. One that makes exactly
   25 to the pound is a 21/25, and one that makes 25.01 is a 26/30.

## Rules that must always hold
1. Glaze never counts as shrimp weight.
2. Each sampled animal goes to at most one grade, and none is lost from the tally.
3. Boundary cases are settled the same way every time, and no animal goes to a grade that it's too
   light for.
4. An offer whose count unit is unknown is flagged and left out of the ranking.
5. No offer is ranked above one that pays more per live kilogram, and none silently disappears.
6. An offer line that the program writes means the same when it's read back.
