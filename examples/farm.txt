# A sample farm file. The yields and the rate are only illustrations, so put in your own.

# The farm's own currency, and what one unit of each other currency is worth in it.
currency USD
currency EUR = 1.08

# cut CODE = YIELD% [per lb | per kg]: MEANING
# The unit is the one that the cut is counted in when an offer doesn't say.
cut HOSO = 100% per kg: head on, shell on
cut HLSO = 65% per lb: headless, shell on
cut PDTO = 56% per lb: peeled and deveined, tail on
cut P&D = 52% per lb: peeled and deveined, tail off
cut PUD = 54%: peeled, not deveined

# The grades that the farm sells each cut in, counted in the cut's usual unit.
grades HLSO = U/15 16/20 21/25 26/30 31/35 36/40 41/50 51/60 61/70 71/90
grades HOSO = 20/30 30/40 40/50 50/60 60/70 70/80 80/100
grades PDTO = 16/20 21/25 26/30 31/40 41/50 51/60

# What it costs to process and ship a kilogram of a cut, without ice, in the farm's currency.
# A cut that has no line costs nothing.
cost HOSO = 0.30
cost HLSO = 0.80
cost PDTO = 2

# Words that describe the goods and change no figure.
term IQF = individually quick frozen
term BQF = block frozen
term vannamei = whiteleg shrimp

# Other spellings of anything above, or of the built-in words.
alias $ = USD
alias US$ = USD
alias € = EUR
alias H/L = HLSO
alias head on = HOSO
alias PD = P&D
alias PD tail on = PDTO
alias GLZ = glaze
alias NW = net weight
alias FC = frozen count
alias RC = real count
alias MC = carton
alias kilo = kg

# The farm's buyers. Once any is listed, only a listed name is passed over before an offer's colon.
# buyer Harbor Foods
# buyer Marisco Sur
