# One offer to a line. The buyer's name is optional.
Harbor Foods: HLSO 21/25 6x1.8kg 10% glaze $9.00/kg max 100 cartons
Marisco Sur: HOSO 30/40 10x2kg €5.70/kg
Gulf Trading: HLSO 26/30 10x4lb BQF $3.90/lb
Nordfrost: PDTO 31/40 10x1kg IQF 20% glaze FC 78 EUR/carton
Delta Packers: PUD 41/50 10x1kg $14/kg
