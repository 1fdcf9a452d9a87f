trough 1 dye
plate 2 assay 8x12 2mL
samples 3 serum 8x12
tips 5 200uL 1-4
waste 6
plate 9 curve 8x12 360uL
trough 10 water
transfer 100uL from dye to assay:A1
transfer 100uL from dye to assay:A2
transfer 100uL from water to curve:A1
transfer 50uL from curve:A1 to curve:A2
