trough 1 dye
plate 2 assay 8x12 2mL
samples 3 serum 8x12
tips 5 200uL 1-96
waste 6
plate 9 curve 8x12 360uL
trough 10 water
transfer 300uL from water to curve:A1
transfer 50uL from curve:A1 to curve:A2
transfer 50uL from curve:A1 to curve:A3
transfer 100uL from water to curve:A1
transfer 50uL from curve:A1 to curve:A4
transfer 1mL from dye to assay:A1
transfer 100uL from dye to assay:A2
transfer 5uL from serum:A1 to assay:A1
transfer 100uL from dye to assay:A3
transfer 5uL from serum:A2 to assay:A2 mix 2 x 50uL
