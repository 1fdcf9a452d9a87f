trough 1 dye
plate 2 assay 8x12 2mL
samples 3 serum 8x12
tips 5 200uL 2,5-9
waste 6
plate 9 curve 8x12 360uL
trough 10 water
transfer 100uL from dye to assay:A1
transfer 400uL from dye to assay:A1
transfer 100uL from dye to assay:A2
transfer 5uL from serum:A1 to assay:A1
transfer 5uL from serum:A2 to assay:A2
transfer 20uL from assay:A2 to assay:B2
