samples 1 serum 8x12
plate 2 assay 8x12 360uL
trough 4 dye
tips 6 200uL 1-96
waste 7
trough 9 water
plate 11 curve 8x12 2mL
transfer 5uL from serum:A1 to assay:A1 touch
transfer 1mL from water to curve:A1 touch
