samples 1 serum 8x12
plate 2 assay 8x12
trough 4 dye
tips 6 200uL 1-96
waste 7
transfer 100uL from dye to assay:A1
transfer 100uL from dye to assay:A2
