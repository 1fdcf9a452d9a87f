trough 1 reagent
trough 2 copper
tips 3 200uL 1-96
waste 4
plate 5 assay 8x12
transfer 100uL from reagent to assay:A1
transfer 100uL from reagent to assay:A2
transfer 200uL from copper to reagent mix 3 x 150uL
transfer 100uL from reagent to assay:B1
