samples 1 serum 1x1
trough 2 water
tips 3 200uL 1-96
waste 4
plate 20 assay 1x2
transfer 100uL from water to serum:A1 mix 3 x 100uL
transfer 50uL from serum:A1 to assay:A1
transfer 50uL from serum:A1 to assay:A2
