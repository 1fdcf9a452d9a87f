# What's in each column of the deck.
samples 1 serum 8x12
plate 2 assay 8x12 360uL
trough 4 dye
tips 6 200uL 1-96
waste 7

# Each serum gets a well, and then some dye.
transfer 5uL from serum:A1 to assay:A1
transfer 5uL from serum:B1 to assay:B1
transfer 250uL from dye to assay:A1
transfer 250uL from dye to assay:B1
