# A Bradford assay: four sera in duplicate, beside a standard curve of albumin.

samples 1 serum 8x12
plate 2 assay 8x12 360uL
trough 4 dye
tips 6 200uL 1-96
waste 7
trough 9 water
plate 11 curve 8x12 360uL
samples 12 albumin 1x1

# Each serum goes into two wells, with one tip.
transfer 5uL from serum:A1 to assay:A1
transfer 5uL from serum:A1 to assay:A2
transfer 5uL from serum:B1 to assay:B1
transfer 5uL from serum:B1 to assay:B2
transfer 5uL from serum:C1 to assay:C1
transfer 5uL from serum:C1 to assay:C2
transfer 5uL from serum:D1 to assay:D1
transfer 5uL from serum:D1 to assay:D2

# The standard is diluted by half, three times over.
transfer 50uL from water to curve:A1
transfer 50uL from water to curve:B1
transfer 50uL from water to curve:C1
transfer 50uL from albumin:A1 to curve:A1 mix 3 x 60uL
transfer 50uL from curve:A1 to curve:B1 mix 3 x 60uL
transfer 50uL from curve:B1 to curve:C1 mix 3 x 60uL
transfer 5uL from curve:A1 to curve:A2
transfer 5uL from curve:B1 to curve:B2
transfer 5uL from curve:C1 to curve:C2

# 250uL is more than a tip holds, so each of these is made in two pieces.
transfer 250uL from dye to assay:A1
transfer 250uL from dye to assay:A2
transfer 250uL from dye to assay:B1
transfer 250uL from dye to assay:B2
transfer 250uL from dye to assay:C1
transfer 250uL from dye to assay:C2
transfer 250uL from dye to assay:D1
transfer 250uL from dye to assay:D2
transfer 250uL from dye to curve:A2 mix 2 x 150uL
transfer 250uL from dye to curve:B2 mix 2 x 150uL
transfer 250uL from dye to curve:C2 mix 2 x 150uL
