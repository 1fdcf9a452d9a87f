{"time":"2027-01-07T14:07:02.193Z","level":"info","msg":"run started","transfers":6}
{"time":"2027-01-07T14:07:02.365Z","level":"info","msg":"tip taken","arm":"left","slot":2}
{"time":"2027-01-07T14:07:02.365Z","level":"info","msg":"pipetting","arm":"left","from":"dye","to":"assay:A1","slot":2}
{"time":"2027-01-07T14:07:02.616Z","level":"info","msg":"transfer","outcome":"done","from":"dye","to":"assay:A1","planned_arm":"left","arm":"left","started":"2027-01-07T14:07:02.365266Z","transfer":1,"requested_nl":100000,"dispensed_nl":100000,"pieces":1,"largest_piece_nl":100000,"mix_cycles":0,"slot":2}
{"time":"2027-01-07T14:07:02.616Z","level":"info","msg":"pipetting","arm":"left","from":"dye","to":"assay:A1","slot":2}
{"time":"2027-01-07T14:1