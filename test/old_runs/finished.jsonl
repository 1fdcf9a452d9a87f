{"time":"2027-01-07T09:00:00.000Z","level":"info","msg":"run started","transfers":2}
{"time":"2027-01-07T09:00:00.000Z","level":"info","msg":"tip taken","arm":"left","slot":1}
{"time":"2027-01-07T09:00:00.000Z","level":"info","msg":"pipetting","arm":"left","from":"dye","to":"assay:A1","slot":1}
{"time":"2027-01-07T09:00:00.000Z","level":"info","msg":"transfer","outcome":"done","from":"dye","to":"assay:A1","planned_arm":"left","arm":"left","started":"2027-01-07T09:00:00.000000Z","transfer":1,"requested_nl":100000,"dispensed_nl":100000,"pieces":1,"largest_piece_nl":100000,"mix_cycles":0,"slot":1}
{"time":"2027-01-07T09:00:00.000Z","level":"info","msg":"pipetting","arm":"left","from":"dye","to":"assay:A2","slot":1}
{"time":"2027-01-07T09:00:00.000Z","level":"info","msg":"transfer","outcome":"done","from":"dye","to":"assay:A2","planned_arm":"left","arm":"left","started":"2027-01-07T09:00:00.000000Z","transfer":2,"requested_nl":100000,"dispensed_nl":100000,"pieces":1,"largest_piece_nl":100000,"mix_cycles":0,"slot":1}
{"time":"2027-01-07T09:00:00.000Z","level":"info","msg":"tip discarded","arm":"left","slot":1}
{"time":"2027-01-07T09:00:00.000Z","level":"info","msg":"run ended","done":2,"interrupted":0,"not_started":0}
