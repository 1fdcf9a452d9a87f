{"time":"2027-01-07T14:06:59.501Z","level":"info","msg":"run started","transfers":5}
{"time":"2027-01-07T14:06:59.682Z","level":"info","msg":"tip taken","arm":"right","slot":1}
{"time":"2027-01-07T14:06:59.682Z","level":"info","msg":"pipetting","arm":"right","from":"water","to":"curve:A1","slot":1}
{"time":"2027-01-07T14:06:59.814Z","level":"info","msg":"tip taken","arm":"left","slot":2}
{"time":"2027-01-07T14:06:59.814Z","level":"info","msg":"pipetting","arm":"left","from":"dye","to":"assay:A1","slot":2}
{"time":"2027-01-07T14:07:00.065Z","level":"info","msg":"transfer","outcome":"done","from":"dye","to":"assay:A1","planned_arm":"left","arm":"left","started":"2027-01-07T14:06:59.814068Z","transfer":1,"requested_nl":100000,"dispensed_nl":100000,"pieces":1,"largest_piece_nl":100000,"mix_cycles":0,"slot":2}
{"time":"2027-01-07T14:07:00.065Z","level":"info","msg":"pipetting","arm":"left","from":"dye","to":"assay:A2","slot":2}
{"time":"2027-01-07T14:07:00.548Z","level":"error","msg":"transfer","outcome":"interrupted","from":"water","to":"curve:A1","planned_arm":"right","arm":"right","started":"2027-01-07T14:06:59.682909Z","transfer":4,"requested_nl":150000,"dispensed_nl":150000,"in_tip_nl":0,"pieces":1,"largest_piece_nl":150000,"mix_cycles":12,"slot":1}
{"time":"2027-01-07T14:07:00.548Z","level":"error","msg":"arm stopped","arm":"right","reason":"canceled"}
{"time":"2027-01-07T14:07:00.619Z","level":"error","msg":"transfer","outcome":"interrupted","from":"dye","to":"assay:A2","planned_arm":"left","arm":"left","started":"2027-01-07T14:07:00.065760Z","transfer":2,"requested_nl":1000000,"dispensed_nl":400000,"in_tip_nl":200000,"pieces":2,"largest_piece_nl":200000,"mix_cycles":0,"slot":2}
{"time":"2027-01-07T14:07:00.619Z","level":"error","msg":"arm stopped","arm":"left","reason":"canceled"}
{"time":"2027-01-07T14:07:00.619Z","level":"warn","msg":"transfer","outcome":"not_started","from":"dye","to":"assay:A3","planned_arm":"left","transfer":3,"requested_nl":100000}
{"time":"2027-01-07T14:07:00.619Z","level":"warn","msg":"transfer","outcome":"not_started","from":"curve:A1","to":"assay:B1","planned_arm":"left","transfer":5,"requested_nl":50000}
{"time":"2027-01-07T14:07:00.619Z","level":"info","msg":"run ended","done":1,"interrupted":2,"not_started":2}
