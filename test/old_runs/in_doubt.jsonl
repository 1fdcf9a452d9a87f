{"time":"2027-01-07T14:07:01.079Z","level":"info","msg":"run started","transfers":10}
{"time":"2027-01-07T14:07:01.261Z","level":"info","msg":"tip taken","arm":"right","slot":1}
{"time":"2027-01-07T14:07:01.261Z","level":"info","msg":"pipetting","arm":"right","from":"water","to":"curve:A1","slot":1}
{"time":"2027-01-07T14:07:01.393Z","level":"info","msg":"tip taken","arm":"left","slot":2}
{"time":"2027-01-07T14:07:01.393Z","level":"info","msg":"pipetting","arm":"left","from":"dye","to":"assay:A1","slot":2}
{"time":"2027-01-07T14:07:01.745Z","level":"info","msg":"transfer","outcome":"done","from":"water","to":"curve:A1","planned_arm":"right","arm":"right","started":"2027-01-07T14:07:01.261747Z","transfer":1,"requested_nl":300000,"dispensed_nl":300000,"pieces":2,"largest_piece_nl":150000,"mix_cycles":0,"slot":1}
{"time":"2027-01-07T14:07:01.826Z","level":"info","msg":"tip discarded","arm":"right","slot":1}
{"time":"2027-01-07T14:07:01.866Z","level":"warn","msg":"arm stalled","arm":"left","step":"dispense 200uL into assay:A1"}
{"time":"2027-01-07T14:07:01.938Z","level":"info","msg":"tip taken","arm":"right","slot":3}
{"time":"2027-01-07T14:07:01.938Z","level":"info","msg":"pipetting","arm":"right","from":"curve:A1","to":"curve:A2","slot":3}
{"time":"2027-01-07T14:07:02.060Z","level":"error","msg":"transfer","outcome":"interrupted","from":"dye","to":"assay:A1","planned_arm":"left","arm":"left","started":"2027-01-07T14:07:01.393502Z","unconfirmed":"dispense","transfer":6,"requested_nl":1000000,"dispensed_nl":200000,"in_tip_nl":200000,"pieces":1,"largest_piece_nl":200000,"mix_cycles":0,"slot":2,"unconfirmed_nl":200000}
{"time":"2027-01-07T14:07:02.060Z","level":"error","msg":"arm stopped","arm":"left","reason":"canceled"}
{"time":"2027-01-07T14:07:02.079Z","level":"error","msg":"transfer","outcome":"interrupted","from":"curve:A1","to":"curve:A2","planned_arm":"right","arm":"right","started":"2027-01-07T14:07:01.938420Z","transfer":2,"requested_nl":50000,"dispensed_nl":0,"in_tip_nl":50000,"pieces":0,"largest_piece_nl":0,"mix_cycles":0,"slot":3}
{"time":"2027-01-07T14:07:02.079Z","level":"error","msg":"arm stopped","arm":"right","reason":"canceled"}
{"time":"2027-01-07T14:07:02.079Z","level":"warn","msg":"transfer","outcome":"not_started","from":"curve:A1","to":"curve:A3","planned_arm":"right","transfer":3,"requested_nl":50000}
{"time":"2027-01-07T14:07:02.079Z","level":"warn","msg":"transfer","outcome":"not_started","from":"water","to":"curve:A1","planned_arm":"right","transfer":4,"requested_nl":100000}
{"time":"2027-01-07T14:07:02.079Z","level":"warn","msg":"transfer","outcome":"not_started","from":"curve:A1","to":"curve:A4","planned_arm":"right","transfer":5,"requested_nl":50000}
{"time":"2027-01-07T14:07:02.079Z","level":"warn","msg":"transfer","outcome":"not_started","from":"dye","to":"assay:A2","planned_arm":"left","transfer":7,"requested_nl":100000}
{"time":"2027-01-07T14:07:02.079Z","level":"warn","msg":"transfer","outcome":"not_started","from":"serum:A1","to":"assay:A1","planned_arm":"left","transfer":8,"requested_nl":5000}
{"time":"2027-01-07T14:07:02.079Z","level":"warn","msg":"transfer","outcome":"not_started","from":"dye","to":"assay:A3","planned_arm":"left","transfer":9,"requested_nl":100000}
{"time":"2027-01-07T14:07:02.079Z","level":"warn","msg":"transfer","outcome":"not_started","from":"serum:A2","to":"assay:A2","planned_arm":"right","transfer":10,"requested_nl":5000}
{"time":"2027-01-07T14:07:02.079Z","level":"info","msg":"run ended","done":1,"interrupted":2,"not_started":7}
