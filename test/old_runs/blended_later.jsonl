{"time":"2027-01-07T16:49:42.256Z","level":"info","msg":"run started","transfers":4}
{"time":"2027-01-07T16:49:42.857Z","level":"info","msg":"tip taken","arm":"right","slot":1}
{"time":"2027-01-07T16:49:42.857Z","level":"info","msg":"pipetting","arm":"right","from":"reagent","to":"assay:A1","slot":1}
{"time":"2027-01-07T16:49:43.339Z","level":"warn","msg":"arm stalled","arm":"right","step":"aspirate 100uL from reagent"}
{"time":"2027-01-07T16:49:45.143Z","level":"error","msg":"transfer","outcome":"interrupted","from":"reagent","to":"assay:A1","planned_arm":"right","arm":"right","started":"2027-01-07T16:49:42.857936Z","unconfirmed":"aspirate","transfer":1,"requested_nl":100000,"dispensed_nl":0,"in_tip_nl":0,"pieces":0,"largest_piece_nl":0,"mix_cycles":0,"slot":1,"unconfirmed_nl":100000}
{"time":"2027-01-07T16:49:45.143Z","level":"error","msg":"arm stopped","arm":"right","reason":"stalled_too_long"}
{"time":"2027-01-07T16:49:45.143Z","level":"warn","msg":"transfer","outcome":"not_started","from":"reagent","to":"assay:A2","planned_arm":"right","transfer":2,"requested_nl":100000}
{"time":"2027-01-07T16:49:45.143Z","level":"warn","msg":"transfer","outcome":"not_started","from":"copper","to":"reagent","planned_arm":"left","transfer":3,"requested_nl":200000}
{"time":"2027-01-07T16:49:45.143Z","level":"warn","msg":"transfer","outcome":"not_started","from":"reagent","to":"assay:B1","planned_arm":"right","transfer":4,"requested_nl":100000}
{"time":"2027-01-07T16:49:45.143Z","level":"info","msg":"run ended","done":0,"interrupted":1,"not_started":3}
