{"time":"2027-01-07T16:49:39.041Z","level":"info","msg":"run started","transfers":3}
{"time":"2027-01-07T16:49:40.245Z","level":"info","msg":"tip taken","arm":"right","slot":1}
{"time":"2027-01-07T16:49:40.245Z","level":"info","msg":"pipetting","arm":"right","from":"serum:A1","to":"assay:A1","slot":1}
{"time":"2027-01-07T16:49:41.048Z","level":"warn","msg":"arm stalled","arm":"right","step":"move to column 9"}
{"time":"2027-01-07T16:49:42.251Z","level":"error","msg":"transfer","outcome":"interrupted","from":"serum:A1","to":"assay:A1","planned_arm":"right","arm":"right","started":"2027-01-07T16:49:40.245763Z","transfer":1,"requested_nl":50000,"dispensed_nl":0,"in_tip_nl":50000,"pieces":0,"largest_piece_nl":0,"mix_cycles":0,"slot":1}
{"time":"2027-01-07T16:49:42.251Z","level":"error","msg":"arm stopped","arm":"right","reason":"stalled_too_long"}
{"time":"2027-01-07T16:49:42.252Z","level":"warn","msg":"transfer","outcome":"not_started","from":"water","to":"serum:A1","planned_arm":"left","transfer":2,"requested_nl":100000}
{"time":"2027-01-07T16:49:42.252Z","level":"warn","msg":"transfer","outcome":"not_started","from":"serum:A1","to":"assay:A2","planned_arm":"right","transfer":3,"requested_nl":50000}
{"time":"2027-01-07T16:49:42.252Z","level":"info","msg":"run ended","done":0,"interrupted":1,"not_started":2}
