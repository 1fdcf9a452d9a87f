{"time":"2027-01-07T16:50:18.956Z","level":"info","msg":"run started","transfers":3}
{"time":"2027-01-07T16:50:19.558Z","level":"info","msg":"tip taken","arm":"left","slot":1}
{"time":"2027-01-07T16:50:19.558Z","level":"info","msg":"pipetting","arm":"left","from":"water","to":"serum:A1","slot":1}
{"time":"2027-01-07T16:50:21.041Z","level":"info","msg":"transfer","outcome":"done","from":"water","to":"serum:A1","planned_arm":"left","arm":"left","started":"2027-01-07T16:50:19.558268Z","transfer":1,"requested_nl":100000,"dispensed_nl":100000,"pieces":1,"largest_piece_nl":100000,"mix_cycles":3,"slot":1}
{"time":"2027-01-07T16:50:21.363Z","level":"info","msg":"tip discarded","arm":"left","slot":1}
{"time":"2027-01-07T16:50:22.247Z","level":"info","msg":"tip taken","arm":"right","slot":2}
{"time":"2027-01-07T16:50:22.247Z","level":"info","msg":"pipetting","arm":"right","from":"serum:A1","to":"assay:A1","slot":2}
{"time":"2027-01-07T16:50:23.170Z","level":"warn","msg":"arm stalled","arm":"right","step":"move to column 12"}
{"time":"2027-01-07T16:50:24.374Z","level":"error","msg":"transfer","outcome":"interrupted","from":"serum:A1","to":"assay:A1","planned_arm":"right","arm":"right","started":"2027-01-07T16:50:22.247040Z","transfer":2,"requested_nl":50000,"dispensed_nl":0,"in_tip_nl":50000,"pieces":0,"largest_piece_nl":0,"mix_cycles":0,"slot":2}
{"time":"2027-01-07T16:50:24.375Z","level":"error","msg":"arm stopped","arm":"right","reason":"stalled_too_long"}
{"time":"2027-01-07T16:50:24.375Z","level":"warn","msg":"transfer","outcome":"not_started","from":"serum:A1","to":"assay:A2","planned_arm":"right","transfer":3,"requested_nl":50000}
{"time":"2027-01-07T16:50:24.375Z","level":"info","msg":"run ended","done":1,"interrupted":1,"not_started":1}
