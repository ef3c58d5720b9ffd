expect forecast(Outcome {}) == "All clear"
expect forecast(Outcome { broken: [:cotton, :vase], fetched: [:drill] }) == "£126 in the way"
expect forecast(Outcome { fetched: [:brush, :drill] }) == "Fetch the brush and drill!"
expect forecast(Outcome { fetched: [:pliers], lamp: :spun_away }) == "The lamp is in the way"
expect forecast(Outcome { scattered: [:brush], lamp: :spun_back }) == "Her tools are in the way"
expect forecast(Outcome { lamp: :spun_back }) == "Spin the lamp back!"

expect procedure(Procedure { tooth: 0, treatment: :drill, tool: none })
  == "Drilling slowly, by beak"

expect [0, 1, 2].map(teeth_to_go) == ["Every tooth mended", "1 tooth to go", "2 teeth to go"]

test countdown {
  :coming(614) => "Last chance in 6.2 s"
  :coming(100) => "Last chance in 1.0 s"
  :coming(1)   => "Last chance in 0.1 s"
  :open(166)   => "Last chance: 1.7 s left"
  :open(20)    => "Last chance: 0.2 s left"
  :missed      => "Brace yourself"
  :all_done    => "All done. Let go when it's clear"
}

expect in_brief(:fetch([:brush, :drill])) == "brush and drill" and in_brief(:lamp_back) == "lamp"
expect [Milestone.last_tooth, :outburst(none)].map(milestone) == ["Last tooth", "Outburst"]
