expect forecast(Outcome {}) == "All clear"
expect forecast(Outcome { broken: [:cotton, :vase], fetched: [:drill] }) == "£126 in the way"
expect forecast(Outcome { fetched: [:brush, :drill] }) == "Fetch the brush and drill!"
expect forecast(Outcome { fetched: [:pliers], lamp: :spun_away }) == "The lamp is in the way"
expect forecast(Outcome { scattered: [:brush], lamp: :spun_back }) == "Her tools are in the way"
expect forecast(Outcome { lamp: :spun_back }) == "Spin the lamp back!"

expect procedure(Procedure { tooth: 0, treatment: :drill, tool: none })
  == "Drilling slowly, by beak"

expect [0, 1, 2].map(teeth_to_go) == ["Every tooth mended", "1 tooth to go", "2 teeth to go"]
