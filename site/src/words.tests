expect forecast(Outcome {}) == "All clear"
expect forecast(Outcome { broken: [:cotton, :vase], fetched: [:drill] }) == "£126 in the way"
expect forecast(Outcome { fetched: [:brush, :drill] }) == "Fetch the brush and drill!"
expect forecast(Outcome { fetched: [:pliers], lamp: :spun_away }) == "The lamp is in the way"
expect forecast(Outcome { scattered: [:brush], lamp: :spun_back }) == "Her tools are in the way"
expect forecast(Outcome { lamp: :spun_back }) == "Spin the lamp back!"
