// The runs are harmless and harmful by turns, starting with a harmless one.
fn last_of(runs: [Int]) -> (Int, Int)? {
  var is_harmful = List<Bool>()
  for index, length in runs { is_harmful.grow_by(length, index % 2 == 1) }
  find_last(is_harmful).map(spell => (spell.from, spell.to))
}

test last_of {
  []                => none
  [0, 40]           => none
  [14, 1, 14]       => none
  [15]              => some((0, 15))
  [40, 5, 15, 1]    => some((45, 60))
  [40, 5, 14, 1]    => some((0, 40))
  [20, 1, 30, 1, 1] => some((21, 51))
  [99, 500, 15]     => some((599, 614))
}

expect [0, 9, 10, 29, 30].map(now => countdown(Spell { from: 10, to: 30 }, now))
  == [:coming(10), :coming(1), :open(20), :open(1), :missed]

expect countdown(none, 0) == :missed
