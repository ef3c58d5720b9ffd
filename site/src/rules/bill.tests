import ./lash { Lash }

test "an untouched room costs nothing" {
  bill = Bill(Room(Object.all, [], has_light: true), 0)
  expect bill.items == [] and bill.total == 0
}

test "a shelf that's hit twice is billed once, after the tea" {
  var surgery = Room(Object.all, [], has_light: true)
  for _ in 0..2 { _ = surgery.strike(Lash { bearing: 450, force: 5000 }, none) }
  bill = Bill(surgery, 2)
  expect bill.items.map(item => "{item.label()}: {item.amount()}")
    == ["Calming tea, 2 cups: 8", "Jar of cotton wool: 6", "Jar of mouthwash: 9"]
  expect bill.total == 23
}
