import ./lash { Lash }

test "an untouched room costs nothing" {
  bill = Bill(Room(Object.all, [], has_light: true), 0)
  expect bill.items == [] and bill.total == 0
}

test "a shelf that's hit twice is billed once, after the tea" {
  var surgery = Room(Object.all, [], has_light: true)
  for _ in 0..2 { _ = surgery.strike(Lash { bearing: 450, force: 5000 }, none) }
  bill = Bill(surgery, 2)
  expect bill.items.map(item => "{item.label()}: {item.amount()}")
    == ["Calming tea, 2 cups: 8", "Jar of cotton wool: 6", "Jar of mouthwash: 9"]
  expect bill.total == 23
}

test "the longest bill has every object under its own name, at its own price" {
  var surgery = Room(Object.all, [], has_light: true)
  for bearing in [0, 400, 800] { _ = surgery.strike(Lash { bearing, force: 10_000 }, none) }
  bill = Bill(surgery, 1000)
  expect bill.items.map(item => "{item.label()}: {item.amount()}").sorted() == [
    "Bust of the Tooth Fairy: 90",
    "Calming tea, 1,000 cups: 4000",
    "China spittoon: 12",
    "Cuckoo clock: 55",
    "Fishbowl (fish unhurt): 40",
    "Framed diploma: 25",
    "Irreplaceable vase: 120",
    "Jar of cotton wool: 6",
    "Jar of leeches: 22",
    "Jar of lollipops: 14",
    "Jar of mouthwash: 9",
    "Jar of spare teeth: 30",
    "Mirror (and 7 years' luck): 77",
    "Plaster crocodile: 70",
    "Potted fern: 18",
    "Second-best teapot: 15",
  ]
  expect bill.total == 4603
}
