import ./lash { Spot }

// Everything that can break. Prices are in pounds, and each object counts as a circle.
pub table Object | label: Str                   | price: Int | x: Int | y: Int | radius: Int {
  spittoon       | "China spittoon"             | 12         | 868    | 578    | 30
  fern           | "Potted fern"                | 18         | 1010   | 640    | 32
  teapot         | "Second-best teapot"         | 15         | 990    | 476    | 26
  fishbowl       | "Fishbowl (fish unhurt)"     | 40         | 1058   | 468    | 32
  bust           | "Bust of the Tooth Fairy"    | 90         | 1136   | 458    | 40
  cotton         | "Jar of cotton wool"         | 6          | 822    | 304    | 22
  mouthwash      | "Jar of mouthwash"           | 9          | 874    | 304    | 22
  lollipops      | "Jar of lollipops"           | 14         | 926    | 304    | 22
  leeches        | "Jar of leeches"             | 22         | 930    | 172    | 25
  spare_teeth    | "Jar of spare teeth"         | 30         | 990    | 172    | 25
  vase           | "Irreplaceable vase"         | 120        | 1052   | 162    | 36
  diploma        | "Framed diploma"             | 25         | 676    | 212    | 32
  clock          | "Cuckoo clock"               | 55         | 700    | 84     | 36
  crocodile      | "Plaster crocodile"          | 70         | 852    | 72     | 44
  mirror         | "Mirror (and 7 years' luck)" | 77         | 1110   | 322    | 44
}

pub fn Object.spot(self) -> Spot { Spot(@x, @y, @radius) }
