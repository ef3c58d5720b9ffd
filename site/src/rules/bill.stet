// The itemized bill for the room.
import ./objects { Object }
import ./room { Room }

// The dentist needs a cup of tea after every flinch, so many small ones aren't free either.
pub const tea_price = 4

pub type Item = breakage(Object) | tea(cups: Size)

pub fn Item.amount(self) -> Int {
  claim result >= 0
  claim if self is :breakage(object) { result == object.price }
  claim if self is :tea(cups) { result == 4 * cups }  // README.md promises this price.

  match self {
    :breakage(object) => object.price
    :tea(cups) => cups * tea_price
  }
}

pub fn Item.label(self) -> Text {
  match self {
    :breakage(object) => object.label
    :tea(cups) => "Calming tea, {cups.with_noun("cup", "cups")}"
  }
}

pub type Bill { pub readonly items: List<Item>, pub readonly total: Int }
  claim @total == @items.sum(item => item.amount())
  // No two lines read alike. The page tells its rows apart by their labels, and so does the player.
  claim every later in 0..@items.size {
    every earlier in 0..later { @items[earlier].label() != @items[later].label() }
  }

// Each broken object is there exactly once, and no other object is.
pub spec fn lists_just(bill: Bill, broken: [Object]) -> Bool {
  every object: Object {
    bill.items.count(item => item == :breakage(object)) == (if broken.has(object) { 1 } else { 0 })
  }
}

// The tea is on one line, which isn't there until there's a cup to charge for.
pub spec fn charges_for(bill: Bill, cups: Size) -> Bool {
  bill.items.filter(item => item is :tea(_)) == (if cups > 0 { [Item.tea(cups)] } else { [] })
}

pub fn Bill.new(room: Room, flinches: Size) -> Bill {
  claim lists_just(result, room.broken)
  claim charges_for(result, cups: flinches)

  // There are no hidden charges.
  claim result.total == flinches * tea_price + room.broken.sum(object => object.price)

  var items = List<Item>()
  if flinches > 0 { items.push(:tea(flinches)) }
  for object in room.broken { items.push(:breakage(object)) }

  // There are only so many objects to break, so the total can't overflow.
  proof pigeonhole(room.broken, object => object, Object.all)
  Bill { items, total: flinches * tea_price + room.broken.sum(object => object.price) }
}
