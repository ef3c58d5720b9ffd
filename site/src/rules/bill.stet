// The itemized bill for the room.
import ./objects { Object }
import ./room { Room }

// The dentist needs a cup of tea after every flinch, so many small ones aren't free either.
pub const tea_price = 4

pub type Item = breakage(Object) | tea(cups: Size)

pub fn Item.amount(self) -> Int {
  claim result >= 0

  match self {
    :breakage(object) => object.price
    :tea(cups) => cups * tea_price
  }
}

pub fn Item.label(self) -> Text {
  match self {
    :breakage(object) => object.label
    :tea(cups) => "Calming tea, {cups.with_noun("cup", "cups")}"
  }
}

pub type Bill { pub readonly items: List<Item>, pub readonly total: Int }
  claim @total == @items.sum(item => item.amount())

pub fn Bill.new(room: Room, flinches: Size) -> Bill {
  // Each broken object is there exactly once, and no other object is.
  claim every object: Object {
    result.items.count(item => item == :breakage(object))
      == (if room.broken.has(object) { 1 } else { 0 })
  }

  // There are no hidden charges.
  claim result.total == flinches * tea_price + room.broken.sum(object => object.price)

  var items = List<Item>()
  if flinches > 0 { items.push(:tea(flinches)) }
  for object in room.broken { items.push(:breakage(object)) }
  Bill { total: items.sum(item => item.amount()), items }
}
