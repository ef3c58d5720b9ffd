// The surgery, and what a lash does to it.
import ./lash { Lash, Spot }
import ./objects { Object }
import ./tools { Tool }

// These can be hit, but never break.
pub table Fixture | x: Int | y: Int | radius: Int {
  lamp            | 520    | 122    | 42
  tray            | 436    | 296    | 42
}

pub fn Fixture.spot(self) -> Spot { Spot(@x, @y, @radius) }

pub type LampTurn = untouched | spun_away | spun_back

// What one lash did.
pub data Outcome {
  broken: List<Object> = [],
  fetched: List<Tool> = [],
  scattered: List<Tool> = [],
  lamp: LampTurn = :untouched,
}

pub fn Outcome.is_harmful(self) -> Bool { @broken != [] or @scattered != [] or @lamp == :spun_away }

// `objects` is all that the room began with. `broken` has those that broke, in that order.
pub type Room {
  pub readonly objects: List<Object>,
  pub readonly broken: List<Object>,
  pub readonly in_reach: List<Tool>,
  pub readonly has_light: Bool,
}
  // Nothing breaks twice, and nothing breaks that wasn't there.
  claim every object: Object { @broken.count(other => other == object) <= 1 }
  claim every object in @broken { @objects.has(object) }

pub fn Room.new(take objects: List<Object>, take in_reach: List<Tool>, has_light: Bool) -> Room {
  Room { objects, broken: [], in_reach, has_light }
}

pub fn Room.is_standing(self, object: Object) -> Bool {
  @objects.has(object) and not @broken.has(object)
}

// A lash breaks the objects that it hits, bats stray tools to the dentist's tray, and spins the
// lamp to face the other way. If it hits the tray, every tool there is scattered. An outburst
// also startles her into throwing the tool that's `in_use`.
pub fn Room.strike(edit self, lash: Lash, in_use: Tool?) -> Outcome {
  claim @objects == old @objects
  claim @broken == old @broken + result.broken
  claim every object in @objects {
    @broken.has(object) == (old @broken.has(object) or lash.hits(object.spot()))
  }

  var broken = List<Object>()
  for position, object in @objects {
    invariant every other: Object {
      @broken.has(other)
        == (old @broken.has(other) or (@objects[..position].has(other) and lash.hits(other.spot())))
    }

    if @broken.has(object) or not lash.hits(object.spot()) { continue }
    @broken.push(object)
    broken.push(object)
  }

  upsets_tray = lash.hits(Fixture.tray.spot())
  scattered = @in_reach.filter(tool => upsets_tray or (lash.is_outburst() and in_use == some(tool)))
  fetched = Tool.all.filter(tool => not @in_reach.has(tool) and lash.hits(tool.spot()))
  @in_reach.retain(tool => not scattered.has(tool))
  @in_reach.extend(fetched)

  var lamp = LampTurn.untouched
  if lash.hits(Fixture.lamp.spot()) {
    lamp = if @has_light { :spun_away } else { :spun_back }
    @has_light = not @has_light
  }

  Outcome { broken, fetched, scattered, lamp }
}
