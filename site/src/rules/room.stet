// The surgery, and what a lash does to it.
import ./lash { Lash, Spot, unbearable }
import ./objects { Object }
import ./tools { Tool }

// These can be hit, but never break.
pub table Fixture | x: Int | y: Int | radius: Int {
  lamp            | 520    | 122    | 42
  tray            | 436    | 296    | 42
}

pub fn Fixture.spot(self) -> Spot { Spot(@x, @y, @radius) }

pub type LampTurn = untouched | spun_away | spun_back

// What one lash did.
pub data Outcome {
  broken: List<Object> = [],
  fetched: List<Tool> = [],
  scattered: List<Tool> = [],
  lamp: LampTurn = :untouched,
}

pub fn Outcome.is_harmful(self) -> Bool { @broken != [] or @scattered != [] or @lamp == :spun_away }

// `objects` is all that the room began with. `broken` has those that broke, in that order.
pub type Room {
  pub readonly objects: List<Object>,
  pub readonly broken: List<Object>,
  pub readonly in_reach: List<Tool>,
  pub readonly has_light: Bool,
}
  // Nothing breaks twice, and nothing breaks that wasn't there.
  claim every object: Object { @broken.count(other => other == object) <= 1 }
  claim every object in @broken { @objects.has(object) }

pub fn Room.new(take objects: List<Object>, take in_reach: List<Tool>, has_light: Bool) -> Room {
  Room { objects, broken: [], in_reach, has_light }
}

pub fn Room.is_standing(self, object: Object) -> Bool {
  @objects.has(object) and not @broken.has(object)
}

// A lash breaks every standing object that it hits, and no other.
pub spec fn breaks_what_it_hits(lash: Lash, before: Room, after: Room) -> Bool {
  after.objects == before.objects and every object: Object {
    after.broken.has(object)
      == (before.broken.has(object) or (before.objects.has(object) and lash.hits(object.spot())))
  }
}

// It bats a stray tool to the dentist. She loses the tools that she has only if it hits her tray,
// except that an outburst also startles her into throwing the one that's `in_use`.
pub spec fn moves_what_it_hits(lash: Lash, in_use: Tool?, before: Room, after: Room) -> Bool {
  every tool: Tool {
    after.in_reach.has(tool)
      == if before.in_reach.has(tool) {
        not lash.hits(Fixture.tray.spot())
          and not (lash.force == unbearable and in_use == some(tool))
      } else {
        lash.hits(tool.spot())
      }
  }
}

// The lamp faces the other way just if it's hit.
pub spec fn spins_what_it_hits(lash: Lash, before: Room, after: Room) -> Bool {
  (after.has_light != before.has_light) == lash.hits(Fixture.lamp.spot())
}

// The outcome lists all that changed, and nothing else. The page's warnings are made from it.
pub spec fn Outcome.describes(self, before: Room, after: Room) -> Bool {
  after.broken == before.broken + @broken
    and every tool: Tool {
      @fetched.has(tool) == (after.in_reach.has(tool) and not before.in_reach.has(tool))
        and @scattered.has(tool) == (before.in_reach.has(tool) and not after.in_reach.has(tool))
    }
    and (@lamp == :spun_away) == (before.has_light and not after.has_light)
    and (@lamp == :spun_back) == (after.has_light and not before.has_light)
}

pub fn Room.strike(edit self, lash: Lash, in_use: Tool?) -> Outcome {
  claim breaks_what_it_hits(lash, old self, self)
  claim moves_what_it_hits(lash, in_use, old self, self)
  claim spins_what_it_hits(lash, old self, self)
  claim result.describes(old self, self)

  // A lash that's called harmless breaks nothing, costs her no tool, and leaves her the light.
  claim result.is_harmful()
    == (@broken != old @broken
      or (any tool in old @in_reach { not @in_reach.has(tool) })
      or (old @has_light and not @has_light))

  var broken = List<Object>()
  for position, object in @objects {
    invariant every other: Object {
      @broken.has(other)
        == (old @broken.has(other) or (@objects[..position].has(other) and lash.hits(other.spot())))
    }

    if @broken.has(object) or not lash.hits(object.spot()) { continue }
    @broken.push(object)
    broken.push(object)
  }

  upsets_tray = lash.hits(Fixture.tray.spot())
  scattered = @in_reach.filter(tool => upsets_tray or (lash.is_outburst() and in_use == some(tool)))
  fetched = Tool.all.filter(tool => not @in_reach.has(tool) and lash.hits(tool.spot()))
  @in_reach.retain(tool => not scattered.has(tool))
  @in_reach.extend(fetched)

  var lamp = LampTurn.untouched
  if lash.hits(Fixture.lamp.spot()) {
    lamp = if @has_light { :spun_away } else { :spun_back }
    @has_light = not @has_light
  }

  Outcome { broken, fetched, scattered, lamp }
}
