import ./objects { Object }
import ./teeth { Treatment }
import ./tools { Tool }

fn visit_for(needs: [Treatment], tools: [Tool] = Tool.all, has_light: Bool = true) -> Visit {
  Visit(needs.map(need => Tooth(some(need))), Room(Object.all, tools, has_light), Tail(1))
}

fn run(edit visit: Visit, ticks: Int, is_held: Bool) -> List<Event> {
  var events = List<Event>()
  for _ in 0..ticks {
    if visit.step(is_held) is some(event) { events.push(event) }
  }

  events
}

test "nothing but the tail moves until the button is held" {
  var visit = visit_for([:polish])
  expect run(edit visit, 200, is_held: false) == []
  expect visit.teeth[0].progress == 0 and visit.discomfort == 0 and visit.bill().total == 0
  expect visit.tail.bearing() != Tail(1).bearing()
}

test "a second's work hurts the same, but goes further with the tool and the lamp" {
  (has_tool, has_light, progress) =
    each((true, true, 400), (true, false, 300), (false, true, 200), (false, false, 100))
  var visit =
    visit_for([:polish], tools: [if has_tool { :brush } else { :drill }], has_light: has_light)
  _ = run(edit visit, 1 + 35 + 100, is_held: true)
  expect visit.teeth[0].progress == progress
  expect visit.discomfort == 350 + 1200
}

test "a tap costs a cup of tea and gets nothing done" {
  var visit = visit_for([:polish])
  _ = run(edit visit, 20, is_held: true)
  expect run(edit visit, 100, is_held: false) is [:flinched(_, _)]
  expect visit.teeth[0].progress == 0 and visit.discomfort == 0 and visit.bill().total == 4
}

test "a pinch is announced, and then adds its jolt" {
  var visit = visit_for([:straighten])
  _ = run(edit visit, 36 + 94, is_held: true)
  expect not visit.is_pinch_near()
  expect run(edit visit, 1, is_held: true) == [] and visit.is_pinch_near()
  expect run(edit visit, 80, is_held: true) == [:pinched] and not visit.is_pinch_near()
  expect visit.discomfort == 350 + 175 * 20 + 2000
}

test "holding too long ends in an outburst, and the dentist carries on with her beak" {
  var visit = visit_for([:drill])
  expect run(edit visit, 380, is_held: true) is [:pinched, :flinched(lash, _)]
    and lash.is_outburst()
  expect visit.teeth[0].progress == 1360
  expect visit.procedure() == Procedure { tooth: 0, treatment: :drill, tool: none }
}

test "the visit isn't over until the last flinch is out" {
  var visit = visit_for([:polish])
  expect run(edit visit, 400, is_held: true) is [:treated(_)]
  expect visit.phase is :holding(_)
  expect run(edit visit, 100, is_held: false) is [:flinched(_, _), :ended]
  expect run(edit visit, 2000, is_held: true) == [] and visit.flinches == 1
}

test "whatever has happened, holding on finishes the visit" (
  needs: [Treatment; 3],
  tools: List<Tool>,
  presses: List<(u8, Bool)>,
) {
  var visit = visit_for(needs, tools: tools)
  for (ticks, is_held) in presses { _ = run(edit visit, ticks, is_held) }
  _ = run(edit visit, 12_000, is_held: true)
  expect visit.phase is :over
}
