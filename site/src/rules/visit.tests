import ./appointments { Appointment }
import ./objects { Object }
import ./teeth { Treatment }
import ./tools { Tool }

fn visit_for(needs: [Treatment], tools: [Tool] = Tool.all, has_light: Bool = true) -> Visit {
  Visit(needs.map(need => Tooth(some(need))), Room(Object.all, tools, has_light), Tail(1))
}

fn run(edit visit: Visit, ticks: Int, is_held: Bool) -> List<Event> {
  var events = List<Event>()
  for _ in 0..ticks {
    if visit.step(is_held) is some(event) { events.push(event) }
  }

  events
}

test "nothing but the tail moves until the button is held" {
  var visit = visit_for([:polish])
  expect run(edit visit, 200, is_held: false) == []
  expect visit.teeth[0].progress == 0 and visit.discomfort == 0 and visit.bill().total == 0
  expect visit.tail.bearing() != Tail(1).bearing()
}

test "a second's work hurts the same, but goes further with the tool and the lamp" {
  (has_tool, has_light, progress) =
    each((true, true, 400), (true, false, 300), (false, true, 200), (false, false, 100))
  var visit =
    visit_for([:polish], tools: [if has_tool { :brush } else { :drill }], has_light: has_light)
  _ = run(edit visit, 1 + 35 + 100, is_held: true)
  expect visit.teeth[0].progress == progress
  expect visit.discomfort == 350 + 1200
}

test "a tap costs a cup of tea and gets nothing done" {
  var visit = visit_for([:polish])
  _ = run(edit visit, 20, is_held: true)
  expect run(edit visit, 100, is_held: false) is [:flinched(_, _)]
  expect visit.teeth[0].progress == 0 and visit.discomfort == 0 and visit.bill().total == 4
}

test "a pinch is announced, and then adds its jolt" {
  var visit = visit_for([:straighten])
  _ = run(edit visit, 36 + 94, is_held: true)
  expect not visit.is_pinch_near()
  expect run(edit visit, 1, is_held: true) == [] and visit.is_pinch_near()
  expect run(edit visit, 80, is_held: true) == [:pinched] and not visit.is_pinch_near()
  expect visit.discomfort == 350 + 175 * 20 + 2000
}

test "holding too long ends in an outburst, and the dentist carries on with her beak" {
  var visit = visit_for([:drill])
  expect run(edit visit, 380, is_held: true) is [:pinched, :flinched(lash, _)]
    and lash.is_outburst()
  expect visit.teeth[0].progress == 1360
  expect visit.procedure() == Procedure { tooth: 0, treatment: :drill, tool: none }
}

test "the visit isn't over until the last flinch is out" {
  var visit = visit_for([:polish])
  expect run(edit visit, 400, is_held: true) is [:treated(_)]
  expect visit.phase is :holding(_)
  expect run(edit visit, 100, is_held: false) is [:flinched(_, _), :ended]
  expect run(edit visit, 2000, is_held: true) == [] and visit.flinches == 1
}

test "whatever has happened, holding on finishes the visit" (
  needs: [Treatment; 3],
  tools: List<Tool>,
  presses: List<(u8, Bool)>,
) {
  var visit = visit_for(needs, tools: tools)
  for (ticks, is_held) in presses { _ = run(edit visit, ticks, is_held) }
  _ = run(edit visit, 12_000, is_held: true)
  expect visit.phase is :over
}

// Holds on for this long, and expects a treatment to be finished in the very last tick.
fn hold_until_treated(edit visit: Visit, ticks: Int) -> (Int, Treatment) {
  _ = run(edit visit, ticks - 1, is_held: true)
  some(:treated(procedure)) = visit.step(is_held: true) else panic("nothing was finished then")
  (procedure.tooth, procedure.treatment)
}

test "she sees to the tooth that's asked for, and then goes back to her own order" {
  (appointment, asked, next) = each((Appointment.checkup, 3, 1), (Appointment.toffee, 1, 0))
  var visit = appointment.begin(0)
  visit.point_at(asked)
  _ = visit.step(is_held: true)
  expect hold_until_treated(edit visit, 285) == (asked, :polish)
  expect visit.teeth[asked].is_sound() and visit.asked is none and visit.procedure()?.tooth == next
}

test "a new request replaces the last, and stands through a follow-up, and no work is lost" {
  var visit = Appointment.checkup.begin(0)
  visit.point_at(3)
  _ = run(edit visit, 1 + 135, is_held: true)
  _ = visit.step(is_held: false)
  expect visit.teeth[3].progress == 400 and visit.asked == 3 and visit.bill().total == 4

  visit.point_at(1)
  _ = run(edit visit, 100, is_held: false)
  _ = visit.step(is_held: true)
  expect hold_until_treated(edit visit, 385) == (1, :scale) and visit.asked == 1
  expect hold_until_treated(edit visit, 250) == (1, :polish) and visit.asked is none
  expect visit.procedure()?.tooth == 3 and visit.teeth[3].progress == 400
}

test "pointing at a sound tooth or past the last does nothing, and pointing again takes it back" {
  var visit = Appointment.checkup.begin(0)
  visit.point_at(3)
  visit.point_at(each(0, -1, 8))
  expect visit.asked == 3
  visit.point_at(3)
  expect visit == Appointment.checkup.begin(0)
}

test "a request waits while its follow-up has no tool, and then comes first for her beak" {
  var visit = visit_for([:straighten, :scale, :scale], tools: [:scaler])
  visit.point_at(2)
  var order = List<(Int, Tool?)>()
  while visit.asked is not none {
    // Flinches this small reach nothing.
    if visit.step(is_held: visit.discomfort < 500) is some(:treated(procedure)) {
      order.push((procedure.tooth, procedure.tool))
    }
  }

  expect order == [(2, some(:scaler)), (1, some(:scaler)), (2, none)]
}
