// What Dr. Plover says. It's also how the game is taught.
import ./rules/appointments { Appointment, Verdict }
import ./rules/headline { Headline }
import ./rules/objects { Object }
import ./rules/teeth { Treatment }
import ./scene { Flinch, Scene }

const reaction_seconds = 2.5

// A flinch as small as this most likely came from a click.
const tap_force = 400

pub fn remark(appointment: Appointment, scene: Scene) -> Text {
  visit = scene.visit
  if visit.phase is :over { return farewell(appointment.verdict(visit.bill().total)) }
  is_holding = visit.phase is :holding(_)
  if is_holding and visit.procedure() is none {
    return "That's the last tooth! Now let that flinch out, somewhere cheap."
  }

  if scene.last_flinch is some(flinch) and scene.since(:flinched) < reaction_seconds {
    return reaction(flinch)
  }

  if visit.flinches == 0 and not is_holding { return greeting(appointment) }
  if visit.flinches == 0 and appointment == :checkup {
    return "The wedge is where your tail will land. Let go while it's clear, and before 100%."
  }

  treatment = visit.procedure()?.treatment else return "All done."
  if not visit.room.in_reach.has(treatment.tool) {
    return "I can't reach my {treatment.tool.label}, so it's the beak. Could your tail oblige?"
  }

  if visit.room.has_light {
    small_talk(treatment)
  } else {
    "It's slow going in the dark. Do give that lamp a whack."
  }
}

fn reaction(flinch: Flinch) -> Text {
  outcome = flinch.outcome
  if flinch.lash.force <= tap_force { return "I hadn't started! Press, and keep pressing." }
  if flinch.lash.is_outburst() {
    return "Good grief! Next time, let it out before it gets to 100%."
  }

  match Headline(outcome) {
    :breakage(_) => lament(outcome.broken.sorted_by(object => -object.price)[0])  // The dearest.
    :scattered => "Those were in alphabetical order."
    :lamp_away => "How nice for the ceiling."
    :fetch(tools) => "My {tools[0].label}! How very thoughtful."
    :lamp_back => "Ah, there you are."
    :clear => "Nothing but air. Good boy."
  }
}

table greeting(appointment: Appointment) -> Str {
  :checkup => "Open wide. Hold the button to keep still, and let go when you have to flinch."
  :toffee  => "The whole cart? With the wheels? Well, sit down, and mind my new crocodile."
  :knight  => "We've talked about peeling them first. Please don't even look at the vase."
}

table small_talk(treatment: Treatment) -> Str {
  :polish     => "Just a polish. It's gazelle flavor."
  :scale      => "And how often would you say that you floss?"
  :fill       => "Going anywhere nice this year? No, don't answer."
  :straighten => "This one has been trying to leave."
  :drill      => "Think of it as a very small, very determined bee."
}

table lament(object: Object) -> Str {
  :spittoon    => "I had just been meaning to empty that."
  :fern        => "That fern survived three dragons."
  :teapot      => "And that's why it was the second-best teapot."
  :fishbowl    => "Hold on, Gerald! Stay in the puddle!"
  :bust        => "She'll hear about this, you know."
  :cotton      => "The cotton wool is fine. It's the jar that I liked."
  :mouthwash   => "At least the floor is minty."
  :lollipops   => "One of those was going to be yours."
  :leeches     => "Nobody move. There were three of them."
  :spare_teeth => "Those were spoken for."
  :vase        => "Nine hundred years, that lasted."
  :diploma     => "I am still qualified."
  :clock       => "That cuckoo was a cousin of mine."
  :crocodile   => "My first patient gave me that."
  :mirror      => "I shall have to charge for the bad luck."
}

table farewell(verdict: Verdict) -> Str {
  :model    => "What a smile, and I still have a surgery! You've earned that sticker."
  :brave    => "A lovely smile. You were very brave, and so was I."
  :handful  => "A lovely smile. Do try to keep it while you read the bill."
  :disaster => "Your teeth are now the only thing in here that's in good repair."
}
