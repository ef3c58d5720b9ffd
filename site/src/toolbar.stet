// The small buttons in the header, the keys for them and for the teeth, and the help.
import icons { Icon }
import widgets/dialog
import widgets/shortcuts { Command }
import widgets/tooltips
import ./double_clicks
import ./game
import ./reception
import ./rules/bill { tea_price }
import ./sound
import ./words { money }

type Action = restart | guide | mute | help | point(position: Int)

const commands = [
  Command { id: Action.restart, label: "Start again", keys: "r" },
  Command { id: Action.guide, label: "Guide on or off", keys: "g" },
  Command { id: Action.mute, label: "Sound on or off", keys: "m" },
  Command { id: Action.help, label: "How to play", keys: "?" },
]

// The help gives these in one sentence, so they stay off its sheet.
const tooth_commands = List.filled_by(8, position => Command {
  id: Action.point(position),
  label: "Tooth {position + 1}",
  keys: "{position + 1}",
})

var listener = shortcuts.Listener()
var shows_help = false

pub fn press_shortcut(event: KeyEvent) {
  if event.repeat { return }
  if @listener.press(event, tooth_commands + commands) is some(chosen) { perform(chosen) }
}

fn perform(chosen: Action) {
  match chosen {
    :restart => reception.book(game.appointment)
    :guide => game.toggle_guide()
    :mute => sound.toggle_mute()
    :point(position) => game.point_at(position)
    :help => {
      game.interrupt()
      @shows_help = true
    }
  }
}

pub view Toolbar() {
  live guide_label = if game.is_guided { "Turn the guide off" } else { "Turn the guide on" }
  live sound_label = if sound.is_muted { "Turn the sound on" } else { "Turn the sound off" }

  <div class="toolbar">
    <IconButton label="Start again" does={:restart}><Icon name={icons.rotate_ccw}/></IconButton>
    <IconButton label={@guide_label} does={:guide}>
      <Icon name={if game.is_guided { icons.eye } else { icons.eye_off }}/>
    </IconButton>
    <IconButton label={@sound_label} does={:mute}>
      <Icon name={if sound.is_muted { icons.volume_x } else { icons.volume_2 }}/>
    </IconButton>
    <IconButton label="How to play" does={:help}>
      <Icon name={icons.circle_question_mark}/>
    </IconButton>
    <tooltips.Tooltips/>
    if @shows_help { <Help/> }
  </div>
}

view IconButton(label: Str, does: Action, children: view()) {
  <button class="ghost icon" aria-label={label} data-tip={label} on.click={perform(does)}>
    children()
  </button>
}

fn close_help() {
  @shows_help = false
  double_clicks.guard_spot()
}

view Help() {
  <dialog.Dialog aria-label="How to be a good patient" on.close={close_help()}>
    <h2>"How to be a good patient"</h2>
    <p>"Get every tooth mended, and go home with the smallest bill that you can."</p>
    <ul class="advice">
      <li>
        <b>"Hold"</b>
        " the button, the picture or Space, and Dr. Plover gets to work. Your discomfort builds, and a pinch adds a jolt."
      </li>
      <li>
        <b>"Let go"</b>
        " to flinch. Your tail lashes all that's in the wedge, which grows with your discomfort. At 100% it bursts out anyway, far wider."
      </li>
      <li>
        <b>"Every flinch costs {money(tea_price)}"</b>
        " in tea for her nerves, plus whatever it breaks. It never undoes her work."
      </li>
      <li>
        <b>"Hit a tool on the wall"</b>
        " to bat it to her. Without it she uses her beak, which is slow. Hit her tray, and they all scatter."
      </li>
      <li>
        <b>"Hit the lamp"</b>
        " and it spins away, which slows her too. Hit it again to bring it back."
      </li>
      <li>
        <b>"Ask for a tooth"</b>
        " between holds: click or tap it on her chart, or press its number, 1 to 8. She sees to it first, but won't use her beak on it while she has the tool for another. Point at it again to take that back."
      </li>
      <li>
        <b>"The guide"</b>
        " shows what's coming. Its ribbon slides left to now: red stripes do harm, green dots help, and white is clear. The trail in the picture is where the wedge goes next."
      </li>
      <li>
        <b>"Your last chance"</b>
        " to let go harmlessly is framed in gold. Three beats count it in, so let go where a fourth would fall."
      </li>
      <li>
        <b>"Play unaided"</b>
        " by turning the guide off, with G or the eye. If it's never on during a hold, the visit also counts for an unaided best."
      </li>
    </ul>
    <shortcuts.Sheet commands={commands} class="wide-only"/>
    <footer><button class="primary" on.click={close_help()}>"I'll be good"</button></footer>
  </dialog.Dialog>
}
