// The small buttons in the header.
import icons { Icon }
import widgets/tooltips
import ./commands { Action, perform }
import ./game
import ./help { Help }
import ./sound

pub view Toolbar() {
  live guide_label = if game.is_guided { "Turn the guide off" } else { "Turn the guide on" }
  live sound_label = if sound.is_muted { "Turn the sound on" } else { "Turn the sound off" }

  <div class="toolbar">
    <IconButton label="Start again" does={:restart}><Icon name={icons.rotate_ccw}/></IconButton>
    <IconButton label={@guide_label} does={:guide}>
      <Icon name={if game.is_guided { icons.eye } else { icons.eye_off }}/>
    </IconButton>
    <IconButton label={@sound_label} does={:mute}>
      <Icon name={if sound.is_muted { icons.volume_x } else { icons.volume_2 }}/>
    </IconButton>
    <IconButton label="How to play" does={:help}>
      <Icon name={icons.circle_question_mark}/>
    </IconButton>
    <tooltips.Tooltips/>
    <Help/>
  </div>
}

view IconButton(label: Str, does: Action, children: view()) {
  <button class="ghost icon" aria-label={label} data-tip={label} on.click={perform(does)}>
    children()
  </button>
}
