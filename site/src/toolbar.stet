// The small buttons in the header.
import icons { Icon }
import ./sound

pub view Toolbar() {
  live sound_label = if sound.is_muted { "Turn the sound on" } else { "Turn the sound off" }

  <div class="toolbar">
    <button class="ghost icon" aria-label={@sound_label} on.click={sound.toggle_mute()}>
      <Icon name={if sound.is_muted { icons.volume_x } else { icons.volume_2 }}/>
    </button>
  </div>
}
