// What the toolbar's buttons and the shortcut keys do.
import widgets/shortcuts { Command }
import ./game
import ./help
import ./reception
import ./sound

pub type Action = restart | guide | mute | help | point(position: Int)

pub const toolbar_keys = [
  Command { id: Action.restart, label: "Start again", keys: "r" },
  Command { id: Action.guide, label: "Guide on or off", keys: "g" },
  Command { id: Action.mute, label: "Sound on or off", keys: "m" },
  Command { id: Action.help, label: "How to play", keys: "?" },
]

// The help gives these in one sentence, so they stay off its sheet.
pub const tooth_keys = List.filled_by(8, position => Command {
  id: Action.point(position),
  label: "Tooth {position + 1}",
  keys: "{position + 1}",
})

pub fn perform(chosen: Action) {
  match chosen {
    :restart => reception.book(game.appointment)
    :guide => game.toggle_guide()
    :mute => sound.toggle_mute()
    :help => help.open()
    :point(position) => game.point_at(position)
  }
}
