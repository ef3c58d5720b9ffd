// What the page's tests share.
import test_tabs { BrowserTab, css, open_blank_tab, wait }
import ./wobble { Wobble }

// A small picture makes a long test quicker.
pub const small_window = (600, 900)

// At ten frames a second, each is just ten ticks, so after any tenths of a second the game is at a
// known tick. It still runs at its full speed.
pub fn open_game(
  size: (Int, Int)? = none,
  has_touch: Bool = false,
  frame_rate: Int = 10,
) -> BrowserTab {
  tab = open_blank_tab()
  if has_touch { tab.add_touch_screen() }
  tab.visit("/")
  tab.set_frame_rate(frame_rate)
  if size is some((width, height)) { tab.resize(width, height) }
  tab
}

// Holds from the start of the checkup until an outburst, just as the tail passes the five jars.
pub fn burst_at_the_jars(tab: BrowserTab) {
  wait(600ms)
  tab.key_down("space")
  wait(6700ms)
  tab.key_up("space")
  wait(1500ms)
}

// The color at a point of the 1200 by 720 room, such as "#ffffff".
pub fn color_in_room(tab: BrowserTab, x: Int, y: Int) -> Text {
  scale = tab.bounding_box(css("canvas")).width / 1200.0
  color = tab.color_at(css("canvas"), F64(x) * scale, F64(y) * scale)
  "#{color.r.hex(2)}{color.g.hex(2)}{color.b.hex(2)}"
}

// With this, every visit has the same wobble.
pub data PlainWobble { always: Int = 0 }

pub PlainWobble is Wobble {
  fn seed(self) -> Int { @always }
}
