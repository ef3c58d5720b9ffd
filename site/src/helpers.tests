import test_tabs { BrowserTab, css, open_blank_tab, open_tab, wait }
import ./wobble { Wobble }

// Fewer frames make a long test quicker, and the game still runs at its full speed.
pub fn open_game() -> BrowserTab {
  tab = open_tab("/")
  tab.set_frame_rate(12)
  tab
}

// Holds from the start of the checkup until an outburst, just as the tail passes the five jars.
pub fn burst_at_the_jars(tab: BrowserTab) {
  wait(600ms)
  tab.key_down("space")
  wait(6700ms)
  tab.key_up("space")
  wait(1500ms)
}

// The color at a point of the 1200 by 720 room, such as "#ffffff".
pub fn color_in_room(tab: BrowserTab, x: Int, y: Int) -> Text {
  scale = tab.bounding_box(css("canvas")).width / 1200.0
  color = tab.color_at(css("canvas"), F64(x) * scale, F64(y) * scale)
  "#{color.r.hex(2)}{color.g.hex(2)}{color.b.hex(2)}"
}

// With this, every visit has the same wobble.
pub data PlainWobble { always: Int = 0 }

pub PlainWobble is Wobble {
  fn seed(self) -> Int { @always }
}

// Each frame is just ten ticks, so after any tenths of a second the game is at a known tick.
pub fn open_on_the_tick() -> BrowserTab {
  tab = open_tab("/")
  tab.set_frame_rate(10)
  tab
}

pub fn open_on_touch_screen() -> BrowserTab {
  tab = open_blank_tab()
  tab.add_touch_screen()
  tab.visit("/")
  tab.set_frame_rate(10)
  tab
}
