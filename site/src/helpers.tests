// What the page's tests share.
import test_tabs { BrowserTab, becomes_true, css, open_blank_tab, wait }
import ./wobble { Wobble }

// A small picture makes a long test quicker.
pub const small_window = (600, 900)

// At ten frames a second, each is just ten ticks, so after any tenths of a second the game is at a
// known tick. It still runs at its full speed.
pub fn open_game(
  size: (Int, Int)? = none,
  has_touch: Bool = false,
  frame_rate: Int = 10,
) -> BrowserTab {
  tab = open_blank_tab()
  if has_touch { tab.add_touch_screen() }
  tab.visit("/")
  tab.set_frame_rate(frame_rate)
  if size is some((width, height)) { tab.resize(width, height) }
  tab
}

pub fn tooth(number: Int) -> Text { css(".teeth li:nth-child({number}) button") }

pub fn discomfort(tab: BrowserTab) -> Int {
  tab.texts(css(".discomfort b"))[0].replace("%", "").to_int() else panic("not a percentage")
}

pub fn her_remark(tab: BrowserTab) -> Text {
  tab.texts(css(".remark")).join("").replace("Dr. Plover: ", "")
}

pub type Device = mouse | finger | space

// This holds the button, unless it's given another target. Space takes no aim.
pub fn press(
  tab: BrowserTab,
  device: Device,
  target: Str = css("#hold"),
  x: F64 = 20.0,
  y: F64 = 20.0,
) {
  match device {
    :finger => tab.finger_down(target, x, y)
    :space => tab.key_down("space")
    :mouse => {
      tab.point_at(target, x, y)
      tab.pointer_down()
    }
  }
}

pub fn release(tab: BrowserTab, device: Device) {
  match device {
    :finger => tab.finger_up()
    :space => tab.key_up("space")
    :mouse => tab.pointer_up()
  }
}

// Never lets go until the visit is over, and returns the total of the bill.
pub fn hold_to_the_end(tab: BrowserTab, device: Device = :space, within: Duration = 3m) -> Int {
  press(tab, device)
  total = wait_for_the_bill(tab, within)
  release(tab, device)
  total
}

// Checks that the finished bill has one line for each breakage and adds up, and returns its total.
pub fn wait_for_the_bill(tab: BrowserTab, within: Duration) -> Int {
  expect becomes_true(within, () => tab.is_visible("Your bill for the room"))
  items = tab.texts(css(".invoice td:first-child"))
  total = tab.texts(css(".invoice td:last-child"))
    .sum(amount => amount.replace("£", "").to_int() else panic("not an amount"))
  expect Set.of(items).size == items.size and tab.texts(css("#total")) == ["£{total}"]
  expect tab.has_text(css(".farewell"), " and {items.size - 1} breakages.")
  total
}

// Holds from the start of the checkup until an outburst, just as the tail passes the five jars.
pub fn burst_at_the_jars(tab: BrowserTab) {
  wait(600ms)
  tab.key_down("space")
  wait(6700ms)
  tab.key_up("space")
  wait(1500ms)
}

// The color at a point of the 1200 by 720 room, such as "#ffffff".
pub fn color_in_room(tab: BrowserTab, x: Int, y: Int) -> Text {
  scale = tab.bounding_box(css("canvas")).width / 1200.0
  color = tab.color_at(css("canvas"), F64(x) * scale, F64(y) * scale)
  "#{color.r.hex(2)}{color.g.hex(2)}{color.b.hex(2)}"
}

// With this, every visit has the same wobble.
pub data PlainWobble { always: Int = 0 }

pub PlainWobble is Wobble {
  fn seed(self) -> Int { @always }
}
