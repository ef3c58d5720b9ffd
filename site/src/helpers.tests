import test_tabs { BrowserTab, css }

// The color at a point of the 1200 by 720 room, such as "#ffffff".
pub fn color_in_room(tab: BrowserTab, x: Int, y: Int) -> Text {
  scale = tab.bounding_box(css("canvas")).width / 1200.0
  color = tab.color_at(css("canvas"), F64(x) * scale, F64(y) * scale)
  "#{color.r.hex(2)}{color.g.hex(2)}{color.b.hex(2)}"
}
