// Helpers for the tests that open the page.
import shading { Vec2, vec2 }
import test_tabs { BrowserTab, TestColor, css, open_blank_tab, wait }
import ./camera
import ./captions { narration }
import ./picture { Picture }
import ./schedule { Time, last_ink }
import ./underground/blob { Blob }
import ./underground/tunnel { Tunnel }

// For tests that only read the page's words, so the GPU needn't draw.
pub fn open_playing(address: Str, has_touch: Bool = false) -> BrowserTab {
  tab = open_blank_tab()
  tab.add_gpu()
  if has_touch { tab.add_touch_screen() }
  tab.set_frame_rate(4)
  tab.visit(address)
  tab.set_gpu_drawing(false)
  tab
}

// Seed 30 in a window 1100 by 760, paused at this time.
pub fn open_scrubbed(time: Time) -> BrowserTab {
  tab = open_playing("/?seed=30")
  tab.resize(1100, 760)
  tab.type("Time", "{time}")
  tab
}

pub fn caption(tab: BrowserTab) -> Text { tab.texts(css(".caption")).join("") }

pub fn enter_seed(tab: BrowserTab, typed: Str) {
  tab.type("Seed", typed)
  tab.press("enter")
}

// Holds the mouse down for a quarter of a second, by default on the middle of a small button.
pub fn click_slowly(tab: BrowserTab, control: Str, from_left: F64 = 16.0) {
  tab.point_at(control, from_left, 16.0)
  tab.pointer_down()
  wait(250ms)
  tab.pointer_up()
}

// A tab that's paused at some time in a tunnel.
pub data Viewer { tab: BrowserTab, window: Vec2, tunnel: Tunnel, time: Time = 0 }

pub fn Viewer.new(
  seed: u32,
  time: Time,
  window: (Int, Int) = (820, 600),
  has_touch: Bool = false,
) -> Viewer {
  tab = open_playing("/?seed={seed}", has_touch: has_touch)
  tab.press("k")
  tab.resize(window.0, window.1)
  box = tab.bounding_box(css("canvas"))
  var viewer = Viewer {
    tab,
    window: vec2(F32(box.width), F32(box.height)),
    tunnel: Picture(seed).tunnel,
  }

  viewer.go_to(time)
  viewer
}

pub fn Viewer.go_to(edit self, time: Time) {
  @time = time
  @tab.set_gpu_drawing(true)
  @tab.type("Time", "{time}")
  wait(500ms)
}

// Where a point of the world is on the canvas. Pane 0 has the whole picture, and in a tall window
// pane 1 is the close-up.
pub fn Viewer.pixel(self, at: Vec2, pane: Int = 0) -> (F64, F64) {
  shown = camera.panes(@window, @tunnel, @time)[pane]
  pixel = (at - shown.camera.top_left) / shown.camera.size * shown.size + vec2(0, shown.top)
  (F64(pixel.x), F64(pixel.y))
}

pub fn Viewer.color(self, at: Vec2, pane: Int = 0) -> TestColor {
  (x, y) = @pixel(at, pane: pane)
  @tab.color_at(css("canvas"), x, y)
}

pub fn Viewer.colors(self, points: [Vec2]) -> List<TestColor> { points.map(at => @color(at)) }

// Whether there's such a color at a point, or just beside it.
pub fn Viewer.finds(self, at: Vec2, is_wanted: fn(TestColor) -> Bool) -> Bool {
  [vec2(0, 0), vec2(0.2, 0), vec2(-0.2, 0), vec2(0, 0.2), vec2(0, -0.2)].any(
    step => is_wanted(@color(at + step))
  )
}

// Whether the canvas has a blob's own color in its middle.
pub fn Viewer.shows(self, blob: Blob) -> Bool {
  wanted = blob.color.to_srgb() * 255
  @finds(blob.from.mix(blob.to, 0.5), color => {
    [F32(color.r) - wanted.r, F32(color.g) - wanted.g, F32(color.b) - wanted.b].all(
      error => error.abs() < 40
    )
  })
}

pub fn is_ink(color: TestColor) -> Bool { color.r < 50 and color.g < 45 and 25 < color.b < 60 }

pub fn Viewer.point_at(self, at: Vec2) {
  (x, y) = @pixel(at)
  @tab.point_at(css("canvas"), x, y)
  wait(500ms)
}

pub fn Viewer.tap(self, at: Vec2, pane: Int = 0) {
  (x, y) = @pixel(at, pane: pane)
  @tab.finger_down(css("canvas"), x, y)
  @tab.finger_up()
}

// It's paused in an orchard, and pointing at the meadow, which has the longest caption.
pub fn open_wordiest(seed: u32, has_touch: Bool = false) -> BrowserTab {
  tab = open_playing("/?seed={seed}", has_touch: has_touch)
  tab.type("Time", "{last_ink}")
  for _ in 0..19 {
    for key in ["shift+down", "shift+right", "shift+right"] { tab.press(key) }
  }

  expect caption(tab).ends_with("the fence is a radiator.")
  tab
}

// What has too little room.
pub fn cramped(tab: BrowserTab) -> List<Text> {
  var parts = List<Text>()
  if tab.overflows_horizontally(css("main")) { parts.push("page") }
  if tab.overflows_horizontally("Seed") { parts.push("seed") }
  if tab.bounding_box(css(".caption span")).height > tab.bounding_box(css(".caption")).height {
    parts.push("caption")
  }

  parts
}

// Holds a key, such as "n" or "shift+up", through this many repeats.
pub fn hold(tab: BrowserTab, chord: Str, repeats: Int) {
  keys = chord.split('+').list()
  for key in keys { tab.key_down(key) }
  for _ in 0..repeats { tab.key_repeat(keys[keys.size - 1]) }
  for key in reverse keys { tab.key_up(key) }
}

// Whether the caption is the story's, as it is when nothing is pointed at.
pub fn is_narrating(tab: BrowserTab) -> Bool {
  (some(shown), some(time)) =
    (tab.value("Seed").to_int(), tab.value("Time").to_int()) else panic("they're numbers")
  caption(tab) == narration(Picture(u32(shown)), time)
}
