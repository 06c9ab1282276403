// How the window is shared between the picture and the controls.
import test_tabs { BoundingBox, BrowserTab, css }
import ./picture { Picture }
import ./viewer { cramped, enter_seed, open_playing, open_wordiest }

with test_tabs

fn canvas_height(tab: BrowserTab) -> F64 { tab.bounding_box(css("canvas")).height }

test "on a small phone held sideways, the canvas has three fifths of the height" {
  set_time_limit(4m)
  tab = open_playing("/?seed={each(30, 4_294_967_286)}")
  for (columns, rows, least) in [(568, 320, 192.0), (667, 320, 192.0), (667, 375, 225.0)] {
    tab.resize(columns, rows)
    expect canvas_height(tab) >= least
  }
}

test "on a desk and on an upright phone, the canvas keeps its size" {
  set_time_limit(4m)
  (has_touch, on_desk, on_phone) = each((false, 656.0, 504.0), (true, 654.0, 489.0))
  tab = open_playing("/?seed=30", has_touch: has_touch)
  for (columns, rows, wanted) in [(1100, 760, on_desk), (390, 700, on_phone)] {
    tab.resize(columns, rows)
    expect canvas_height(tab).round() == wanted
  }
}

fn faults(tab: BrowserTab, columns: Int, rows: Int) -> List<Text> {
  tab.resize(columns, rows)
  var found = cramped(tab)
  if canvas_height(tab) < F64(rows) * 3 / 5 { found.push("small canvas") }

  // The canvas, the caption, the count, the timeline, four buttons and the seed.
  parts = tab.bounding_boxes(css("canvas, .caption, .tally, button, input"))
  if parts.size != 9 { found.push("{parts.size} parts") }
  for k, part in parts {
    is_in_view = 0 <= part.x <= F64(columns) - part.width and 0 <= part.y <= F64(rows) - part.height
    if not is_in_view { found.push("part {k} out of view") }
    if parts[..k].any(other => other.overlaps(part)) { found.push("part {k} overlaps") }
  }

  if tab.bounding_box("Time").width < 150 { found.push("short timeline") }
  found.map(fault => "{fault} at {columns} by {rows}")
}

test "in any wide window the canvas has three fifths, and the longest seed and caption fit" {
  set_time_limit(15m)
  tab = open_wordiest(4_294_967_294, has_touch: each(false, true))

  // These are on both sides of each width and height at which the styles change.
  for columns in [568, 667, 704, 705, 800, 801, 992, 993, 1400] {
    for rows in [320, 375, 480, 544, 545, columns - 1] { expect faults(tab, columns, rows) == [] }
  }
}

fn places(tab: BrowserTab) -> List<BoundingBox> { tab.bounding_boxes(css("canvas, button, input")) }

test "no seed and no time moves a control or the canvas" {
  set_time_limit(8m)
  tab = open_playing("/?seed=30", has_touch: each(false, true))
  for (columns, rows) in [(1100, 760), (720, 320), (568, 320), (390, 700), (320, 640)] {
    tab.resize(columns, rows)
    before = places(tab)
    for digits in [1, 4, 5, 7, 10] {
      enter_seed(tab, "4294967286".first_bytes(digits))
      expect places(tab) == before
      tab.type("Time", "85000")
      expect places(tab) == before
    }
  }
}

// ## Room for the words

test "on a small phone, the seed and the caption can be read" {
  set_time_limit(3m)
  tab = open_wordiest(5555)
  tab.resize(320, 640)
  expect cramped(tab) == []
}

test "the longest seed and the longest caption fit at any width" {
  set_time_limit(5m)
  tab = open_wordiest(4_294_967_294)
  for columns in 321..1100 by 16 {
    tab.resize(columns, 640)
    expect cramped(tab).map(part => "{part} at {columns}") == []
  }
}

fn label_width(tab: BrowserTab, label: Str) -> F64 {
  tab.bounding_box(css(".mark", text: label)).width
}

test "no label is wider than Green fluff, in the narrowest window that shows them" {
  set_time_limit(3m)
  tab = open_playing("/?seed=35")
  tab.resize(993, 640)
  tab.type("Time", "72000")
  widest = label_width(tab, "Green fluff")
  for seed in [u32(30), 31, 32, 33, 34, 35] {
    tab.visit("/?seed={seed}")
    tab.type("Time", "72000")
    for clue in Picture(seed).clues.filter(other => other != :fluff) {
      expect 20 < label_width(tab, clue.label) < widest
    }
  }
}
