// What's typed in the Seed field. controls.tests has the presses that come straight after.
import random
import test_tabs { BrowserTab, wait }
import ./viewer { caption, enter_seed, open_playing, open_scrubbed }

with test_tabs

fn is_on(tab: BrowserTab, seed: Int) -> Bool {
  tab.value("Seed") == "{seed}" and tab.address() == "/?seed={seed}"
}

test "the seed comes from the address, the next tunnel or its field" {
  set_time_limit(2m)
  tab = open_playing("/?seed=6")
  tab.click("Next tunnel")
  expect tab.value("Seed") == "7"
  tab.type("Time", "9000")
  enter_seed(tab, "12")
  expect tab.value("Seed") == "12" and tab.is_visible("Spoonfuls: 0")
}

test "a seed that isn't a number is ignored" {
  set_time_limit(2m)
  tab = open_playing("/?seed=oops")
  tab.type("Time", "5600")
  for nonsense in ["abc", "-1", "99999999999", ""] {
    enter_seed(tab, nonsense)
    expect tab.value("Time") == "5600" and caption(tab) == "Warmth! That must be the sun."
  }
}

test "typing the seed that's showing doesn't restart it" {
  set_time_limit(2m)
  tab = open_playing("/?seed=30")
  tab.type("Time", "9000")
  for key in ["enter", "shift+tab"] {
    tab.type("Seed", "30")
    tab.press(key)
    expect is_on(tab, 30) and tab.value("Time") == "9000"
  }
}

test "shortcuts are only text in the field, and a button then acts on the seed that's showing" {
  set_time_limit(2m)
  tab = open_scrubbed(10_000)
  tab.press_in("Seed", "end")
  for key in ["n", "k", "left"] { tab.press(key) }
  expect (tab.value("Seed"), tab.value("Time")) == ("30nk", "10000") and tab.is_visible("Play")
  tab.click("Break through")
  expect is_on(tab, 30)
  wait(2s)
  expect tab.value("Time") == "85000"
}

// ## While the story goes on

// Seed 30's tunnel ends, and 31's begins, just after this has been typed.
fn type_as_tunnel_ends(typed: Str) -> BrowserTab {
  tab = open_playing("/?seed=30")
  tab.type("Time", "96000")
  tab.click("Play")
  tab.type("Seed", typed)
  wait(3s)
  expect tab.is_visible("Almost the Mountains") and tab.address() == "/?seed=31"
  expect tab.value("Seed") == typed
  tab
}

test "digits outlast the end of a tunnel, and after Enter the field follows the seed again" {
  set_time_limit(5m)
  tab = type_as_tunnel_ends("12")
  for key in ["3", "0", "enter"] { tab.press(key) }
  expect is_on(tab, 1230)
  wait(99s)
  expect is_on(tab, 1231) and tab.is_focused("Seed")
}

test "typed digits outlast the end of a tunnel, even if they spell the seed that they replaced" {
  set_time_limit(2m)
  tab = type_as_tunnel_ends("30")
  for key in ["5", "enter"] { tab.press(key) }
  expect is_on(tab, 305)
}

test "the seed that has just ended, or just begun, opens from its start as any other does" {
  set_time_limit(6m)
  (seed, key) = (each(30, 31), each("enter", "shift+tab"))
  tab = type_as_tunnel_ends("{seed}")
  tab.press(key)
  expect is_on(tab, seed) and tab.value("Time") == "0"
}

test "text that outlasts a tunnel can still be refused" {
  set_time_limit(2m)
  tab = type_as_tunnel_ends("12x")
  tab.press("enter")
  expect tab.is_visible("Seed: This isn't valid.") and tab.value("Seed") == "12x"
  tab.press("shift+tab")
  expect is_on(tab, 31)
}

test "invalid text that outlasts a tunnel is dropped without a notice, if it's left without Enter" {
  set_time_limit(2m)
  tab = type_as_tunnel_ends("12x")
  tab.press("shift+tab")
  expect is_on(tab, 31) and not tab.is_visible("Seed: This isn't valid.")
}

// ## A plain model

type Step = digit | letter | erase | retype | next_tunnel | enter | leave

// The field's rule, as README.md gives it.
type Model { seed: Int = 30, text: Text = "30", is_typing: Bool = false }

fn Model.finish(edit self) {
  if @is_typing and @text.to_int() is some(typed) { @seed = typed }
  @is_typing = false
}

fn Model.type(edit self, take text: Text) { (@text, @is_typing) = (text, true) }

test "whatever comes between the keys, the field keeps what's typed, or else has the seed" {
  set_time_limit(12m)
  tab = open_playing("/?seed=30")
  tab.press("h")
  tab.press_in("Seed", "end")
  var model = Model {}, dice = random.new(each(1, 2))
  for _ in 0..80 {
    match Step.all[dice.below(Step.all.size)] {
      :digit => {
        digit = "{1 + dice.below(9)}"
        tab.press(digit)
        model.type(model.text + digit)
      }
      :letter => {
        tab.press("x")
        model.type(model.text + "x")
      }
      :erase => {
        tab.press("backspace")
        if not model.text.is_empty() { model.type(model.text.first_bytes(model.text.size - 1)) }
      }
      :retype => {
        nearby = "{max(model.seed - dice.below(2), 0) % 1000}"
        tab.type("Seed", nearby)
        model.type(nearby)
      }
      :next_tunnel => {
        wait(25s)  // That's how long a hurried tunnel takes.
        model.seed += 1
        if not model.is_typing { model.text = "{model.seed}" }
      }
      :enter => {
        tab.press("enter")
        model.finish()
      }
      :leave => {
        tab.press("shift+tab")
        tab.press_in("Seed", "end")
        model.finish()
        model.text = "{model.seed}"
      }
    }

    expect (tab.value("Seed"), tab.address()) == (model.text, "/?seed={model.seed}")
  }
}
