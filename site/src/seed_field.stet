// The field that shows the seed, and takes a new one.
import browser
import ./player

const id = "seed"

// An entry lasts from its first key to the field's `change`.
pub view SeedField() {
  var is_typing = false

  // A new value would replace what's being typed, so this stays behind the seed during an entry.
  var shown = player.seed

  task follow_seed {
    restart on player.seed

    if not @is_typing { @shown = player.seed }
  }

  // The browser sends no `change` for text that ends as it began, even if the seed has moved on.
  fn finish() {
    if @is_typing { Window.report_change(id) }
  }

  // The timeline and a tap on the picture both act before the focus leaves, and the seed has to be
  // open by then.
  fn finish_at_presses_outside(field: HTMLElement) {
    document.on_pointerdown(press => if press.target != field { finish() })
  }

  fn open(typed: u32) {
    is_unchanged = typed == @shown and typed == player.seed
    if @is_typing and not is_unchanged { player.start(typed) }
    @shown = player.seed
  }

  // These handlers aren't the field's own, since running one of those sets its text to its value.
  <span class="seed" on.input={@is_typing = true} on.change={@is_typing = false}>
    <input
      id={id}
      inputmode="numeric"
      aria-label="Seed"
      data-tip="Each seed is a different picture"
      value={@shown}
      on.mount={finish_at_presses_outside(element)}
      on.change={open(value)}
      on.keydown.enter={finish()}
      on.blur={
        finish()
        await next_draw()  // By then the entry has been read.
        @shown = player.seed
      }
    />
  </span>
}
