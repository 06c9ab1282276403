// The field that shows the seed, and takes a new one. An entry begins with a key, and ends at
// Enter, when the field is left, or at a press anywhere else. It's then accepted or refused.
// A press goes on to act on the seed that has opened, as `Button` in controls.stet explains.
import browser
import ./player

const id = "seed"

// The story may go on to another seed meanwhile, but a new value would replace the field's text. So
// the value stays at the seed that was typed `over`, until that text has gone.
type State = following | typing(over: u32) | refused(over: u32)

pub view SeedField() {
  var state = State.following
  live shown = match @state {
    :following => player.seed
    :typing(over) | :refused(over) => over
  }

  fn begin() { @state = :typing(@shown) }

  // Only the field's `change` can read the text, so every ending goes through one. The browser's
  // own won't do, since it sends none for text that ends as it began, though the seed has moved on.
  fn end() {
    if @state is :typing(_) { Window.report_change(id) }
  }

  // The timeline and a tap on the picture both act before the focus leaves, and the seed has to be
  // open by then.
  fn end_at_presses_outside(field: HTMLElement) {
    document.on_pointerdown(press => if press.target != field { end() })
  }

  // The browser's `change` may follow ours, and by then there's no entry to open.
  fn accept(typed: u32) {
    if @state is :typing(over) {
      // If a tunnel has ended since the first key, both its seed and the next are real requests.
      has_shown_all_along = typed == over and typed == player.seed
      if not has_shown_all_along { player.start(typed) }
    }

    @state = :following
  }

  // Stet has no event for invalid text, and just skips the field's own `change` handler. So if an
  // entry is still open when that event has bubbled up from the field, it wasn't accepted.
  fn refuse_unless_accepted() {
    if @state is :typing(over) { @state = :refused(over) }
  }

  // Refused text stays to be corrected, until the field is left or the seed changes.
  fn drop_refused() {
    if @state is :refused(_) { @state = :following }
  }

  task drop_refused_at_next_seed {
    restart on player.seed

    drop_refused()
  }

  // Running an `input` or `change` handler of the field's own sets its text to its value. So those
  // that have to leave the text alone are on this span.
  <span class="seed" on.input={begin()} on.change={refuse_unless_accepted()}>
    <input
      id={id}
      inputmode="numeric"
      aria-label="Seed"
      data-tip="Each seed is a different picture"
      value={@shown}
      on.mount={end_at_presses_outside(element)}
      on.keydown.enter={end()}
      on.change={accept(value)}
      on.blur={
        end()
        await next_draw()  // By then the entry has been accepted or refused.
        drop_refused()
      }
    />
  </span>
}
