// The page's state, and the commands that change it.
import router
import ./picture { Picture }
import ./playhead { Playhead }

const nudge_ms = 500

pub type Command = play_or_pause | hurry | flip | earlier | later | next_tunnel

pub var playhead = Playhead { seed: first_seed() }

// Composing takes a while, so the picture follows the seed and not the whole playhead.
pub live seed = @playhead.seed
pub live picture = Frozen.of(Picture(@seed))

fn first_seed() -> u32 {
  asked = router.query("seed")?.to_int() else -1
  u32.of(asked) else u32(Random.below(3000) * 3)
}

pub fn advance(elapsed_ms: u16) { @playhead.advance(elapsed_ms) }

pub fn scrub_to(time: Int) { @playhead.scrub_to(time) }

pub fn start(new_seed: u32) { @playhead.start(new_seed) }

pub fn run(command: Command) {
  match command {
    :play_or_pause => @playhead.play_or_pause()
    :hurry => @playhead.is_hurried = not @playhead.is_hurried
    :flip => @playhead.flip()
    :earlier => scrub_to(@playhead.time - nudge_ms)
    :later => scrub_to(@playhead.time + nudge_ms)
    :next_tunnel => start(@seed +% 1)
  }
}
