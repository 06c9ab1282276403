// The rules of one tunnel, in whole milliseconds. All that happens is a function of the time, which
// is what lets a viewer scrub back and forth.

pub const hope_count = 6

// The ink is "a few dozen lines", which we take to be six dozen at most.
pub const most_lines = 72

const arriving_ms = 2200
const noticing_ms = 2800
pub const digging_ms = 8000
const hope_ms = noticing_ms + digging_ms

// After each clue he digs a few careful spoonfuls, and then faster and faster.
pub const careful_spoonfuls = 3
pub const scoop_ms = 550
pub const careful_ms = careful_spoonfuls * scoop_ms
const rush_ms = digging_ms - careful_ms

pub const flight_ms = 1000

// Once he's through, each hope has a turn at being inked, and then the sign has a shorter one.
pub const sign_turn = hope_count
const turn_ms = 2000
const sign_ms = 1000

pub const last_spoonful = arriving_ms + hope_count * hope_ms
pub const breakthrough = last_spoonful + 5000
pub const last_ink = breakthrough + hope_count * turn_ms + sign_ms
const sigh = last_ink + 3000
const departure = sigh + 4000
pub const ending = departure + 6000

pub type Time = Int where 0 <= it <= ending
pub type HopeNumber = Int where 0 <= it < hope_count
pub type Turn = Int where 0 <= it <= sign_turn

// The GPU reads these, and has no 64-bit numbers.
pub type InkTime = i32 where breakthrough < it <= last_ink

pub type Act =
  | arriving
  | noticing(HopeNumber)
  | digging(HopeNumber)
  | pushing
  | staring
  | sighing
  | leaving

// An act, and the times at which it starts and ends.
pub data Beat { act: Act, from: Int, to: Int }

// When he comes upon a hope's clue.
pub fn meeting(hope: HopeNumber) -> Time { arriving_ms + hope * hope_ms }

// When he has made up his mind what the clue means, and starts to dig.
pub fn first_scoop(hope: HopeNumber) -> Time { meeting(hope) + noticing_ms }

pub fn beat_at(time: Time) -> Beat {
  claim result.from <= time <= result.to and result.from < result.to

  if time < arriving_ms { return Beat { act: :arriving, from: 0, to: arriving_ms } }
  if time >= departure { return Beat { act: :leaving, from: departure, to: ending } }
  if time >= sigh { return Beat { act: :sighing, from: sigh, to: departure } }
  if time > breakthrough { return Beat { act: :staring, from: breakthrough, to: sigh } }
  if time >= last_spoonful {
    return Beat { act: :pushing, from: last_spoonful, to: breakthrough }
  }

  hope = (time - arriving_ms) / hope_ms
  start = first_scoop(hope)
  if time < start {
    return Beat { act: :noticing(hope), from: meeting(hope), to: start }
  }

  Beat { act: :digging(hope), from: start, to: start + digging_ms }
}

// How far the beat has got, from 0 to 1.
pub fn Beat.progress(self, time: Time) -> F32 { F32(time - @from) / F32(@to - @from) }

// How many strokes each hope takes. One spoonful is one stroke, and they're numbered in the order
// that he throws them.
pub data Plan { spoonfuls: [u16; hope_count] }

// How many strokes belong to the hopes that come before this one.
pub fn Plan.strokes_before(self, hope: Int) -> Int {
  require 0 <= hope <= hope_count

  @spoonfuls[..hope].sum(count => Int(count))
}

// How many of a hope's spoonfuls he has thrown after digging for this long.
fn dug(count: u16, elapsed: Int) -> Int {
  claim 0 <= result <= count
  claim if elapsed <= 0 { result == 0 }
  claim if elapsed >= digging_ms { result == count }

  careful = min(Int(count), careful_spoonfuls)
  if elapsed <= careful_ms { return min(max(elapsed, 0) / scoop_ms, careful) }
  rushed = min(elapsed - careful_ms, rush_ms)
  careful + (count - careful) * (rushed * rushed) / (rush_ms * rush_ms)
}

fn Plan.thrown_for(self, hope: HopeNumber, time: Int) -> Int {
  require time >= -flight_ms
  claim never panics

  dug(@spoonfuls[hope], time - first_scoop(hope))
}

// How many spoonfuls have left the spoon.
pub fn Plan.thrown(self, time: Int) -> Int {
  require time >= -flight_ms
  claim never panics

  var total = 0
  for hope in 0..hope_count { total += @thrown_for(hope, time) }
  total
}

// How many spoonfuls have landed as strokes.
pub fn Plan.landed(self, time: Time) -> Int {
  claim never panics

  @thrown(time - flight_ms)
}

// The latest turn to have begun. The ink and the captions both go by this.
pub fn turn_at(time: Time) -> Turn? {
  claim (result is none) == (time <= 72_000)
  claim every hope in 0..hope_count {
    (result == hope) == (72_001 + hope * 2000 <= time <= 74_000 + hope * 2000)
  }

  if time <= breakthrough { return none }
  min((time - breakthrough - 1) / turn_ms, sign_turn)
}

// When the pen takes a step, if it has to spread this many evenly over a turn.
pub fn ink_time(turn: Turn, step: Int, steps: Int) -> InkTime {
  require 0 <= step < steps
  claim turn_at(result) == turn

  length = if turn == sign_turn { sign_ms } else { turn_ms }
  i32(breakthrough + turn * turn_ms + 1 + length * step / steps)
}

// Whether the ink that's due at one time shows at another.
pub fn is_inked(due: InkTime, time: i32) -> Bool {
  claim if time <= breakthrough { not result }
  claim if time >= last_ink { result }

  due <= time
}

proof fn digging_only_adds(count: u16, earlier: Int, later: Int) {
  require earlier <= later
  claim dug(count, earlier) <= dug(count, later)

  if earlier > careful_ms {
    (less, more) = (min(earlier - careful_ms, rush_ms), min(later - careful_ms, rush_ms))
    prove less * less <= more * more
  }
}

pub proof fn no_stroke_is_taken_back(plan: Plan, earlier: Time, later: Time) {
  require earlier <= later
  claim 0 <= plan.landed(earlier) <= plan.landed(later) <= plan.strokes_before(hope_count)

  prove every hope in 0..hope_count {
    plan.thrown_for(hope, earlier - flight_ms) <= plan.thrown_for(hope, later - flight_ms)
  } by {
    delay = flight_ms + first_scoop(hope)
    digging_only_adds(plan.spoonfuls[hope], earlier - delay, later - delay)
  }
}

// Nothing lands before it's thrown, so no paint shows until he has noticed its clue.
pub proof fn no_stroke_lands_unthrown(plan: Plan, time: Time) {
  claim plan.landed(time) <= plan.thrown(time)

  prove every hope in 0..hope_count {
    plan.thrown_for(hope, time - flight_ms) <= plan.thrown_for(hope, time)
  } by {
    elapsed = time - first_scoop(hope)
    digging_only_adds(plan.spoonfuls[hope], elapsed - flight_ms, elapsed)
  }
}

// A hope never comes all at once: a millisecond has a thousandth of it at most, rounded up.
pub proof fn paint_comes_gradually(plan: Plan, hope: HopeNumber, time: Time) {
  claim plan.thrown_for(hope, time + 1) - plan.thrown_for(hope, time)
    <= (plan.spoonfuls[hope] + 999) / 1000
}

pub proof fn no_ink_is_taken_back(due: InkTime, earlier: i32, later: i32) {
  require earlier <= later
  claim if is_inked(due, earlier) { is_inked(due, later) }
}

// From the moment that he breaks through, the paint is complete. So only the ink is left to change.
pub proof fn paint_is_finished_before_the_ink(plan: Plan, due: InkTime, time: Time) {
  require time >= breakthrough or is_inked(due, i32(time))
  claim plan.landed(time) == plan.thrown(time) == plan.strokes_before(hope_count)
}

// If any stroke of a hope has been thrown, he has already stopped to notice its clue.
pub proof fn no_hope_comes_before_its_clue(plan: Plan, hope: HopeNumber, time: Time) {
  require plan.thrown(time) > plan.strokes_before(hope)
  claim meeting(hope) + 2000 < time
  claim every pause in 0..=2000 { beat_at(meeting(hope) + pause).act == :noticing(hope) }
}

pub proof fn only_digging_throws_paint(plan: Plan, time: Time) {
  require plan.thrown(time + 1) != plan.thrown(time)
  claim beat_at(time).act is :digging(_)

  // What he throws is from the share of the hope that he's digging for.
  claim if beat_at(time).act is :digging(hope) {
    plan.strokes_before(hope) <= plan.thrown(time)
      and plan.thrown(time + 1) <= plan.strokes_before(hope + 1)
  }
}
