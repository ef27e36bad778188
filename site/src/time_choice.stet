// What an owner has said, so far, about when they looked at their dam.

const just_now_lasts = 5m

// The wall clock can be set back, and the steady one may stop while a phone sleeps, so this goes by
// whichever has moved further.
type Stopwatch { wall: Moment, steady: MonotonicTime }

fn Stopwatch.new() -> Stopwatch { Stopwatch { wall: Clock.now(), steady: Clock.monotonic() } }

fn Stopwatch.elapsed(self) -> Duration { max(Clock.now() - @wall, Clock.monotonic() - @steady) }

type Stage =
  | undecided
  | just_now(Stopwatch)
  | held_back(Stopwatch)  // "Just now" has lapsed, and they're offered its time to confirm.
  | own_time

pub type TimeChoice {
  stage: Stage = :undecided,

  // What the field for a time starts with. It stays if they choose again.
  pub readonly offered: Moment? = none,
}

pub fn TimeChoice.new() -> TimeChoice { TimeChoice {} }

pub fn TimeChoice.choose_just_now(edit self) { @stage = :just_now(Stopwatch()) }

pub fn TimeChoice.choose_own_time(edit self) { @stage = :own_time }

pub fn TimeChoice.needs_field(self) -> Bool { @stage is :held_back(_) | :own_time }

// How long ago "Just now" was chosen. It's none once they give a time of their own.
pub fn TimeChoice.chosen_ago(self) -> Duration? {
  if @stage is :just_now(watch) | :held_back(watch) { watch.elapsed() } else { none }
}

// Returns whether "Just now" has lapsed, in which case its time is offered in its place.
pub fn TimeChoice.hold_back_if_lapsed(edit self) -> Bool {
  :just_now(watch) = @stage else return false
  ago = watch.elapsed()
  if ago <= just_now_lasts { return false }
  @offered = Clock.now() - ago
  @stage = :held_back(watch)
  true
}
