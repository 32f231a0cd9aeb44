// The take that's being recorded.
import ../physics/motion { Motion }
import ../rules/plate { Press }
import ../tricks/recording { Take }
import ../tricks/trick { Thumbs }
import ./shelf

// The dog has to get up before it's ready for the first press.
pub type Phase = off | getting_up | ready | rolling

pub var phase = Phase.off
var current: Take? = none

pub live steps = @current?.thumbs.size else 0

pub fn arm() { @phase = :getting_up }
pub fn get_ready() { @phase = :ready }

pub fn begin(standing: Motion) {
  @phase = :rolling
  @current = Take(standing)
}

// Call this after every step.
pub fn note(thumb: Press?, dog: Motion) {
  if edit @current is some(rolling) {
    rolling.note(thumb, dog)
    if rolling.is_full() { stop() }
  }
}

pub fn stop() {
  @phase = :off
  ended = @current.take() else return
  shelf.keep_take(ended.rig, ended.thumbs, ended.highlight)
}

task keep_on_leaving {
  loop {
    await Window.wait_for(["pagehide"])
    stop()
  }
}
