// What's driving the plate. toy.stet has the current one, and moves from each to the next.
import ../rules/plate { Press }
import ../tricks/recording { Take }
import ../tricks/show { Show }

pub type Driver =
  // The person's hand, with nothing being recorded.
  | hand
  // Nothing, until the plate is home and the dog has got up from its last faint.
  | getting_up(Next)
  // A faint's demonstration or a trick. Once its presses are over, it lasts until the plate is
  // home.
  | playing(show: Show, steps_played: Int)
  // The hand, whose first press will begin a take.
  | ready_to_record
  | recording(Take)

pub type Next = to_play(Show) | to_record

// The press on the plate, given what the hand is doing.
pub fn Driver.press(self, by_hand: Press?) -> Press? {
  match self {
    :hand | :ready_to_record | :recording(_) => by_hand
    :getting_up(_) => none
    :playing(show, steps_played) => if steps_played < show.steps() {
      show.press(steps_played)
    } else {
      none
    }
  }
}

// The show that's playing, or that the dog is getting up for.
pub fn Driver.show(self) -> read Show? {
  match self {
    :getting_up(:to_play(show)) | :playing(show, _) => show
    else => none
  }
}

// Whether "Record" has been clicked, and its take hasn't ended.
pub fn Driver.is_in_a_take(self) -> Bool {
  self is :getting_up(:to_record) | :ready_to_record | :recording(_)
}

// A trick has no pokes in it, so one in its take or its playing would make the two differ.
pub fn Driver.allows_pokes(self) -> Bool {
  self is not :recording(_) and @show() is not some(:trick(_))
}
