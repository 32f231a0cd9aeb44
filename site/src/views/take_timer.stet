// The take's time and its Stop button, which stay beside the toy whichever drawer is open.
import icons { Icon }
import ../state/toy
import ../tricks/trick { seconds }
import ./pad { give_keys_to_the_plate }

pub view TakeTimer() {
  live is_in_a_take = toy.driver.is_in_a_take()
  live steps = if toy.driver is :recording(rolling) { rolling.thumbs.size } else { 0 }

  if not @is_in_a_take { return }
  <div class="take" class.rolling={toy.driver is :recording(_)}>
    <div>
      <small role="status">
        match toy.driver {
          :getting_up(_) => "Getting up…"
          :ready_to_record => "Press to begin"
          else => "Recording"
        }
      </small>
      <strong role="timer">{seconds(@steps)}</strong>
    </div>
    <button
      class="primary"
      on.click={
        toy.end_take()
        give_keys_to_the_plate()
      }
    >
      <Icon name={icons.square}/>"Stop"
    </button>
  </div>
}
