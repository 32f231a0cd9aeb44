// The take's time and its Stop button, which stay beside the toy whichever drawer is open.
import icons { Icon }
import ../state/recorder
import ../tricks/trick { seconds }
import ./pad { give_keys_to_the_plate }

pub view TakeTimer() {
  if recorder.phase == :off { return }
  <div class="take" class.rolling={recorder.phase == :rolling}>
    <div>
      <small role="status">
        match recorder.phase {
          :getting_up => "Getting up…"
          :ready => "Press to begin"
          else => "Recording"
        }
      </small>
      <strong role="timer">{seconds(recorder.steps)}</strong>
    </div>
    <button
      class="primary"
      on.click={
        recorder.stop()
        give_keys_to_the_plate()
      }
    >
      <Icon name={icons.square}/>"Stop"
    </button>
  </div>
}
