import runtime
import sim
import tasks

// What a call returns, or else the message that it panics with.
pub fn outcome_of(call: concurrent fn() -> Text) -> Text {
  sim.allow_panics(1)
  tasks.isolated(() => call()) catch _ {
    runtime.last_stop()?.message else panic("the call was stopped without a message")
  }
}
