// For testing the checks that stop the program.
import runtime
import sim
import tasks

// The message that `work` panics with, or none if it returns.
pub fn panic_message(work: concurrent fn()) -> Text? {
  sim.allow_panics(1)
  tasks.isolated(() => work()) catch _ { return runtime.last_stop()?.message }
  none
}
