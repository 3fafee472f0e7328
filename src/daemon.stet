// The running program, which takes round after round, and tries again after any failure.
import tasks
import ./controller { Controller, Options }
import ./member_files { MemberFiles }
import ./timing { retry_delay }

// Runs until the task is canceled, and fails only if it can't start.
pub fn run(options: Options) {
  var controller = Controller.start(options, :save_again)
  while not tasks.is_canceled() {
    follow(edit controller, options) catch e { pause_after_failure(edit controller, "{e}") }
  }
}

// Takes rounds for as long as one watch on the tree lasts.
fn follow(edit controller: Controller, options: Options) {
  var files = MemberFiles.start(options.intents, options.marker, options.settle)
  var has_settled = false
  while not tasks.is_canceled() {
    round = controller.decide(edit files) else break
    if round.has_settled { has_settled = true }

    // The watch stays on while the switch is down, so that no save's close is missed.
    controller.push() catch e {
      pause_after_failure(edit controller, "{e}")
      continue
    }

    if has_settled { _ = controller.report(round.scan) }
    controller.wait(edit files, round)
  }
}

fn pause_after_failure(edit controller: Controller, message: Str) {
  if tasks.is_canceled() { return }
  controller.note_failure(message)
  _ = tasks.sleep(retry_delay)
}
