// Remembers what has been logged and is still so, to keep each round from logging it again.
import system
import ./timing { has_waited_out }

const lease_warning = "Linux won't say whether a member's file is open for writing, as when "
  + "CAP_LEASE is missing, so a tag could be freed early if two programs write one file"

pub type Logbook {
  last_failure: Text? = none,
  notices: Set<Text> = Set(),
  // When events were last lost, until a period has passed.
  pub readonly recent_loss: MonotonicTime? = none,
  has_warned_of_lease: Bool = false,
}

pub fn Logbook.new() -> Logbook { Logbook {} }

pub fn Logbook.note_failure(edit self, message: Str) {
  if @last_failure != message { Log.line("will try again: {system.unquoted_line(message)}") }
  @last_failure = message
}

pub fn Logbook.note_success(edit self) {
  if @last_failure.take() is not none { Log.line("working again") }
}

// Takes all that needs the technician's attention now, and logs what's new.
pub fn Logbook.note_notices(edit self, notices: [Text]) {
  for notice in notices {
    if not @notices.has(notice) { Log.line(system.unquoted_line(notice)) }
  }

  @notices = Set.of(notices)
}

// Logs the first of a run of losses. It takes a round to end the run, since the watch isn't read
// during a slow one, and a gap between two reports of a loss may not have been a quiet one.
pub fn Logbook.note_loss(
  edit self,
  last_loss: MonotonicTime?,
  period: Duration,
  round_began: MonotonicTime,
) {
  loss = last_loss else @recent_loss
  if has_waited_out(loss, period, round_began) {
    @recent_loss = none
    return
  }

  if @recent_loss is none {
    Log.line("events were lost, so nothing can be given up until that stops for {period}")
  }

  @recent_loss = loss
}

pub fn Logbook.warn_of_lease(edit self) {
  if replace(edit @has_warned_of_lease, true) { return }
  Log.line(system.unquoted_line(lease_warning))
}
