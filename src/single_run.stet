// A run with `--once`, which takes rounds until all has settled or its time is up.
import error
import tasks
import ./controller { Controller, Options, Round }
import ./items { Member }
import ./member_files { MemberFiles }
import ./outcome { Outcome }
import ./reports
import ./switch
import ./tree

// How many settle periods it waits for files that keep changing. A roster that's saved during the
// first one may need two more.
const patience = 3

type SingleRun {
  controller: Controller,
  files: MemberFiles,
  // The members whose files, as they are now, the ledger hasn't been given. If one of those goes
  // away, it may be in the middle of a save, so its absence is waited out even for a newcomer.
  awaited: Set<Member> = Set(),
  cutoff: MonotonicTime? = none,  // When it stops waiting.
}

// Ends at its first failure, and tries nothing again.
pub fn run(options: Options) -> Outcome {
  // All is only well if the last push gave each file in the last scan all that it asks for, and
  // the reports were then updated.
  claim if succeeds and result is :all_well {
    last tree.scan returned scan
      and last switch.push(pushed) returned _
      and outcome.has_everything(scan, pushed)
      and last reports.publish(_, reported, _, _) returned published
      and identical(reported.holders, pushed)
      and not published.has_failed
  }

  // From its second round, it has a cutoff, which never moves. No round follows one that began at
  // the cutoff or later.
  claim before SingleRun.decide(deciding) { has_time_left(deciding.cutoff) }
  claim never uses Controller.update_ledger except [SingleRun.decide]

  controller = Controller.start(options, :use_lease)
  files = MemberFiles.start(options.intents, options.marker, options.settle)
  var single = SingleRun { controller, files }, has_settled = false
  while not tasks.is_canceled() {
    invariant has_time_left(single.cutoff)

    round = single.decide() else break
    is_last = single.is_cut_off(round) or not single.is_waiting(round)
    if round.has_settled or (is_last and single.has_roster_settled()) { has_settled = true }

    single.controller.push()
    if has_settled {
      published = single.controller.report(round.scan)
      if published.has_failed { fail error.other("the reports can't be updated") }
    }

    if is_last { return single.conclude(round) }

    // This counts from after the first round, so that a slow scan can't use the time up.
    if single.cutoff is none {
      single.cutoff = Clock.monotonic() + options.settle * patience
    }

    single.controller.wait(edit single.files, round, single.cutoff)
  }

  :stopped
}

// Each round so far began before this cutoff, unless none had been set yet.
spec fn has_time_left(cutoff: MonotonicTime?) -> Bool {
  every SingleRun.decide(earlier) returned decided {
    cutoff is some(end)
      and decided is some(round)
      and (earlier.cutoff is none or (earlier.cutoff == end and round.began < end))
  }
}

// Decides as the running program would. At the cutoff, each member that's still awaited also gets a
// problem. Returns none if the task is canceled.
fn SingleRun.decide(edit self) -> Round? {
  // This is one round, and it really began when it says.
  claim Controller.update_ledger.calls.size <= 1 and @cutoff == old @cutoff
  claim if succeeds and result is some(round) {
    last Controller.update_ledger(_, _, began, _) returned _ and round.began == began
  }

  round = try @controller.decide(edit @files, @awaited)
  @awaited = @files.settler.pending(round.began).union(@files.saves.disturbed)
  if not @has_roster_settled() {
    @awaited.add_all(@files.found)
  } else if @is_cut_off(round) {
    @controller.note_unsettled(@awaited)
  }

  round
}

fn SingleRun.has_roster_settled(self) -> Bool { @controller.standing() is not :unsettled }

fn SingleRun.is_cut_off(self, round: Round) -> Bool {
  @cutoff is some(cutoff) and round.began >= cutoff
}

// Returns whether a later round could apply more, even if nothing changes meanwhile.
fn SingleRun.is_waiting(self, round: Round) -> Bool {
  not @awaited.is_empty()
    or not @has_roster_settled()
    or round.roster_due is not none
    or @controller.is_waiting_out_loss()
}

fn SingleRun.conclude(self, round: Round) -> Outcome {
  if tasks.is_canceled() { return :stopped }
  if not @has_roster_settled() {
    fail error.other("roster: it didn't settle, so nothing was applied")
  }

  if round.roster_due is not none {
    Log.line("roster: it hasn't settled; the last good one stands")
  }

  // The ledger doesn't know of a member that holds nothing and has no file.
  if round.scan.found.is_empty()
      and @controller.ledger.members().is_empty()
      and reports.has_any_news(@controller.options.reports) {
    Log.line("the tree has no member's file at all, so the old reports stand")
    return :needs_attention
  }

  outcome.judge(round.scan, @controller.ledger)
}
