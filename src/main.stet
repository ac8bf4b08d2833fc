// The `provision` command. README.md says how it's used.
import cli
import io
import system
import ./command_line { Options, choose_mailer, read_sender, refuse_repeated_only }
import ./console { carry_out, confirm, print, print_nothing_to_do, print_plan }
import ./delivery
import ./directory { Directory }
import ./journal
import ./mail_out { Mailer }
import ./plan_guarantees { empty_plan_has_its_user }
import ./proposals { Proposal, propose }
import ./recheck { open_unchanged }
import ./refusals { refuse_active_deletions, refuse_unwanted_role }
import ./run_rules {
  deletions_are_allowed, has_done_its_job, has_planned_at_most_once, is_chosen_mailer, is_confirmed,
  is_planned_from, is_printed_plan, is_the_plan, is_the_proposal, roles_are_allowed,
}
import ./stopping { Stop, cannot_start }

// Only the mail-out step opens a password.
claim never uses mail_out.unsealed except [mail_out.send_welcome]

// Nothing else in the program reads or changes anything, and it runs once, on the command line.
claim never uses files except [reconcile]
claim never uses network except [reconcile]

claim before reconcile(options) {
  reconcile never called
    and any cli.read<Options>(_, _, _, _, _) returned given { identical(given, options) }
}

fn main() -> u8 {
  claim reconcile called or cli.read<Options> failed
  claim if reconcile failed { result != 0 }
  claim if reconcile returned _ { result == 0 }

  options = cli.read<Options>("provision") catch e { return cli.report(e) }
  reconcile(options) catch stop {
    return io.report(stop.cause.exit_code, "provision: {system.unquoted_line(stop.message)}")
  }

  0
}

// The claims come in the order of the run, and src/run_rules.stet defines their terms.
fn reconcile(options: Options) {
  // It makes one plan, from what the options name, before it prints anything.
  claim has_planned_at_most_once()
  claim before propose(given) { identical(given, options) }
  claim before print(_) { propose returned _ }

  // It prints that plan, and only then may refuse it.
  claim before print_plan(steps, _, _) { is_the_plan(steps) }
  claim before refuse_active_deletions(steps, _) {
    is_printed_plan(steps) and not options.delete_active
  }

  claim before refuse_unwanted_role(scope, held, wanted) {
    print_plan returned _ and is_planned_from(scope, held, wanted)
  }

  // It only asks about a plan that's printed and allowed, and then checks that it still stands.
  claim before confirm() { print_plan returned _ and open_unchanged never called }
  claim before confirm() { deletions_are_allowed(options) and roles_are_allowed() }
  claim before open_unchanged(proposal) { is_confirmed(options) and is_the_proposal(proposal) }

  // After all of that it carries the plan out, once.
  claim before carry_out(steps, _, _) { is_printed_plan(steps) and carry_out never called }
  claim before carry_out(_, _, _) { deletions_are_allowed(options) and roles_are_allowed() }
  claim before carry_out(_, _, _) { is_confirmed(options) and open_unchanged returned _ }

  // Changes go only to the journal that was opened, and mail to the sender that was chosen.
  claim never uses files except [files.read, journal.read, journal.sync, open_unchanged, carry_out]
  claim never uses network except [carry_out]
  claim never uses journal.open except [open_unchanged]
  claim open_unchanged.calls.size <= 1
  claim before journal.Journal.apply(_, _) { open_unchanged returned _ }
  claim before delivery.Delivery.send(mailer, _) { is_chosen_mailer(options, mailer) }

  // Not even a dry run succeeds if its plan isn't allowed.
  claim if succeeds { has_done_its_job(options) and deletions_are_allowed(options) }
  claim if succeeds { print_plan never called or roles_are_allowed() }

  refuse_repeated_only()
  proposal = propose(options)
  if not proposal.has_directory {
    // The folder's name may have been mistyped, and then everyone would be welcomed again.
    print("There's no directory in that folder yet, so this starts from an empty one.")
  }

  if proposal.steps.is_empty() { return finish_empty_plan(proposal, options.dry_run) }

  current = proposal.reading.snapshot
  print_plan(proposal.steps, proposal.scope, proposal.left_out)
  if not options.delete_active { refuse_active_deletions(proposal.steps, current) }
  refuse_unwanted_role(proposal.scope, current.accounts, proposal.wanted)
  if options.dry_run { return print("This was a dry run, so nothing was changed.") }

  sender = read_sender(options.from)
  mailer = choose_mailer(options.outbox)
  if not options.yes and not confirm() {
    fail Stop {
      cause: :not_confirmed,
      message: "the plan wasn't confirmed, so nothing was changed",
    }
  }

  with Directory = open_unchanged(proposal), Mailer = mailer {
    carry_out(proposal.steps, proposal.scope, sender)
  }
}

fn finish_empty_plan(proposal: Proposal, is_dry_run: Bool) {
  proved require proposal.steps.is_empty()

  if not is_dry_run {
    journal.sync(proposal.folder) catch e { fail cannot_start("can't sync the directory: {e}") }
  }

  if proposal.scope is :only(user) {
    proof empty_plan_has_its_user(proposal.reading.snapshot, proposal.wanted, user)
  }

  print_nothing_to_do(proposal.scope, proposal.reading.snapshot.accounts)
}
