// The `provision` command. README.md says how it's used.
import cli
import io
import system
import ./accounts { Name }
import ./command_line { Options, choose_mailer, read_sender, refuse_repeated_only }
import ./console { carry_out, confirm, has_told_standing, print, print_nothing_to_do, print_plan }
import ./delivery
import ./directory { Directory }
import ./inputs { read_directory, read_source, read_wanted }
import ./journal { Reading }
import ./mail_out { Mailer }
import ./plan_effects { empty_plan_has_its_user }
import ./plan_rules { deletes_active, gives_no_unwanted_role }
import ./planner { Step }
import ./recheck { open_unchanged }
import ./refusals {
  choose_scope, is_scope_of, no_directory, refuse_active_deletions, refuse_unwanted_role,
}
import ./stopping { Stop, cannot_start }

// Only the mail-out step opens a password.
claim never uses mail_out.unsealed except [mail_out.send_welcome]

// Nothing else in the program reads or changes anything, and it runs once, on the command line.
claim never uses files except [reconcile]
claim never uses network except [reconcile]

claim before reconcile(options) {
  reconcile never called
    and any cli.read<Options>(_, _, _, _, _) returned given { identical(given, options) }
}

fn main() -> u8 {
  claim reconcile called or cli.read<Options> failed
  claim if reconcile failed { result != 0 }
  claim if reconcile returned _ { result == 0 }

  options = cli.read<Options>("provision") catch e { return cli.report(e) }
  reconcile(options) catch stop {
    return io.report(stop.cause.exit_code, "provision: {system.unquoted_line(stop.message)}")
  }

  0
}

spec fn may_go_ahead(options: Options) -> Bool {
  not options.dry_run and (options.yes or confirm returned true)
}

// These steps are the plan, and they've been printed in full.
spec fn is_printed_plan(steps: [Step]) -> Bool {
  planner.limit returned steps and print_plan(steps, _, _) returned _
}

// The plan deletes no active user, or the administrator has allowed that.
spec fn deletions_are_allowed(options: Options) -> Bool {
  options.delete_active or any planner.plan(current, _) returned _ {
    any planner.limit(_, _, _) returned steps {
      every user: Name { not deletes_active(steps, current, user) }
    }
  }
}

// The plan isn't one that gives its user a role through a grant that's left to be revoked later.
spec fn roles_are_allowed() -> Bool {
  any planner.plan(current, wanted) returned _ {
    any planner.limit(_, scope, _) returned _ {
      gives_no_unwanted_role(scope, current.accounts, wanted)
    }
  }
}

fn reconcile(options: Options) {
  // Nothing is changed or mailed in a dry run, or before the plan has been confirmed.
  claim before open_unchanged(_, _, _, _) { may_go_ahead(options) }
  claim before carry_out(_, _, _) { may_go_ahead(options) }
  claim never uses files except [files.read, journal.read, journal.sync, open_unchanged, carry_out]
  claim never uses network except [carry_out]

  // With --only, nothing is printed or opened unless there's a directory.
  claim before print(_) { options.only is none or journal.read returned some(_) }
  claim before open_unchanged(_, _, _, _) { options.only is none or journal.read returned some(_) }
  claim if succeeds { options.only is none or journal.read returned some(_) }

  // If the plan may not delete an active user and does, nothing is asked, no step runs, and even a
  // dry run fails.
  claim before confirm() { deletions_are_allowed(options) }
  claim before carry_out(_, _, _) { deletions_are_allowed(options) }
  claim if succeeds { deletions_are_allowed(options) }

  // That refusal comes once the plan has been printed, and never with --delete-active.
  claim before refuse_active_deletions(steps, _) {
    is_printed_plan(steps) and not options.delete_active
  }

  // Whatever the options, the same goes for a plan that would give an unwanted role.
  claim before confirm() { roles_are_allowed() }
  claim before carry_out(_, _, _) { roles_are_allowed() }
  claim if succeeds { print_plan never called or roles_are_allowed() }

  // That refusal judges the plan that was printed.
  claim before refuse_unwanted_role(scope, held, wanted) {
    print_plan returned _
      and is_scope_of(options.only, scope)
      and any planner.plan(current, planned_for) returned _ {
        identical(current.accounts, held) and identical(planned_for, wanted)
      }
  }

  // There's one plan, which is made from the file and the directory that the options name.
  claim planner.plan.calls.size <= 1 and read_directory.calls.size <= 1
  claim before planner.plan(current, wanted) {
    (any read_wanted(source) returned found {
      read_source(options.file.path()) returned source and identical(found, wanted)
    })
      and any read_directory(folder) returned found {
        folder == options.directory.path() and identical((found else Reading {}).snapshot, current)
      }
  }

  // It's for the day that the options name, or else for the date in UTC at the start.
  claim read_source.calls.size <= 1
  claim before read_source(_, given_day) { given_day == options.today }

  // It's limited once, to the known user whom --only names, and otherwise it's kept whole.
  claim planner.limit.calls.size <= 1
  claim before planner.limit(full_plan, scope, wanted) {
    is_scope_of(options.only, scope) and any planner.plan(current, planned_for) returned steps {
      steps == full_plan
        and identical(planned_for, wanted)
        and if scope is :only(user) { wanted.users.has(user) or current.accounts.users.has(user) }
    }
  }

  // What's left is the only plan that's printed, and it's printed before the question is asked.
  claim before print_plan(steps, _, _) { planner.limit returned steps }
  claim before confirm() { print_plan returned _ }

  // It's carried out once, and only if the file, the day and the directory are still those that it
  // was made from. Nothing is asked after that check.
  claim before confirm() { open_unchanged never called }
  claim before carry_out(steps, _, _) { is_printed_plan(steps) and carry_out never called }
  claim before carry_out(_, _, _) {
    any planner.plan(current, _) returned _ {
      any open_unchanged(source, folder, planned_from, scope) returned _ {
        folder == options.directory.path()
          and is_scope_of(options.only, scope)
          and read_source returned source
          and identical(planned_from.snapshot, current)
          and any read_directory(_) returned found {
            identical(found else Reading {}, planned_from)
          }
      }
    }
  }

  // The changes go to the journal that was opened, and the mail to the sender that was chosen.
  claim journal.open.calls.size <= 1
  claim before journal.Journal.apply(_, _) { open_unchanged returned _ }
  claim before delivery.Delivery.send(mailer, _) {
    any choose_mailer(outbox) returned chosen {
      identical(outbox, options.outbox) and identical(chosen, mailer)
    }
  }

  // Success means that the plan was carried out, unless it was empty or this is a dry run.
  claim if succeeds {
    any planner.limit(_, _, _) returned steps {
      steps.is_empty()
        or if options.dry_run { print_plan(steps) returned _ } else { carry_out(steps) returned _ }
    }
  }

  // If there's nothing to do for a user, it says whether they're active.
  claim if succeeds {
    any planner.plan(current, _) returned _ {
      any planner.limit(_, scope, _) returned steps {
        if steps.is_empty() and scope is :only(user) { has_told_standing(user, current.accounts) }
      }
    }
  }

  refuse_repeated_only()
  source = read_source(options.file.path(), options.today)
  wanted = read_wanted(source)
  folder = options.directory.path()
  found = read_directory(folder)
  if found is none {
    if options.only is not none { fail no_directory(folder) }

    // The folder's name may have been mistyped, and then everyone would be welcomed again.
    print("There's no directory in that folder yet, so this starts from an empty one.")
  }

  reading = take found else Reading {}
  current = reading.snapshot
  scope = choose_scope(options.only, current.accounts, wanted)
  full_plan = planner.plan(current, wanted)
  full_size = full_plan.size
  steps = planner.limit(full_plan, scope, wanted)
  if steps.is_empty() {
    if not options.dry_run {
      journal.sync(folder) catch e { fail cannot_start("can't sync the directory: {e}") }
    }

    if scope is :only(user) {
      proof empty_plan_has_its_user(current, wanted, user)
    }

    return print_nothing_to_do(scope, current.accounts)
  }

  print_plan(steps, scope, full_size - steps.size)
  if not options.delete_active { refuse_active_deletions(steps, current) }
  refuse_unwanted_role(scope, current.accounts, wanted)
  if options.dry_run { return print("This was a dry run, so nothing was changed.") }

  sender = read_sender(options.from)
  mailer = choose_mailer(options.outbox)
  if not options.yes and not confirm() {
    fail Stop {
      cause: :not_confirmed,
      message: "the plan wasn't confirmed, so nothing was changed",
    }
  }

  with Directory = open_unchanged(source, folder, reading, scope), Mailer = mailer {
    carry_out(steps, scope, sender)
  }
}
