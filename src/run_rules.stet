// What a run has done so far, in the terms that the claims on main's `reconcile` use. None of this
// is compiled.
import ./accounts { Accounts, Name }
import ./command_line { Options }
import ./console { carry_out, confirm, has_told_standing, print_plan }
import ./delivery { Delivery }
import ./inputs
import ./plan_rules { deletes_active, gives_no_unwanted_role }
import ./planner { Scope, Step }
import ./proposals { Proposal, propose }

pub spec fn has_planned_at_most_once() -> Bool {
  propose.calls.size <= 1
    and inputs.read_source.calls.size <= 1
    and inputs.read_directory.calls.size <= 1
    and planner.plan.calls.size <= 1
    and planner.limit.calls.size <= 1
}

pub spec fn is_the_proposal(given: Proposal) -> Bool {
  any propose(_) returned proposal { identical(given, proposal) }
}

pub spec fn is_the_plan(steps: [Step]) -> Bool {
  any propose(_) returned proposal { steps == proposal.steps }
}

pub spec fn is_printed_plan(steps: [Step]) -> Bool {
  is_the_plan(steps) and print_plan(steps, _, _) returned _
}

pub spec fn is_planned_from(scope: Scope, held: Accounts, wanted: Accounts) -> Bool {
  any propose(_) returned proposal {
    scope == proposal.scope
      and identical(held, proposal.reading.snapshot.accounts)
      and identical(wanted, proposal.wanted)
  }
}

// The plan deletes no active user, or the administrator has allowed that.
pub spec fn deletions_are_allowed(options: Options) -> Bool {
  options.delete_active or any propose(_) returned proposal {
    every user: Name {
      not deletes_active(proposal.steps, proposal.reading.snapshot, user)
    }
  }
}

// The plan isn't one that gives its user a role through a grant that's left to be revoked later.
pub spec fn roles_are_allowed() -> Bool {
  any propose(_) returned proposal {
    gives_no_unwanted_role(proposal.scope, proposal.reading.snapshot.accounts, proposal.wanted)
  }
}

pub spec fn is_confirmed(options: Options) -> Bool {
  not options.dry_run and (options.yes or confirm returned true)
}

pub spec fn is_chosen_mailer(options: Options, mailer: Delivery) -> Bool {
  any command_line.choose_mailer(outbox) returned chosen {
    identical(outbox, options.outbox) and identical(chosen, mailer)
  }
}

// The plan was carried out, or in a dry run printed. If there was nothing to do for a user, the run
// has said whether they're active.
pub spec fn has_done_its_job(options: Options) -> Bool {
  any propose(_) returned proposal {
    if proposal.steps.is_empty() {
      if proposal.scope is :only(user) {
        has_told_standing(user, proposal.reading.snapshot.accounts)
      }
    } else if options.dry_run {
      print_plan(proposal.steps) returned _
    } else {
      carry_out(proposal.steps) returned _
    }
  }
}
