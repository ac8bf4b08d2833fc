// What a plan for one user guarantees as well. None of this is compiled.
part of plan_guarantees

// Wherever it stops, everyone else is as they were, and it has mailed none of them.
pub proof fn others_are_left_alone(
  current: Snapshot,
  wanted: Accounts,
  user: Name,
  steps_run: Int,
  other: Name,
) {
  spec steps = limit(plan(current, wanted), :only(user), wanted)

  require other != user, 0 <= steps_run <= steps.size

  spec stopped = after_steps(current, steps[..steps_run])
  claim stopped.users.get(other) == current.accounts.users.get(other)
  claim stopped.suspended.has(other) == current.accounts.suspended.has(other)
  claim every member: Member {
    if member.user == other {
      stopped.members.has(member) == current.accounts.members.has(member)
    }
  } by {
    track_member(current, wanted, steps[..steps_run], member)
  }

  claim every grant: Grant {
    stopped.grants.has(grant) == current.accounts.grants.has(grant)
  } by {
    track_grant(current, wanted, steps[..steps_run], grant)
  }

  claim every step in steps {
    not (step is :welcome(name, _) | :change(:set_password(name, _)) and name == other)
  }

  track_user(current, wanted, steps[..steps_run], other)
  track_suspension(current, wanted, steps[..steps_run], other)
}

// Once it has run, the user's account and memberships are as wanted, and if they're active they've
// been welcomed.
pub proof fn user_ends_as_wanted(current: Snapshot, wanted: Accounts, user: Name) {
  spec steps = limit(plan(current, wanted), :only(user), wanted)
  spec end = after_steps(current, steps)
  claim end.users.get(user) == wanted.users.get(user)
  claim end.is_active(user) == wanted.is_active(user)
  claim not (end.is_active(user) and end.awaiting_welcome.has(user))
  claim every member: Member {
    if member.user == user { end.members.has(member) == wanted.members.has(member) }
  } by {
    track_member(current, wanted, steps, member)
  }

  track_user(current, wanted, steps, user)
  track_suspension(current, wanted, steps, user)
  if wanted.users.has(user) { track_welcome(current, wanted, steps, user) }
}

// A full plan afterward has just the steps that were left out, and yields the wanted accounts.
pub proof fn full_run_does_the_rest(
  current: Snapshot,
  wanted: Accounts,
  user: Name,
  left: Snapshot,
) {
  spec first = limit(plan(current, wanted), :only(user), wanted)

  require model_of(left).is_same(after_steps(current, first))

  spec second = plan(left, wanted)
  claim every step: Step {
    second.has(step) == (plan(current, wanted).has(step) and not first.has(step))
  } by {
    needs_only_the_rest(current, wanted, :only(user), first, first.size, left, step)
  }

  claim after_steps(left, second).matches(wanted) by { plan_yields_wanted(left, wanted) }

  // Nobody is welcomed twice, by one of the runs or by both.
  spec both = first + second
  claim every i in 0..both.size {
    every j in 0..i {
      not (both[i] is :welcome(a, _) and both[j] is :welcome(b, _) and a == b)
    }
  }
}

// A plan that's refused would have left its user with a role that they aren't meant to have. It's
// never one that suspends or deletes them.
pub proof fn refusal_has_a_cause(current: Snapshot, wanted: Accounts, user: Name, grant: Grant) {
  require is_unwanted_gain(grant, user, current.accounts, wanted)

  spec steps = limit(plan(current, wanted), :only(user), wanted)
  claim after_steps(current, steps).gives_role(Member { user, group: grant.group }, grant)
  claim not is_meant_to_hold(wanted, user, grant)
  claim not steps.has(:change(:suspend_user(user))) and not steps.has(:change(:delete_user(user)))

  user_ends_as_wanted(current, wanted, user)
  track_grant(current, wanted, steps, grant)
}
