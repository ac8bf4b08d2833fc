// The steps on the way to the guarantees. None of this is compiled, and README.md cites none of it.
part of plan_guarantees

spec fn are_needed(steps: [Step], current: Snapshot, wanted: Accounts) -> Bool {
  every step in steps { is_needed(step, current, wanted) }
}

spec fn is_plan(steps: [Step], current: Snapshot, wanted: Accounts, scope: Scope) -> Bool {
  is_in_order(steps) and every step: Step {
    steps.has(step) == (is_needed(step, current, wanted) and is_in_scope(step, scope, wanted))
  }
}

spec fn creates(steps: [Step], name: Name, contact: Contact) -> Bool {
  steps.has(:change(:create_user(name, contact)))
    or steps.has(:change(:create_suspended_user(name, contact)))
}

// Each `track_` lemma says what has become of one thing after any of the needed steps have run.
proof fn track_group(current: Snapshot, wanted: Accounts, steps: [Step], name: Name) {
  require are_needed(steps, current, wanted)
  claim after_steps(current, steps).groups.has(name)
    == if current.accounts.groups.has(name) {
      not steps.has(:change(:remove_group(name)))
    } else {
      steps.has(:change(:create_group(name)))
    }

  if steps.size > 0 { track_group(current, wanted, steps[..steps.size - 1], name) }
}

proof fn track_role(current: Snapshot, wanted: Accounts, steps: [Step], name: Name) {
  require are_needed(steps, current, wanted)
  claim after_steps(current, steps).roles.has(name)
    == if current.accounts.roles.has(name) {
      not steps.has(:change(:remove_role(name)))
    } else {
      steps.has(:change(:create_role(name)))
    }

  if steps.size > 0 { track_role(current, wanted, steps[..steps.size - 1], name) }
}

proof fn track_member(current: Snapshot, wanted: Accounts, steps: [Step], member: Member) {
  require are_needed(steps, current, wanted)
  claim after_steps(current, steps).members.has(member)
    == if current.accounts.members.has(member) {
      not steps.has(:change(:remove_member(member)))
    } else {
      steps.has(:change(:add_member(member)))
    }

  if steps.size > 0 {
    track_member(current, wanted, steps[..steps.size - 1], member)
  }
}

proof fn track_grant(current: Snapshot, wanted: Accounts, steps: [Step], grant: Grant) {
  require are_needed(steps, current, wanted)
  claim after_steps(current, steps).grants.has(grant)
    == if current.accounts.grants.has(grant) {
      not steps.has(:change(:revoke(grant)))
    } else {
      steps.has(:change(:grant(grant)))
    }

  if steps.size > 0 { track_grant(current, wanted, steps[..steps.size - 1], grant) }
}

proof fn track_user(current: Snapshot, wanted: Accounts, steps: [Step], name: Name) {
  require are_needed(steps, current, wanted)

  spec is_touched = if wanted.users.get(name) is some(contact) {
    creates(steps, name, contact) or steps.has(:change(:update_user(name, contact)))
  } else {
    steps.has(:change(:delete_user(name)))
  }

  claim after_steps(current, steps).users.get(name)
    == if is_touched { wanted.users.get(name) } else { current.accounts.users.get(name) }

  if steps.size > 0 { track_user(current, wanted, steps[..steps.size - 1], name) }
}

proof fn track_suspension(current: Snapshot, wanted: Accounts, steps: [Step], name: Name) {
  require are_needed(steps, current, wanted)

  spec is_touched = if wanted.users.get(name) is some(contact) {
    creates(steps, name, contact)
      or steps.has(:change(:suspend_user(name)))
      or steps.has(:change(:restore_user(name)))
  } else {
    steps.has(:change(:delete_user(name)))
  }

  claim after_steps(current, steps).suspended.has(name)
    == if is_touched {
      wanted.users.has(name) and wanted.suspended.has(name)
    } else {
      current.accounts.suspended.has(name)
    }

  if steps.size > 0 {
    track_suspension(current, wanted, steps[..steps.size - 1], name)
  }
}

proof fn track_welcome(current: Snapshot, wanted: Accounts, steps: [Step], name: Name) {
  require are_needed(steps, current, wanted), is_in_order(steps), wanted.users.has(name)

  spec contact = wanted.users[name]
  claim after_steps(current, steps).awaiting_welcome.has(name)
    == (not steps.has(:welcome(name, contact))
      and (current.awaiting_welcome.has(name) or creates(steps, name, contact)))

  if steps.size > 0 {
    track_welcome(current, wanted, steps[..steps.size - 1], name)
  }
}

// A needed step stays needed until it has run, and no other step becomes needed.
proof fn track_need(current: Snapshot, wanted: Accounts, done: [Step], left: Snapshot, step: Step) {
  require are_needed(done, current, wanted), is_in_order(done)
  require model_of(left).is_same(after_steps(current, done))
  require if step is :welcome(name, contact) and done.has(step) {
    current.accounts.users.has(name) or creates(done, name, contact)
  }

  claim is_needed(step, left, wanted) == (is_needed(step, current, wanted) and not done.has(step))

  if step is :change(:revoke(grant) | :grant(grant)) { track_grant(current, wanted, done, grant) }
  if step is :change(:remove_member(member) | :add_member(member)) {
    track_member(current, wanted, done, member)
  }

  if step is :change(:remove_group(name) | :create_group(name)) {
    track_group(current, wanted, done, name)
  }

  if step is :change(:remove_role(name) | :create_role(name)) {
    track_role(current, wanted, done, name)
  }

  if step is :change(:delete_user(name) | :update_user(name, _) | :create_user(name, _)) {
    track_user(current, wanted, done, name)
  }

  if step is :change(:create_suspended_user(name, _) | :suspend_user(name) | :restore_user(name)) {
    track_user(current, wanted, done, name)
    track_suspension(current, wanted, done, name)
  }

  if step is :welcome(name, _) and wanted.users.has(name) {
    track_user(current, wanted, done, name)
    track_welcome(current, wanted, done, name)
  }
}

// When a step starts, those of the earlier phases have all run, and none of a later phase has.
proof fn split_by_phase(current: Snapshot, wanted: Accounts, scope: Scope, steps: [Step], at: Int) {
  require is_plan(steps, current, wanted, scope), 0 <= at < steps.size
  claim is_needed(steps[at], current, wanted) and are_needed(steps[..at], current, wanted)
  claim is_in_scope(steps[at], scope, wanted)
  claim every step: Step {
    if is_needed(step, current, wanted)
        and is_in_scope(step, scope, wanted)
        and phase(step).is_before(phase(steps[at])) {
      steps[..at].has(step)
    }
  }

  claim every step in steps[..at] { not phase(steps[at]).is_before(phase(step)) }
}

proof fn reaches_wanted(current: Snapshot, wanted: Accounts, steps: [Step]) {
  require is_plan(steps, current, wanted, :everyone)
  claim after_steps(current, steps).matches(wanted)

  end = after_steps(current, steps)
  prove every name: Name { end.users.get(name) == wanted.users.get(name) } by {
    track_user(current, wanted, steps, name)
  }

  prove every name: Name {
    if wanted.users.has(name) { end.suspended.has(name) == wanted.suspended.has(name) }
  } by {
    track_suspension(current, wanted, steps, name)
  }

  prove every name: Name { end.groups.has(name) == wanted.groups.has(name) } by {
    track_group(current, wanted, steps, name)
  }

  prove every name: Name { end.roles.has(name) == wanted.roles.has(name) } by {
    track_role(current, wanted, steps, name)
  }

  prove every member: Member { end.members.has(member) == wanted.members.has(member) } by {
    track_member(current, wanted, steps, member)
  }

  prove every grant: Grant { end.grants.has(grant) == wanted.grants.has(grant) } by {
    track_grant(current, wanted, steps, grant)
  }

  prove every name: Name {
    if wanted.users.has(name) and not wanted.suspended.has(name) {
      not end.awaiting_welcome.has(name)
    }
  } by {
    track_welcome(current, wanted, steps, name)
  }
}

// By the time that something is deleted, whatever depended on it has gone.
proof fn is_unused_when_deleted(
  current: Snapshot,
  wanted: Accounts,
  scope: Scope,
  steps: [Step],
  at: Int,
  dependency: Dependency,
) {
  require is_plan(steps, current, wanted, scope), wanted.is_consistent(), 0 <= at < steps.size
  require phase(steps[at]) == :deletions, not wanted.has(dependency)
  require if scope is :only(user) { dependency == :user(user) }
  claim not after_steps(current, steps[..at]).is_in_use(dependency)

  split_by_phase(current, wanted, scope, steps, at)
  now = after_steps(current, steps[..at])
  prove every member: Member {
    if now.members.has(member) and member.uses_of(dependency) > 0 { wanted.members.has(member) }
  } by {
    track_member(current, wanted, steps[..at], member)
  }

  prove every grant: Grant {
    if now.grants.has(grant) and grant.uses_of(dependency) > 0 { wanted.grants.has(grant) }
  } by {
    track_grant(current, wanted, steps[..at], grant)
  }
}

// Once the creations are over, everything that's wanted and in scope exists.
proof fn exists_when_assigned(
  current: Snapshot,
  wanted: Accounts,
  scope: Scope,
  steps: [Step],
  at: Int,
  name: Name,
) {
  require is_plan(steps, current, wanted, scope),
    0 <= at < steps.size,
    Phase.creations.is_before(phase(steps[at]))

  spec now = after_steps(current, steps[..at])
  claim if wanted.users.has(name) and (scope is :everyone or scope == :only(name)) {
    now.users.has(name)
  }

  claim if wanted.groups.has(name) and is_in_scope(:change(:create_group(name)), scope, wanted) {
    now.groups.has(name)
  }

  claim if wanted.roles.has(name) and scope is :everyone { now.roles.has(name) }

  split_by_phase(current, wanted, scope, steps, at)
  track_user(current, wanted, steps[..at], name)
  track_group(current, wanted, steps[..at], name)
  track_role(current, wanted, steps[..at], name)
}

proof fn accepts_next_step(
  current: Snapshot,
  wanted: Accounts,
  scope: Scope,
  steps: [Step],
  at: Int,
) {
  require is_plan(steps, current, wanted, scope), has_no_repeats(steps), wanted.is_consistent()
  require 0 <= at < steps.size
  claim after_steps(current, steps[..at]).accepts(steps[at])

  split_by_phase(current, wanted, scope, steps, at)
  done = steps[..at]
  step = steps[at]
  if step is :change(:revoke(grant)) { track_grant(current, wanted, done, grant) }
  if step is :change(:remove_member(member)) { track_member(current, wanted, done, member) }
  if step is :change(:remove_group(name)) {
    track_group(current, wanted, done, name)

    // Its grants and members went in the phase before, as they do for a role or a user.
    is_unused_when_deleted(current, wanted, scope, steps, at, :group(name))
  }

  if step is :change(:remove_role(name)) {
    track_role(current, wanted, done, name)
    is_unused_when_deleted(current, wanted, scope, steps, at, :role(name))
  }

  if step is :change(:delete_user(name)) {
    track_user(current, wanted, done, name)
    is_unused_when_deleted(current, wanted, scope, steps, at, :user(name))
  }

  if step
      is :change(:update_user(name, _) | :create_user(name, _) | :create_suspended_user(name, _)) {
    track_user(current, wanted, done, name)
  }

  if step is :change(:suspend_user(name) | :restore_user(name)) {
    track_user(current, wanted, done, name)
    track_suspension(current, wanted, done, name)
  }

  if step is :change(:create_group(name)) { track_group(current, wanted, done, name) }
  if step is :change(:create_role(name)) { track_role(current, wanted, done, name) }
  if step is :change(:add_member(member)) {
    track_member(current, wanted, done, member)
    exists_when_assigned(current, wanted, scope, steps, at, member.user)
    exists_when_assigned(current, wanted, scope, steps, at, member.group)
  }

  if step is :change(:grant(grant)) {
    track_grant(current, wanted, done, grant)
    exists_when_assigned(current, wanted, scope, steps, at, grant.role)
    exists_when_assigned(current, wanted, scope, steps, at, grant.group)
    if grant.resource is :group(target) {
      exists_when_assigned(current, wanted, scope, steps, at, target)
    }
  }

  if step is :welcome(name, _) {
    exists_when_assigned(current, wanted, scope, steps, at, name)
  }
}

proof fn needs_only_the_rest(
  current: Snapshot,
  wanted: Accounts,
  scope: Scope,
  steps: [Step],
  steps_run: Int,
  left: Snapshot,
  step: Step,
) {
  require is_plan(steps, current, wanted, scope),
    has_no_repeats(steps),
    0 <= steps_run <= steps.size
  require model_of(left).is_same(after_steps(current, steps[..steps_run]))
  claim is_needed(step, left, wanted)
    == if is_in_scope(step, scope, wanted) {
      steps[steps_run..].has(step)
    } else {
      is_needed(step, current, wanted)
    }

  done = steps[..steps_run]
  if done.find(step) is some(at) { split_by_phase(current, wanted, scope, steps, at) }
  track_need(current, wanted, done, left, step)
}

// If there's nothing to do for a user whom the file names, the directory has them.
pub proof fn empty_plan_has_its_user(current: Snapshot, wanted: Accounts, user: Name) {
  require limit(plan(current, wanted), :only(user), wanted).is_empty()
  claim current.accounts.users.has(user) == wanted.users.has(user)

  user_ends_as_wanted(current, wanted, user)
}
