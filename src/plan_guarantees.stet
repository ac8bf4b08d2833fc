// What every plan guarantees. These are the rules about plans that README.md calls proved. Each is
// stated by its `require` and `claim` lines, and the rest only guides the prover. None of this is
// compiled.
part one_user_guarantees, plan_lemmas

import time { Date }
import ./accounts { Accounts, Contact, Dependency, Grant, Member, Name }
import ./accounts_file { parse }
import ./directory { Snapshot }
import ./directory_model { after_steps, model_of }
import ./fake_directory { FakeDirectory }
import ./file_rules { words_in }
import ./plan_rules {
  Phase, deletes_active, gives_no_unwanted_role, has_no_repeats, is_in_order, is_in_scope,
  is_needed, is_unwanted_gain, phase,
}
import ./planner { Scope, Step, limit, plan }

// If any line of the file starts with `user NAME` or `group NAME`, the plan doesn't delete that
// user or group, whatever else is on the line.
pub proof fn keeps_what_the_file_names(
  text: Str,
  today: Date,
  current: Snapshot,
  at: Int,
  name: Name,
) {
  spec lines = text.trim_prefix("\u{feff}").lines()
  spec words = words_in(lines[at])

  require 0 <= at < lines.size, words.size >= 2, words[1] == name

  claim if parse(text, today) returns wanted and words[0] == "user" {
    not plan(current, wanted).has(:change(:delete_user(name)))
  }

  claim if parse(text, today) returns wanted and words[0] == "group" {
    not plan(current, wanted).has(:change(:remove_group(name)))
  }
}

// The directory accepts each step of a plan when its turn comes.
pub proof fn every_step_is_accepted(current: Snapshot, wanted: Accounts, scope: Scope, at: Int) {
  spec steps = limit(plan(current, wanted), scope, wanted)

  require wanted.is_consistent(), 0 <= at < steps.size

  claim after_steps(current, steps[..at]).accepts(steps[at])

  accepts_next_step(current, wanted, scope, steps, at)
}

// Applying the plan yields the wanted accounts.
pub proof fn plan_yields_wanted(current: Snapshot, wanted: Accounts) {
  claim after_steps(current, plan(current, wanted)).matches(wanted) by {
    reaches_wanted(current, wanted, plan(current, wanted))
  }
}

// Planning again then yields no steps.
pub proof fn nothing_left_to_plan(current: Snapshot, wanted: Accounts) {
  require model_of(current).matches(wanted)
  claim plan(current, wanted).is_empty() by {
    steps = plan(current, wanted)
    prove every step: Step { not is_needed(step, current, wanted) }
    prove if steps.size > 0 { steps.has(steps[0]) }
  }
}

// Wherever a run stops, the next plan for the same file and scope has all the steps that didn't
// run, and no others. Those of one phase may come in another order.
pub proof fn rerun_does_only_the_rest(
  current: Snapshot,
  wanted: Accounts,
  scope: Scope,
  steps_run: Int,
  left: Snapshot,
) {
  spec steps = limit(plan(current, wanted), scope, wanted)

  require 0 <= steps_run <= steps.size
  require model_of(left).is_same(after_steps(current, steps[..steps_run]))

  spec rerun = limit(plan(left, wanted), scope, wanted)
  claim every step: Step { rerun.has(step) == steps[steps_run..].has(step) } by {
    needs_only_the_rest(current, wanted, scope, steps, steps_run, left, step)
  }

  // So no step that ran is done again.
  claim every step in steps[..steps_run] { not rerun.has(step) }
}

// A group is removed only after every grant that depends on it.
pub proof fn grants_go_before_their_group(
  current: Snapshot,
  wanted: Accounts,
  scope: Scope,
  at: Int,
  group: Name,
  grant: Grant,
) {
  spec steps = limit(plan(current, wanted), scope, wanted)

  require wanted.is_consistent(), 0 <= at < steps.size, steps[at] == :change(:remove_group(group))
  require grant.group == group or grant.resource == :group(group)

  claim not after_steps(current, steps[..at]).grants.has(grant)

  split_by_phase(current, wanted, scope, steps, at)
  track_grant(current, wanted, steps[..at], grant)
}

// A user is added to a group only after both exist.
pub proof fn both_exist_before_joining(
  current: Snapshot,
  wanted: Accounts,
  scope: Scope,
  at: Int,
  member: Member,
) {
  spec steps = limit(plan(current, wanted), scope, wanted)

  require wanted.is_consistent(), 0 <= at < steps.size, steps[at] == :change(:add_member(member))

  claim after_steps(current, steps[..at]).users.has(member.user)
  claim after_steps(current, steps[..at]).groups.has(member.group)

  split_by_phase(current, wanted, scope, steps, at)
  track_user(current, wanted, steps[..at], member.user)
  track_group(current, wanted, steps[..at], member.group)
}

spec fn is_meant_to_hold(wanted: Accounts, user: Name, grant: Grant) -> Bool {
  wanted.is_active(user) and any other in wanted.grants {
    other.role == grant.role
      and other.resource == grant.resource
      and wanted.members.has(Member { user, group: other.group })
  }
}

// Wherever a plan that isn't refused stops, nobody holds a role that they neither had before nor
// are meant to have. This is rule 7 in NOTES.md.
pub proof fn no_unwanted_role(
  current: Snapshot,
  wanted: Accounts,
  scope: Scope,
  steps_run: Int,
  member: Member,
  grant: Grant,
) {
  spec steps = limit(plan(current, wanted), scope, wanted)

  require 0 <= steps_run <= steps.size, gives_no_unwanted_role(scope, current.accounts, wanted)

  spec stopped = after_steps(current, steps[..steps_run])
  spec holds_role = wanted.is_consistent() and stopped.gives_role(member, grant)
  claim if holds_role {
    model_of(current).holds_role_of(member.user, grant)
      or is_meant_to_hold(wanted, member.user, grant)
  }

  // A full plan is never refused for this, and promises more. They had the role, or are meant to
  // have it, through that very group.
  spec is_wanted = wanted.members.has(member) and wanted.grants.has(grant)
  claim if scope is :everyone and holds_role {
    model_of(current).gives_role(member, grant)
      or (is_wanted and not wanted.suspended.has(member.user))
  }

  // Nor does a full plan rely on a suspension for that. Even for a suspended user, a membership and
  // a grant are only there together if both were there at the start, or both are wanted.
  claim if scope is :everyone and stopped.members.has(member) and stopped.grants.has(grant) {
    (current.accounts.members.has(member) and current.accounts.grants.has(grant)) or is_wanted
  }

  if steps_run > 0 { split_by_phase(current, wanted, scope, steps, steps_run - 1) }
  track_member(current, wanted, steps[..steps_run], member)
  track_grant(current, wanted, steps[..steps_run], grant)
  track_user(current, wanted, steps[..steps_run], member.user)
  track_suspension(current, wanted, steps[..steps_run], member.user)
  if scope is :only(user) and holds_role {
    // A plan for one user changes no grant, so only that user can gain a role.
    if member.user != user {
      others_are_left_alone(current, wanted, user, steps_run, member.user)
    }

    prove model_of(current).gives_role(member, grant)
      or (member.user == user and wanted.is_active(user) and wanted.members.has(member))
    prove not is_unwanted_gain(grant, user, current.accounts, wanted)
  }
}

// No step makes active, gives a role to or welcomes someone whom the file suspends today.
pub proof fn suspended_user_gains_nothing(
  current: Snapshot,
  wanted: Accounts,
  scope: Scope,
  at: Int,
  user: Name,
) {
  spec steps = limit(plan(current, wanted), scope, wanted)

  require wanted.is_consistent(), wanted.suspended.has(user), 0 <= at < steps.size

  spec earlier = after_steps(current, steps[..at])
  spec later = earlier.after_step(steps[at])
  claim if later.is_active(user) { earlier.is_active(user) }
  claim every member: Member, grant: Grant {
    if member.user == user and later.gives_role(member, grant) { earlier.gives_role(member, grant) }
  }

  claim not (steps[at] is :welcome(name, _) and name == user)

  split_by_phase(current, wanted, scope, steps, at)
  track_suspension(current, wanted, steps[..at], user)
}

// A suspended joiner's welcome isn't forgotten, so the plan that restores them has it.
pub proof fn welcome_waits(current: Snapshot, wanted: Accounts, scope: Scope, user: Name) {
  require wanted.is_consistent(), wanted.suspended.has(user)
  require not current.accounts.users.has(user) or current.awaiting_welcome.has(user)
  require scope is :everyone or scope == :only(user)

  spec steps = limit(plan(current, wanted), scope, wanted)
  claim after_steps(current, steps).awaiting_welcome.has(user)

  track_welcome(current, wanted, steps, user)
}

// If a plan passes the check on deletions, each user is suspended at the moment they're deleted.
pub proof fn deleted_user_is_suspended(
  current: Snapshot,
  wanted: Accounts,
  scope: Scope,
  at: Int,
  user: Name,
) {
  spec steps = limit(plan(current, wanted), scope, wanted)

  require 0 <= at < steps.size, steps[at] == :change(:delete_user(user))
  require not deletes_active(steps, current, user)

  claim after_steps(current, steps[..at]).suspended.has(user)

  track_suspension(current, wanted, steps[..at], user)
}

// A password changes only when it's set or its user is deleted. No plan does either to someone who
// has one and is still in the file, whether it suspends them, restores them or does neither.
pub proof fn password_is_kept(fake: FakeDirectory, wanted: Accounts, user: Name) {
  require fake.password_hashes.has(user), wanted.users.has(user)
  claim every step in plan(fake.snapshot, wanted) {
    not (step is :welcome(name, _) | :change(:set_password(name, _) | :delete_user(name))
      and name == user)
  }
}
