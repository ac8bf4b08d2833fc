// What a plan has to be, in the terms that the planner's claims use. None of this is compiled.
import ./accounts { Accounts, Grant, Member, Name }
import ./directory { Snapshot }
import ./planner { Scope, Step }

// Whether the step closes a gap between the directory and the wanted accounts.
pub spec fn is_needed(step: Step, current: Snapshot, wanted: Accounts) -> Bool {
  held = current.accounts
  match step {
    :change(:suspend_user(name)) =>
      is_kept(name, held, wanted) and wanted.suspended.has(name) and not held.suspended.has(name)
    :change(:revoke(grant)) => held.grants.has(grant) and not wanted.grants.has(grant)
    :change(:remove_member(member)) => held.members.has(member) and not wanted.members.has(member)
    :change(:remove_group(name)) => held.groups.has(name) and not wanted.groups.has(name)
    :change(:remove_role(name)) => held.roles.has(name) and not wanted.roles.has(name)
    :change(:delete_user(name)) => held.users.has(name) and not wanted.users.has(name)
    :change(:update_user(name, contact)) =>
      wanted.users.get(name) == contact and held.users.has(name) and held.users[name] != contact
    :change(:create_user(name, contact)) => wanted.users.get(name) == contact
      and not held.users.has(name)
      and not wanted.suspended.has(name)
    :change(:create_suspended_user(name, contact)) =>
      wanted.users.get(name) == contact and not held.users.has(name) and wanted.suspended.has(name)
    :change(:create_group(name)) => wanted.groups.has(name) and not held.groups.has(name)
    :change(:create_role(name)) => wanted.roles.has(name) and not held.roles.has(name)
    :change(:add_member(member)) => wanted.members.has(member) and not held.members.has(member)
    :change(:grant(grant)) => wanted.grants.has(grant) and not held.grants.has(grant)
    :change(:restore_user(name)) =>
      is_kept(name, held, wanted) and held.suspended.has(name) and not wanted.suspended.has(name)
    :change(:set_password(_, _)) => false
    :welcome(name, contact) => wanted.users.get(name) == contact
      and not wanted.suspended.has(name)
      and (not held.users.has(name) or current.awaiting_welcome.has(name))
  }
}

spec fn is_kept(user: Name, held: Accounts, wanted: Accounts) -> Bool {
  held.users.has(user) and wanted.users.has(user)
}

// The user whose account or membership the step changes, or whom it mails.
pub spec fn user_of(step: Step) -> Name? {
  match step {
    :change(:create_user(name, _) | :create_suspended_user(name, _)) => name
    :change(:update_user(name, _) | :delete_user(name)) => name
    :change(:suspend_user(name) | :restore_user(name)) => name
    :change(:add_member(member) | :remove_member(member)) => member.user
    :change(:set_password(name, _)) | :welcome(name, _) => name
    else => none
  }
}

// A run for one user has their own steps, and creates the groups that they join.
pub spec fn is_in_scope(step: Step, scope: Scope, wanted: Accounts) -> Bool {
  :only(user) = scope else return true
  user_of(step) == user
    or (step is :change(:create_group(group)) and wanted.members.has(Member { user, group }))
}

// Every step of one phase comes before any step of the next, in this order.
pub type Phase =
  | suspensions
  | revocations
  | deletions
  | updates
  | creations
  | assignments
  | restorations
  | welcomes

pub spec fn Phase.is_before(self, other: Phase) -> Bool { Int(self) < Int(other) }

pub spec fn phase(step: Step) -> Phase {
  match step {
    :change(:suspend_user(_)) => :suspensions
    :change(:revoke(_) | :remove_member(_)) => :revocations
    :change(:remove_group(_) | :remove_role(_) | :delete_user(_)) => :deletions
    :change(:update_user(_, _)) => :updates
    :change(:create_user(_, _) | :create_suspended_user(_, _)) => :creations
    :change(:create_group(_) | :create_role(_)) => :creations
    :change(:add_member(_) | :grant(_)) => :assignments
    :change(:restore_user(_)) => :restorations
    :change(:set_password(_, _)) | :welcome(_, _) => :welcomes
  }
}

pub spec fn is_in_order(steps: [Step]) -> Bool {
  every i in 0..steps.size {
    every j in 0..i { not phase(steps[i]).is_before(phase(steps[j])) }
  }
}

pub spec fn has_no_repeats<T: Exact + Equal>(items: [T]) -> Bool {
  every i in 0..items.size {
    every j in 0..i { items[j] != items[i] }
  }
}

pub spec fn is_whole_phase(
  steps: [Step],
  which: Phase,
  current: Snapshot,
  wanted: Accounts,
) -> Bool {
  has_no_repeats(steps) and every step: Step {
    steps.has(step) == (phase(step) == which and is_needed(step, current, wanted))
  }
}

pub spec fn deletes_active(steps: [Step], current: Snapshot, user: Name) -> Bool {
  steps.has(:change(:delete_user(user)))
    and current.accounts.users.has(user)
    and not current.accounts.suspended.has(user)
}

// Once the user's own steps have run, this grant would give them its role on its resource. They
// don't have that through a group that they stay in, and the file doesn't give it to them.
pub spec fn is_unwanted_gain(grant: Grant, user: Name, held: Accounts, wanted: Accounts) -> Bool {
  held.grants.has(grant)
    and wanted.is_active(user)
    and wanted.members.has(Member { user, group: grant.group })
    and every other: Grant {
      member = Member { user, group: other.group }
      if other.role == grant.role
          and other.resource == grant.resource
          and wanted.members.has(member) {
        not wanted.grants.has(other)
          and not (held.grants.has(other) and held.members.has(member) and held.is_active(user))
      }
    }
}

pub spec fn gives_no_unwanted_role(scope: Scope, held: Accounts, wanted: Accounts) -> Bool {
  :only(user) = scope else return true
  every grant: Grant { not is_unwanted_gain(grant, user, held, wanted) }
}
