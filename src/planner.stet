// Works out the steps that take a directory to the wanted accounts.
import printf
import ./accounts { Accounts, Contact, Grant, Member, Name }
import ./directory { Change, Snapshot }
import ./plan_rules {
  deletes_active, has_no_repeats, is_in_order, is_in_scope, is_needed, is_unwanted_gain,
  is_whole_phase, phase,
}

pub type Step = change(Change) | welcome(Name, Contact)

// Whose steps a run carries out.
pub type Scope = everyone | only(Name)

// Suspensions and removals come first, so that a run that stops halfway hasn't given a new grant to
// a member who is about to leave. Restorations wait for the other changes, so that nobody comes
// back to roles that they're about to lose. Welcomes come last, so that trouble with mail doesn't
// hold up anyone's access.
pub fn plan(current: Snapshot, wanted: Accounts) -> List<Step> {
  // The plan has just the steps that are needed, once each and in order.
  claim every step: Step { result.has(step) == is_needed(step, current, wanted) }
  claim has_no_repeats(result) and is_in_order(result)

  // No step deletes a user or a group that's still wanted.
  claim every name, _ in wanted.users { not result.has(:change(:delete_user(name))) }
  claim every name in wanted.groups { not result.has(:change(:remove_group(name))) }

  suspensions(current, wanted)
    + revocations(current, wanted)
    + deletions(current, wanted)
    + updates(current, wanted)
    + creations(current, wanted)
    + assignments(current, wanted)
    + restorations(current, wanted)
    + welcomes(current, wanted)
}

fn suspensions(current: Snapshot, wanted: Accounts) -> List<Step> {
  claim is_whole_phase(result, :suspensions, current, wanted)

  wanted.users.keys()
    .filter(name => wanted.suspended.has(name) and current.accounts.is_active(name))
    .map(name => Step.change(:suspend_user(name)))
}

fn revocations(current: Snapshot, wanted: Accounts) -> List<Step> {
  claim is_whole_phase(result, :revocations, current, wanted)

  held = current.accounts
  only_in(held.grants, wanted.grants).map(grant => Step.change(:revoke(grant)))
    + only_in(held.members, wanted.members).map(member => Step.change(:remove_member(member)))
}

fn deletions(current: Snapshot, wanted: Accounts) -> List<Step> {
  claim is_whole_phase(result, :deletions, current, wanted)

  held = current.accounts
  groups = only_in(held.groups, wanted.groups).map(name => Step.change(:remove_group(name)))
  roles = only_in(held.roles, wanted.roles).map(name => Step.change(:remove_role(name)))
  users = users_only_in(held, wanted).map(name => Step.change(:delete_user(name)))
  prove every step: Step {
    if phase(step) == :deletions and is_needed(step, current, wanted) {
      match step {
        :change(:remove_group(_)) => groups.has(step)
        :change(:remove_role(_)) => roles.has(step)
        else => users.has(step)
      }
    }
  }

  groups + roles + users
}

fn updates(current: Snapshot, wanted: Accounts) -> List<Step> {
  claim is_whole_phase(result, :updates, current, wanted)

  held = current.accounts
  wanted.users.keys()
    .filter(name => held.users.has(name) and held.users[name] != wanted.users[name])
    .map(name => Step.change(:update_user(name, wanted.users[name])))
}

fn creations(current: Snapshot, wanted: Accounts) -> List<Step> {
  claim is_whole_phase(result, :creations, current, wanted)

  held = current.accounts
  users = users_only_in(wanted, held).map(
    name => Step.change(
      if wanted.suspended.has(name) {
        :create_suspended_user(name, wanted.users[name])
      } else {
        :create_user(name, wanted.users[name])
      }
    )
  )
  groups = only_in(wanted.groups, held.groups).map(name => Step.change(:create_group(name)))
  roles = only_in(wanted.roles, held.roles).map(name => Step.change(:create_role(name)))
  prove every step: Step {
    if phase(step) == :creations and is_needed(step, current, wanted) {
      match step {
        :change(:create_group(_)) => groups.has(step)
        :change(:create_role(_)) => roles.has(step)
        else => users.has(step)
      }
    }
  }

  users + groups + roles
}

fn assignments(current: Snapshot, wanted: Accounts) -> List<Step> {
  claim is_whole_phase(result, :assignments, current, wanted)

  held = current.accounts
  only_in(wanted.members, held.members).map(member => Step.change(:add_member(member)))
    + only_in(wanted.grants, held.grants).map(grant => Step.change(:grant(grant)))
}

fn restorations(current: Snapshot, wanted: Accounts) -> List<Step> {
  claim is_whole_phase(result, :restorations, current, wanted)

  held = current.accounts
  wanted.users.keys()
    .filter(name => held.users.has(name) and held.suspended.has(name) and wanted.is_active(name))
    .map(name => Step.change(:restore_user(name)))
}

fn welcomes(current: Snapshot, wanted: Accounts) -> List<Step> {
  claim is_whole_phase(result, :welcomes, current, wanted)

  wanted.users.keys()
    .filter(name => not wanted.suspended.has(name) and current.owes_welcome(name))
    .map(name => Step.welcome(name, wanted.users[name]))
}

fn only_in<K: Key + Copy>(these: Set<K>, others: Set<K>) -> List<K> {
  claim every key: K { result.has(key) == (these.has(key) and not others.has(key)) }
  claim has_no_repeats(result)

  these.keys().filter(key => not others.has(key))
}

fn users_only_in(these: Accounts, others: Accounts) -> List<Name> {
  claim every name: Name {
    result.has(name) == (these.users.has(name) and not others.users.has(name))
  }

  claim has_no_repeats(result)

  these.users.keys().filter(name => not others.users.has(name))
}

// The steps of a full plan that a run with this scope carries out.
pub fn limit(take steps: List<Step>, scope: Scope, wanted: Accounts) -> List<Step> {
  claim result == (old steps).filter(step => is_in_scope(step, scope, wanted))
  claim if scope is :everyone { result == old steps }
  claim every step: Step {
    result.has(step) == ((old steps).has(step) and is_in_scope(step, scope, wanted))
  }

  claim if has_no_repeats(old steps) { has_no_repeats(result) }
  claim if is_in_order(old steps) { is_in_order(result) }

  if scope is :only(user) { steps.retain(step => step.is_for(user, wanted)) }
  steps
}

fn Step.is_for(self, user: Name, wanted: Accounts) -> Bool {
  match self {
    :change(:create_user(name, _) | :create_suspended_user(name, _) | :update_user(name, _)) =>
      name == user
    :change(:suspend_user(name) | :restore_user(name) | :delete_user(name)) => name == user
    :change(:set_password(name, _)) | :welcome(name, _) => name == user
    :change(:add_member(member) | :remove_member(member)) => member.user == user
    // A new group has no members yet, so they're about to join it.
    :change(:create_group(group)) => wanted.members.has(Member { user, group })
    :change(:remove_group(_) | :create_role(_) | :remove_role(_) | :grant(_) | :revoke(_)) => false
  }
}

// A full plan revokes grants before it adds or restores anyone, but a plan for one user revokes
// none. This finds a grant that would therefore give them a role that they aren't meant to have.
pub fn unwanted_gain(user: Name, held: Accounts, wanted: Accounts) -> Grant? {
  claim if result is some(grant) {
    is_unwanted_gain(grant, user, held, wanted)
  } else {
    every grant: Grant { not is_unwanted_gain(grant, user, held, wanted) }
  }

  if not wanted.is_active(user) { return none }

  reached = grants_through(held.grants.keys(), user, wanted.members)
  kept = if held.is_active(user) { grants_through(reached, user, held.members) } else { [] }
  given = grants_through(wanted.grants.keys(), user, wanted.members)
  harmless = kept + given
  prove every grant: Grant, other: Grant {
    if harmless.has(other) and other.role == grant.role and other.resource == grant.resource {
      not is_unwanted_gain(grant, user, held, wanted)
    }
  }

  allowed = Set.of(harmless.map(grant => (grant.role, grant.resource)))
  prove every grant: Grant {
    if allowed.has((grant.role, grant.resource)) { not is_unwanted_gain(grant, user, held, wanted) }
  }

  reached.first_where(grant => not allowed.has((grant.role, grant.resource)))
}

fn grants_through(grants: [Grant], user: Name, members: Set<Member>) -> List<Grant> {
  claim every grant: Grant {
    result.has(grant) == (grants.has(grant) and members.has(Member { user, group: grant.group }))
  }

  grants.filter(grant => members.has(Member { user, group: grant.group }))
}

// The users whom these steps delete though they're active in the directory, in the steps' order.
pub fn active_deletions(steps: [Step], current: Snapshot) -> List<Name> {
  claim every name: Name { result.has(name) == deletes_active(steps, current, name) }

  steps.filter_map(step => {
    if step is :change(:delete_user(name)) and current.accounts.is_active(name) {
      name
    } else {
      none
    }
  })
}

pub fn Step.describe(self) -> Text {
  match self {
    // Unlike the file, the directory may hold characters that could hide a step on a terminal.
    :change(change) => printf.replace_control_chars(change.describe())
    :welcome(name, contact) => "mail {name} a temporary password at {contact.email}"
  }
}
