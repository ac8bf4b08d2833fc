// Works out the steps that take a directory to the wanted accounts.
import ./accounts { Accounts, Contact, Name }
import ./directory { Change, Snapshot }

pub type Step = change(Change) | welcome(Name, Contact)

// Removals come first, so that a run that stops halfway hasn't given a new grant to a member who is
// about to leave. Welcomes come last, so that trouble with mail doesn't hold up anyone's access.
pub fn plan(current: Snapshot, wanted: Accounts) -> List<Step> {
  removals(current.accounts, wanted)
    + additions(current.accounts, wanted)
    + welcomes(current, wanted)
}

// Grants and memberships go before what they depend on.
fn removals(current: Accounts, wanted: Accounts) -> List<Step> {
  var steps = List<Step>()
  for grant in current.grants {
    if not wanted.grants.has(grant) { steps.push(:change(:revoke(grant))) }
  }

  for member in current.members {
    if not wanted.members.has(member) { steps.push(:change(:remove_member(member))) }
  }

  for name in current.groups {
    if not wanted.groups.has(name) { steps.push(:change(:remove_group(name))) }
  }

  for name in current.roles {
    if not wanted.roles.has(name) { steps.push(:change(:remove_role(name))) }
  }

  for name, _ in current.users {
    if not wanted.users.has(name) { steps.push(:change(:delete_user(name))) }
  }

  steps
}

// Memberships and grants come after what they depend on.
fn additions(current: Accounts, wanted: Accounts) -> List<Step> {
  var steps = List<Step>()
  for name, contact in wanted.users {
    if not current.users.has(name) {
      steps.push(:change(:create_user(name, contact)))
    } else if current.users[name] != contact {
      steps.push(:change(:update_user(name, contact)))
    }
  }

  for name in wanted.groups {
    if not current.groups.has(name) { steps.push(:change(:create_group(name))) }
  }

  for name in wanted.roles {
    if not current.roles.has(name) { steps.push(:change(:create_role(name))) }
  }

  for member in wanted.members {
    if not current.members.has(member) { steps.push(:change(:add_member(member))) }
  }

  for grant in wanted.grants {
    if not current.grants.has(grant) { steps.push(:change(:grant(grant))) }
  }

  steps
}

fn welcomes(current: Snapshot, wanted: Accounts) -> List<Step> {
  var steps = List<Step>()
  for name, contact in wanted.users {
    if not current.accounts.users.has(name) or current.awaiting_welcome.has(name) {
      steps.push(:welcome(name, contact))
    }
  }

  steps
}

pub fn Step.describe(self) -> Text {
  match self {
    :change(change) => change.describe()
    :welcome(name, contact) => "mail {name} a temporary password at {contact.email}"
  }
}
