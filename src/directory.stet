// What a directory holds, and the changes that it accepts.
import json { Json }
import ./accounts { Accounts, Contact, Dependency, Grant, Member, Name }

// After `unavailable`, the change may or may not have been made.
pub port Directory {
  apply(change: Change) keeps within 1m -> done | refused(Refusal) | unavailable(reason: Text)
}

pub data Snapshot {
  accounts: Accounts = Accounts {},
  // The users who have been created, but don't have a password yet. This is how a rerun knows who
  // is still owed a welcome.
  awaiting_welcome: Set<Name> = Set(),
}

// A user who hasn't been created yet will need one too.
pub fn Snapshot.owes_welcome(self, user: Name) -> Bool {
  not @accounts.users.has(user) or @awaiting_welcome.has(user)
}

pub type Change =
  | revoke(Grant)
  | remove_member(Member)
  | remove_group(Name)
  | remove_role(Name)
  | delete_user(Name)
  | update_user(Name, Contact)
  | create_user(Name, Contact)
  | create_group(Name)
  | create_role(Name)
  | add_member(Member)
  | grant(Grant)
  | set_password(Name, hash: Text)
  | suspend_user(Name)
  | restore_user(Name)
  // This is one change, so that no crash can leave the new account active.
  | create_suspended_user(Name, Contact)

pub Change is Json { is_saved = true }

pub type Refusal =
  | already_there
  | not_there
  | missing(Dependency)
  | in_use
  | already_suspended
  | not_suspended

pub fn Change.describe(self) -> Text {
  match self {
    :revoke(grant) => "revoke {grant.role} on {grant.resource.describe()} from {grant.group}"
    :remove_member(member) => "remove {member.user} from {member.group}"
    :remove_group(name) => "remove group {name}"
    :remove_role(name) => "remove role {name}"
    :delete_user(name) => "delete user {name}"
    :update_user(name, contact) => "update user {name} to {contact.describe()}"
    :create_user(name, contact) => "create user {name} as {contact.describe()}"
    :create_group(name) => "create group {name}"
    :create_role(name) => "create role {name}"
    :add_member(member) => "add {member.user} to {member.group}"
    :grant(grant) => "grant {grant.role} on {grant.resource.describe()} to {grant.group}"
    :set_password(name, _) => "set the password of {name}"
    :suspend_user(name) => "suspend user {name}"
    :restore_user(name) => "restore user {name}"
    :create_suspended_user(name, contact) => "create suspended user {name} as {contact.describe()}"
  }
}

pub fn Refusal.describe(self) -> Text {
  match self {
    :already_there => "it's already there"
    :not_there => "it isn't there"
    :missing(dependency) => "{dependency.describe()} doesn't exist"
    :in_use => "a grant or a membership still depends on it"
    :already_suspended => "the user is already suspended"
    :not_suspended => "the user isn't suspended"
  }
}
