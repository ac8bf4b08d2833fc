// Why a run that has read the file and the directory may be refused.
import ./accounts { Accounts, Name }
import ./directory { Snapshot }
import ./plan_rules { deletes_active, gives_no_unwanted_role }
import ./planner { Scope, Step }
import ./stopping { Stop, cannot_start }

// The folder's name may have been mistyped, and a leaver would then seem to be locked out.
pub fn no_directory(folder: Path) -> Stop {
  cannot_start("there's no directory in \"{folder.display()}\", and only a full run creates one")
}

pub spec fn is_scope_of(only: Text?, scope: Scope) -> Bool {
  if scope is :only(user) { only == user } else { only is none }
}

// Turns the word after --only into the Scope that the rest of the run goes by. A mistyped name
// would otherwise have nothing to do, and a leaver would seem to be locked out.
pub fn choose_scope(only: Text?, held: Accounts, wanted: Accounts) -> Scope {
  claim if succeeds { is_scope_of(only, result) }
  claim succeeds
    == if only is some(name) {
      Name.of(name) is some(user) and (wanted.users.has(user) or held.users.has(user))
    }

  name = only else return :everyone
  if Name.of(name) is some(user) and (wanted.users.has(user) or held.users.has(user)) {
    return :only(user)
  }

  fail cannot_start("there's no user '{name}' in the file or the directory")
}

// A file that was cut short would otherwise delete everyone who is missing from it.
pub fn refuse_active_deletions(steps: [Step], current: Snapshot) {
  claim succeeds == every user: Name { not deletes_active(steps, current, user) }

  users = planner.active_deletions(steps, current)
  first = users.first() else return
  count = users.size.with_noun("active user", "active users")
  fail Stop {
    cause: :deletes_active,
    message: "the plan would delete {count}, starting with {first}, so nothing was changed. "
      + "Suspend them first, or pass --delete-active.",
  }
}

// Revoking the grant here would take its role from the group's other members too.
pub fn refuse_unwanted_role(scope: Scope, held: Accounts, wanted: Accounts) {
  claim succeeds == gives_no_unwanted_role(scope, held, wanted)

  :only(user) = scope else return
  grant = planner.unwanted_gain(user, held, wanted) else return
  fail cannot_start(
    "the plan would give {user} a role that the file doesn't, since it leaves out "
      + "'{Step.change(:revoke(grant)).describe()}', so nothing was changed. "
      + "Run without --only, or keep that grant in the file for now."
  )
}
