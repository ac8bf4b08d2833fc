// A directory in memory. Like a real one, it refuses a change that comes out of order.
import ./accounts { Accounts, Contact, Dependency, Grant, Member, Name }
import ./directory { Change, Directory, Refusal, Snapshot }
import ./directory_model { model_of }

pub type FakeDirectory {
  pub readonly snapshot: Snapshot,
  pub readonly password_hashes: Map<Name, Text>,
  // How many grants and memberships need each user, group and role, so that a removal doesn't have
  // to search them all.
  dependents: Map<Dependency, Int>,
}
  // No suspension, membership or grant is ever left without what it refers to.
  claim @snapshot.accounts.is_consistent()
  // So a removal is refused just when something still depends on it.
  claim every dependency: Dependency {
    count_in(@dependents, dependency)
      == uses_of(dependency, @snapshot.accounts.members, @snapshot.accounts.grants)
  }

  // The users who have a password are just those who aren't owed a welcome.
  claim every user: Name {
    @password_hashes.has(user)
      == (@snapshot.accounts.users.has(user) and not @snapshot.awaiting_welcome.has(user))
  }

spec fn count_in(dependents: Map<Dependency, Int>, dependency: Dependency) -> Int {
  dependents.get(dependency) else 0
}

// A grant on its own group uses that group twice.
spec fn uses_of(dependency: Dependency, members: Set<Member>, grants: Set<Grant>) -> Int {
  members.keys().sum(member => member.uses_of(dependency))
    + grants.keys().sum(grant => grant.uses_of(dependency))
}

pub fn FakeDirectory.new() -> FakeDirectory {
  FakeDirectory { snapshot: Snapshot {}, password_hashes: Map(), dependents: Map() }
}

pub FakeDirectory is Directory {
  fn apply(edit self, change: Change) -> Directory.apply {
    @make(change) catch refusal { return :refused(refusal) }
    :done
  }
}

// Makes the change, or fails with a Refusal and changes nothing.
pub fn FakeDirectory.make(edit self, change: Change) {
  // It accepts just the changes that the proofs about plans expect, and does just what they assume.
  claim succeeds == model_of(old @snapshot).accepts(:change(change))
  claim if succeeds {
    model_of(@snapshot).is_same(model_of(old @snapshot).after_step(:change(change)))
  } by {
    now = model_of(@snapshot)
    expected = model_of(old @snapshot).after_step(:change(change))

    // Comparing one part at a time is much quicker.
    prove every name: Name { now.users.get(name) == expected.users.get(name) }
    prove every name: Name { now.suspended.has(name) == expected.suspended.has(name) }
    prove every name: Name { now.groups.has(name) == expected.groups.has(name) }
    prove every name: Name { now.roles.has(name) == expected.roles.has(name) }
    prove every member: Member { now.members.has(member) == expected.members.has(member) }
    prove every grant: Grant { now.grants.has(grant) == expected.grants.has(grant) }
    prove every name: Name {
      now.awaiting_welcome.has(name) == expected.awaiting_welcome.has(name)
    }
  }

  claim if fails { identical(self, old self) }

  // A user's password changes only when it's set for that user, or they're deleted.
  claim every user: Name {
    if succeeds {
      @password_hashes.get(user) == match change {
        :set_password(name, hash) if name == user => some(hash)
        :delete_user(name) if name == user => none
        else => (old @password_hashes).get(user)
      }
    }
  }

  match change {
    :revoke(grant) => {
      if not @snapshot.accounts.grants.swap_remove(grant) { fail Refusal.not_there }
      count_dependent(edit @dependents, grant.dependencies(), -1)
    }
    :remove_member(member) => {
      if not @snapshot.accounts.members.swap_remove(member) { fail Refusal.not_there }
      count_dependent(edit @dependents, member.dependencies(), -1)
    }
    :remove_group(name) => {
      @check_removable(:group(name))
      @snapshot.accounts.groups.swap_remove(name)
    }
    :remove_role(name) => {
      @check_removable(:role(name))
      @snapshot.accounts.roles.swap_remove(name)
    }
    :delete_user(name) => {
      @check_removable(:user(name))
      _ = @snapshot.accounts.users.swap_remove(name)
      @snapshot.accounts.suspended.swap_remove(name)
      _ = @password_hashes.swap_remove(name)
      @snapshot.awaiting_welcome.swap_remove(name)
    }
    :update_user(name, contact) => {
      @check_present([:user(name)])
      @snapshot.accounts.users[name] = contact
    }
    :create_user(name, contact) => @add_user(name, contact)
    :create_suspended_user(name, contact) => {
      @add_user(name, contact)
      @snapshot.accounts.suspended.add(name)
    }
    :suspend_user(name) => {
      @check_present([:user(name)])
      if not @snapshot.accounts.suspended.add(name) { fail Refusal.already_suspended }
    }
    :restore_user(name) => {
      @check_present([:user(name)])
      if not @snapshot.accounts.suspended.swap_remove(name) { fail Refusal.not_suspended }
    }
    :create_group(name) => if not @snapshot.accounts.groups.add(name) { fail Refusal.already_there }
    :create_role(name) => if not @snapshot.accounts.roles.add(name) { fail Refusal.already_there }
    :add_member(member) => {
      @check_present(member.dependencies())
      if not @snapshot.accounts.members.add(member) { fail Refusal.already_there }
      count_dependent(edit @dependents, member.dependencies(), 1)
    }
    :grant(grant) => {
      @check_present(grant.dependencies())
      if not @snapshot.accounts.grants.add(grant) { fail Refusal.already_there }
      count_dependent(edit @dependents, grant.dependencies(), 1)
    }
    :set_password(name, hash) => {
      @check_present([:user(name)])
      @password_hashes[name] = hash
      @snapshot.awaiting_welcome.swap_remove(name)
    }
  }
}

fn FakeDirectory.add_user(edit self, name: Name, contact: Contact) {
  if @snapshot.accounts.users.has(name) { fail Refusal.already_there }
  @snapshot.accounts.users[name] = contact
  @snapshot.awaiting_welcome.add(name)
}

fn FakeDirectory.check_present(self, dependencies: [Dependency]) {
  if @snapshot.accounts.first_missing(dependencies) is some(missing) {
    fail Refusal.missing(missing)
  }
}

fn FakeDirectory.check_removable(self, dependency: Dependency) {
  claim succeeds
    == (@snapshot.accounts.has(dependency) and not model_of(@snapshot).is_in_use(dependency))

  if not @snapshot.accounts.has(dependency) { fail Refusal.not_there }
  if @dependents.get(dependency) is some(count) and count > 0 { fail Refusal.in_use }
}

fn count_dependent(
  edit dependents: Map<Dependency, Int>,
  dependencies: [Dependency],
  difference: Int,
) {
  claim every other: Dependency {
    count_in(dependents, other)
      == count_in(old dependents, other) + difference * dependencies.count_of(other)
  }

  for dependency in dependencies { dependents.get_or_insert(dependency, 0) += difference }
}
