// A directory as the proofs see it, and what each step does to it. None of this is compiled.
import ./accounts { Accounts, Contact, Dependency, Grant, Member, Name }
import ./directory { Snapshot }
import ./planner { Step }

pub spec data Model {
  users: SpecMap<Name, Contact>,
  suspended: SpecSet<Name>,
  groups: SpecSet<Name>,
  roles: SpecSet<Name>,
  members: SpecSet<Member>,
  grants: SpecSet<Grant>,
  awaiting_welcome: SpecSet<Name>,
}

pub spec fn model_of(snapshot: Snapshot) -> Model {
  opaque

  // Proofs are much quicker with these than with the lists of keys below.
  spec held = snapshot.accounts
  claim every name: Name { result.users.get(name) == held.users.get(name) }
  claim every name: Name { result.suspended.has(name) == held.suspended.has(name) }
  claim every name: Name { result.groups.has(name) == held.groups.has(name) }
  claim every name: Name { result.roles.has(name) == held.roles.has(name) }
  claim every member: Member { result.members.has(member) == held.members.has(member) }
  claim every grant: Grant { result.grants.has(grant) == held.grants.has(grant) }
  claim every name: Name {
    result.awaiting_welcome.has(name) == snapshot.awaiting_welcome.has(name)
  }

  Model {
    users: SpecMap.of(snapshot.accounts.users),
    suspended: SpecSet.of(snapshot.accounts.suspended.keys()),
    groups: SpecSet.of(snapshot.accounts.groups.keys()),
    roles: SpecSet.of(snapshot.accounts.roles.keys()),
    members: SpecSet.of(snapshot.accounts.members.keys()),
    grants: SpecSet.of(snapshot.accounts.grants.keys()),
    awaiting_welcome: SpecSet.of(snapshot.awaiting_welcome.keys()),
  }
}

pub spec fn Model.empty() -> Model {
  Model {
    users: SpecMap(),
    suspended: SpecSet(),
    groups: SpecSet(),
    roles: SpecSet(),
    members: SpecSet(),
    grants: SpecSet(),
    awaiting_welcome: SpecSet(),
  }
}

pub spec fn Model.is_same(self, other: Model) -> Bool {
  (every name: Name { @users.get(name) == other.users.get(name) })
    and (every name: Name { @suspended.has(name) == other.suspended.has(name) })
    and (every name: Name { @groups.has(name) == other.groups.has(name) })
    and (every name: Name { @roles.has(name) == other.roles.has(name) })
    and (every member: Member { @members.has(member) == other.members.has(member) })
    and (every grant: Grant { @grants.has(grant) == other.grants.has(grant) })
    and (every name: Name {
      @awaiting_welcome.has(name) == other.awaiting_welcome.has(name)
    })
}

pub spec fn Model.is_active(self, user: Name) -> Bool {
  @users.has(user) and not @suspended.has(user)
}

// Whether a membership or a grant still depends on it.
pub spec fn Model.is_in_use(self, dependency: Dependency) -> Bool {
  (any member: Member { @members.has(member) and member.uses_of(dependency) > 0 })
    or any grant: Grant { @grants.has(grant) and grant.uses_of(dependency) > 0 }
}

// Whether the directory lets this step be taken now.
pub spec fn Model.accepts(self, step: Step) -> Bool {
  match step {
    :change(:revoke(grant)) => @grants.has(grant)
    :change(:remove_member(member)) => @members.has(member)
    :change(:remove_group(name)) => @groups.has(name) and not @is_in_use(:group(name))
    :change(:remove_role(name)) => @roles.has(name) and not @is_in_use(:role(name))
    :change(:delete_user(name)) => @users.has(name) and not @is_in_use(:user(name))
    :change(:create_user(name, _) | :create_suspended_user(name, _)) => not @users.has(name)
    :change(:suspend_user(name)) => @users.has(name) and not @suspended.has(name)
    :change(:restore_user(name)) => @users.has(name) and @suspended.has(name)
    :change(:create_group(name)) => not @groups.has(name)
    :change(:create_role(name)) => not @roles.has(name)
    :change(:add_member(member)) =>
      not @members.has(member) and @users.has(member.user) and @groups.has(member.group)
    :change(:grant(grant)) => not @grants.has(grant)
      and @roles.has(grant.role)
      and @groups.has(grant.group)
      and if grant.resource is :group(target) { @groups.has(target) }
    :change(:update_user(name, _) | :set_password(name, _)) | :welcome(name, _) => @users.has(name)
  }
}

pub spec fn Model.after_step(self, step: Step) -> Model {
  match step {
    :change(:revoke(grant)) => Model { ..self, grants: @grants.without(grant) }
    :change(:remove_member(member)) => Model { ..self, members: @members.without(member) }
    :change(:remove_group(name)) => Model { ..self, groups: @groups.without(name) }
    :change(:remove_role(name)) => Model { ..self, roles: @roles.without(name) }
    :change(:delete_user(name)) => Model {
      ..self,
      users: @users.without(name),
      suspended: @suspended.without(name),
      awaiting_welcome: @awaiting_welcome.without(name),
    }
    :change(:update_user(name, contact)) => Model {
      ..self,
      users: @users.with_entry(name, contact),
    }
    :change(:create_user(name, contact)) => Model {
      ..self,
      users: @users.with_entry(name, contact),
      suspended: @suspended.without(name),
      awaiting_welcome: @awaiting_welcome.with_key(name),
    }
    :change(:create_suspended_user(name, contact)) => Model {
      ..self,
      users: @users.with_entry(name, contact),
      suspended: @suspended.with_key(name),
      awaiting_welcome: @awaiting_welcome.with_key(name),
    }
    :change(:suspend_user(name)) => Model { ..self, suspended: @suspended.with_key(name) }
    :change(:restore_user(name)) => Model { ..self, suspended: @suspended.without(name) }
    :change(:create_group(name)) => Model { ..self, groups: @groups.with_key(name) }
    :change(:create_role(name)) => Model { ..self, roles: @roles.with_key(name) }
    :change(:add_member(member)) => Model { ..self, members: @members.with_key(member) }
    :change(:grant(grant)) => Model { ..self, grants: @grants.with_key(grant) }
    :change(:set_password(name, _)) | :welcome(name, _) => Model {
      ..self,
      awaiting_welcome: @awaiting_welcome.without(name),
    }
  }
}

// The directory once these steps have run.
pub spec fn after_steps(start: Snapshot, steps: [Step]) -> Model {
  last_step = steps.last() else return model_of(start)
  after_steps(start, steps[..steps.size - 1]).after_step(last_step)
}

// The directory holds just the wanted accounts, and no active user is owed a welcome.
pub spec fn Model.matches(self, wanted: Accounts) -> Bool {
  (every name: Name { @users.get(name) == wanted.users.get(name) })
    and (every name: Name {
      if @users.has(name) { @suspended.has(name) == wanted.suspended.has(name) }
    })
    and (every name: Name { @groups.has(name) == wanted.groups.has(name) })
    and (every name: Name { @roles.has(name) == wanted.roles.has(name) })
    and (every member: Member { @members.has(member) == wanted.members.has(member) })
    and (every grant: Grant { @grants.has(grant) == wanted.grants.has(grant) })
    and (every name: Name { not (@is_active(name) and @awaiting_welcome.has(name)) })
}

// The member's user holds the grant's role through it. A suspended user holds none.
pub spec fn Model.gives_role(self, member: Member, grant: Grant) -> Bool {
  member.group == grant.group
    and @members.has(member)
    and @grants.has(grant)
    and @is_active(member.user)
}

// The user holds the grant's role on its resource, through any group.
pub spec fn Model.holds_role_of(self, user: Name, grant: Grant) -> Bool {
  any other: Grant {
    other.role == grant.role
      and other.resource == grant.resource
      and @gives_role(Member { user, group: other.group }, other)
  }
}
