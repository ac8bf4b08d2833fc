// The company's accounts, as the administrator wants them or as the directory holds them.
import smtp

const name_characters = ascii_set("abcdefghijklmnopqrstuvwxyz0123456789._-")

// Names have one spelling. If "Ann" or a look-alike letter could stand beside "ann", a slip in the
// file would delete an account that it seems to name.
pub type Name = Text where not it.is_empty() and it.bytes.all(byte => name_characters.has(byte))

pub type Email = Text where smtp.Address.parse_international(it) is not none

pub data Contact { email: Email, full_name: Text }
pub data Member { user: Name, group: Name }

// What a role is held on: one of the directory's groups, or something outside it.
pub type Resource = group(Name) | outside(Text)

// Every active member of `group` holds `role` on `resource`.
pub data Grant { role: Name, resource: Resource, group: Name }

pub data Accounts {
  users: Map<Name, Contact> = Map(),
  suspended: Set<Name> = Set(),  // These users hold no role. The others are active.
  groups: Set<Name> = Set(),
  roles: Set<Name> = Set(),
  members: Set<Member> = Set(),
  grants: Set<Grant> = Set(),
}

// Something that a membership or a grant needs in order to exist.
pub type Dependency = user(Name) | group(Name) | role(Name)

pub spec fn Member.uses_of(self, dependency: Dependency) -> Int {
  Int(dependency == :user(@user)) + Int(dependency == :group(@group))
}

pub spec fn Grant.uses_of(self, dependency: Dependency) -> Int {
  Int(dependency == :role(@role))
    + Int(dependency == :group(@group))
    + Int(@resource is :group(target) and dependency == :group(target))
}

pub fn Member.dependencies(self) -> List<Dependency> {
  claim every dependency: Dependency { result.count_of(dependency) == @uses_of(dependency) }

  [:user(@user), :group(@group)]
}

pub fn Grant.dependencies(self) -> List<Dependency> {
  claim every dependency: Dependency { result.count_of(dependency) == @uses_of(dependency) }

  match @resource {
    :group(target) => [:role(@role), :group(@group), :group(target)]
    :outside(_) => [:role(@role), :group(@group)]
  }
}

pub fn Accounts.has(self, dependency: Dependency) -> Bool {
  match dependency {
    :user(name) => @users.has(name)
    :group(name) => @groups.has(name)
    :role(name) => @roles.has(name)
  }
}

pub fn Accounts.is_active(self, user: Name) -> Bool {
  @users.has(user) and not @suspended.has(user)
}

// Every suspension, membership and grant has all that it refers to.
pub spec fn Accounts.is_consistent(self) -> Bool {
  (every name in @suspended { @users.has(name) })
    and (every member in @members { @users.has(member.user) and @groups.has(member.group) })
    and every grant in @grants {
      @roles.has(grant.role)
        and @groups.has(grant.group)
        and if grant.resource is :group(target) { @groups.has(target) }
    }
}

pub fn Accounts.first_missing(self, dependencies: [Dependency]) -> Dependency? {
  claim (result is none) == every dependency in dependencies { @has(dependency) }

  for dependency in dependencies {
    if not @has(dependency) { return dependency }
  }

  none
}

pub fn Dependency.describe(self) -> Text {
  match self {
    :user(name) => "user {name}"
    :group(name) => "group {name}"
    :role(name) => "role {name}"
  }
}

pub fn Contact.describe(self) -> Text {
  if @full_name.is_empty() { "<{@email}>" } else { "{@full_name} <{@email}>" }
}

pub fn Resource.describe(self) -> Text {
  match self {
    :group(name) => "group:{name}"
    :outside(name) => name
  }
}
