import ./accounts { Accounts, Grant }
import ./accounts_file { parse }
import ./fake_directory { FakeDirectory }
import ./fakes { FakeMailer, hash_of, it_desk, password_in }
import ./mail_out { Mailer }

with Directory = FakeDirectory.new(), Mailer = FakeMailer {}

// Generated files use only a few names, so that two of them overlap.
type Person = ann | bob | cy
type Team = ops | dev | qa
type Job = admin | viewer
type Domain = com | org

type Fact =
  | user(Person, Domain)
  | group(Team)
  | role(Job)
  | member(Person, Team)
  | grant(Job, on: Team?, to: Team)

// Reads a file that states these facts, and declares whatever they refer to.
fn accounts_of(facts: [Fact]) -> Accounts {
  var text = "", domains = Map<Person, Domain>()
  for fact in facts {
    match fact {
      :user(user, domain) => domains[user] = domain
      :group(group) => text.add("group {group.name}\n")
      :role(role) => text.add("role {role.name}\n")
      :member(user, group) => {
        if not domains.has(user) { domains[user] = :com }
        text.add("group {group.name}\nmember {user.name} of {group.name}\n")
      }
      :grant(role, target, group) => {
        if target is some(other) { text.add("group {other.name}\n") }
        resource = target.map(other => "group:{other.name}") else "wiki"
        text.add("role {role.name}\ngroup {group.name}\n")
        text.add("grant {role.name} on {resource} to {group.name}\n")
      }
    }
  }

  for user, domain in domains {
    text.add("user {user.name} {user.name}@example.{domain.name}\n")
  }

  parse(text)
}

// The changes that fill an empty directory. A test makes them without going through the port, so
// that they aren't among its recorded calls.
fn changes_to_build(current: Accounts) -> List<Change> {
  planner.plan(directory.Snapshot {}, current).map(step => match step {
    :change(change) => change
    :welcome(user, _) => :set_password(user, "their own")
  })
}

fn plan_for(wanted: Accounts) -> List<Step> { planner.plan(Directory.snapshot, wanted) }

fn reconcile(wanted: Accounts) -> Stopped? {
  run(plan_for(wanted), it_desk(), _ => {})
}

test "a plan reaches the wanted accounts, and leaves nothing to do" (from: [Fact], to: [Fact]) {
  for setup in changes_to_build(accounts_of(from)) { Directory.make(setup) }
  wanted = accounts_of(to)
  expect reconcile(wanted) is none
  expect Directory.snapshot.accounts == wanted
  expect plan_for(wanted).is_empty()
}

fn mentions(grant: Grant, group: Name) -> Bool {
  grant.group == group or grant.resource == :group(group)
}

test "a group's grants are revoked before it's removed" (from: [Fact], to: [Fact]) {
  current = accounts_of(from)
  for setup in changes_to_build(current) { Directory.make(setup) }
  _ = reconcile(accounts_of(to))

  expect before Directory.apply(change) {
    if change is :remove_group(group) {
      every grant in current.grants {
        if mentions(grant, group) { Directory.apply(:revoke(grant)) returned :done }
      }
    }
  }
}

test "a user joins a group only after both exist" (from: [Fact], to: [Fact]) {
  current = accounts_of(from)
  wanted = accounts_of(to)
  for setup in changes_to_build(current) { Directory.make(setup) }
  _ = reconcile(wanted)

  expect before Directory.apply(change) {
    if change is :add_member(member) {
      (current.users.has(member.user)
          or Directory.apply(:create_user(member.user, wanted.users[member.user])) returned :done)
        and (current.groups.has(member.group)
          or Directory.apply(:create_group(member.group)) returned :done)
    }
  }
}

test "no user or group that's still wanted is deleted" (from: [Fact], to: [Fact]) {
  for setup in changes_to_build(accounts_of(from)) { Directory.make(setup) }
  wanted = accounts_of(to)
  _ = reconcile(wanted)

  for user, _ in wanted.users { expect Directory.apply(:delete_user(user)) never called }
  for group in wanted.groups { expect Directory.apply(:remove_group(group)) never called }
}

test "each new user is mailed their password once, and nobody else is" (from: [Fact], to: [Fact]) {
  current = accounts_of(from)
  wanted = accounts_of(to)
  for setup in changes_to_build(current) { Directory.make(setup) }
  _ = reconcile(wanted)

  expect Mailer.sent.size == wanted.users.count((user, _) => not current.users.has(user))
  for user, contact in wanted.users {
    messages = Mailer.sent.filter(message => message.to[0].address.as_str() == contact.email)
    if current.users.has(user) {
      expect messages.is_empty() and Directory.password_hashes[user] == "their own"
    } else {
      expect messages.size == 1
      expect Directory.password_hashes[user] == hash_of(password_in(messages[0].text))
    }
  }
}
