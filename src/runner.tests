import ./accounts { Accounts, Grant }
import ./accounts_file { parse }
import ./fake_directory { FakeDirectory }
import ./fakes { FakeMailer, field_in, hash_of, it_desk, password_in, today }

with Directory = FakeDirectory.new(), Mailer = FakeMailer {}

// Generated files use only a few names, so that two of them overlap.
type Person = ann | bob | cy
type Team = ops | dev | qa
type Job = admin | viewer
type Domain = com | org

type Fact =
  | user(Person, Domain)
  | suspend(Person)
  | group(Team)
  | role(Job)
  | member(Person, Team)
  | grant(Job, on: Team?, to: Team)

// Reads a file that states these facts, and declares whatever they refer to.
fn accounts_of(facts: [Fact]) -> Accounts {
  var text = "", domains = Map<Person, Domain>()
  for fact in facts {
    match fact {
      :user(user, domain) => domains[user] = domain
      :suspend(user) => {
        if not domains.has(user) { domains[user] = :com }
        text.add("suspend {user.name}\n")
      }
      :group(group) => text.add("group {group.name}\n")
      :role(role) => text.add("role {role.name}\n")
      :member(user, group) => {
        if not domains.has(user) { domains[user] = :com }
        text.add("group {group.name}\nmember {user.name} of {group.name}\n")
      }
      :grant(role, target, group) => {
        if target is some(other) { text.add("group {other.name}\n") }
        resource = target.map(other => "group:{other.name}") else "wiki"
        text.add("role {role.name}\ngroup {group.name}\n")
        text.add("grant {role.name} on {resource} to {group.name}\n")
      }
    }
  }

  for user, domain in domains {
    text.add("user {user.name} {user.name}@example.{domain.name}\n")
  }

  parse(text, today)
}

// Fills the empty directory without going through the port, so that the changes aren't among a
// test's recorded calls. Everyone is welcomed before they're suspended.
fn FakeDirectory.fill(edit self, current: Accounts) {
  all_active = Accounts { ..current, suspended: Set() }
  for step in planner.plan(directory.Snapshot {}, all_active) {
    @make(match step {
      :change(change) => change
      :welcome(user, _) => :set_password(user, "their own")
    })
  }

  for user in current.suspended { @make(:suspend_user(user)) }
}

fn plan_for(wanted: Accounts) -> List<Step> { planner.plan(Directory.snapshot, wanted) }

fn run_full_plan(wanted: Accounts) -> Stopped? {
  run(plan_for(wanted), it_desk(), _ => {})
}

test "a plan reaches the wanted accounts, and leaves nothing to do" (from: [Fact], to: [Fact]) {
  Directory.fill(accounts_of(from))
  wanted = accounts_of(to)
  expect run_full_plan(wanted) is none
  expect Directory.snapshot.accounts == wanted
  expect plan_for(wanted).is_empty()
}

fn mentions(grant: Grant, group: Name) -> Bool {
  grant.group == group or grant.resource == :group(group)
}

test "a group's grants are revoked before it's removed" (from: [Fact], to: [Fact]) {
  current = accounts_of(from)
  Directory.fill(current)
  _ = run_full_plan(accounts_of(to))

  expect before Directory.apply(change) {
    if change is :remove_group(group) {
      every grant in current.grants {
        if mentions(grant, group) { Directory.apply(:revoke(grant)) returned :done }
      }
    }
  }
}

fn creation_of(user: Name, wanted: Accounts) -> Change {
  contact = wanted.users[user]
  if wanted.suspended.has(user) { return :create_suspended_user(user, contact) }
  :create_user(user, contact)
}

test "a user joins a group only after both exist" (from: [Fact], to: [Fact]) {
  current = accounts_of(from)
  wanted = accounts_of(to)
  Directory.fill(current)
  _ = run_full_plan(wanted)

  expect before Directory.apply(change) {
    if change is :add_member(member) {
      (current.users.has(member.user)
          or Directory.apply(creation_of(member.user, wanted)) returned :done)
        and (current.groups.has(member.group)
          or Directory.apply(:create_group(member.group)) returned :done)
    }
  }
}

test "no user or group that's still wanted is deleted" (from: [Fact], to: [Fact]) {
  Directory.fill(accounts_of(from))
  wanted = accounts_of(to)
  _ = run_full_plan(wanted)

  for user, _ in wanted.users { expect Directory.apply(:delete_user(user)) never called }
  for group in wanted.groups { expect Directory.apply(:remove_group(group)) never called }
}

test "each new user is mailed their password once, and nobody else is" (from: [Fact], to: [Fact]) {
  current = accounts_of(from)
  wanted = accounts_of(to)
  Directory.fill(current)
  _ = run_full_plan(wanted)

  expect Mailer.sent.size == wanted.users.count(
    (user, _) => not current.users.has(user) and not wanted.suspended.has(user)
  )
  for user, contact in wanted.users {
    messages = Mailer.sent.filter(message => message.to[0].address.as_str() == contact.email)
    if current.users.has(user) {
      expect messages.is_empty() and Directory.password_hashes[user] == "their own"
    } else if wanted.suspended.has(user) {
      expect messages.is_empty() and not Directory.password_hashes.has(user)
    } else {
      expect messages.size == 1
      expect Directory.password_hashes[user] == hash_of(password_in(messages[0].text))
    }
  }
}

// A `lost_reply` is a change that the directory makes, though it doesn't answer in time.
type Fault = refusal | outage | lost_reply | mail_refused | mail_unsure

// Makes this step fail. A fault in the mail can only hit a welcome.
fn arm(fault: Fault, step: Step) {
  match (fault, step) {
    (:mail_refused, :welcome(_, _)) => Mailer.send.answer_next(:not_sent("refused"))
    (:mail_unsure, :welcome(_, _)) => Mailer.send.answer_next(:timed_out)
    (:refusal, _) => Directory.apply.answer_next(:refused(:in_use))
    (:lost_reply, _) => Directory.apply.answer_next(:timed_out)
    else => Directory.apply.answer_next(:unavailable("down"))
  }
}

// Who holds which role on what, through any group.
fn access_in(state: Accounts) -> Set<(Name, Name, accounts.Resource)> {
  var access = Set<(Name, Name, accounts.Resource)>()
  for member in state.members {
    if state.suspended.has(member.user) { continue }
    for grant in state.grants {
      if grant.group == member.group { access.add((member.user, grant.role, grant.resource)) }
    }
  }

  access
}

test "a run stops at its first failure, and a rerun does only the rest" (
  from: [Fact],
  to: [Fact],
  position: u8,
  fault: Fault,
) {
  current = accounts_of(from)
  wanted = accounts_of(to)
  Directory.fill(current)

  steps = plan_for(wanted)
  if steps.is_empty() { return }
  failing = Int(position) % steps.size
  if failing == 0 { arm(fault, steps[0]) }

  var reported = List<Int>()
  stopped = run(steps, it_desk(), index => {
    reported.push(index)
    if index + 1 == failing { arm(fault, steps[failing]) }
  }) else panic("the run should have stopped")

  expect stopped.index == failing and reported == List.filled_by(failing, index => index)
  expect access_in(current).union(access_in(wanted)).has_all(access_in(Directory.snapshot.accounts))

  if fault is :lost_reply { Directory.make(Directory.apply.calls[failing].args.change) }
  rest = steps[if fault is :lost_reply { failing + 1 } else { failing }..]
  expect plan_for(wanted).size == rest.size and plan_for(wanted).all(step => rest.has(step))

  expect run_full_plan(wanted) is none
  expect Directory.snapshot.accounts == wanted and plan_for(wanted).is_empty()

  // No password was sent twice or shown, and each person's newest message has the one that works.
  messages = Mailer.send.calls.map(call => call.args.message.text)
  passwords = messages.map(message => password_in(message))
  expect Set.of(passwords).size == passwords.size
  expect not passwords.any(password => stopped.reason.contains(password))
  for user, _ in wanted.users {
    if current.users.has(user) or wanted.suspended.has(user) { continue }
    newest =
      messages.last_where(message => message.contains("name: {user}\n")) else panic("no mail")
    expect Directory.password_hashes[user] == hash_of(password_in(newest))
  }
}

// A run for a file with these facts, which is killed if it gets through this many steps.
data Attempt { facts: List<Fact>, step_limit: StepLimit? }
type StepLimit = Int where 0 <= it <= 8

test "over many runs, a suspended user gains nothing, and a welcome waits" (attempts: [Attempt]) {
  var passwords = Map<Name, Text>()  // The hash of what was mailed to each account that exists.
  for attempt in attempts {
    wanted = accounts_of(attempt.facts)
    steps = plan_for(wanted)
    for step in steps.first_items(attempt.step_limit else steps.size) {
      before = copy Directory.snapshot.accounts
      Mailer.sent.clear()
      expect run([step], it_desk(), _ => {}) is none

      after = copy Directory.snapshot.accounts
      for (user, _, _) in access_in(after).difference(access_in(before)) {
        expect not wanted.suspended.has(user)
      }

      for user in wanted.suspended { expect before.is_active(user) or not after.is_active(user) }
      for message in Mailer.sent {
        user: Name = field_in(message.text, "User name: ")
        expect after.is_active(user) and wanted.is_active(user) and not passwords.has(user)
        expect message.to[0].address.as_str() == wanted.users[user].email
        passwords[user] = hash_of(password_in(message.text))
      }

      passwords.retain((user, _) => after.users.has(user))
      expect Directory.password_hashes == passwords
    }

    if attempt.step_limit is none {
      expect Directory.snapshot.accounts == wanted and plan_for(wanted).is_empty()
      for user, _ in wanted.users { expect passwords.has(user) or wanted.suspended.has(user) }
    }
  }
}

fn plan_only(user: Name, wanted: Accounts) -> List<Step> {
  planner.limit(plan_for(wanted), :only(user), wanted)
}

// A user's details, whether they're suspended, and their groups.
fn account_in(state: Accounts, user: Name) -> (Contact?, Bool, Set<Name>) {
  groups = state.members.filter(member => member.user == user).map(member => member.group)
  (state.users.get(user), state.suspended.has(user), Set.of(groups))
}

test "a run for one user leaves the others alone, and a full run does the rest" (
  from: [Fact],
  to: [Fact],
  person: Person,
  steps_run_before: StepLimit,
) {
  Directory.fill(accounts_of(from))
  wanted = accounts_of(to)
  user: Name = person.name

  // An earlier run was killed, so some users may still be owed a welcome.
  expect run(plan_for(wanted).first_items(steps_run_before), it_desk(), _ => {}) is none
  Mailer.sent.clear()

  before = copy Directory.snapshot
  passwords = copy Directory.password_hashes
  expect run(plan_only(user, wanted), it_desk(), _ => {}) is none

  after = copy Directory.snapshot.accounts
  expect account_in(after, user) == account_in(wanted, user) and plan_only(user, wanted).is_empty()
  expect after.roles == before.accounts.roles and after.grants == before.accounts.grants
  expect after.groups == before.accounts.groups.union(account_in(wanted, user).2)
  expect Mailer.sent.all(message => field_in(message.text, "User name: ") == user)
  for other in Person.all {
    if other == person { continue }
    expect account_in(after, other.name) == account_in(before.accounts, other.name)
    expect Directory.password_hashes.get(other.name) == passwords.get(other.name)
  }

  expect run_full_plan(wanted) is none
  expect Directory.snapshot.accounts == wanted and plan_for(wanted).is_empty()
  owed = wanted.users.keys().filter(name => wanted.is_active(name) and not passwords.has(name))
  welcomed: List<Name> = Mailer.sent.map(message => field_in(message.text, "User name: "))
  expect welcomed.sorted() == owed.sorted()
}

test "a plan for one user is refused just if one of its steps would give an unwanted role" (
  from: [Fact],
  to: [Fact],
  person: Person,
) {
  current = accounts_of(from)
  wanted = accounts_of(to)
  Directory.fill(current)

  var gave_unwanted_role = false
  for step in plan_only(person.name, wanted) {
    before = access_in(Directory.snapshot.accounts)
    expect run([step], it_desk(), _ => {}) is none
    gained = access_in(Directory.snapshot.accounts).difference(before)
    if not access_in(wanted).has_all(gained) { gave_unwanted_role = true }
  }

  expect gave_unwanted_role == (planner.unwanted_gain(person.name, current, wanted) is not none)
}

test "a member who is leaving a group never gets its new grant" {
  start = "user bob bob@example.com\ngroup ops\nrole admin\n"
  Directory.fill(parse(start + "member bob of ops", today))

  expect run_full_plan(parse(start + "grant admin on db to ops", today)) is none
  expect before Directory.apply(change) {
    if change is :grant(_) {
      Directory.apply(:remove_member(accounts.Member { user: "bob", group: "ops" })) returned :done
    }
  }
}

test "a failed welcome says how far it got, and sets no password that wasn't mailed" {
  steps: List<Step> = [:welcome("ann", Contact { email: "ann@example.com", full_name: "" })]

  Mailer.send.answer_next(:not_sent("full"))
  expect run(steps, it_desk(), _ => {})?.reason == "the message wasn't sent: full"
  Mailer.send.answer_next(:unsure("cut off"))
  expect run(steps, it_desk(), _ => {})?.reason == "the message may not have been sent: cut off"
  expect Directory.apply never called

  expect run(steps, it_desk(), _ => {})?.reason
    == "the message was sent, but the directory refused: user ann doesn't exist"
}
