import ./accounts { Contact, Grant, Member }

const contact = Contact { email: "ann@example.com", full_name: "Ann" }
const member = Member { user: "ann", group: "ops" }
const grant = Grant { role: "admin", resource: :group("dev"), group: "ops" }

const basics: List<Change> = [
  :create_user("ann", contact),
  :create_group("ops"),
  :create_group("dev"),
  :create_role("admin"),
]

fn directory_after(changes: [Change]) -> FakeDirectory {
  var fake = FakeDirectory.new()
  for change in changes { fake.make(change) }
  fake
}

fn expect_refusal(earlier: [Change], change: Change, expected: Refusal) {
  var fake = directory_after(earlier)
  answer = with Directory = edit fake { Directory.apply(change) }
  expect answer == :refused(expected)
  expect fake == directory_after(earlier)
}

test "nothing is removed while a grant or a membership depends on it" {
  expect_refusal(basics + [:add_member(member)], :delete_user("ann"), :in_use)
  expect_refusal(basics + [:add_member(member)], :remove_group("ops"), :in_use)
  expect_refusal(basics + [:grant(grant)], :remove_group("ops"), :in_use)
  expect_refusal(basics + [:grant(grant)], :remove_group("dev"), :in_use)
  expect_refusal(basics + [:grant(grant)], :remove_role("admin"), :in_use)
  expect_refusal(
    basics + [:grant(grant), :add_member(member), :revoke(grant)],
    :remove_group("ops"),
    :in_use,
  )
}

test "a group with a grant on itself can go once that's revoked, and no sooner" {
  on_itself = Grant { ..grant, resource: :group("ops") }
  expect_refusal(basics + [:grant(on_itself)], :remove_group("ops"), :in_use)
  expect_refusal(
    basics + [:grant(on_itself), :grant(grant), :revoke(on_itself)],
    :remove_group("ops"),
    :in_use,
  )

  fake = directory_after(basics + [:grant(on_itself), :revoke(on_itself), :remove_group("ops")])
  expect not fake.snapshot.accounts.groups.has("ops")
}

test "nothing is added before what it depends on" {
  expect_refusal(basics[1..], :add_member(member), :missing(:user("ann")))
  expect_refusal(basics[..1], :add_member(member), :missing(:group("ops")))
  expect_refusal(basics[..3], :grant(grant), :missing(:role("admin")))
  expect_refusal(basics + [:remove_group("dev")], :grant(grant), :missing(:group("dev")))
  expect_refusal([], :update_user("ann", contact), :missing(:user("ann")))
  expect_refusal([], :set_password("ann", "hash"), :missing(:user("ann")))
}

test "nothing is added or removed twice" {
  additions = basics + [:add_member(member), :grant(grant)]
  for addition in additions { expect_refusal(additions, addition, :already_there) }

  removals: List<Change> = [
    :revoke(grant),
    :remove_member(member),
    :remove_group("ops"),
    :remove_group("dev"),
    :remove_role("admin"),
    :delete_user("ann"),
  ]

  expect directory_after(additions + removals).snapshot == Snapshot {}
  for removal in removals { expect_refusal(additions + removals, removal, :not_there) }
}

test "a new user awaits a welcome, and doesn't inherit a namesake's password" {
  var fake = directory_after(basics + [:set_password("ann", "hash")])
  expect fake.snapshot.awaiting_welcome.is_empty()

  fake.make(:delete_user("ann"))
  fake.make(:create_user("ann", contact))
  expect fake.snapshot.awaiting_welcome.has("ann")
  expect fake.password_hashes.is_empty()
}

test "only an active user is suspended, and only a suspended one is restored" {
  expect_refusal([], :suspend_user("ann"), :missing(:user("ann")))
  expect_refusal([], :restore_user("ann"), :missing(:user("ann")))
  expect_refusal(basics, :restore_user("ann"), :not_suspended)
  expect_refusal(basics + [:suspend_user("ann")], :suspend_user("ann"), :already_suspended)
  expect_refusal(basics, :create_suspended_user("ann", contact), :already_there)
}

test "a suspended user keeps their password and their memberships" {
  working = basics + [:add_member(member), :set_password("ann", "hash")]
  var fake = directory_after(working + [:suspend_user("ann")])
  expect fake.snapshot.accounts.suspended.has("ann")
  expect fake.password_hashes["ann"] == "hash" and fake.snapshot.accounts.members.has(member)

  fake.make(:restore_user("ann"))
  expect fake == directory_after(working)
}

test "a user who is created suspended still awaits a welcome once they're restored" {
  var fake = directory_after([:create_suspended_user("ann", contact)])
  expect fake.snapshot.accounts.suspended.has("ann")

  fake.make(:restore_user("ann"))
  expect fake == directory_after([:create_user("ann", contact)])
}

test "a new user doesn't inherit a namesake's suspension" {
  namesake = basics + [:set_password("ann", "hash"), :suspend_user("ann"), :delete_user("ann")]
  expect directory_after(namesake + [:create_user("ann", contact)]) == directory_after(basics)
}
