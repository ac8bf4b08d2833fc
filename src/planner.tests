import ./accounts_file { parse }
import ./fakes { today }

fn plan_text(current: Str, wanted: Str, awaiting_welcome: [Name] = []) -> List<Text> {
  snapshot = Snapshot {
    accounts: parse(current, today),
    awaiting_welcome: Set.of(awaiting_welcome),
  }

  plan(snapshot, parse(wanted, today)).map(step => step.describe())
}

test "a plan has every kind of step, in order" {
  current = """
    user ann ann@example.com Ann Lee
    user bob bob@example.com
    group ops
    group staff
    role admin
    member ann of staff
    member bob of ops
    grant admin on db to ops
    grant admin on group:ops to staff
    """

  wanted = """
    grant editor on wiki to dev
    member cy of dev
    member ann of staff
    role editor
    group staff
    group dev
    user ann ann@example.com Ann Park
    user cy cy@example.com
    """

  expect plan_text(current, wanted) == [
    "revoke admin on db from ops",
    "revoke admin on group:ops from staff",
    "remove bob from ops",
    "remove group ops",
    "remove role admin",
    "delete user bob",
    "update user ann to Ann Park <ann@example.com>",
    "create user cy as <cy@example.com>",
    "create group dev",
    "create role editor",
    "add cy to dev",
    "grant editor on wiki to dev",
    "mail cy a temporary password at cy@example.com",
  ]

  expect plan_text(wanted, wanted).is_empty()
}

expect plan_text("", "").is_empty()
expect plan_text("group a\ngroup b", "group b\ngroup a").is_empty()
expect plan_text("group a", "role a") == ["remove group a", "create role a"]

test "a welcome that's still owed goes to the address that the file has now" {
  expect plan_text("user ann typo@example.com", "user ann ann@example.com", ["ann"])
    == ["update user ann to <ann@example.com>", "mail ann a temporary password at ann@example.com"]
}

test "a user who leaves before being welcomed gets no mail" {
  expect plan_text("user ann ann@example.com", "", ["ann"]) == ["delete user ann"]
}

test "suspensions come first and restorations last, in the order of the user lines" {
  current = """
    user ann ann@example.com
    user bob bob@example.com
    user cy cy@example.com
    user di di@example.com
    suspend cy
    suspend di
    group ops
    role admin
    grant admin on db to ops
    """

  wanted = """
    suspend ann
    suspend bob
    suspend fay
    user di di@example.com
    user cy cy@example.com
    user eve eve@example.com
    user fay fay@example.com Fay Wu
    user gus gus@example.com
    user bob bob@example.com
    user ann ann@example.com Ann Lee
    group ops
    role admin
    member ann of ops
    grant admin on wiki to ops
    """

  expect plan_text(current, wanted) == [
    "suspend user bob",
    "suspend user ann",
    "revoke admin on db from ops",
    "update user ann to Ann Lee <ann@example.com>",
    "create user eve as <eve@example.com>",
    "create suspended user fay as Fay Wu <fay@example.com>",
    "create user gus as <gus@example.com>",
    "add ann to ops",
    "grant admin on wiki to ops",
    "restore user di",
    "restore user cy",
    "mail eve a temporary password at eve@example.com",
    "mail gus a temporary password at gus@example.com",
  ]
}

test "a suspended user whom the file doesn't name is deleted without being restored" {
  expect plan_text("user ann ann@example.com\nsuspend ann", "") == ["delete user ann"]
}

fn steps_for(user: Name, current: Str, wanted: Str) -> List<Text> {
  accounts = parse(wanted, today)
  steps = plan(Snapshot { accounts: parse(current, today) }, accounts)
  limit(steps, :only(user), accounts).map(step => step.describe())
}

test "a plan for one user has their steps in order, and creates just the groups that they join" {
  current = """
    user ann ann@example.com
    user bob bob@example.com
    user cy cy@example.com
    user di di@example.com
    suspend bob
    group ops
    role viewer
    member ann of ops
    member cy of ops
    grant viewer on db to ops
    """

  wanted = """
    user ann ann@example.com Ann Lee
    user bob bob@example.com
    user di di@example.com
    user eve eve@example.com
    user fay fay@example.com
    suspend ann
    suspend fay
    group ann
    group qa
    group dev
    role admin
    member ann of dev
    member eve of dev
    member eve of qa
    grant admin on db to dev
    """

  expect steps_for("ann", current, wanted) == [
    "suspend user ann",
    "remove ann from ops",
    "update user ann to Ann Lee <ann@example.com>",
    "create group dev",
    "add ann to dev",
  ]

  expect steps_for("bob", current, wanted) == ["restore user bob"]
  expect steps_for("cy", current, wanted) == ["remove cy from ops", "delete user cy"]
  expect steps_for("di", current, wanted).is_empty()
  expect steps_for("eve", current, wanted) == [
    "create user eve as <eve@example.com>",
    "create group qa",
    "create group dev",
    "add eve to dev",
    "add eve to qa",
    "mail eve a temporary password at eve@example.com",
  ]

  expect steps_for("fay", current, wanted) == ["create suspended user fay as <fay@example.com>"]
}

// Each row adds lines to a directory in which ops and dev are admins of db, and to a file without
// those grants. `gains_through` is the group that would give Ann that role against the file.
table Case       | held: Str                        | wanted: Str                            | gains_through: Name? {
  joins          | ""                               | "member ann of ops"                    | "ops"
  restored       | "member ann of ops\nsuspend ann" | "member ann of ops"                    | "ops"
  moves          | "member ann of ops"              | "member ann of dev"                    | "dev"
  other_resource | ""                               | "member ann of ops\ngrant admin on ci to ops" | "ops"
  other_group    | ""                               | "member ann of ops\ngrant admin on db to dev" | "ops"
  stays          | "member ann of ops"              | "member ann of ops"                    | none
  leaves         | "member ann of ops"              | ""                                     | none
  suspended      | ""                               | "member ann of ops\nsuspend ann"       | none
  has_it         | "member ann of ops"              | "member ann of ops\nmember ann of dev" | none
  given_it       | ""                               | "member ann of ops\nmember ann of dev\ngrant admin on db to dev" | none
}

test "a grant that's waiting to be revoked only counts if it would give the user something new" {
  case = each(Case.all)
  start = "user ann ann@example.com\ngroup ops\ngroup dev\nrole admin\n"
  held = parse("{start}grant admin on db to ops\ngrant admin on db to dev\n{case.held}", today)
  expect unwanted_gain("ann", held, parse(start + case.wanted, today))?.group == case.gains_through
}
