fn mistake_in(text: Str) -> Text {
  _ = parse(text) catch mistake { return mistake.describe() }
  "no mistake"
}

test "reads every kind of line, in any order" {
  text = """
    # Operations
    grant admin on db/prod#1 to ops
    grant admin on group:ops to ops  # They manage themselves.
    member ann of ops

    user ann ann@example.com Ann   Zoë Lee # since May
    user bot bot@example.com
    group ops
    role admin
    """

  expect parse(text) == Accounts {
    users: Map.of_pairs([
      ("ann", Contact { email: "ann@example.com", full_name: "Ann Zoë Lee" }),
      ("bot", Contact { email: "bot@example.com", full_name: "" }),
    ]),
    groups: Set.of(["ops"]),
    roles: Set.of(["admin"]),
    members: Set.of([Member { user: "ann", group: "ops" }]),
    grants: Set.of([
      Grant { role: "admin", resource: :outside("db/prod#1"), group: "ops" },
      Grant { role: "admin", resource: :group("ops"), group: "ops" },
    ]),
  }
}

expect parse("") == Accounts {}
expect parse("\u{feff}group\tops\r\ngroup ops\r\n") == parse("group ops")

test "a malformed line is refused" {
  expect mistake_in("\nusr ann")
    == "line 2: expected user, group, role, member or grant, but found 'usr'"
  expect mistake_in("user ann") == "line 1: expected 'user NAME EMAIL [FULL NAME]'"
  expect mistake_in("group ops dev") == "line 1: expected 'group NAME'"
  expect mistake_in("role") == "line 1: expected 'role NAME'"
  expect mistake_in("member ann ops") == "line 1: expected 'member USER of GROUP'"
  expect mistake_in("grant admin to ops") == "line 1: expected 'grant ROLE on RESOURCE to GROUP'"
  expect mistake_in("user ann Ann Lee") == "line 1: 'Ann' isn't an email address"
  expect mistake_in("user ann a@example.com\nuser ann b@example.com")
    == "line 2: user ann is declared twice"
}

test "a name has one spelling" {
  name = each("Ops", "\u{43e}ps", "ops\u{a0}")
  expect parse("group {name}") fails Mistake { line_number: 1, problem: :bad_name(_) }
}

test "a control character is refused, even in a comment" {
  text = each("user ann a@example.com \u{1b}[2K", "# Staff\ruser ann a@example.com")
  expect mistake_in(text) == "line 1: the line has a control character"
}

// An editor may show any of these as a line break, so the administrator would think ann was named.
test "no other kind of line break hides a line in a comment" {
  line_break = each("\u{b}", "\u{c}", "\u{85}", "\u{2028}", "\u{2029}")
  expect mistake_in("# Staff{line_break}user ann a@example.com")
    == "line 1: the line has a control character"
}

test "a line can only refer to what's declared" {
  start = "user ann ann@example.com\ngroup ops\nrole admin\n"
  expect mistake_in(start + "member bob of ops") == "line 4: user bob isn't declared"
  expect mistake_in(start + "member ann of dev") == "line 4: group dev isn't declared"
  expect mistake_in(start + "grant ops on db to ops") == "line 4: role ops isn't declared"
  expect mistake_in(start + "grant admin on db to dev") == "line 4: group dev isn't declared"
  expect mistake_in(start + "grant admin on group:dev to ops") == "line 4: group dev isn't declared"
}

test "no text makes the parser panic" (before: Text, after: Text) {
  keyword = each("", "user ", "member ann of ", "grant admin on ")
  _ = mistake_in("{keyword}{before} {after}")
}
