import ./fakes { today }

fn mistake_in(text: Str) -> Text {
  _ = parse(text, today) catch mistake { return mistake.describe() }
  "no mistake"
}

test "reads every kind of line, in any order" {
  text = """
    # Operations
    grant admin on db/prod#1 to ops
    grant admin on group:ops to ops  # They manage themselves.
    member ann of ops

    user ann ann@example.com Ann   Zoë Lee # since May
    user bot bot@example.com
    group ops
    role admin
    """

  expect parse(text, today) == Accounts {
    users: Map.of_pairs([
      ("ann", Contact { email: "ann@example.com", full_name: "Ann Zoë Lee" }),
      ("bot", Contact { email: "bot@example.com", full_name: "" }),
    ]),
    groups: Set.of(["ops"]),
    roles: Set.of(["admin"]),
    members: Set.of([Member { user: "ann", group: "ops" }]),
    grants: Set.of([
      Grant { role: "admin", resource: :outside("db/prod#1"), group: "ops" },
      Grant { role: "admin", resource: :group("ops"), group: "ops" },
    ]),
  }
}

expect parse("", today) == Accounts {}
expect parse("\u{feff}group\tops\r\ngroup ops\r\n", today) == parse("group ops", today)

test "a malformed line is refused" {
  expect mistake_in("\nusr ann")
    == "line 2: expected user, group, role, member, grant or suspend, but found 'usr'"
  expect mistake_in("user ann") == "line 1: expected 'user NAME EMAIL [FULL NAME]'"
  expect mistake_in("group ops dev") == "line 1: expected 'group NAME'"
  expect mistake_in("role") == "line 1: expected 'role NAME'"
  expect mistake_in("member ann ops") == "line 1: expected 'member USER of GROUP'"
  expect mistake_in("grant admin to ops") == "line 1: expected 'grant ROLE on RESOURCE to GROUP'"
  expect mistake_in("user ann Ann Lee") == "line 1: 'Ann' isn't an email address"
  expect mistake_in("user ann a@example.com\nuser ann b@example.com")
    == "line 2: user ann is declared twice"
}

test "a name has one spelling" {
  name = each("Ops", "\u{43e}ps", "ops\u{a0}")
  expect parse("group {name}", today) fails Mistake { line_number: 1, problem: :bad_name(_) }
}

test "a control character is refused, even in a comment" {
  text = each("user ann a@example.com \u{1b}[2K", "# Staff\ruser ann a@example.com")
  expect mistake_in(text) == "line 1: the line has a control character"
}

// An editor may show any of these as a line break, so the administrator would think ann was named.
test "no other kind of line break hides a line in a comment" {
  line_break = each("\u{b}", "\u{c}", "\u{85}", "\u{2028}", "\u{2029}")
  expect mistake_in("# Staff{line_break}user ann a@example.com")
    == "line 1: the line has a control character"
}

test "a line can only refer to what's declared" {
  start = "user ann ann@example.com\ngroup ops\nrole admin\n"
  expect mistake_in(start + "member bob of ops") == "line 4: user bob isn't declared"
  expect mistake_in(start + "member ann of dev") == "line 4: group dev isn't declared"
  expect mistake_in(start + "grant ops on db to ops") == "line 4: role ops isn't declared"
  expect mistake_in(start + "grant admin on db to dev") == "line 4: group dev isn't declared"
  expect mistake_in(start + "grant admin on group:dev to ops") == "line 4: group dev isn't declared"
}

fn is_suspended(lines: Str, day: Str) -> Bool {
  text = "{lines}\nuser ann ann@example.com\nuser bob bob@example.com"
  wanted = parse(text, Date.parse(day) else panic("it's a date"))
  expect not wanted.suspended.has("bob")
  wanted.suspended.has("ann")
}

test "a suspension covers its from day, and not its until day" {
  // Dates in this form sort as their text does.
  days: List<Str> = [
    "0000-01-01", "2027-12-31", "2028-01-01", "2028-02-29", "2028-03-01", "9999-12-31",
  ]
  for day in days {
    expect is_suspended("suspend ann  # for good", day)
    for at, from in days {
      expect is_suspended("suspend ann from {from}", day) == (from <= day)
      expect is_suspended("suspend ann until {from}", day) == (day < from)
      for until in days[at + 1..] {
        expect is_suspended("suspend ann from {from} until {until}", day) == (from <= day < until)
      }
    }
  }
}

test "a user is suspended if any of their lines covers today" {
  lines = """
    suspend ann from 2027-05-01 until 2027-09-01
    suspend ann from 2027-03-01 until 2027-06-01
    suspend ann until 2027-02-01
    suspend ann until 2027-02-01
    """

  expect is_suspended(lines, each("2027-01-31", "2027-03-01", "2027-05-15", "2027-06-01"))
  expect not is_suspended(lines, each("2027-02-01", "2027-02-28", "2027-09-01"))
}

expect parse("user from a@example.com\nsuspend from", today).suspended.has("from")

test "a suspension in any other form is refused" {
  rest = each(
    "",
    "ann bob",
    "ann from",
    "ann 2027-03-01",
    "ann From 2027-03-01",
    "ann from 2027-03-01 until",
    "ann from 2027-03-01 to 2027-09-01",
    "ann until 2027-09-01 from 2027-03-01",
    "ann from 2027-03-01 from 2027-09-01",
    "ann from 2027-03-01 until 2027-09-01 please",
  )

  expect mistake_in("user ann a@example.com\nsuspend {rest}")
    == "line 2: expected 'suspend USER [from DATE] [until DATE]'"
}

test "a date has to be a real one, written as YYYY-MM-DD" {
  date = each(
    "2027-02-29",
    "2100-02-29",
    "2027-04-31",
    "2027-13-01",
    "2027-00-10",
    "2027-01-00",
    "2027-3-1",
    "27-03-01",
    "20270301",
    "2027/03/01",
    "+027-03-01",
    "12027-03-01",
    "2027-03-01T00:00:00Z",
    "today",
  )
  period = each("from {date}", "until {date}", "from 2020-01-01 until {date}")
  expect mistake_in("user ann a@example.com\nsuspend ann {period}")
    == "line 2: '{date}' isn't a real date written as YYYY-MM-DD"
}

test "a suspension's mistakes don't depend on the day" {
  year = each(2026, 2027, 2028)
  expect mistake_in("suspend bob from {year}-01-01 until {year}-02-01")
    == "line 1: user bob isn't declared"
  expect mistake_in(
    "user ann a@example.com\nsuspend ann from {year}-01-07 until {year}-01-0{each(6, 7)}"
  ) == "line 2: the 'until' date has to be later than the 'from' date"
}

test "no text makes the parser panic" (before: Text, after: Text) {
  keyword = each("", "user ", "member ann of ", "grant admin on ", "suspend ", "suspend ann from ")
  _ = mistake_in("{keyword}{before} {after}")
}
