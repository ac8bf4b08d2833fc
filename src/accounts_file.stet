// Reads the administrator's file of wanted accounts. README.md describes its lines.
import time { Date }
import ./accounts { Accounts, Contact, Dependency, Email, Grant, Member, Name, Resource }
import ./file_rules {
  includes, is_declared_in, is_printable, is_well_formed, is_within, repeats_no_user, says,
  words_in,
}

pub type Problem =
  | unprintable
  | unknown_keyword(Text)
  | wrong_form(expected: Text)
  | bad_name(Text)
  | bad_email(Text)
  | bad_date(Text)
  | empty_period
  | repeated_user(Name)
  | undeclared(Dependency)

pub data Mistake { line_number: Int, problem: Problem }

pub type Line =
  | blank
  | user(Name, Contact)
  | group(Name)
  | role(Name)
  | member(Member)
  | grant(Grant)
  | suspend(Name, Period)

// The days from `from` up to, but not including, `until`. A missing date is no limit on that side.
pub data Period { from: Date?, until: Date? }

fn Period.covers(self, day: Date) -> Bool {
  claim result == is_within(day, self)

  if @from is some(from) and day < from { return false }
  if @until is some(until) and day >= until { return false }
  true
}

// Returns the accounts that are wanted today. Any mistake refuses the whole file, since a line that
// was skipped would become a removal.
pub fn parse(text: Str, today: Date) -> Accounts {
  claim if succeeds { result.is_consistent() }

  // The accounts have all that the file's lines say, and nothing else.
  spec texts = text.trim_prefix("\u{feff}").lines()
  claim if succeeds {
    every line: Line {
      includes(result, line)
        == (line is not :blank | :suspend(_, _)
          and any text_line in texts { says(text_line, line) })
    }
  }

  // A user is suspended just if one of their `suspend` lines covers today.
  claim if succeeds {
    every user: Name {
      result.suspended.has(user) == any text_line in texts {
        any period: Period {
          says(text_line, :suspend(user, period)) and is_within(today, period)
        }
      }
    }
  }

  // Such a line's user has to be declared, whether or not it covers today.
  claim every text_line in texts {
    every user: Name, period: Period {
      if succeeds and says(text_line, :suspend(user, period)) { result.users.has(user) }
    }
  }

  // No line is skipped for being malformed.
  claim if succeeds {
    every text_line in texts {
      any line: Line { says(text_line, line) }
    }
  }

  // A file with no mistake is accepted.
  claim every meant: List<Line> {
    if is_well_formed(texts, meant) { succeeds }
  }

  var lines = List<Line>()
  for index, line in text.trim_prefix("\u{feff}").lines() {
    invariant lines.size == index
    invariant every at in 0..index {
      every other: Line { says(texts[at], other) == (other == lines[at]) }
    }

    lines.push(parse_line(line) catch problem { fail Mistake { line_number: index + 1, problem } })
  }

  // Lines may come in any order, so what they refer to is read first.
  prove every meant: List<Line> {
    if is_well_formed(texts, meant) { meant == lines }
  }

  prove every at in 0..texts.size { says(texts[at], lines[at]) }
  var wanted = read_declarations(lines)
  for index, line in lines {
    invariant wanted.is_consistent()
    invariant every other: Line {
      includes(wanted, other)
        == (other is not :blank | :suspend(_, _)
          and if is_declaration(other) { lines.has(other) } else { lines[..index].has(other) })
    }

    invariant every user: Name {
      wanted.suspended.has(user) == any earlier in lines[..index] { suspends(earlier, user, today) }
    }

    invariant every earlier in lines[..index] {
      if earlier is :suspend(user, _) { wanted.users.has(user) }
    }

    prove every meant: List<Line> {
      if is_well_formed(texts, meant) { is_declared_in(line, lines) }
    }

    prove every name: Name {
      if lines.has(:group(name)) { includes(wanted, :group(name)) }
    }

    prove every name: Name {
      if lines.has(:role(name)) { includes(wanted, :role(name)) }
    }

    prove every other in lines {
      if other is :user(name, _) { includes(wanted, other) and wanted.users.has(name) }
    }

    if line is :member(member) {
      prove every dependency: Dependency {
        if is_declared_in(line, lines) and member.uses_of(dependency) > 0 { wanted.has(dependency) }
      }

      check_declared(wanted, member.dependencies(), index + 1)
      wanted.members.add(member)
    } else if line is :grant(grant) {
      prove every dependency: Dependency {
        if is_declared_in(line, lines) and grant.uses_of(dependency) > 0 { wanted.has(dependency) }
      }

      check_declared(wanted, grant.dependencies(), index + 1)
      wanted.grants.add(grant)
    } else if line is :suspend(user, period) {
      check_declared(wanted, [:user(user)], index + 1)
      if period.covers(today) { wanted.suspended.add(user) }
    }
  }

  wanted
}

spec fn suspends(line: Line, user: Name, day: Date) -> Bool {
  line is :suspend(name, period) and name == user and is_within(day, period)
}

spec fn is_declaration(line: Line) -> Bool { line is :user(_, _) | :group(_) | :role(_) }

fn read_declarations(lines: [Line]) -> Accounts {
  claim if succeeds {
    result.members.is_empty() and result.grants.is_empty() and result.suspended.is_empty()
  }

  claim if succeeds {
    every line: Line {
      includes(result, line) == (is_declaration(line) and lines.has(line))
    }
  }

  claim if repeats_no_user(lines) { succeeds }

  var declared = Accounts {}
  for index, line in lines {
    invariant every other: Line {
      includes(declared, other) == (is_declaration(other) and lines[..index].has(other))
    }

    match line {
      :user(name, contact) => {
        if declared.users.has(name) {
          prove includes(declared, :user(name, declared.users[name]))
          fail Mistake { line_number: index + 1, problem: :repeated_user(name) }
        }

        declared.users[name] = contact
      }
      :group(name) => declared.groups.add(name)
      :role(name) => declared.roles.add(name)
      :blank | :member(_) | :grant(_) | :suspend(_, _) => {}
    }
  }

  declared
}

fn check_declared(declared: Accounts, dependencies: [Dependency], line_number: Int) {
  claim succeeds == every dependency in dependencies { declared.has(dependency) }

  if declared.first_missing(dependencies) is some(missing) {
    fail Mistake { line_number, problem: :undeclared(missing) }
  }
}

fn parse_line(line: Str) -> Line {
  claim if succeeds { says(line, result) }
  claim every other: Line {
    if is_printable(line) and says(line, other) { succeeds }
  }

  claim if succeeds {
    every other: Line {
      if says(line, other) { other == result }
    }
  }

  // The plan repeats these words on a terminal, where such a character could hide a step. A stray
  // carriage return could also hide the next line in a comment.
  if line.chars.any(character => character != '\t' and character.is_unsafe_to_print()) {
    fail Problem.unprintable
  }

  var words = line.words().list()
  if words.find_where(word => word.starts_with("#")) is some(comment) { words.truncate(comment) }
  prove words == words_in(line)

  match words {
    [] => :blank
    ["user", name, email, ..] => :user(parse_name(name), parse_contact(email, words[3..]))
    ["group", name] => :group(parse_name(name))
    ["role", name] => :role(parse_name(name))
    ["member", user, "of", group] =>
      :member(Member { user: parse_name(user), group: parse_name(group) })
    ["grant", role, "on", resource, "to", group] => :grant(Grant {
      role: parse_name(role),
      resource: parse_resource(resource),
      group: parse_name(group),
    })
    ["suspend", user, ..] => :suspend(parse_name(user), parse_period(words[2..]))
    [keyword, ..] =>
      fail Problem.wrong_form(form_of(keyword) else fail Problem.unknown_keyword(keyword))
  }
}

const suspend_form = "suspend USER [from DATE] [until DATE]"

table form_of(keyword: Str) -> Str? {
  "user"    => "user NAME EMAIL [FULL NAME]"
  "group"   => "group NAME"
  "role"    => "role NAME"
  "member"  => "member USER of GROUP"
  "grant"   => "grant ROLE on RESOURCE to GROUP"
  "suspend" => suspend_form
  else      => none
}

fn parse_name(word: Str) -> Name { Name.of(word) else fail Problem.bad_name(word) }

fn parse_contact(email: Str, full_name: [Str]) -> Contact {
  Contact {
    email: Email.of(email) else fail Problem.bad_email(email),
    full_name: full_name.join(" "),
  }
}

fn parse_resource(word: Str) -> Resource {
  if word.strip_prefix("group:") is some(name) { :group(parse_name(name)) } else { :outside(word) }
}

fn parse_period(words: [Str]) -> Period {
  period = match words {
    [] => Period { from: none, until: none }
    ["from", from] => Period { from: parse_date(from), until: none }
    ["until", until] => Period { from: none, until: parse_date(until) }
    ["from", from, "until", until] => Period { from: parse_date(from), until: parse_date(until) }
    else => fail Problem.wrong_form(suspend_form)
  }

  if period.from is some(from) and period.until is some(until) and until <= from {
    fail Problem.empty_period
  }

  period
}

fn parse_date(word: Str) -> Date { Date.parse(word) else fail Problem.bad_date(word) }

pub fn Mistake.describe(self) -> Text {
  reason = match @problem {
    :unprintable => "the line has a control character"
    :unknown_keyword(word) =>
      "expected user, group, role, member, grant or suspend, but found '{word}'"
    :wrong_form(expected) => "expected '{expected}'"
    :bad_name(word) => "'{word}' isn't a name, which is made of a-z, 0-9, '.', '_' and '-'"
    :bad_email(word) => "'{word}' isn't an email address"
    :bad_date(word) => "'{word}' isn't a real date written as YYYY-MM-DD"
    :empty_period => "the 'until' date has to be later than the 'from' date"
    :repeated_user(name) => "user {name} is declared twice"
    :undeclared(missing) => "{missing.describe()} isn't declared"
  }

  "line {@line_number}: {reason}"
}
