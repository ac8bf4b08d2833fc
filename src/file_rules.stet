// What the administrator's file says, in the terms that the parser's claims use. It follows
// README.md, and calls none of the parser's code. None of this is compiled.
import time { Date }
import ./accounts { Accounts, Name, Resource }
import ./accounts_file { Line, Period }

// A line's words, up to any comment.
pub spec fn words_in(line: [u8]) -> [List<u8>] {
  words = line.word_list()
  words[..words.find_where(word => word.starts_with("#")) else words.size]
}

spec fn spells_resource(word: [u8], resource: Resource) -> Bool {
  match resource {
    :group(name) => word == "group:" + name
    :outside(name) => word == name and not word.starts_with("group:")
  }
}

spec fn spells_date(word: [u8], date: Date) -> Bool { time.parsed_date(word) == date }

spec fn spells_period(words: [List<u8>], period: Period) -> Bool {
  match (period.from, period.until) {
    (none, none) => words.is_empty()
    (some(from), none) => words.size == 2 and words[0] == "from" and spells_date(words[1], from)
    (none, some(until)) => words.size == 2 and words[0] == "until" and spells_date(words[1], until)
    (some(from), some(until)) => words.size == 4
      and words[0] == "from"
      and spells_date(words[1], from)
      and words[2] == "until"
      and spells_date(words[3], until)
      and from < until
  }
}

pub spec fn is_within(day: Date, period: Period) -> Bool {
  (if period.from is some(from) { from <= day }) and if period.until is some(until) { day < until }
}

// Whether this is what the line's text says.
pub spec fn says(text: [u8], line: Line) -> Bool {
  words = words_in(text)
  match line {
    :blank => words.is_empty()
    :user(name, contact) => words.size >= 3
      and words[0] == "user"
      and words[1] == name
      and words[2] == contact.email
      and words[3..].join(" ") == contact.full_name
    :group(name) => words.size == 2 and words[0] == "group" and words[1] == name
    :role(name) => words.size == 2 and words[0] == "role" and words[1] == name
    :member(member) => words.size == 4
      and words[0] == "member"
      and words[1] == member.user
      and words[2] == "of"
      and words[3] == member.group
    :grant(grant) => words.size == 6
      and words[0] == "grant"
      and words[1] == grant.role
      and words[2] == "on"
      and spells_resource(words[3], grant.resource)
      and words[4] == "to"
      and words[5] == grant.group
    :suspend(user, period) => words.size >= 2
      and words[0] == "suspend"
      and words[1] == user
      and spells_period(words[2..], period)
  }
}

// The accounts have what the line asks for. A suspension depends on the day, so it has its own
// claim.
pub spec fn includes(accounts: Accounts, line: Line) -> Bool {
  match line {
    :blank | :suspend(_, _) => false
    :user(name, contact) => accounts.users.get(name) == contact
    :group(name) => accounts.groups.has(name)
    :role(name) => accounts.roles.has(name)
    :member(member) => accounts.members.has(member)
    :grant(grant) => accounts.grants.has(grant)
  }
}

pub spec fn is_printable(text: Str) -> Bool {
  every character in text.chars { character == '\t' or not character.is_unsafe_to_print() }
}

pub spec fn declares_user(line: Line, user: Name) -> Bool {
  line is :user(name, _) and name == user
}

pub spec fn repeats_no_user(lines: [Line]) -> Bool {
  every at, line in lines {
    if line is :user(name, _) {
      every earlier in lines[..at] { not declares_user(earlier, name) }
    }
  }
}

// Whatever the line refers to is declared by one of `lines`.
pub spec fn is_declared_in(line: Line, lines: [Line]) -> Bool {
  match line {
    :member(member) =>
      (any other in lines { declares_user(other, member.user) }) and lines.has(:group(member.group))
    :grant(grant) => lines.has(:role(grant.role))
      and lines.has(:group(grant.group))
      and if grant.resource is :group(target) { lines.has(:group(target)) }
    :suspend(user, _) => any other in lines { declares_user(other, user) }
    :blank | :user(_, _) | :group(_) | :role(_) => true
  }
}

// The file spells out these lines, and has no mistake.
pub spec fn is_well_formed(texts: [Str], lines: [Line]) -> Bool {
  texts.size == lines.size
    and (every at, text in texts { is_printable(text) and says(text, lines[at]) })
    and repeats_no_user(lines)
    and every line in lines { is_declared_in(line, lines) }
}
