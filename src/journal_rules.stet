// What a journal's text means, in the terms that the journal's claims use. None of this is
// compiled.
import json
import ./directory { Change }
import ./directory_model { Model }

// The text has a line for each of these changes, and nothing else.
pub spec fn records(text: [u8], changes: [Change]) -> Bool {
  lines = text.parts('\n')
  lines.size == changes.size + 1
    and lines[changes.size].is_empty()
    and every at, change in changes { json.spells(lines[at], change) }
}

// The directory that these changes make of an empty one.
pub spec fn after_changes(changes: [Change]) -> Model {
  last_change = changes.last() else return Model.empty()
  after_changes(changes[..changes.size - 1]).after_step(:change(last_change))
}

pub spec fn are_accepted(changes: [Change]) -> Bool {
  every at, change in changes { after_changes(changes[..at]).accepts(:change(change)) }
}

// The file holds a journal of these changes, and then perhaps part of a line that a crash cut
// short.
pub spec fn holds_journal(contents: [u8], changes: [Change]) -> Bool {
  end = end_of_last_line(contents)
  records(contents[..end], changes) and are_accepted(changes) and is_part_of_line(contents[end..])
}

// The last 256 bytes may be anything, since they may not have been synced.
spec fn is_part_of_line(text: [u8]) -> Bool {
  text.size <= 256
    or (text[0] == '{' and every byte in text[..text.size - 256] { ' ' <= byte <= 0xf4 })
}

pub spec fn end_of_last_line(contents: [u8]) -> Int {
  claim 0 <= result <= contents.size

  if contents.find_last_where(byte => byte == '\n') is some(at) { at + 1 } else { 0 }
}

pub proof fn has_no_zeros(text: [u8], changes: [Change]) {
  require records(text, changes)
  claim not text.has(0)

  parts_hold_every_byte(text)
}

proof fn parts_hold_every_byte(text: [u8]) {
  require every line in text.parts('\n') { not line.has(0) }
  claim not text.has(0)

  end = text.find_or_end('\n')
  if end < text.size { parts_hold_every_byte(text[end + 1..]) }
}

// Adding the line that `Journal.apply` writes keeps the earlier changes, and records one more.
pub proof fn adding_a_line(text: [u8], changes: [Change], line: [u8], change: Change) {
  require records(text, changes), json.spells(line, change)
  claim records(text + line + "\n", changes + [change])

  // The text ends with a newline, so the new line doesn't run into its last one.
  if not text.is_empty() {
    start = text[..text.size - 1]
    prove text == start + ['\n'] + []
  }
}
