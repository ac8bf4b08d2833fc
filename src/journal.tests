import system { FakeDisk }
import ./accounts { Accounts, Contact, Grant }

with Fs, Disk, FileInfo, FileControl = FakeDisk.new()

const ops_line = "\{\"create_group\":\"ops\"}\n"

fn with_groups(names: [accounts.Name]) -> Snapshot {
  Snapshot { accounts: Accounts { groups: Set.of(names) } }
}

fn open_or_create(folder: Path) -> Journal {
  open(make_folder_and_wait(folder) else panic("the folder was just made"))
}

fn apply_to(folder: Path, change: Change) -> Directory.apply {
  with Directory = open_or_create(folder) { Directory.apply(change) }
}

fn write_journal(contents: [u8]) {
  io.make_private_folders("ldap")
  io.save(file_in("ldap"), contents)
}

test "reading or waiting for a directory that isn't there doesn't create it" {
  expect read("ldap") is none
  expect wait_for_directory("ldap") is none
  expect not io.exists("ldap")
}

test "a change is kept, and a refused one isn't" {
  expect apply_to("ldap", :create_group("ops")) == :done
  expect apply_to("ldap", :create_group("ops")) == :refused(:already_there)
  expect io.read_text(file_in("ldap")) == ops_line
  expect read("ldap")?.snapshot == with_groups(["ops"])
}

test "any name and resource read back as they were saved" (full_name: Text, resource: Text) {
  contact = Contact { email: "zoë@example.com", full_name }
  grant = Grant { role: "admin", resource: :outside(resource), group: "ops" }
  changes: List<Change> = [
    :create_user("zoe", contact),
    :create_group("ops"),
    :create_role("admin"),
    :grant(grant),
  ]
  for change in changes { expect apply_to("ldap", change) == :done }

  saved = read("ldap")?.snapshot else panic("it was just made")
  expect saved.accounts.users["zoe"] == contact and saved.accounts.grants == Set.of([grant])
}

test "a suspension is kept until the user is restored" {
  contact = Contact { email: "ann@example.com", full_name: "" }
  changes: List<Change> = [
    :create_suspended_user("ann", contact),
    :restore_user("ann"),
    :suspend_user("ann"),
  ]
  for change in changes {
    expect apply_to("ldap", change) == :done
    saved = read("ldap")?.snapshot else panic("it was just made")
    expect saved.accounts.suspended.has("ann") == (change is not :restore_user(_))
  }
}

test "a line that a crash tore is left out" {
  write_journal(ops_line + each("\{\"create_gr", "\u{0}\u{0}\u{0}p\":\"qa\"}\n"))
  expect read("ldap")?.snapshot == with_groups(["ops"])

  expect apply_to("ldap", :create_group("dev")) == :done
  expect read("ldap")?.snapshot == with_groups(["ops", "dev"])
}

test "a damaged journal is refused, and left as it is" {
  contents = ops_line + each("nonsense\n", "\{\"create_group\":\"Dev\"}\n", ops_line)
  write_journal(contents)
  expect read("ldap") fails Damaged { line_number: 2 }
  expect open_or_create("ldap") fails Damaged { line_number: 2 }
  expect io.read_text(file_in("ldap")) == contents
}

// This has every kind of change, as a release wrote them.
const sample = [
  `{"create_user":["zoe",{"email":"zoe@example.com","full_name":"Zoë Lee"}]}`,
  `{"create_group":"ops"}`,
  `{"create_role":"admin"}`,
  `{"add_member":{"user":"zoe","group":"ops"}}`,
  `{"grant":{"role":"admin","resource":{"outside":"db"},"group":"ops"}}`,
  `{"set_password":["zoe","sha256:493bffbf6ff0e4efcdeff1b350ac3116ab209c66671273b37c251f5a0a402df3"]}`,
  `{"update_user":["zoe",{"email":"zoe@example.org","full_name":""}]}`,
  `{"revoke":{"role":"admin","resource":{"outside":"db"},"group":"ops"}}`,
  `{"remove_member":{"user":"zoe","group":"ops"}}`,
  `{"remove_group":"ops"}`,
  `{"remove_role":"admin"}`,
  `{"delete_user":"zoe"}`,
  `{"create_suspended_user":["cy",{"email":"cy@example.com","full_name":""}]}`,
  `{"restore_user":"cy"}`,
  `{"suspend_user":"cy"}`,
  `{"delete_user":"cy"}`,
]

// These are what a failing disk or a bad copy leaves in place of a file's bytes.
table Filler      | byte: u8 {
  zeros           | 0
  ones            | 0xff
  carriage_return | '\r'
}

test "damage before the last 256 bytes is refused, wherever it ends" (from: u16, length: u16) {
  var contents = concat([sample.join("\n"), "\n"])
  write_journal(contents)
  expect read("ldap")?.snapshot == Snapshot {}

  start = Int(from) % (contents.size - 256)
  end = each(start + 1 + Int(length) % (contents.size - start), contents.size - 1, contents.size)
  filler = each(Filler.all)
  for at in start..end { contents[at] = filler.byte }
  write_journal(contents)

  expect read("ldap") fails Damaged { .. }
  expect open_or_create("ldap") fails Damaged { .. }
  expect io.read(file_in("ldap")) == contents
}

test "carriage returns that cover a line aren't taken for padding" {
  write_journal(ops_line.replace("\n", "\r".repeat(300) + "\n"))
  expect read("ldap") fails Damaged { line_number: 1 }

  write_journal(ops_line.replace("\n", "\r\n"))
  expect read("ldap")?.snapshot == with_groups(["ops"])
}

test "a power cut while a line of any length is added loses at most that line" {
  contact = Contact { email: "ann@example.com", full_name: "é".repeat(each(1, 500)) }
  write_journal(ops_line)
  with Directory = open_or_create("ldap") {
    Disk.power_loss_after = each(0..12)
    _ = Directory.apply(:create_user("ann", contact))
  }

  Disk.restart(each(0..10))
  saved = read("ldap")?.snapshot else panic("it was synced")
  expect saved.accounts.groups == Set.of(["ops"])
  expect saved.accounts.users.get("ann") == contact or Directory.apply never returned :done
}
