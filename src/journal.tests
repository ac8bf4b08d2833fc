import system { FakeDisk }
import ./accounts { Accounts, Contact, Grant }

with Fs, Disk, FileInfo, FileControl = FakeDisk.new()

const ops_line = "\{\"create_group\":\"ops\"}\n"

fn with_groups(names: [accounts.Name]) -> Snapshot {
  Snapshot { accounts: Accounts { groups: Set.of(names) } }
}

fn apply_to(folder: Path, change: Change) -> Directory.apply {
  with Directory = open(folder) { Directory.apply(change) }
}

fn write_journal(contents: Str) {
  io.make_private_folders("ldap")
  io.save(file_in("ldap"), contents)
}

test "reading a directory that isn't there doesn't create it" {
  expect read("ldap") is none
  expect not io.exists("ldap")
}

test "a change is kept, and a refused one isn't" {
  expect apply_to("ldap", :create_group("ops")) == :done
  expect apply_to("ldap", :create_group("ops")) == :refused(:already_there)
  expect io.read_text(file_in("ldap")) == ops_line
  expect read("ldap") == with_groups(["ops"])
}

test "any name and resource read back as they were saved" (full_name: Text, resource: Text) {
  contact = Contact { email: "zoë@example.com", full_name }
  grant = Grant { role: "admin", resource: :outside(resource), group: "ops" }
  changes: List<Change> = [
    :create_user("zoe", contact),
    :create_group("ops"),
    :create_role("admin"),
    :grant(grant),
  ]
  for change in changes { expect apply_to("ldap", change) == :done }

  saved = read("ldap") else panic("it was just made")
  expect saved.accounts.users["zoe"] == contact and saved.accounts.grants == Set.of([grant])
}

test "a line that a crash tore is left out" {
  write_journal(ops_line + each("\{\"create_gr", "\u{0}\u{0}\u{0}p\":\"qa\"}\n"))
  expect read("ldap") == with_groups(["ops"])

  expect apply_to("ldap", :create_group("dev")) == :done
  expect read("ldap") == with_groups(["ops", "dev"])
}

test "a damaged journal is refused, and left as it is" {
  contents = ops_line + each("nonsense\n", "\{\"create_group\":\"Dev\"}\n", ops_line)
  write_journal(contents)
  expect read("ldap") fails Damaged { line_number: 2 }
  expect open("ldap") fails Damaged { line_number: 2 }
  expect io.read_text(file_in("ldap")) == contents
}
