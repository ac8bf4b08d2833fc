import ./fakes { FakeMailer, hash_of, it_desk, password_in }

with Mailer = FakeMailer {}

const ann = Contact { email: "ann@example.com", full_name: "Ann Lee" }

test "the welcome goes to its user alone, with the password that the hash is of" {
  password = generate_password()
  hash = copy password.hash
  expect send_welcome(it_desk(), "ann", ann, take password) == :sent

  [message] = Mailer.sent else panic("expected one message")
  expect message.sender.address.as_str() == "it@example.com"
  expect message.to.map(to => "{to.name} {to.address.as_str()}") == ["Ann Lee ann@example.com"]
  expect message.cc.is_empty() and message.bcc.is_empty()
  expect message.text.starts_with("Hello Ann Lee,") and message.text.contains("User name: ann\n")

  mailed = password_in(message.text)
  expect mailed.size == 20 and hash_of(mailed) == hash
  expect message.text.count(mailed) == 1 and not message.subject.contains(mailed)
}

test "a user with no full name is greeted by their user name" {
  _ = send_welcome(it_desk(), "ann", Contact { ..ann, full_name: "" }, generate_password())
  expect Mailer.sent[0].text.starts_with("Hello ann,")
}

test "passwords differ, and draw on the whole alphabet" {
  for _ in 0..200 { _ = send_welcome(it_desk(), "ann", ann, generate_password()) }

  passwords = Mailer.sent.map(message => password_in(message.text))
  expect Set.of(passwords).size == 200
  expect Set.of(passwords.join("").bytes).size == 56
}
