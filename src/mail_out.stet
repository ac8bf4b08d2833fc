// Temporary passwords, and the mail-out step, which is the only code that can open one.
import codec
import sha256
import smtp
import ./accounts { Contact, Name }

// A reason is shown to the administrator, so a provider mustn't put any of the message in it.
pub port Mailer {
  send(message: smtp.Mail) keeps within 30m -> sent | not_sent(reason: Text) | unsure(reason: Text)
}

sealed Hidden

// It can't be copied, printed or dropped, and only `send_welcome` can finish it. So every password
// that's generated reaches that step exactly once.
pub unique type TemporaryPassword { text: Hidden<Text>, pub readonly hash: Text } must finish
  claim unsealed(@text).size == 20
  claim @hash == "sha256:" + codec.hex_of(sha256.sha256_of(unsealed(@text)))

// This is a function so that claims can call it, since they can't open a seal themselves.
fn unsealed(text: Hidden<Text>) -> Str { reveal text }

// The message goes to this contact and nobody else, and gives them this user name and password.
pub spec fn is_welcome(
  message: smtp.Mail,
  user: Name,
  contact: Contact,
  password: TemporaryPassword,
) -> Bool {
  message.to.size == 1
    and message.to[0].address.as_str() == contact.email
    and message.cc.is_empty()
    and message.bcc.is_empty()
    and message.text.contains(
      "\nUser name: {user}\nTemporary password: {unsealed(password.text)}\n"
    )
}

// This leaves out the characters that are easily taken for each other, such as O and 0.
const alphabet = "ABCDEFGHJKLMNPQRSTUVWXYZabcdefghijkmnpqrstuvwxyz23456789"
const password_length = 20

// It holds the password before it's sealed, so it may have no other effect.
pub fn generate_password() -> TemporaryPassword uses Random {
  var text = ""
  for _ in 0..password_length { text.push(alphabet[Random.below(alphabet.size)]) }

  // The password has 116 random bits, so it needs no salt or slow hash to be safe from guessing.
  hash = "sha256:{codec.hex(sha256.sha256(text))}"
  TemporaryPassword { text: Hidden(text), hash }
}

pub fn send_welcome(
  sender: smtp.Address,
  user: Name,
  contact: Contact,
  take password: TemporaryPassword,
) -> Mailer.send {
  claim before Mailer.send(message) { is_welcome(message, user, contact, password) }

  // The password leaves in that message and no other way, so it can't be added to the answer.
  claim Mailer.send returned result
  claim never uses files except [Mailer.send]
  claim never uses network except [Mailer.send]

  TemporaryPassword { text, hash: _ } = take password
  address = smtp.Address.parse_international(contact.email) else panic("an Email is an address")
  greeted = if contact.full_name.is_empty() { user } else { contact.full_name }
  Mailer.send(smtp.Mail {
    sender: smtp.Mailbox { name: "", address: sender },
    to: [smtp.Mailbox { name: contact.full_name, address }],
    subject: "Your new account",
    text: """
      Hello {greeted},

      Welcome! An account has been created for you.

      User name: {user}
      Temporary password: {unsealed(text)}

      Please change the password when you first sign in.
      If you get more than one of these messages, use the newest.

      """,
  })
}
