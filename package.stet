stet 55 sha384:26ddffcae810c9e652173bd82c143449b901fbec22662ef3d37be99e9c436ea6b13803723d2f2c6d0cbd96cded67af8a

// All that this program may access. If its code needs more, stet check says what to add.
limits src/main.stet
  may read $1
  may edit $--directory, $--outbox
  may connect to $SMTP

  // Only the mail-out step hands a message to the mail sender.
  only src/mail_out may use src/mail_out.Mailer.send

  // Only main prints or logs, itself or through src/console.
  only src/main, src/console may use Stdout
  only src/main may use src/console.stet
  only src/main may use Stderr, Log except LogLine
  only src/main, src/journal may use LogLine
