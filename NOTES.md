# Notes

## Rules that must always hold
"Planning again" and "a rerun" mean on the same day, and with the same `--only`.

1. After a plan has run, the directory holds just what my file says, and planning again finds nothing
   to do. With `--only`, that goes for its user's account and memberships.
2. A group is removed only after every grant that depends on it is gone, and a user joins a group
   only after both exist.
3. A temporary password reaches the mail-out step exactly once, and is in no plan, log or error.
4. No step deletes a user or a group that my file still names.
5. Nothing is changed or mailed in a dry run, or before I've confirmed the plan.
6. A run stops at its first failure and tells me exactly which steps ran. A rerun does only the rest.
7. Wherever a run stops, nobody has been given a role that my file doesn't give them.
8. Wherever a run stops, nobody whom my file suspends today has been made active, given a role or
   mailed a password by it.
9. Without `--delete-active`, no run deletes an active user.
10. Suspending and restoring someone never changes a password that they already have.
11. A run with `--only` creates, updates, suspends, restores, deletes and mails no other user, and
    leaves their memberships alone.
12. A run with `--only` and then a full one, on the same file and day, if both finish, leave just what
    my file says, and welcome nobody twice.
13. However long a run waits, it starts no plan that my file, the date or another run has since
    overtaken. The one limit is that a file which is piped in can't be read again.
14. A run with `--only` never creates a directory.
15. When `--only` has nothing to do, it tells me truly whether that user is active.

## Other rules
### The file
- Declaring a user twice is a mistake, but any other line may be repeated, and users may share an
  address. A date has to be a real one, written as YYYY-MM-DD, in the years 0000 to 9999.
- A user is known by name. A new address or full name is an update, and sends no mail. A new name
  deletes the account and creates another, so it's refused like any deletion if the old one is active.
- Someone who gets a deleted user's name inherits nothing, not even a suspension.

### The plan
- A plan has suspensions first, then removals, additions, restorations and welcomes. So someone who
  moves between groups is briefly in neither. Several suspensions, or several restorations, come in
  the order of the file's `user` lines.
- A new user who is meant to be suspended is created that way in one step, and is never active in
  between.
- A grant depends on the group that holds it, and also on the group that it's about, if there is one.
- Counts of steps have commas, as in `(3,197 left out)`, and a control character in the directory is
  printed as U+FFFD.

### Refusals
- **A missing directory.** A folder has a directory if it has a journal, even an empty one. A full run
  only creates one when it starts its plan. `--only` is refused without one, even if it goes away while
  the run waits. A mistake in the file is reported before that, and an unknown user after it.
- **An unwanted role.** `--only` isn't refused over a role that my file gives its user through any
  group, or that they hold through a group that they stay in. It is over one that they'd lose by
  leaving a group, and get back by joining another whose grant is waiting to be revoked.
- **An overtaken plan.** Any change to the file's text overtakes a plan, even in a comment, but saving
  the same text again doesn't. Another run's step does once it's in the journal, so a welcome that
  failed doesn't, even if its message went. A run that starts no plan, such as a dry run, isn't checked,
  and its answer is about the file as it was when the run started.
- **A file that's piped in.** A named pipe or a terminal counts as one. `/dev/stdin` with `< FILE` is
  read again, which shows an edit in place, but not a new file that has taken that name.
- `--only` given twice is refused even if it names the same user.
- A run with any step to carry out needs `--from`, and a relay or an outbox, even if it sends no mail.
  No other run looks at them, and nor does one whose plan is refused over an active user or a role.
  With `--outbox`, the relay's settings aren't looked at.

### Mail
- The directory is given a password's hash after the message has gone. A password is never saved or
  sent again, so after a welcome fails halfway, the rerun mails a new one. The newest one works.
- Correcting an address cancels no password. To cancel one, delete the user and add them again.
- An address that the relay refuses stops the run, and holds up the welcomes after it, until the file
  is corrected or suspends that user.
- `SMTP=log` is refused, and so is any `SMTP_TLS` but `required`, even an empty one.
- With TLS, a relay on this machine needs a trusted certificate like any other.
- Only the code of a relay's reply is shown, and never its words.

### The directory
- A run waits while another is carrying out its plan, but nobody waits for one that's at the prompt.
- If a run is killed, even by Ctrl-C, the step after the last `Done` may have run too. The next plan
  shows which. The outbox may be left with a hidden, private file whose password never works.
- A damaged journal is refused, but it has no checksums. One that's cut short, or edited into other
  valid lines, is believed, and damage that's all in its last 256 bytes may be taken for a line that a
  crash tore. The next plan then redoes the lost steps, welcomes included.
- In a directory made before there were suspensions, everyone is active. A build from that time takes
  a directory in which anyone has ever been suspended for a damaged one.
- The directory keeps its whole history, including the hashes of temporary passwords. Signing in, and
  changing or expiring a password, are outside this program.
