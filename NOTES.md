# Notes

## Open questions
None.

## Rules that must always hold
"Planning again" and "a rerun" mean on the same day, and with the same `--only`.

1. After a plan has run, the directory holds just what my file says, and planning again finds nothing
   to do. With `--only`, that goes for its user's account and memberships.
2. A group is removed only after every grant that depends on it is gone, and a user joins a group
   only after both exist.
3. A temporary password reaches the mail-out step exactly once, and is in no plan, log or error.
4. No step deletes a user or a group that my file still names.
5. Nothing is changed or mailed in a dry run, or before I've confirmed the plan.
6. A run stops at its first failure and tells me exactly which steps ran. A rerun does only the rest.
7. Wherever a run stops, nobody has been given a role that my file doesn't give them.
8. Wherever a run stops, nobody whom my file suspends today has been made active, given a role or
   mailed a password by it.
9. Without `--delete-active`, no run deletes an active user.
10. Suspending and restoring someone never changes a password that they already have.
11. A run with `--only` creates, updates, suspends, restores, deletes and mails no other user, and
    leaves their memberships alone.
12. A run with `--only` and then a full one, on the same file and day, if both finish, leave just what
    my file says, and welcome nobody twice.
13. However long a run waits, it starts no plan that my file, the date or another run has since
    overtaken. The one limit is that a file which is piped in can't be read again.
14. A run with `--only` never creates a directory.
15. When `--only` has nothing to do, it tells me truly whether that user is active.

## Other rules
- A plan has suspensions first, then removals, additions, restorations and welcomes. So someone who
  moves between groups is briefly in neither. Several suspensions, or several restorations, come in
  the order of the file's `user` lines.
- A new user who is meant to be suspended is created that way in one step, and is never active in
  between.
- A grant depends on the group that holds it, and also on the group that it's about, if there is one.
- Any mistake refuses the whole file. Declaring a user twice is a mistake, but any other line may be
  repeated, and users may share an address.
- A `suspend` line is a mistake, whatever today is, if its user isn't declared, a date isn't a real one
  written as YYYY-MM-DD (in the years 0000 to 9999), or its `until` isn't later than its `from`.
- A file that has lost its `suspend` lines isn't refused. It restores those users.
- A user is known by name. A new address or full name is an update, and sends no mail. A new name
  deletes the account and creates another, so it's refused like any deletion if the old one is active.
- Someone who gets a deleted user's name inherits nothing, not even a suspension.
- A plan that deletes an active user, or would break rule 7, is refused before `--from` or the mail
  settings are looked at.
- `--only` runs no `revoke`, so it refuses a plan that would give its user a role that my file doesn't.
- `--only` isn't refused over a role that my file gives its user through any group, or that they hold
  through a group that they stay in. It is over one that they'd lose by leaving a group, and get back
  by joining another.
- `--only` given twice is refused even if it names the same user. Any other option may be repeated,
  and the last one counts.
- The count of steps that are left out has commas, as the count of steps does: `(3,197 left out)`.
- The directory is given a password's hash after the message has gone. A password is never saved or
  sent again, so after a welcome fails halfway, the rerun mails a new one. The newest one works.
- Correcting an address cancels no password. To cancel one, delete the user and add them again.
- An address that the relay refuses stops the run, and holds up the welcomes after it, until the file
  is corrected or suspends that user.
- Any change to the file's text overtakes a plan, even in a comment, but saving the same text again
  doesn't. That's checked once, when the run gets the directory to itself, so neither an edit nor
  midnight stops a plan that has started.
- A run that never gets that far isn't checked: a dry run, one that has nothing to do, or one that's
  refused or not confirmed. Its answer is about the file as it was when the run started.
- Another run's step overtakes a plan once it's in the journal. A welcome that failed doesn't, even if
  its message went.
- A named pipe or a terminal counts as piped in. `/dev/stdin` with `< FILE` is read again, which shows
  an edit in place, but not a new file that has taken that name.
- A run waits while another is carrying out its plan, but nobody waits for one that's at the prompt.
- In a full run, a folder with no directory in it counts as an empty directory, and the output says
  so. A folder has a directory if it has a journal, even an empty one. A full run that has nothing to
  do, or is overtaken, makes none.
- With `--only`, a mistake in the file is reported before a missing directory, and that before an
  unknown user. A directory that goes away while the run waits is refused too.
- A damaged directory is refused, but damage that's all in the journal's last 256 bytes may be taken
  for a line that a crash tore. The next plan then has those steps again.
- The journal has no checksums. One that's cut short, or edited into other valid lines, is believed,
  and the next plan redoes the lost steps, welcomes included.
- In a directory made before there were suspensions, everyone is active. A build from that time takes
  a directory in which anyone has ever been suspended for a damaged one.
- A control character in the directory is printed as U+FFFD.
- If a run is killed, even by Ctrl-C, the step after the last `Done` may have run too. The next plan
  shows which. The outbox may be left with a hidden, private file whose password never works.
- A run with any step to carry out needs `--from`, and a relay or an outbox, even if it sends no mail.
- `SMTP=log` is refused. Only the code of a relay's reply is shown, and never its words.
- `SMTP_TLS` has to be exactly `required`, so an empty one is refused. Like `SMTP`, it's only looked at
  by a run that has steps to carry out and no `--outbox`.
- With TLS, a relay on this machine needs a trusted certificate like any other.
- The directory keeps its whole history, including the hashes of temporary passwords. Signing in, and
  changing or expiring a password, are outside this program.
