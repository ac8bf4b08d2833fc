# Notes

## Open questions
- **What is the directory?** The spec names only a fake one, so the command keeps a fake directory in
  a folder. A real one would need its own way to read a `Snapshot`, and a provider of the
  `Directory` port.
- **How does the directory learn a password that only the mail-out step gets?** It's given the
  password's hash, after the message has gone.
- **What does "exactly once" mean when a welcome fails halfway?** It's taken to be about each
  password. A password is never saved or sent again, so the rerun mails a new one. The person may
  then have two messages, and the newest is the one that works.
- **Is a group one of the "other resources"?** It may be. A grant depends on the group that holds it,
  and also on the group that it's about, if there is one.
- **Does the file own the whole directory?** Yes. Whatever it doesn't name is removed, so an empty
  file plans the removal of everything. Only the confirmation stands in the way.
- **Should the journal have checksums, and a record of its length?** It has neither. So a journal
  that's cut short, or edited into other valid lines, is believed, and the next plan redoes the lost
  steps, welcomes included. Catching that would change the format, and complicate repairs by hand.
- **Should correcting an address cancel the password that went to the old one?** It doesn't, since
  the program can't tell a typo from a move. To cancel it, remove the user and add them again.
- **Should an address that the relay refuses hold up the welcomes after it?** It does, on every rerun
  until the file is corrected, since the spec says to stop at the first failure.

## Rules that must always hold
1. After a plan has run, the directory holds just what my file says, and planning again finds nothing
   to do.
2. A group is removed only after every grant that depends on it is gone, and a user joins a group
   only after both exist.
3. A temporary password reaches the mail-out step exactly once, and is in no plan, log or error.
4. No step deletes a user or a group that my file still names.
5. Nothing is changed or mailed in a dry run, or before I've confirmed the plan.
6. A run stops at its first failure and tells me exactly which steps ran. A rerun does only the rest.
7. Wherever a run stops, nobody has been given a role that my file doesn't give them.

## Other rules
- A plan has removals first, then additions, then welcomes. So someone who moves between groups is
  briefly in neither.
- Any mistake refuses the whole file. Declaring a user twice is a mistake, but any other line may be
  repeated, and users may share an address.
- A user is known by name. A new address or full name is an update, and sends no mail. A new name
  deletes the account and creates another.
- The file is read once, so editing it at the prompt doesn't change the plan. If another run has
  changed the directory by then, no step runs.
- A run waits while another is carrying out its plan, but nobody waits for one that's at the prompt.
- A folder with no directory in it counts as an empty directory, and the output says so. A damaged
  directory is refused, but damage that's all in the journal's last 256 bytes may be taken for a line
  that a crash tore. The next plan then has those steps again.
- A control character in the directory is printed as U+FFFD.
- If a run is killed, even by Ctrl-C, the step after the last `Done` may have run too. The next plan
  shows which. The outbox may be left with a hidden, private file whose password never works.
- A run with any step to carry out needs `--from`, and a relay or an outbox, even if it sends no mail.
- A relay has to use TLS, unless it's on this machine and needs no login. `SMTP=log` is refused. Only
  the code of a relay's reply is shown, and never its words.
- The directory keeps its whole history, including the hashes of temporary passwords. Signing in, and
  changing or expiring a password, are outside this program.
