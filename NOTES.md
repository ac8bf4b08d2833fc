# Notes

## Open questions
- **What is the directory?** The spec names only a fake one, so the command keeps a fake directory in
  a folder. A real one would be another provider of the `Directory` port.
- **How does the directory learn a password that only the mail-out step gets?** It's given the
  password's hash, after the message has gone.
- **What does "exactly once" mean when a welcome fails halfway?** It's taken to be about each
  password. A password is never saved or sent again, so the rerun mails a new one. The person may
  then have two messages, and the newest is the one that works.
- **Is a group one of the "other resources"?** It may be. A grant depends on the group that holds it,
  and also on the group that it's about, if there is one.
- **Does the file own the whole directory?** Yes. Whatever it doesn't name is removed, so an empty
  file plans the removal of everything. Only the confirmation stands in the way.

## Rules that must always hold
1. After a plan has run, the directory holds just what my file says, and planning again finds nothing
   to do.
2. A group is removed only after every grant that depends on it is gone, and a user joins a group
   only after both exist.
3. A temporary password reaches the mail-out step exactly once, and is in no plan, log or error.
4. No step deletes a user or a group that my file still names.
5. Nothing is changed or mailed in a dry run, or before I've confirmed the plan.
6. A run stops at its first failure and tells me exactly which steps ran. A rerun does only the rest.
7. Wherever a run stops, nobody has been given a role that my file doesn't give them.
