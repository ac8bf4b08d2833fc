# Reviews
Each review is as it was written. The three bugs below have since been fixed, and so have the mistyped
`--directory`, the plan at the prompt that ignored an edit, and the unclear `Nothing to do for ann.`
The owner wants no change for the other questions.

## 2027-01-07, of commit 4c8ea2a
One bug was found.

### Bug: a run that was waiting for its turn undoes an urgent lockout
**Input.** Ann is active. While one run is busy, say with a slow relay, a full run with `--yes` starts
and waits, as a scheduled one would. The administrator then adds `suspend ann` and runs `--only ann`,
which waits too. With a relay that took 3 seconds to answer, this went wrong in 5 tries of 20. The
script below, in an empty folder, picks the order that goes wrong:

    run="provision f --directory d --from it@example.com --outbox o --yes"
    echo 'user ann ann@example.com' > f; $run
    flock d sleep 2 & sleep 0.5       # stands for the busy run
    $run & waiting=$!; sleep 0.5      # the full run, which waits
    kill -STOP $waiting               # only decides who goes first
    echo 'suspend ann' >> f; $run --only ann
    kill -CONT $waiting; wait $waiting

**Right answer.** Ann stays suspended, whether the full run does nothing or is refused. Rule 8 in
NOTES.md says that no run makes active someone whom the file suspends today, and rule 1 that after a
run the directory holds what the file says. NOTES.md does say that the file is read once, so that an
edit can't change the plan at the prompt. But here the file was edited before the plan was made, and
no owner would want a finished lockout to be reversed.

**What it did.** The urgent run suspended Ann and printed `The steps for ann are done.` The full run
then printed `Done: 1. restore user ann` and `The directory now matches the file.` Both exited with 0.
Ann was active, with her roles, though the file said `suspend ann`.

Two other edits in that place go wrong too, with exit code 0:
- Add a suspended joiner and run `--only cy`. The full run deletes Cy, whom the file names, against
  SPEC.md and rule 4.
- Remove Ann and run `--only ann --delete-active`. The full run creates her again, and mails her a
  new password.

### For the owner to decide
README.md or NOTES.md allows each of these. Each was seen, and could hurt someone.
1. **A mistyped `--directory` looks like a lockout.** `--only ann` makes a new directory with Ann
   suspended, ends with `The steps for ann are done.` and exits with 0. The real Ann stays active.
   Only the first line says that there was no directory. Should creating one need an option?
2. **Correcting an address cancels no password.** A welcome that went to a mistyped address still
   works for whoever got it, and the real user is sent nothing.
3. **A journal that loses its end is believed, with no warning.** Without its last newline, it lost
   Ann's suspension. Cut shorter, or with its last 256 bytes zeroed, it also lost two passwords, and
   the next plan welcomed those users again.
4. **`--only` doesn't take away a role whose grant the file has dropped.** It prints
   `Nothing to do for ann.` while she still holds it. Should it say that a `revoke` is waiting?
5. **The refusal over a role also holds up a removal.** If Ann moves from ops to dev, and dev has a
   grant that's waiting to be revoked, `--only ann` is refused and she keeps the roles of ops.
6. **An urgent lockout can be held up by mail.** It's refused without `--from` and a relay or an
   outbox, though it sends nothing, and it waits for all of another run's welcomes.
7. **One address that the relay refuses holds up all the welcomes after it.**

### What was tried, and worked
- 2,250 random runs over changing files and days, with and without `--only` and `--delete-active`,
  against a separate model: steps, left-out counts, exit codes, roles after each step, and welcomes.
- Odd spellings and repeats of `--only`, empty paths, and a file that's empty, piped in or the
  journal itself.
- About 55 odd names and addresses, with each message read back by another mail parser.
- A folder, a journal and an outbox behind links, and an outbox inside the directory.
- A journal that's replaced, overwritten or removed during a run, 40 kills while busy, a limit on
  the journal's size, and output that's closed or full.
- A relay that's busy, refuses one address, hangs up before or after its answer, or ignores QUIT, and
  malformed `SMTP` and `SMTP_LOGIN` settings.
- 200,000 users, with as many groups and grants, and one user in every group. Each run, whether dry
  or with `--only`, took under 4 seconds.

A power cut and a successful TLS login weren't tried.

## 2027-01-07, of commit 581d58b
This review looked where the one above didn't, and found two more bugs. The code hasn't changed, so
that review's bug is still open.

### Bug 1: a plan left at the prompt still runs after two other runs, and undoes a lockout
**Input.** Ann's leave has ended. An administrator starts a run, and leaves `restore user ann` at the
prompt. A scheduled run restores her. Later she has to be locked out, so someone adds `suspend ann`
and runs `--only ann`. The first administrator then types `yes`. No run waits for another, and it
needs no luck with timing. In an empty folder:

    run="provision f --directory d --from it@example.com --outbox o --today 2027-01-07"
    echo 'user ann ann@example.com' > f; $run --yes
    echo 'suspend ann until 2027-01-05' >> f; $run --yes --today 2027-01-04
    (sleep 3; echo yes) | $run & sleep 1    # left at the prompt
    $run --yes                              # restores Ann
    echo 'suspend ann' >> f; $run --yes --only ann
    wait $!

**Right answer.** The first run is refused with exit code 2, and Ann stays suspended. NOTES.md says of
a plan at the prompt, "If another run has changed the directory by then, no step runs." Two runs have
changed it. README.md also says that this is checked on every run.

**What it did.** After `The steps for ann are done.`, the first run printed `Done: 1. restore user ann`
and `The directory now matches the file.`, and exited with 0. Ann was active, though the file said
`suspend ann`.

It happens with a joiner too. Leave `create user cy` at the prompt, let Cy in with `--only cy`, then
remove his line and delete him with `--only cy --delete-active`. The old plan creates him again and
mails him a second password.

### Bug 2: no welcome can go through a relay on this machine that needs TLS but no login
**Input.** A file with one new user, `SMTP=localhost:465`, no `SMTP_LOGIN`, and a relay there that
speaks TLS from the start, with a trusted certificate. Or a relay on another port of `localhost` that
offers STARTTLS, and answers `530` to mail without it.

**Right answer.** The welcome is sent over TLS. README.md asks for `SMTP_LOGIN` only if the relay
needs a login, and NOTES.md excuses a relay on this machine from TLS but doesn't forbid it. The same
relay on port 465 got its message at once when a login was set.

**What it did.** On port 465 it printed nothing for 5 minutes, and then failed the step with `the relay
gave no usable answer at the stage 'greeting'`. An urgent `--only ann` that was started meanwhile
waited for all of that time. With the other relay it failed at once, with `the relay gave code 530 at
the stage 'sender'`. Both exited with 1, and neither error mentions TLS.

### For the owner to decide
README.md or NOTES.md allows each of these, or doesn't rule it out. Each was seen.
1. **`Nothing to do for ann.` doesn't stop a plan that's at the prompt.** If Ann is still suspended,
   and `restore user ann` is at another prompt, adding `suspend ann` and running `--only ann` changes
   nothing. A later `yes` restores her. Should a run be refused if the file has changed by then?
2. **A file that's cut short can still delete someone on leave.** If the lines that are lost declare
   no active user, a run with `--yes` exits with 0. One removed every group, role and grant, and
   deleted Bob, who was only suspended until September.
3. **`--today` without `--dry-run` lets a joiner in early.** It restored and mailed one 25 days before
   their first day. Nothing in the output says that the plan is for another day.
4. **A lockout can vanish into the line before it.** If the file doesn't end with a newline,
   `echo 'suspend ann' >> f` extends its last comment or full name. After a comment, `--only ann`
   printed `Nothing to do for ann.` and exited with 0. Should it say whether she's active?
5. **A run as root takes the journal from its owner.** A journal with another owner and mode 0660 was
   root's afterward, with mode 0600, which would shut out the usual administrator or a scheduled run.

### What was tried, and worked
- TLS 1.2 and 1.3, port 465, PLAIN and LOGIN, a password with `@` and `:`, a wrong password, and a
  certificate for another host. Also IPv6, a relay with no EHLO, pipelining, replies that are split or
  out of place, domains that aren't ASCII, and 500 welcomes over TLS, which took 2 seconds.
- 385 runs with an error injected into an open, a read, a write, a sync, a rename or a lock. Each rerun
  did just the rest, no history was lost, and each user's newest message had their working password.
  A trace showed each step synced before its `Done`, but a real power cut wasn't tried.
- The prompt on a terminal, with Ctrl-C, Ctrl-D, a hangup, a very long answer and a wait of 100
  seconds. Four signals during a welcome, and a pause of 70 seconds in a run, which can fail that step
  with a true report.
- Options in other orders, repeated, misspelled or missing their value, odd dates and senders, and
  time zones on each side of UTC.
- Files with CRLF, in UTF-16 or Latin-1, behind a link or from a named pipe. Odd paths and dangling
  links for the folders. `--directory d/.` is refused as an invalid path, though `d/./` works.
- A journal of 5 million changes. A lockout took 2 seconds and about 220 MB.
