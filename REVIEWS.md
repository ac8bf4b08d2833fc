# Reviews

## 2027-01-07, of commit 4c8ea2a
One bug was found.

### Bug: a run that was waiting for its turn undoes an urgent lockout
**Input.** Ann is active. While one run is busy, say with a slow relay, a full run with `--yes` starts
and waits, as a scheduled one would. The administrator then adds `suspend ann` and runs `--only ann`,
which waits too. With a relay that took 3 seconds to answer, this went wrong in 5 tries of 20. The
script below, in an empty folder, picks the order that goes wrong:

    run="provision f --directory d --from it@example.com --outbox o --yes"
    echo 'user ann ann@example.com' > f; $run
    flock d sleep 2 & sleep 0.5       # stands for the busy run
    $run & waiting=$!; sleep 0.5      # the full run, which waits
    kill -STOP $waiting               # only decides who goes first
    echo 'suspend ann' >> f; $run --only ann
    kill -CONT $waiting; wait $waiting

**Right answer.** Ann stays suspended, whether the full run does nothing or is refused. Rule 8 in
NOTES.md says that no run makes active someone whom the file suspends today, and rule 1 that after a
run the directory holds what the file says. NOTES.md does say that the file is read once, so that an
edit can't change the plan at the prompt. But here the file was edited before the plan was made, and
no owner would want a finished lockout to be reversed.

**What it did.** The urgent run suspended Ann and printed `The steps for ann are done.` The full run
then printed `Done: 1. restore user ann` and `The directory now matches the file.` Both exited with 0.
Ann was active, with her roles, though the file said `suspend ann`.

Two other edits in that place go wrong too, with exit code 0:
- Add a suspended joiner and run `--only cy`. The full run deletes Cy, whom the file names, against
  SPEC.md and rule 4.
- Remove Ann and run `--only ann --delete-active`. The full run creates her again, and mails her a
  new password.

### For the owner to decide
README.md or NOTES.md allows each of these. Each was seen, and could hurt someone.
1. **A mistyped `--directory` looks like a lockout.** `--only ann` makes a new directory with Ann
   suspended, ends with `The steps for ann are done.` and exits with 0. The real Ann stays active.
   Only the first line says that there was no directory. Should creating one need an option?
2. **Correcting an address cancels no password.** A welcome that went to a mistyped address still
   works for whoever got it, and the real user is sent nothing.
3. **A journal that loses its end is believed, with no warning.** Without its last newline, it lost
   Ann's suspension. Cut shorter, or with its last 256 bytes zeroed, it also lost two passwords, and
   the next plan welcomed those users again.
4. **`--only` doesn't take away a role whose grant the file has dropped.** It prints
   `Nothing to do for ann.` while she still holds it. Should it say that a `revoke` is waiting?
5. **The refusal over a role also holds up a removal.** If Ann moves from ops to dev, and dev has a
   grant that's waiting to be revoked, `--only ann` is refused and she keeps the roles of ops.
6. **An urgent lockout can be held up by mail.** It's refused without `--from` and a relay or an
   outbox, though it sends nothing, and it waits for all of another run's welcomes.
7. **One address that the relay refuses holds up all the welcomes after it.**

### What was tried, and worked
- 2,250 random runs over changing files and days, with and without `--only` and `--delete-active`,
  against a separate model: steps, left-out counts, exit codes, roles after each step, and welcomes.
- Odd spellings and repeats of `--only`, empty paths, and a file that's empty, piped in or the
  journal itself.
- About 55 odd names and addresses, with each message read back by another mail parser.
- A folder, a journal and an outbox behind links, and an outbox inside the directory.
- A journal that's replaced, overwritten or removed during a run, 40 kills while busy, a limit on
  the journal's size, and output that's closed or full.
- A relay that's busy, refuses one address, hangs up before or after its answer, or ignores QUIT, and
  malformed `SMTP` and `SMTP_LOGIN` settings.
- 200,000 users, with as many groups and grants, and one user in every group. Each run, whether dry
  or with `--only`, took under 4 seconds.

A power cut and a successful TLS login weren't tried.
