# provision

`provision` is a command for an IT administrator who keeps the company's users, groups and roles in a
text file. It compares that file with a directory of accounts, and prints the steps that would make the
directory match. Once you confirm, it carries them out, and mails each new user a temporary password.
The directory is a fake one, which is kept in a folder.

## Making the directory match your file
Build the command with `stet release -o out/provision`, and keep all of out/ together. Then list the
accounts that you want in a file, such as accounts.txt:

    # Lines may come in any order. A word that starts with # begins a comment.
    user ann ann@example.com Ann Lee
    user bob bob@example.com Bob Hart
    group ops
    role admin
    member ann of ops
    grant admin on db/prod to ops

Run the command, read its plan, and type `yes`:

    $ out/provision accounts.txt --directory company --from it@example.com --outbox outbox
    There's no directory in that folder yet, so this starts from an empty one.
    Plan: 8 steps
      1. create user ann as Ann Lee <ann@example.com>
      2. create user bob as Bob Hart <bob@example.com>
      3. create group ops
      4. create role admin
      5. add ann to ops
      6. grant admin on db/prod to ops
      7. mail ann a temporary password at ann@example.com
      8. mail bob a temporary password at bob@example.com
    Type yes to carry out this plan.
    yes
    Done: 1. create user ann as Ann Lee <ann@example.com>
    Done: 2. create user bob as Bob Hart <bob@example.com>
    Done: 3. create group ops
    Done: 4. create role admin
    Done: 5. add ann to ops
    Done: 6. grant admin on db/prod to ops
    Done: 7. mail ann a temporary password at ann@example.com
    Done: 8. mail bob a temporary password at bob@example.com
    The directory now matches the file.

The directory is now in company/, and the two welcome messages are in outbox/. From here on, edit the
file and run the command again. **Whatever the file doesn't name is removed.** Add `--dry-run` to see
only the plan, or `--yes` to skip the question.

A run stops at its first failure. It reports that step as `Failed` and the later ones as `Not run`, and
you can run it again to do the rest.

### The file
Every active member of a group holds the roles that are granted to it. A resource, such as `db/prod`,
is any word, and `group:NAME` is one of the file's own groups. A user's full name is optional. The
names of users, groups and roles are made of a-z, 0-9, `.`, `_` and `-`. A mistake anywhere refuses
the whole file.

### Mail
`--outbox` writes each welcome message to a private .eml file. To send them, leave it out, and set
`SMTP` to a relay's `HOST:PORT`, and `SMTP_LOGIN` to `user:password@HOST` if it needs a login.
Mail goes over TLS, except to a relay on this machine that has no login and isn't on port 465. Set
`SMTP_TLS=required` if that one needs TLS too.

## Other jobs
Each example here starts from the file and the directory above.

### Joiners, leavers and leave
To start or stop an account on a given day, add `suspend` lines to the file:

    # Cy is joining. The account is prepared now, and starts to work on the first day.
    user cy cy@example.com Cy Young
    suspend cy until 2027-02-01

    # Bob is leaving. The account stops working on this day. Remove all of his lines later to delete it.
    suspend bob from 2027-03-01

    # Ann is on leave, and back on 1 September. `suspend ann` alone lasts until you remove the line.
    suspend ann from 2027-03-01 until 2027-09-01

A `suspend` line covers its `from` day and those after it, up to but not including its `until` day.
A user is suspended if any of their lines covers today, which is the date in UTC. They then hold no
role, but keep their password, and their address, name and memberships still follow the file. A
joiner's welcome waits, and is sent when they're restored, to the address that they have then.

**A date takes effect only when the command is run.** Bob's account works until there's a run on or
after 1 March. `--today DATE` replaces today in any run, so add `--dry-run` for just a preview:

    $ out/provision accounts.txt --directory company --dry-run --today 2027-03-01
    Plan: 4 steps
      1. suspend user ann
      2. suspend user bob
      3. create user cy as Cy Young <cy@example.com>
      4. mail cy a temporary password at cy@example.com
    This was a dry run, so nothing was changed.

**Only suspended users are deleted.** A plan that would delete anyone who is active in the directory
is printed and then refused, even in a dry run or with `--yes`. Suspend them in one run and remove
their lines for a later one, or pass `--delete-active`.

### One user at a time
Ann has to be locked out now, but the file also has lines for Di that aren't ready to be carried out:

    user di di@example.com
    member di of ops
    suspend ann

Limit the run to Ann, and Di's three steps are left out:

    $ out/provision accounts.txt --directory company --from it@example.com --outbox outbox --only ann
    Plan for ann: 1 step (3 left out)
      1. suspend user ann
    Type yes to carry out this plan.
    yes
    Done: 1. suspend user ann
    The steps for ann are done.

If no step is needed, it prints `Nothing to do for ann, who is suspended.` If it says `who is active`,
she isn't locked out, so check her `suspend` line.

`--only NAME` keeps the steps that create, update, suspend, restore, delete or welcome that user, add
them to groups or remove them, and create the groups that they join. The others wait for a later run,
so a deletion among them doesn't get this one refused. NAME has to be a user in the file or the
directory, and the option can only be given once. Only a full run creates a directory, so `--only`
refuses a folder that has none, even in a dry run.

**Grants wait too,** so a joiner doesn't get a role that's new to their group until a full run. And if
joining a group, or being restored, would give them a role that the file doesn't, because its grant is
waiting to be revoked, the plan is printed and then refused with exit code 2. Run without `--only`, or
keep that grant in the file for now. A run that suspends or deletes its user is never refused for this.

### Runs that wait
A run may wait at the prompt, or for another run. Once it has the directory to itself, it checks that
its plan still stands. No step runs, and it exits with 2 and asks you to run it again, if:
- the file's text has changed, or can't be read
- midnight in UTC has passed, and there's no `--today`
- another run has carried out any step since the plan was made, even one that was then undone

**A file that's piped in can't be read again,** so only the date and the directory are checked. A
waiting run that was given its file through a pipe can still undo a lockout that you made meanwhile.

## Exit codes
| Exit code | Meaning |
|-|-|
| 0 | The plan was carried out, there was nothing to do, or it was a dry run |
| 1 | A step failed, even if output was then lost too |
| 2 | No step ran, because of a problem with the options, the file or the directory, because the plan was overtaken, or because `--only` would give a role that the file doesn't |
| 3 | Output couldn't be written. The error names the last step that ran, if any did |
| 4 | The plan wasn't confirmed |
| 5 | No step ran, because the plan would delete an active user |

## What's proved
The compiler proves the rules below for every input. In short, **a full plan leads to what your file
says, and a run only carries it out once you've confirmed it. Wherever the run stops, it has given
nobody a role that the file doesn't.** The proofs rely on the claims of Stet's libraries, and don't
rule out a panic. They also allow a run that's refused for no reason, so it's only tested that a run
goes ahead when nothing is wrong.

### The file is read as you wrote it
The wanted accounts are all that its lines say, and nothing else, and a file with no mistake is
accepted. A user is meant to be suspended just if one of their `suspend` lines covers today. Such a
line is refused on any day if its user isn't declared, a date is bad, or `until` isn't later than
`from`.

*Limit:* The libraries decide what's a line, a word, a date or an email address.

### A plan leads to what the file says
This and the next section hold for any directory and any file that's accepted, on any one day.
- The directory accepts each step in turn, and after a full plan it holds the wanted accounts.
- Wherever a plan stops, the next one for the same file and `--only` has just the steps that didn't
  run. A step that's reported as `Failed` counts as run if the directory made its change.
- A plan for one user has just the full plan's steps for them and the new groups that they join, in
  the same order. It leaves their account and memberships as the file says, and changes no other user
  and no grant. A full plan for the same file afterward has just the steps that were left out, and
  welcomes nobody a second time.

*Limit:* After `--only`, a role whose grant the file has dropped can stay with its user until a full
run.

### A plan keeps these rules at every step
- It deletes no user or group that the file declares. A group is removed only after every grant that
  depends on it, and a user joins a group only after both exist.
- Wherever a plan that isn't refused stops, nobody holds a role that they neither had before nor are
  meant to have. `--only` is refused over a role only if it would leave its user with one that they
  aren't meant to have.
- Suspensions come first, and no step makes active, gives a role to or welcomes someone whom the file
  suspends today. Once a suspended joiner is meant to be active, their welcome is in the next plan,
  unless that plan is limited to someone else.
- No step sets the password of someone who has one.

### A run does only what you confirmed
- It makes one plan, from what the command line names, and prints all of it before it asks you or runs
  a step. No step runs in a dry run, or without `--yes` or the answer `yes`.
- Once it has the directory to itself, it makes sure that the file's text is still the plan's, unless
  the file was piped in. Without `--today`, it does the same for the date.
- A plan that deletes an active user without `--delete-active` is refused, even in a dry run, and so
  is one that would give its one user a role that they neither had before nor are meant to have. So is
  `--only` in a folder with no directory, and it never creates one.
- Steps are tried in order until one fails, and each is truly reported, unless the output is lost or
  the run is killed. If `--only` has nothing to do, it truly says whether its user was active when it
  looked.
- Once the command line is accepted, exit code 0 means that every step ran, or it was a dry run.

*Limits:* "The file" and "today" mean as they were at that check before the first step, and a piped
file as it was when the run started. An edit or a midnight after that doesn't stop the plan. That no
other run has carried out a step meanwhile is checked on every run, at the same point. That the lock
then keeps other runs out is only tested.

### A password goes to its user alone
A welcome makes one password, and hands the mail sender one message, which is addressed to that user
alone. Only once the relay has accepted it, or it's saved in the outbox, does the directory get that
password's hash for that user. The compiler also checks that a sealed password can't be copied,
printed or dropped, that a step reaches files and the network only through the directory and the mail
sender, and that none of this program's modules but src/main.stet and src/console.stet prints or logs.

*Limit:* Only code in src/mail_out.stet can open a password, and only the mail-out step does today.
But the compiler would let another function there `reveal` one, or put it in a panic's message, so
review any change to that file.

### The directory keeps what it's told
The directory is saved as a journal, which has a line for each change. A change is only done once its
line has been added and synced, and a refused one changes nothing. A journal of accepted changes reads
back as the accounts that they made and the welcomes that are still owed, even if part of a line
follows them. The directory never holds a suspension, a membership or a grant whose user, group or
role is missing, and only a missing folder or journal is taken for a directory that isn't there.

*Limits:* The proof of reading leaves out the password hashes, which the command saves but never uses.
Writing and reading are proved apart, so it's only tested that the disk gives back what was written.
Which changes a run asks for, and what the journal does with them, are proved apart too, so it's only
tested that they fit together in the command.

## What's only tested
Besides the limits above, these have tests but no proof.
- **What it prints.** This covers the wording and the counts, the line that a mistake is reported on,
  the user whom a refusal names, and which nonzero exit code a failure gets. It also covers the order
  among several suspensions or restorations, how far a run says it got when its output is lost, and
  keeping the directory's control characters off the terminal.
- **Odd input.** The tests show that a damaged journal, a file with control characters and a second
  `--only` are refused, and that a file which is piped in is only read once.
- **Crashes and races.** They try two runs at once, and picking up after a kill, a power cut or a
  failing disk. They also show that a power cut undoes nothing after a run has exited with 0.
- **Mail.** They show that passwords are random, that a message is delivered, and that the mail
  senders and their library keep the password out of logs and errors, even if a relay quotes it back.
  TLS and logins are tried against a small stand-in for a relay, and port 465 only where the tests may
  listen on it. Nothing tests a real mail server.

With 50,000 users, planning took under a second. Creating them all took 160,001 steps and a little
over two minutes, since each step waits for the disk. Suspending or restoring them all took 10 to 15
seconds, and a run that suspended one of them with `--only` took under a second.

## Finding your way in the code
Start with `reconcile` in src/main.stet, which is one run from start to end, and whose claims are the
rules of a run. The rules of a plan are in src/plan_guarantees.stet and src/one_user_guarantees.stet,
and src/whole_plan.stet joins them to the journal. Each file that ends in `_rules.stet` defines the
terms that some claims use. src/main.tests and src/scenes/ run the whole command on a simulated
machine, and the scripts in test/ run the built one. NOTES.md has the rules that aren't given here.

Check a change with `stet prove --thorough`, and then `stet test --thorough --scripts`.
