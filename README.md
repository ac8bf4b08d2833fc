# provision

Makes a directory's users, groups and roles match a text file. It prints an ordered plan, carries it
out once you confirm, and mails each new user a temporary password. The directory is a fake one,
kept in a folder.

Build it with `stet release -o out/provision`, and keep all of out/ together.

## Using it
List the wanted accounts in a file, such as accounts.txt:

    # Lines may come in any order. A word that starts with # begins a comment.
    user ann ann@example.com Ann Lee
    group ops
    role admin
    member ann of ops
    grant admin on db/prod to ops
    grant admin on group:ops to ops

Every active member of a group holds the roles that are granted to it. A resource is any word, and
`group:NAME` is one of the file's own groups. A user's full name is optional. The names of users,
groups and roles are made of a-z, 0-9, `.`, `_` and `-`. **Whatever the file doesn't name is removed.**

    out/provision accounts.txt --directory company --dry-run
    out/provision accounts.txt --directory company --from it@example.com --outbox outbox

The first only prints the plan. The second also asks you to type `yes`, unless you pass `--yes`, and
then reports each step as `Done`, `Failed` or `Not run`. After a failure, run it again to do the rest.

    Plan: 7 steps
      1. create user ann as Ann Lee <ann@example.com>
      2. create group ops
      3. create role admin
      4. add ann to ops
      5. grant admin on db/prod to ops
      6. grant admin on group:ops to ops
      7. mail ann a temporary password at ann@example.com

`--outbox` writes each welcome message to a private .eml file. To send them, leave it out, and set
`SMTP` to a relay's `HOST:PORT`, and `SMTP_LOGIN` to `user:password@HOST` if it needs a login.
Mail goes over TLS, except to a relay on this machine that has no login and isn't on port 465. Set
`SMTP_TLS=required` if that one needs TLS too.

### Joiners, leavers and leave
    # A joiner: the account is prepared now, and starts to work on the first day.
    user cy cy@example.com Cy Young
    suspend cy until 2027-02-01

    # A leaver: the account stops working on this day. Remove all of Bob's lines later to delete it.
    user bob bob@example.com Bob Hart
    suspend bob from 2027-03-01

    # On leave, and back on 1 September. `suspend ann` alone lasts until you remove the line.
    suspend ann from 2027-03-01 until 2027-09-01

A `suspend` line covers its `from` day and those after it, up to but not including its `until` day.
A user is suspended if any of their lines covers today, which is the date in UTC. They then hold no
role, but keep their password, and their address, name and memberships still follow the file. A
joiner's welcome waits, and is sent when they're restored, to the address that they have then.

**A date takes effect only when the command is run.** Bob's account works until there's a run on or
after 1 March. `--today DATE` replaces today in any run, so add `--dry-run` for just a preview:

    out/provision accounts.txt --directory company --dry-run --today 2027-03-01

**Only suspended users are deleted.** A plan that would delete anyone who is active in the directory
is printed and then refused, even in a dry run or with `--yes`. Suspend them in one run and remove
their lines for a later one, or pass `--delete-active`.

### One user at a time
Ann has to be locked out now, but the file has other changes that aren't ready. Add `suspend ann`,
and limit the run to her:

    out/provision accounts.txt --directory company --from it@example.com --outbox outbox --only ann

    Plan for ann: 1 step (3 left out)
      1. suspend user ann
    Type yes to carry out this plan.
    yes
    Done: 1. suspend user ann
    The steps for ann are done.

If no step is needed, it prints `Nothing to do for ann, who is suspended.` If it says `who is active`,
she isn't locked out, so check her `suspend` line.

`--only NAME` keeps the steps that create, update, suspend, restore, delete or welcome that user, add
them to groups or remove them, and create the groups that they join. The others wait for a later run,
so a deletion among them doesn't get this one refused. NAME has to be a user in the file or the
directory, the option can only be given once, and a mistake anywhere still refuses the whole file.
Only a full run creates a directory, so `--only` refuses a folder that has none, even in a dry run.

**Grants wait too,** so a joiner doesn't get a role that's new to their group until a full run. And if
joining a group, or being restored, would give them a role that the file doesn't, because its grant is
waiting to be revoked, the plan is printed and then refused with exit code 2. Run without `--only`, or
keep that grant in the file for now. A run that suspends or deletes its user is never refused for this.

### Runs that wait
A run may wait at the prompt, or for another run. Once it has the directory to itself, it checks that
its plan still stands. No step runs, and it exits with 2 and asks you to run it again, if:
- the file's text has changed, or can't be read
- midnight in UTC has passed, and there's no `--today`
- another run has carried out any step since the plan was made, even one that was then undone

**A file that's piped in can't be read again,** so only the date and the directory are checked. A
waiting run that was given its file through a pipe can still undo a lockout that you made meanwhile.

### Exit codes
| Exit code | Meaning |
|-|-|
| 0 | The plan was carried out, there was nothing to do, or it was a dry run |
| 1 | A step failed, even if output was then lost too |
| 2 | No step ran, because of a problem with the options, the file or the directory, because the plan was overtaken, or because `--only` would give a role that the file doesn't |
| 3 | Output couldn't be written. The error names the last step that ran, if any did |
| 4 | The plan wasn't confirmed |
| 5 | No step ran, because the plan would delete an active user |

## What's proved
**The file**
- The wanted accounts are all that the file's lines say, and nothing else. No line is skipped, and a
  file with no mistake is accepted. The libraries decide what's a line, a word, a date or an email
  address.
- A user is meant to be suspended just if one of their `suspend` lines covers today. A line with an
  undeclared user, a bad date, or an `until` that isn't later than its `from` is refused on any day.
- If a line starts with `user NAME` or `group NAME`, the plan doesn't delete that user or group.

**The plan,** for any directory and any file that's accepted, on any one day, with or without
`--only`
- The directory accepts each step when its turn comes, and planning again yields no steps. After a
  full plan, it holds the wanted accounts.
- A group is removed only after every grant that depends on it, and a user is added to a group only
  after both exist.
- Wherever a plan that isn't refused stops, nobody holds a role that they neither had before nor are
  meant to have.
- No step makes active, gives a role to or welcomes someone whom the file suspends today.
- A suspended joiner's welcome isn't forgotten. Once they're meant to be active, it's in the next
  plan, unless that plan is limited to someone else.
- No step sets the password of someone who has one, so suspending and restoring leave it as it is.
- Suspensions come before every other step, and only welcomes come after restorations.
- Wherever a plan stops, the next plan for the same file and `--only` has all the steps that didn't
  run, and no others. A step that's reported as `Failed` counts as run if the directory made its
  change.

**A plan for one user**
- It has just the full plan's steps for that user and the new groups that they join, in the same order.
  Afterward their account and memberships are as the file says. Their roles may not be: one whose
  grant the file has dropped can stay with them until a full run.
- Wherever it stops, every other user has the same details, suspension and memberships, and none of
  them has been mailed or given a password. No grant has changed.
- A full plan afterward, for the same file and day, has just the steps that were left out, and yields
  the wanted accounts. Between the two, nobody is welcomed twice.
- It's only refused over a role if it would leave its user with one that they aren't meant to have.

**A run**
- It makes one plan, from the file and the directory that the command line names, for `--today`
  or else the date in UTC. It's limited to the user whom `--only` names, if any, who has to be in the
  file or the directory. The steps that run are that plan's, and they're all printed before it asks
  you or runs any.
- Without `--delete-active`, if the plan would delete an active user, nothing is asked, no step runs
  and the exit code isn't 0, even in a dry run. No other plan gets that refusal.
- If a plan for one user would give them a role that they neither had before nor are meant to have,
  nothing is asked, no step runs and the exit code isn't 0, even in a dry run.
- With `--only`, if the folder has no directory, none is created, nothing is printed on standard
  output, and the exit code isn't 0. Nor is one created if it goes away while the run waits.
- If `--only` has nothing to do, its one line says truly whether that user is active or suspended in
  the directory, as the run read it.
- Before any step runs, and after the run has got its turn, it reads the file again and finds the text
  that the plan was made from, unless the file was piped in. Without `--today`, it also finds that the
  date is still the plan's.
- No step runs in a dry run, or without `--yes` or the answer `yes`.
- Steps are tried in order, and none is tried after a failure. Each is truly reported as `Done`,
  `Failed` or `Not run`, unless the output is lost or the run is killed.
- Once the command line is accepted, exit code 0 means that every step ran, or it was a dry run.

**A welcome**
- It makes one password, and hands the mail sender one message. That's addressed to the step's user
  alone, and has their user name and that password.
- Only once the relay has accepted it, or it's saved in the outbox, does the directory get a change.
  That gives the same user the hash of the same password, and changes nobody else's.

**The directory**
- It never holds a suspension, a membership or a grant whose user, group or role is missing.
- A change is only done once its line has been added to the journal and synced. A refused one changes
  nothing.
- A journal of accepted changes reads back as the accounts that they made and the welcomes that are
  still owed, even if part of a line follows them. This proof leaves out the password hashes, which
  the command saves but never uses.
- Only a missing folder or journal is taken for a directory that isn't there.

The compiler checks that a sealed password can't be copied, printed or dropped, and that only code in
src/mail_out.stet can open it. It also checks that a step reaches files and the network only through
the directory and the mail sender, and that none of this program's modules but main prints or logs.

### Where the proofs stop
- "The file" and "today" mean as they were just before the first step, and a piped file as it was when
  the run started. An edit or a midnight after that doesn't stop the plan.
- One proof says which changes a run asks the directory for, and another what the journal does when
  it's asked for those (src/whole_plan.stet). That they fit together in the command is only tested.
- Writing a journal's line and reading a journal are proved apart. That the disk gives back what was
  written is only tested.
- That the journal has just the lines that the plan was made from is checked on every run, before the
  first step. That the lock then keeps other runs out is only tested.
- Only the mail-out step opens a password today. But the compiler would let another function in
  src/mail_out.stet `reveal` one, or put it in a panic's message, so review any change to that file.
- The proofs rely on the claims of Stet's libraries, and don't rule out a panic.

## What's only tested
- That a run goes ahead when nothing is wrong. The proofs would allow one that's refused for no
  reason.
- The wording of the plan, the report and the errors, the line that a mistake is reported on, and
  which nonzero exit code a failure gets.
- The order among several suspensions or restorations, and the count and the name in the error about
  deleting active users.
- The count of steps that `--only` leaves out, and refusing that option when it's given twice.
- That passwords are random, that a message is delivered, and that the mail senders and their
  library keep the password out of logs and errors, even if a relay quotes it back.
- Refusing a damaged journal or a file with control characters, and keeping the directory's control
  characters off the terminal.
- Picking up after a kill, a power cut or a failing disk, and that a power cut undoes nothing after
  a run has exited with 0.
- That the error says how far a run got when its output is lost.
- Two runs at once.
- That a file which is piped in is only read once.
- When TLS is used, and a login, against a small stand-in for a relay. Port 465 is only tried where
  the tests may listen on it. Nothing tests a real mail server.

With 50,000 users, planning took under a second. Creating them all took 160,001 steps and a little
over two minutes, since each step waits for the disk. Suspending or restoring them all took 10 to 15
seconds, and a run that suspended one of them with `--only` took under a second.
