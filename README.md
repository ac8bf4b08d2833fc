# provision

Makes a directory's users, groups and roles match a text file. It prints an ordered plan, carries it
out once you confirm, and mails each new user a temporary password. The directory is a fake one,
kept in a folder.

Build it with `stet release -o out/provision`, and keep all of out/ together.

## Using it
List the wanted accounts in a file, such as accounts.txt:

    # Lines may come in any order. A word that starts with # begins a comment.
    user ann ann@example.com Ann Lee
    group ops
    role admin
    member ann of ops
    grant admin on db/prod to ops
    grant admin on group:ops to ops

Every member of a group holds the roles that are granted to it. A resource is any word, and
`group:NAME` is one of the file's own groups. A user's full name is optional. The names of users,
groups and roles are made of a-z, 0-9, `.`, `_` and `-`. **Whatever the file doesn't name is removed.**

    out/provision accounts.txt --directory company --dry-run
    out/provision accounts.txt --directory company --from it@example.com --outbox outbox

The first only prints the plan. The second also asks you to type `yes`, unless you pass `--yes`, and
then reports each step as `Done`, `Failed` or `Not run`. After a failure, run it again to do the rest.

    Plan: 7 steps
      1. create user ann as Ann Lee <ann@example.com>
      2. create group ops
      3. create role admin
      4. add ann to ops
      5. grant admin on db/prod to ops
      6. grant admin on group:ops to ops
      7. mail ann a temporary password at ann@example.com

`--outbox` writes each welcome message to a private .eml file. To send them, leave it out, and set
`SMTP` to a relay's `HOST:PORT`, and `SMTP_LOGIN` to `user:password@HOST` if it needs a login.

| Exit code | Meaning |
|-|-|
| 0 | The plan was carried out, there was nothing to do, or it was a dry run |
| 1 | A step failed |
| 2 | No step ran, because of a problem with the options, the file or the directory |
| 3 | The run stopped because its output couldn't be written |
| 4 | The plan wasn't confirmed |

## What's proved
For any directory, and any file that's accepted:
- Making a plan's changes yields the wanted accounts, and planning again then yields no steps. A
  change that the fake directory accepts does just what this proof assumes. That it accepts every
  step of a plan is only tested.
- A plan removes a group only after every grant that depends on it, and adds a user to a group only
  after both exist.
- No plan deletes a user or a group that's still wanted.
- Wherever a plan stops, nobody holds a role that they neither had before nor are meant to have.
- Steps are tried in the plan's order, and none is tried after a failure.
- A welcome step makes one password and hands the mail sender one message. It changes the directory
  only once that message has been sent.
- No step runs in a dry run, or without `--yes` or a confirmation.

The compiler checks that a temporary password can't be copied, printed or dropped, and that only the
mail-out step can open it.

## What's only tested
- Reading the file's lines and the answer at the prompt, and the wording of the plan and the report.
- That the message goes to the right person with the password that works, and that the mail senders
  keep it out of logs and errors, even if a relay quotes it back.
- Saving the directory, and picking up after a failure, a kill, a power cut or a failing disk.
- Two runs at once.
- Nothing tests TLS or a login against a real relay.

With 50,000 users, planning took under a second. Creating them all took 160,001 steps and a little
over two minutes, since each step waits for the disk.
