#!/bin/sh
# Tests the output and exit codes of the built program, $PROGRAM. It runs in an empty folder.
set -eu

# Runs a command, saves what it prints in the files out and err, and checks its exit code.
expect_exit() {
  expected_code=$1
  shift
  code=0
  "$@" > out 2> err || code=$?
  if [ "$code" != "$expected_code" ]; then
    echo "$*: expected exit code $expected_code, but got $code: $(cat err)"
    exit 1
  fi
}

expect_text() {
  grep -qF -- "$2" "$1" || { echo "expected '$2' in $1, but got: $(cat "$1")"; exit 1; }
}

provision() {
  "$PROGRAM" accounts --directory ldap --from it@example.com --outbox outbox "$@"
}

# Writes a company whose users are numbered from $1 to $2, with a group for every ten of them.
write_company() {
  awk -v first="$1" -v last="$2" 'BEGIN {
    print "role admin"
    for (n = first; n <= last; n++) {
      group = "team" int(n / 10)
      print "user user" n " user" n "@example.com User " n
      print "group " group
      print "member user" n " of " group
      print "grant admin on db/" group " to " group
    }
  }' > accounts
}

expect_exit 0 "$PROGRAM" --help
expect_text out usage

expect_exit 2 provision
expect_text err 'no such file or folder'

# Neither a dry run nor an unconfirmed one creates anything.
write_company 0 999
expect_exit 0 provision --dry-run
expect_text out 'Plan: 3,201 steps'
expect_exit 4 provision < /dev/null
test "$(ls)" = "$(printf 'accounts\nerr\nout')"

# A simulated machine takes an empty setting for none, so that's tried here.
expect_exit 2 env SMTP=localhost:"$PORT" SMTP_TLS= "$PROGRAM" accounts --directory ldap --from it@example.com --yes
expect_text err SMTP_TLS

echo yes | expect_exit 0 provision
test "$(grep -c '^Done: ' out)" = 3201

# Each password is in one private file, and isn't in the output or the directory.
cat outbox/*.eml | tr -d '\r' | sed -n 's/^Temporary password: //p' > passwords
test "$(wc -l < passwords)" -eq 1000
test "$(sort -u passwords | wc -l)" -eq 1000
test "$(cat out err ldap/* | grep -cFf passwords)" = 0
test "$(ls -l outbox ldap | grep -c '^-rw-------')" = 1001

# Half of the company leaves, and as many people join.
write_company 500 1499
expect_exit 5 provision --yes
expect_text err '500 active users, starting with user0,'
expect_exit 0 provision --yes --delete-active
test "$(grep -c '^Done: .* delete user ' out)" = 500
test "$(ls outbox | wc -l)" -eq 1500

expect_exit 0 provision
expect_text out 'Nothing to do'

# Everyone is suspended by the real clock, and then half come back and the others are deleted.
awk '$1 == "user" { print "suspend " $2 " from 2000-01-01" }' accounts > suspensions
cat suspensions >> accounts
expect_exit 0 provision --yes
test "$(grep -c '^Done: .* suspend user ' out)" = 1000

write_company 1000 1499
expect_exit 0 provision --yes
test "$(grep -c '^Done: .* delete user ' out)" = 500
test "$(grep -c '^Done: .* restore user ' out)" = 500
test "$(ls outbox | wc -l)" -eq 1500

# One user is locked out and another let in, though the full plan is long and would be refused.
write_company 1200 2199
echo 'suspend user1200' >> accounts
expect_exit 5 provision --yes
expect_exit 0 provision --yes --only user1200
expect_text out 'Plan for user1200: 1 step (2,680 left out)'
expect_text out 'Done: 1. suspend user user1200'
expect_exit 0 provision --yes --only user2199
test "$(grep -c '^Done: ' out)" = 4
test "$(ls outbox | wc -l)" -eq 1501
expect_exit 2 provision --yes --only user1201 --only user1202

expect_exit 0 provision --yes --delete-active
expect_text out 'Plan: 2,676 steps'
test "$(ls outbox | wc -l)" -eq 2200
