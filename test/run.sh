#!/bin/sh
# Runs the built program, $PROGRAM, on real files. It starts in an empty folder.
set -eu

expect_exit() {
  expected_code=$1
  shift
  code=0
  "$@" 2> err || code=$?
  if [ "$code" != "$expected_code" ]; then
    echo "$*: expected exit code $expected_code, but got $code: $(cat err)" >&2
    exit 1
  fi
}

# At time 60, hub 1 has two samples for sensor 7, 30 seconds apart: 1 and -2.5.
mkdir in
{
  printf 'HUBB\0\1\0\1\0\0\0\1\0\0\0\74'
  printf '\0\0\0\7\0\0\0\0\0\2\0\36'
  printf '\74\0\301\0'
} > in/good
cat > expected <<END
sensor,time,value
7,1970-01-01T00:01:00Z,1
7,1970-01-01T00:01:30Z,-2.5
END
expect_exit 0 "$PROGRAM" in > out
diff expected out
test ! -s err

# A shared sensor leaves the exit code at 0. Hub 2 has 1 at time 61.
mkdir two
cp in/good two/a
{
  printf 'HUBB\0\1\0\1\0\0\0\2\0\0\0\75'
  printf '\0\0\0\7\0\0\0\0\0\1\0\0'
  printf '\74\0'
} > two/b
expect_exit 0 "$PROGRAM" two > out
test "$(cat err)" = "shared sensor 7: hub 1 in a, hub 2 in b"

# A link isn't followed, and a pipe doesn't hang the command.
ln -s good in/link
mkfifo in/pipe
head -c 31 in/good > in/short
expect_exit 1 "$PROGRAM" in > out
diff expected out
diff - err <<END
rejected link: it can't be read: it's a symbolic link, which isn't followed
rejected pipe: it can't be read: it's a pipe, a socket or a device that can't be used here
rejected short: sensor 7's range runs past the payload (it needs 4 bytes of 3)
END

# Every entry is in the total, even one that isn't a file.
expect_exit 1 "$PROGRAM" in --resends > out
diff expected out
test "$(tail -n 1 err)" = "total: 1 accepted, 0 repeated, 3 rejected; 2 new, 0 resent"

# A dot name is the reason, whatever the entry is.
mkdir dots dots/.folder
cp in/good dots
ln -s missing dots/.link
mkfifo dots/.pipe
expect_exit 1 "$PROGRAM" dots > out
diff expected out
diff - err <<END
rejected .folder: its name begins with a dot
rejected .link: its name begins with a dot
rejected .pipe: its name begins with a dot
END

expect_exit 2 "$PROGRAM" missing
expect_exit 2 "$PROGRAM" in/good

# The rest is about lost output, and needs a device that's always full.
[ -e /dev/full ] || exit 0

expect_exit 3 "$PROGRAM" in > /dev/full

# If only standard error is lost, the series are still printed, and just exit code 3 tells of it.
# The first argument is the exit code when nothing is lost, and the rest are the program's.
expect_lost_report() {
  usual_code=$1
  shift
  expect_exit "$usual_code" "$PROGRAM" "$@" > usual
  expect_exit 3 sh -c '"$PROGRAM" "$@" 2> /dev/full' sh "$@" > out
  diff usual out
}

expect_lost_report 1 in  # rejected batches
diff expected out
expect_lost_report 0 two  # a shared sensor

mkdir retried
for name in first second; do  # the total alone, and then a repeated batch too
  cp in/good retried/$name
  expect_lost_report 0 --resends retried
  diff expected out
done
