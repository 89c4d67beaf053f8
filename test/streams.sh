#!/bin/sh
# Tries the built program, $PROGRAM, with real pipes and links. It runs in an empty folder.
set -eu

expect_exit() {
  expected_code=$1
  shift
  code=0
  "$@" > out 2> err || code=$?
  if [ "$code" != "$expected_code" ]; then
    echo "$*: expected exit code $expected_code, but got $code: $(cat err)"
    exit 1
  fi
}

printf 'region,old_code,new_code,count\nN,52,47,9\nN,52,95,3\n' > dual.csv
printf 'region,year,old_code,count\nN,1990,52,8\n' > old.csv
cat > expected <<END
region,year,new_code,count,quality,partial_count,basis,unassigned_old_code
N,1990,47,6,estimated,,regional,
N,1990,95,2,estimated,,regional,
END

# A table can come through a pipe.
cat old.csv | expect_exit 0 "$PROGRAM" series --dual dual.csv /dev/stdin
diff expected out

# An input isn't overwritten under another name.
cp old.csv original
ln -s old.csv link.csv
expect_exit 2 "$PROGRAM" series --dual dual.csv old.csv --out link.csv
diff original old.csv

# Nor is an old table that isn't an input, even if its header is 2 MB long.
expect_exit 2 "$PROGRAM" shares --dual dual.csv --out link.csv
diff original old.csv
{ head -c 2000000 /dev/zero | tr '\0' x; echo ,region,year,old_code,count; } > wide.csv
expect_exit 2 "$PROGRAM" shares --dual dual.csv --out wide.csv

# Looking for that header doesn't read from a pipe or a device.
mkfifo pipe
timeout 60 cat pipe > piped &
expect_exit 0 timeout 60 "$PROGRAM" series --dual dual.csv old.csv --out pipe
wait
diff expected piped
expect_exit 0 timeout 60 "$PROGRAM" series --dual dual.csv old.csv --out /dev/null

# Output that's lost isn't a success.
if [ -e /dev/full ]; then
  code=0
  "$PROGRAM" series --dual dual.csv old.csv > /dev/full 2> err || code=$?
  [ "$code" = 3 ] || { echo "expected exit code 3 on a full disk, but got $code"; exit 1; }
fi
