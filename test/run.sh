#!/bin/sh
# Tests the output and exit codes of the built program, $PROGRAM. It runs in an empty folder.
set -e
set -u

# Runs a command, saves what it prints in the files out and err, and checks its exit code.
expect_exit() {
  expected_code=$1
  shift
  code=0
  "$@" > out 2> err || code=$?
  if [ "$code" != "$expected_code" ]; then
    echo "$*: expected exit code $expected_code, but got $code: $(cat err)"
    exit 1
  fi
}

expect_text() {
  grep -qF -- "$2" "$1" || { echo "expected '$2' in $1, but got: $(cat "$1")"; exit 1; }
}

echo 'Emma/Jane Austen.--London:Dent,1906.' > in
cat > expected <<END
in:1
  title: Emma
  contributor: Jane Austen
  place: London
  publisher: Dent
  date: 1906

Doubtful cards: 0 of 1
END
expect_exit 0 "$PROGRAM" in
diff expected out

# The cards are safe from --review, even through a link or standard input.
cp in original
ln -s in link
expect_exit 2 "$PROGRAM" in --review link
expect_text err 'one of the inputs'
expect_exit 2 "$PROGRAM" --review in < in
expect_text err 'one of the inputs'
cmp in original

# They're safe if they come through a pipe too, or if they aren't read at all.
cat in | expect_exit 2 "$PROGRAM" --review in
expect_text err "won't replace in,"
expect_exit 2 "$PROGRAM" --review link original
expect_text err "won't replace link,"
cmp in original

# A device or a named pipe takes the list, and isn't read first.
expect_exit 0 "$PROGRAM" in --review /dev/null
mkfifo pipe
timeout 60 cat pipe > piped &
expect_exit 0 timeout 60 "$PROGRAM" in --review pipe
wait
expect_text piped 'Doubtful cards: 0 of 1'

# The records aren't sent to the cards, or lost under the doubtful list.
expect_exit 0 "$PROGRAM" in --review out
diff expected out
expect_exit 2 sh -c '"$PROGRAM" in >> link'
expect_text err 'one of the inputs'
expect_exit 2 sh -c '"$PROGRAM" < in >> in'
cmp in original
echo earlier > log
expect_exit 0 sh -c '"$PROGRAM" in --review log >> log'
{ echo earlier; cat expected; } | diff - log
expect_exit 0 "$PROGRAM" in --review /dev/stdout
diff expected out
expect_exit 0 sh -c '"$PROGRAM" < /dev/null > /dev/null'

echo 'Doubtful cards: 0 of 0' > list
cat in | expect_exit 0 "$PROGRAM" --review list
expect_text list 'Doubtful cards: 0 of 1'
expect_exit 0 "$PROGRAM" --review list < in

# A decisions file is safe from both outputs too, and can come through a pipe.
printf 'card: %s\nchosen\ntitle: Emma\nnote: Jane Austen, London, Dent, 1906\n' "$(cat in)" > chosen
cp chosen chosen_original
ln -s chosen chosen_link
expect_exit 2 "$PROGRAM" in --decisions chosen --review chosen_link
expect_text err 'one of the inputs'
expect_exit 2 sh -c '"$PROGRAM" in --decisions chosen >> chosen_link'
expect_text err 'one of the inputs'
expect_exit 2 sh -c '"$PROGRAM" --decisions chosen < in >> chosen'
cmp chosen chosen_original
cat chosen | expect_exit 0 "$PROGRAM" in --decisions /dev/stdin
expect_text out 'in:1 (decided)'

expect_exit 2 "$PROGRAM" missing
expect_text err 'no such file or folder'

expect_exit 0 "$PROGRAM" --help
expect_text out usage
