#!/bin/sh
# Takes a long form and a large attachment through the built program, $PROGRAM, from check to
# reveal-secrets. Standard tools then check the sealed folder.
set -eu
trap 'chmod -R u+w .' EXIT
export PICKUP_KEY=0123456789abcdef

# Each of 500 questions depends on the one before it.
{
  echo '{"id": "f", "title": "Form", "questions": [{"id": "q0", "ask": "Go on?", "type": "yes_no"},'
  for n in $(seq 499); do
    printf '{"id": "q%d", "ask": "Go on?", "type": "yes_no", ' "$n"
    printf '"when": [{"question": "q%d", "is": ["yes"]}]},\n' $((n - 1))
  done
  echo '{"id": "scan", "ask": "Scan?", "type": "file"},'
  echo '{"id": "pin", "ask": "PIN?", "secret": true}]}'
} > form.json
head -c 100000000 /dev/urandom > scan.tiff

test "$("$PROGRAM" check form.json)" = "Form: 502 questions"
{ yes | head -n 500; echo scan.tiff; } | "$PROGRAM" fill form.json app 2> log
echo no | "$PROGRAM" change form.json app q9 2> log
test "$("$PROGRAM" status form.json app | grep -c 'no longer applies')" = 490
test -z "$(find app -perm /077)"

printf 'open sesame\nyes\n' | "$PROGRAM" submit form.json app > receipt 2> log
test "$(ls app)" = submitted
test "$(grep -c '"wording"' app/submitted/application.json)" = 11
cmp scan.tiff app/submitted/attachments/scan.tiff
"$PROGRAM" verify app/submitted | cmp - receipt
test "$("$PROGRAM" reveal-secrets app/submitted)" = "pin: open sesame"

# The folder is read-only, and standard tools agree with its checksums and its seal.
test -z "$(find app/submitted -perm /277)"
(cd app/submitted && sha256sum --quiet -c SHA256SUMS)
grep -q "$(sha256sum < app/submitted/SHA256SUMS | cut -c 1-64)" receipt
