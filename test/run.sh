#!/bin/sh
# Takes a long form and a large attachment through every command of the built program, $PROGRAM.
set -eu
trap 'chmod -R u+w .' EXIT
export PICKUP_KEY=0123456789abcdef

# Each of 500 questions depends on the one before it.
{
  echo '{"id": "f", "title": "Form", "questions": [{"id": "q0", "ask": "Go on?", "type": "yes_no"},'
  for n in $(seq 499); do
    printf '{"id": "q%d", "ask": "Go on?", "type": "yes_no", ' "$n"
    printf '"when": [{"question": "q%d", "is": ["yes"]}]},\n' $((n - 1))
  done
  echo '{"id": "scan", "ask": "Scan?", "type": "file"},'
  echo '{"id": "pin", "ask": "PIN?", "secret": true}]}'
} > form.json
head -c 100000000 /dev/urandom > scan.tiff

test "$("$PROGRAM" check form.json)" = "Form: 502 questions"
{ yes | head -n 500; echo scan.tiff; } | "$PROGRAM" fill form.json app 2> log
echo no | "$PROGRAM" change form.json app q9 2> log
test "$("$PROGRAM" status form.json app | grep -c 'no longer applies')" = 490
test -z "$(find app -perm /077)"

printf 'open sesame\nyes\n' | "$PROGRAM" submit form.json app > receipt 2> log
test "$(ls app)" = submitted
test "$(grep -c '"wording"' app/submitted/application.json)" = 11
cmp scan.tiff app/submitted/attachments/scan.tiff
"$PROGRAM" verify app/submitted | cmp - receipt
test "$("$PROGRAM" reveal-secrets app/submitted)" = "pin: open sesame"

# The folder is read-only, and standard tools agree with its checksums and its seal.
test -z "$(find app/submitted -perm /277)"
(cd app/submitted && sha256sum --quiet -c SHA256SUMS)
grep -q "$(sha256sum < app/submitted/SHA256SUMS | cut -c 1-64)" receipt

# A pipe in place of the checksums is reported, and isn't waited on.
chmod u+w app/submitted
rm -f app/submitted/SHA256SUMS
mkfifo app/submitted/SHA256SUMS
code=0
timeout 20 "$PROGRAM" verify app/submitted 2> log || code=$?
test "$code" = 1

# A file in /sys says that it has a whole page, but this one holds only a few bytes.
echo '{"id": "f", "title": "F", "questions": [{"id": "a", "ask": "A?", "type": "file", "min": 1000}]}' > min.json
code=0
echo /sys/devices/system/cpu/online | "$PROGRAM" fill min.json short 2> log || code=$?
test "$code" = 3
grep -q 'Please give the path' log

# Whatever kind of file is attached, the size that's recorded is that of the copy.
sed 's/"min": 1000/"min": 1/' min.json > any.json
truncate -s 70000 sparse
ln -s form.json link
for source in form.json sparse link /sys/devices/system/cpu/online; do
  rm -rf sized
  echo "$source" | "$PROGRAM" fill any.json sized 2> log
  grep -q "\"size\": $(cat sized/draft/attachments/* | wc -c)," sized/draft/answers.json
done

# A waiting run follows its folder, or fails if that's deleted. It leaves the next one alone.
echo '{"id": "f", "title": "F", "questions": [{"id": "name", "ask": "Name?"}]}' > name.json
submit_ann_after() {
  echo Ann | "$PROGRAM" fill name.json desk 2> log
  code=0
  {
    until grep -q 'Submit this' log; do sleep 0.05; done
    "$@"
    echo Bob | "$PROGRAM" fill name.json desk 2> /dev/null
    echo yes
  } | "$PROGRAM" submit name.json desk > receipt 2> log || code=$?
  "$PROGRAM" status name.json desk | grep -q 'name: Bob'
  rm -r desk
}

submit_ann_after mv desk moved
test "$code" = 0
cmp receipt moved/submitted/receipt.txt
submit_ann_after rm -r desk
test "$code" = 1
test ! -s receipt
