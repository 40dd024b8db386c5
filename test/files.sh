#!/bin/sh
# Tries the built program, $PROGRAM, on a real disk's awkward cases: a named pipe in a sealed folder,
# attachments that misreport their size, and a folder that's moved or deleted during a run.
set -eu
trap 'chmod -R u+w .' EXIT

echo '{"id": "f", "title": "F", "questions": [{"id": "name", "ask": "Name?"}]}' > name.json

# A pipe in place of the checksums is reported, and isn't waited on.
echo Ann | "$PROGRAM" fill name.json app 2> log
echo yes | "$PROGRAM" submit name.json app > receipt 2> log
chmod u+w app/submitted
rm -f app/submitted/SHA256SUMS
mkfifo app/submitted/SHA256SUMS
code=0
timeout 20 "$PROGRAM" verify app/submitted 2> log || code=$?
test "$code" = 1

# A file in /sys says that it has a whole page, but this one holds only a few bytes.
echo '{"id": "f", "title": "F", "questions": [{"id": "a", "ask": "A?", "type": "file", "min": 1000}]}' > min.json
code=0
echo /sys/devices/system/cpu/online | "$PROGRAM" fill min.json short 2> log || code=$?
test "$code" = 3
grep -q 'Please give the path' log

# Whatever kind of file is attached, the size that's recorded is that of the copy.
sed 's/"min": 1000/"min": 1/' min.json > any.json
seq 10000 > plain
truncate -s 70000 sparse
ln -s plain link
for source in plain sparse link /sys/devices/system/cpu/online; do
  rm -rf sized
  echo "$source" | "$PROGRAM" fill any.json sized 2> log
  grep -q "\"size\": $(cat sized/draft/attachments/* | wc -c)," sized/draft/answers.json
done

# A waiting run follows its folder, or fails if that's deleted. It leaves the next one alone.
submit_ann_after() {
  echo Ann | "$PROGRAM" fill name.json desk 2> log
  code=0
  {
    until grep -q 'Submit this' log; do sleep 0.05; done
    "$@"
    echo Bob | "$PROGRAM" fill name.json desk 2> /dev/null
    echo yes
  } | "$PROGRAM" submit name.json desk > receipt 2> log || code=$?
  "$PROGRAM" status name.json desk | grep -q 'name: Bob'
  rm -r desk
}

submit_ann_after mv desk moved
test "$code" = 0
cmp receipt moved/submitted/receipt.txt
submit_ann_after rm -r desk
test "$code" = 1
test ! -s receipt
