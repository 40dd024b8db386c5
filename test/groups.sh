#!/bin/sh
# Takes two full groups, of 50 entries with 20 questions each, through the built program, $PROGRAM.
set -eu
trap 'chmod -R u+w .' EXIT
export PICKUP_KEY=0123456789abcdef

notes() {
  for n in $(seq 18); do printf '{"id": "%s%d", "ask": "Note?"},\n' "$1" "$n"; done
}

cat > form.json <<END
{"id": "f", "title": "Form", "questions": [
  {"id": "homes", "type": "group", "max": 50, "until": {"question": "months", "at_least": 50},
   "questions": [$(notes h) {"id": "street", "ask": "Street?"},
                 {"id": "months", "ask": "Months?", "type": "number"}]},
  {"id": "jobs", "type": "group", "max": 50, "ask": "Another?",
   "questions": [$(notes j) {"id": "slip", "ask": "Slip?", "type": "file"},
                 {"id": "code", "ask": "Code?", "secret": true}]}]}
END

for n in $(seq 50); do echo "slip $n" > "$n.txt"; done
{
  for n in $(seq 50); do seq 18; echo "street $n"; echo 1; done
  for n in $(seq 50); do echo yes; seq 18; echo "$n.txt"; done
} | "$PROGRAM" fill form.json app 2> log

test "$("$PROGRAM" check form.json)" = "Form: 2 questions"
test "$("$PROGRAM" status form.json app | wc -l)" = 2051
test -z "$("$PROGRAM" remove form.json app homes.1 2> log)"
"$PROGRAM" remove form.json app jobs.10 2> log
printf '2\nno\n' | "$PROGRAM" change form.json app homes.49.months 2> log

# Once they've all been reworded, Enter keeps each note.
"$PROGRAM" status form.json app > before
sed -i 's/Note?/Any note?/' form.json
yes '' | head -n $((2 * 49 * 18)) | "$PROGRAM" fill form.json app 2> log
test "$(grep -c 'Enter to keep' log)" = $((2 * 49 * 18))
"$PROGRAM" status form.json app | cmp - before

{ seq 49; echo yes; } | "$PROGRAM" submit form.json app > receipt 2> log

test "$(grep -c '"wording"' app/submitted/application.json)" = $((49 * 20 + 49 * 20 + 1))
grep -A 4 '"homes.49.street"' app/submitted/application.json | grep -q 'street 50'
test "$(ls app/submitted/attachments | wc -l)" = 49
cmp 9.txt app/submitted/attachments/jobs.9.slip.txt
cmp 11.txt app/submitted/attachments/jobs.10.slip.txt
cmp 50.txt app/submitted/attachments/jobs.49.slip.txt
test "$("$PROGRAM" reveal-secrets app/submitted)" = "$(seq 49 | sed 's/.*/jobs.&.code: &/')"
