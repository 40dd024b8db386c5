#!/bin/sh
# Runs the built program, $PROGRAM, in an empty folder.
set -eu

echo '{"id": "f", "title": "Form", "questions": [{"id": "name", "ask": "Name?"}]}' > form.json
test "$("$PROGRAM" check form.json)" = "Form: 1 question"
