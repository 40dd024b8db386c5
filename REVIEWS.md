# Reviews

## 2027-01-08, of b3d8fa1

### What was tried
All of it was on the built program, as root.
- 1,500 random forms with groups and branches, against a model written for this review. The 36,685
  runs mixed `fill`, `change`, `remove`, Enter, `-`, expiry and new editions, and ended in `submit`.
  Every exit code, status, submission and secret agreed.
- Every allowed character in an answer and a secret, odd file names, and repeated or misspelled fields
  in a form. At a terminal: editing keys, pastes, signals and redirected output.
- A draft cut short at each byte, a write that fails, links to and inside the folder, one application
  inside another, `status` piped into `fill`, and a folder that's moved or replaced during a run.
- A 1 GiB attachment, 1,000 attachments, and 10,000 choices. No answer took over a few seconds.
- Kills and power cuts weren't tried again.

### Bugs
**1. If a folder is moved or replaced while a run waits at a prompt, that run destroys the application
that's now there.** It could happen when staff clear away a walked-off customer's folder and reuse its
name, while that customer's terminal is still open.

    echo '{"id":"f","title":"T","questions":[{"id":"name","ask":"Name?"}]}' > f.json
    echo Ann | pickup fill f.json app
    (sleep 2; echo yes) | pickup submit f.json app &   # Ann is at the confirmation
    sleep 1; mv app ann
    echo Bob | pickup fill f.json app                  # "Your draft is complete"
    wait
    echo yes | pickup submit f.json app                # Bob submits
    echo yes | pickup submit f.json ann

The right answer: Ann's run either submits her own folder, or stops and changes nothing. Bob's draft
stays, by rule 1 in NOTES.md, and his receipt is for what he submitted, by rule 7.

What it did: every command exited with 0, and none warned.
- Ann's application was sealed in Bob's folder, and Bob's draft was deleted. No file has his answer.
- Bob was told "This application has already been submitted", and was given Ann's receipt.
- Ann's draft was still in `ann`, and was submitted a second time, with the same reference and another
  seal.

Other ways to see it:
- With `fill` or `change` waiting, the next answer, even Enter, replaces Bob's draft with Ann's and
  deletes his attachments. `status` on his folder then shows `name: Ann`.
- `rm -r app` in place of `mv` does the same, and so does pointing a link at Bob's folder, if Ann's
  run was given the link.
- With just the `mv`, and no Bob, `submit` makes a new `app/submitted` and prints a receipt. `submit`
  on `app` then says that no application has been started, and `ann` can be submitted again.

**2. Minor: an application's folder can't be named with `/.` at its end.** After
`pickup fill f.json d`, run `pickup status f.json d/.`. It should show the draft, since that's the same
folder, and `d/`, `.` and `verify d/submitted/.` all work. It exited with 1 and "(an invalid path,
such as one with a name that's empty, …)". So did `fill`, `change` and `submit`. Nothing was lost.

### For the owner to decide
Each of these was seen, and could hurt a user. They aren't counted as bugs, since they follow
README.md or NOTES.md, or could fairly be wanted.
1. **Should `submit` check the key?** With `PICKUP_KEY` short of its last character, it gave a receipt
   and removed the draft. The bank's real key couldn't read the secrets.
2. **Should positions be off when choices are amounts?** With £5 / £10 / £20 / £50 / £100, typing `5`
   saves £100. The prompt numbers them, but what was picked isn't shown until `status` or `submit`.
3. **Should piped input stop at a refused line?** The next line is taken for the same question. With
   an answer that Enter could no longer keep, an empty line and then `C` saved `C` over that answer,
   though it was meant for the next question.
4. **Should an edit that isn't numbered higher be refused?** With a form that lacked one question and
   had the same edition, even a `change` with a mistyped id dropped that answer for good, and didn't
   say so.
5. **Should `remove` show the entry and ask first?** Running `remove … g.1` twice, as one might after
   a kill, removed two entries for good, with the same message.
6. **Should raising a group's `min` bring back entries that a no had cut off?** After three entries
   and a no at the second, a new edition raised `min` from 1 to 2. `fill` asked nothing, and all three
   counted again.
7. **Should a total that falls short at `max` be flagged?** The sample form was submitted with ten
   homes of one month each, though it asks for 36 months.
8. **Is the advice on collecting an application enough?** With the old draft put back beside
   `submitted/`, as a kill can leave it, moving `submitted/` away let it be submitted a second time.
9. **Should the seal be signed?** A folder with an answer, its checksum and the seal all rewritten
   passed `verify`. Only the customer's own receipt shows the change.
10. **Should arrow keys and Esc be refused in a secret?** At a terminal they're ignored, so `abd`,
    Left, `c` is sealed as `abdc`. In an ordinary answer, the same keys are refused.
11. **Should `reveal-secrets` mark a skip differently?** A skipped secret and the text `(skipped)`
    print the same line.

README.md also names two gaps that the owner has already settled: the key that submits also decrypts,
and secrets may reach swap after a warning.

## 2027-01-08, a second review, of adb8d79

### What was tried
All of it was on the built program, where the review above didn't look. Both of its bugs remain.
- A kill, an I/O error, a full disk and a denial at each system call on a file, 12,400 faults in all,
  injected by strace. They covered starting, attaching, keeping, removing, `status`, a question that
  becomes secret, submitting, and the run that recovers from a killed `submit`. No saved answer was
  lost, no secret reached a file, and nothing was submitted twice. A file that couldn't be opened did
  shift the piped answers after it, as in question 3.
- File permissions, by running those without root's capabilities. So too unreadable parent folders,
  umasks, closed or full streams, and odd paths, ids and keys.
- 150 rounds of six `fill`s at once, and then six `change`s and two `submit`s at once. Each change was
  submitted or refused, and both receipts always matched.
- At a terminal: editing a long line, control characters in a secret, job control and hanging up.
- A question whose type changes, a 17 MiB secret, and a group of 5,000 answers. No run took 15 seconds.
- Power cuts, other users and other kinds of disk weren't tried.

### Bugs
The numbers go on from the review above.

**3. A long answer at a terminal is silently cut short if the customer presses Backspace before
Enter.** It could happen to someone who pastes a long statement and deletes a stray character.

    echo '{"id":"f","title":"T","questions":[{"id":"why","ask":"Why?"},
      {"id":"pin","ask":"PIN?","secret":true}]}' > f.json
    seq -s ' ' 1000 2199       # copy these 5,999 characters, without the newline
    pickup fill f.json app     # paste them, press Backspace once, and then Enter
    pickup status f.json app

The right answer: it refuses the line, as it does without the Backspace, or saves all 5,998 characters
that are on the screen. NOTES.md says that a line of 4,095 bytes or more at a terminal isn't an answer,
and by its rule 1, an answer that's been given is still there.

What it did: it said "Your draft is complete" and exited with 0, but saved only the first 4,094
characters, which end at `1818`. `submit` then sealed that. Ctrl-W and a shorter word does the same,
and the new word is joined on where the text was cut.

**4. Minor: a secret is shown on the screen if `submit` is suspended and resumed at its prompt.** With
that draft and a key, run `pickup submit f.json app` in bash. At `secret>`, send it `kill -TSTP` or
`kill -STOP` from another terminal. Type `fg`, and then `sesame`.

The right answer: nothing is shown, since README.md says that secrets are asked without echo. Or the
run ends, as it does for the Ctrl-Z key.

What it did: `sesame` appeared on the screen, and was accepted. The `again>` prompt hid it as usual.

**5. Minor: Enter doesn't keep an answer after its question's type changes, though the question still
accepts it.**

    echo '{"id":"f","title":"T","questions":[{"id":"work","ask":"Work?"}]}' > 1.json
    echo '{"id":"f","title":"T","edition":2,"questions":[{"id":"work","ask":"Work?",
      "type":"choice","choices":["employed","retired"]}]}' > 2.json
    echo employed | pickup fill 1.json job
    echo | pickup fill 2.json job

The right answer: `employed` is kept. TICKET.md has Enter keep an answer whose question has changed,
and README.md excepts only an attachment, or an answer that the question no longer accepts.

What it did: it showed "You had said: employed", refused Enter with "Please give 1 employed /
2 retired", and exited with 3. Typing `employed` there works, so nothing is lost. The same goes for a
`choice` that becomes `text`, `digits` that become a `number`, and a choice respelled as `Employed`.

### For the owner to decide
As above, each of these was seen, and isn't counted as a bug.

12. **Should README.md's "After a kill, run the same command again" except piped answers?** A `fill`
    that was piped `Ann` and `Leeds` was killed after the first. Piping both again saved `Ann` as the
    town, and exited with 0.
13. **Should a customer be able to attach another customer's files?** If applications share a Unix
    user, as they may at a bank's terminal, typing the path of another's `draft/answers.json` seals it
    into this application. Its contents aren't shown on the screen.
14. **Should a submission record its edition?** While `submit` waited at its confirmation, the form
    was replaced by a higher edition with one more required question. The yes sealed the old one, and
    `application.json` doesn't say which edition it answers.
15. **Should `check` report a `when` that can never hold?** An author who means "a or b", and writes
    `"is": ["a"]` and `"is": ["b"]` as two conditions on one question, passes `check`. No customer
    could ever meet both.
16. **Does it have to work on a disk that refuses `chmod`?** With every `chmod` made to fail, `submit`
    failed, and from then on so did `status` and `fill`, with "sealing: access is denied". The draft
    opened again once `sealing/` was removed by hand.
