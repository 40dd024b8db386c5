# Reviews

## 2027-01-08, of b3d8fa1

### What was tried
All of it was on the built program, as root.
- 1,500 random forms with groups and branches, against a model written for this review. The 36,685
  runs mixed `fill`, `change`, `remove`, Enter, `-`, expiry and new editions, and ended in `submit`.
  Every exit code, status, submission and secret agreed.
- Every allowed character in an answer and a secret, odd file names, and repeated or misspelled fields
  in a form. At a terminal: editing keys, pastes, signals and redirected output.
- A draft cut short at each byte, a write that fails, links to and inside the folder, one application
  inside another, `status` piped into `fill`, and a folder that's moved or replaced during a run.
- A 1 GiB attachment, 1,000 attachments, and 10,000 choices. No answer took over a few seconds.
- Kills and power cuts weren't tried again.

### Bugs
**1. If a folder is moved or replaced while a run waits at a prompt, that run destroys the application
that's now there.** It could happen when staff clear away a walked-off customer's folder and reuse its
name, while that customer's terminal is still open.

    echo '{"id":"f","title":"T","questions":[{"id":"name","ask":"Name?"}]}' > f.json
    echo Ann | pickup fill f.json app
    (sleep 2; echo yes) | pickup submit f.json app &   # Ann is at the confirmation
    sleep 1; mv app ann
    echo Bob | pickup fill f.json app                  # "Your draft is complete"
    wait
    echo yes | pickup submit f.json app                # Bob submits
    echo yes | pickup submit f.json ann

The right answer: Ann's run either submits her own folder, or stops and changes nothing. Bob's draft
stays, by rule 1 in NOTES.md, and his receipt is for what he submitted, by rule 7.

What it did: every command exited with 0, and none warned.
- Ann's application was sealed in Bob's folder, and Bob's draft was deleted. No file has his answer.
- Bob was told "This application has already been submitted", and was given Ann's receipt.
- Ann's draft was still in `ann`, and was submitted a second time, with the same reference and another
  seal.

Other ways to see it:
- With `fill` or `change` waiting, the next answer, even Enter, replaces Bob's draft with Ann's and
  deletes his attachments. `status` on his folder then shows `name: Ann`.
- `rm -r app` in place of `mv` does the same, and so does pointing a link at Bob's folder, if Ann's
  run was given the link.
- With just the `mv`, and no Bob, `submit` makes a new `app/submitted` and prints a receipt. `submit`
  on `app` then says that no application has been started, and `ann` can be submitted again.

**2. Minor: an application's folder can't be named with `/.` at its end.** After
`pickup fill f.json d`, run `pickup status f.json d/.`. It should show the draft, since that's the same
folder, and `d/`, `.` and `verify d/submitted/.` all work. It exited with 1 and "(an invalid path,
such as one with a name that's empty, …)". So did `fill`, `change` and `submit`. Nothing was lost.

### For the owner to decide
Each of these was seen, and could hurt a user. They aren't counted as bugs, since they follow
README.md or NOTES.md, or could fairly be wanted.
1. **Should `submit` check the key?** With `PICKUP_KEY` short of its last character, it gave a receipt
   and removed the draft. The bank's real key couldn't read the secrets.
2. **Should positions be off when choices are amounts?** With £5 / £10 / £20 / £50 / £100, typing `5`
   saves £100. The prompt numbers them, but what was picked isn't shown until `status` or `submit`.
3. **Should piped input stop at a refused line?** The next line is taken for the same question. With
   an answer that Enter could no longer keep, an empty line and then `C` saved `C` over that answer,
   though it was meant for the next question.
4. **Should an edit that isn't numbered higher be refused?** With a form that lacked one question and
   had the same edition, even a `change` with a mistyped id dropped that answer for good, and didn't
   say so.
5. **Should `remove` show the entry and ask first?** Running `remove … g.1` twice, as one might after
   a kill, removed two entries for good, with the same message.
6. **Should raising a group's `min` bring back entries that a no had cut off?** After three entries
   and a no at the second, a new edition raised `min` from 1 to 2. `fill` asked nothing, and all three
   counted again.
7. **Should a total that falls short at `max` be flagged?** The sample form was submitted with ten
   homes of one month each, though it asks for 36 months.
8. **Is the advice on collecting an application enough?** With the old draft put back beside
   `submitted/`, as a kill can leave it, moving `submitted/` away let it be submitted a second time.
9. **Should the seal be signed?** A folder with an answer, its checksum and the seal all rewritten
   passed `verify`. Only the customer's own receipt shows the change.
10. **Should arrow keys and Esc be refused in a secret?** At a terminal they're ignored, so `abd`,
    Left, `c` is sealed as `abdc`. In an ordinary answer, the same keys are refused.
11. **Should `reveal-secrets` mark a skip differently?** A skipped secret and the text `(skipped)`
    print the same line.

README.md also names two gaps that the owner has already settled: the key that submits also decrypts,
and secrets may reach swap after a warning.
