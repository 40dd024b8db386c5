# Notes

## Open questions about the spec
- Should what's typed before a run shows its first prompt be thrown away? Until then Linux edits the
  line, so one that passes 4,095 bytes and is shortened in that time is cut with no sign, against
  rule 17. It's kept, since short answers that are typed early have to work as they did.
- Should a waiting run notice another draft that's copied by hand into its own folder? The lock keeps
  out only other runs, so its next save or submission replaces that copy.

## Rules that must always hold
1. An answer that I've given is still there when I come back, whatever stopped the program.
2. My secret answers never reach the draft or its temporaries, and no file holds them readably.
3. When I come back, I'm asked only what's needed: questions on my branch that have no answer, or
   whose answer has expired, or that have changed.
4. My submission has only answers and attachments from the branch that I finally took.
5. My submission leaves out nothing that this branch asks for, and has no expired or outdated answer.
6. A kill during submission leaves me a draft that I can resume, or exactly one submitted
   application.
7. My receipt matches what I submitted, and a later change to the sealed folder shows.
8. Opening my draft with a lower edition never changes it.
9. `submit` never gives me a receipt for a form other than the one that I named.
10. The bank reads my text secret exactly as I typed it, and no file or message of `submit` holds it
    readably.
11. Removing an entry removes all of it or none of it, even after a kill, and never loses or mixes up
    the answers of my other entries.
12. My submission has exactly the entries that apply, numbered from 1 without gaps, each complete and
    current.
13. A secret in any entry never reaches the draft, and the bank reads it under that entry's name.
14. Pressing Enter never erases an answer that I gave.
15. What I keep is exactly the answer that I was shown, and no other answer or its age changes.
16. My run never changes another application, and my receipt is for my own.
17. What's saved is the whole answer that I gave, never part of it or another choice.
18. The terminal never echoes a secret that I type at its prompt.

## Other rules that a user would notice
- A question has changed if its wording or its set of options has, or if it no longer accepts the
  answer. Moving it, reordering its options or editing its `when` asks nothing again.
- An answer expires `valid_days` times 24 hours after it was given. One that can expire and is dated
  in the future counts as expired.
- Enter keeps the answer that's shown after "You had said", as if it had just been given. If the
  question no longer accepts it, as with a choice that's been withdrawn or a skip of what's now
  required, keeping it would break rule 5. So that isn't offered, and Enter only asks again.
- Enter doesn't keep an attachment, but it does keep the skip of one.
- `-` skips an optional question that has an earlier answer, even if that was a skip. There, a choice
  named `-` can be picked only by position, if its list has positions, and a file of that name is
  `./-`.
- While an answer that decides a branch is being asked again, the answers below it are kept.
- An abandoned branch stays in the draft until submission, so changing an answer back loses nothing.
- A skipped answer meets no condition.
- `fill`, `change`, `remove` and `submit` drop the answer to a question that has become secret or has
  left the form. `status` changes no answer. A draft can't be resumed with a form that has another
  `id`.
- An entry above a lowered `max` has left the form, and so has a yes or no within a raised `min`. A
  question that's moved into or out of a group has a new name, so it's asked again.
- Entries that are cut off by a no or by a larger total are an abandoned branch. A total ends its list
  the first time that it's reached, even if a later number is negative. While one of its numbers is
  needed, the later entries wait, and keep their answers.
- If `remove` fails as it saves, it exits with 1 and says that the entry may have been removed.
- In an entry that doesn't apply, `status` lists only the saved answers, and the yes or no if that
  applies.
- A submission's answers include each yes or no that applies, even the no that ends a list.
- A group with `until` has no `min`, so its only entry can be removed. `fill` then asks for another.
- A kill during `remove` can leave the draft's copy of a removed attachment. No answer names it, and
  the next `fill`, `change`, `remove` or `submit` deletes it.
- A `change`, `remove` or `submit` that's refused for another reason, such as a mistyped question id,
  has still opened the draft, and so raises its edition. A draft that was saved without one is
  edition 1.
- An `edition` is written in plain digits, so `2.0` is a mistake, and has to be below 2^63.
- `submit` asks only the secrets and the confirmation, and asks them afresh each time. If any other
  answer is needed, even one that expires while it waits, it stops and says to run `fill`.
- At a terminal, a secret is typed twice.
- A run that's stopped by a signal and resumed carries on with the same line, and a secret stays
  hidden. Ctrl-Z discards an ordinary line, and at a secret it ends the run.
- A line that ends without Enter isn't an answer. Nor is one of 4,095 bytes or more at a terminal,
  even a secret. A longer answer can be piped in.
- At a terminal, an ordinary line that has reached 4,095 bytes is refused even if it's then shortened,
  unless Ctrl-U starts it again.
- The editing and signal keys are Linux's usual ones, whatever `stty` says, but Ctrl-S, Ctrl-Q and
  Ctrl-V do nothing. While questions are asked at a terminal, lines on standard error end in CR LF.
- Text with a tab, another control character or a direction mark isn't accepted as an answer.
- Answers are trimmed, except for a secret of type `text`. That loses only one carriage return before
  the newline, so a tab at either end is refused. A line of only spaces is blank for any question.
- Choices are picked by name, in any case, or by position unless one of them has a digit from 0 to 9.
- An attachment is copied when it's given, and has to be a regular file that isn't empty. `~/` means
  the home folder. If the copy is lost or damaged, it's asked for again. If it can't be read, the
  command stops and names it, since that may pass.
- A submitted attachment is named after its question, with its extension if that's up to 8 letters or
  digits.
- An application's folder has to start out new or empty, and what's in it is private to its user. A
  second run on it is refused, and doesn't wait.
- The folder may be named by a link. A link inside it isn't followed, since that could lead to another
  application.
- The seal covers the names, kinds and contents of all that's in the folder, even an empty
  `attachments/`, so a copy has to keep that too. It leaves out permissions, owners and times.
- A damaged draft is reported, and never overwritten.
- Once `submitted/` exists, `fill`, `change` and `remove` refuse. For any edition of its own form,
  `submit` prints the same receipt again, and `status` the reference. For another form, both exit
  with 1, print nothing on standard output, and name the form that it belongs to.
- A kill can leave the old draft beside `submitted/` until the next run removes it, whichever form or
  edition that run is given. So to collect an application, copy `submitted/` and then remove the
  application's whole folder.
- A draft is removed only if `submitted/` is intact and has its reference. If anything else has that
  name, the draft is kept, and every command on it refuses until that has been moved away.
