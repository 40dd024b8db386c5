# Notes

## Rules that must always hold
1. An answer that I've given is still there when I come back, whatever stopped the program.
2. What's saved is the whole answer that I gave, never part of it or another choice.
3. Pressing Enter never erases an answer. What I keep is exactly the answer that I was shown, and no
   other answer or its age changes.
4. My secret answers, in an entry or outside one, never reach the draft or its temporaries. No file
   or message of `submit` holds one readably, and the terminal never echoes one that I type at its
   prompt. The bank reads each under its own name, and a text secret exactly as I typed it.
5. When I come back, I'm asked only what's needed: questions on my branch that have no answer, or
   whose answer has expired, or that have changed.
6. Opening my draft with a lower edition never changes it.
7. Removing an entry removes all of it or none of it, even after a kill, and never loses or mixes up
   the answers of my other entries.
8. My submission has all the answers and attachments of the branch that I finally took, and no others.
   None is expired or outdated, and its entries are those that apply, numbered from 1 without gaps.
9. A kill during submission leaves me a draft that I can resume, or exactly one submitted
   application.
10. My receipt is for my own application and the form that I named. It matches what I submitted, and a
    later change to the sealed folder shows.
11. My run never changes another application.

The exceptions that the owner has accepted are under [Limits](README.md#limits) in README.md.

## Other rules that a user would notice

### Answering
- A line that ends without Enter isn't an answer. A line of only spaces is blank for any question.
- Text with a tab, another control character or a direction mark isn't accepted as an answer.
- Answers are trimmed, except for a secret of type `text`. That loses only one carriage return before
  the newline, so a tab at either end is refused.
- A choice's name may be typed in any case.
- `-` skips an optional question that has an earlier answer, even if that was a skip. There, a choice
  named `-` can be picked only by position, if its list has positions, and a file of that name is
  `./-`. Anywhere else, `-` is an ordinary answer.
- A skipped answer meets no condition.
- An attachment is copied when it's given, and has to be a regular file that isn't empty. `~/` means
  the home folder. If the copy is lost or damaged, it's asked for again. If it can't be read, the
  command stops and names it, since that may pass.

### At a terminal
- A secret is typed twice.
- An ordinary line that has been too long is refused even if it's then shortened, unless Ctrl-U starts
  it again.
- A run that's stopped by a signal and resumed carries on with the same line. Ctrl-Z discards an
  ordinary line, and at a secret it ends the run.
- The editing and signal keys are Linux's usual ones, whatever `stty` says, but Ctrl-S, Ctrl-Q and
  Ctrl-V do nothing. While questions are asked at a terminal, lines on standard error end in CR LF.

### Coming back
- A question has changed if its wording or its set of options has, or if it no longer accepts the
  answer. Moving it, reordering its options or editing its `when` asks nothing again.
- An answer expires `valid_days` times 24 hours after it was given. One that can expire and is dated
  in the future counts as expired.
- Enter keeps a skip, even that of an attachment, unless the question is now required.
- While an answer that decides a branch is being asked again, the answers below it are kept.
- An abandoned branch stays in the draft until submission, so changing an answer back loses nothing.
- `fill`, `change`, `remove` and `submit` drop the answer to a question that has become secret.
  `status` changes no answer.
- A draft can't be resumed with a form that has another `id`.
- A damaged draft is reported, and never overwritten.
- A `change`, `remove` or `submit` that's refused for a reason such as a mistyped question id has
  still opened the draft, and so raises its edition. A draft that was saved without one is edition 1.
- An `edition` is written in plain digits, so `2.0` is a mistake, and has to be below 2^63.

### Groups
- An entry above a lowered `max` has left the form, and so has a yes or no within a raised `min`. A
  question that's moved into or out of a group has a new name, so it's asked again.
- Entries that are cut off by a no or by a larger total are an abandoned branch. A total ends its list
  the first time that it's reached, even if a later number is negative. While one of its numbers is
  needed, the later entries wait, and keep their answers.
- In an entry that doesn't apply, `status` lists only the saved answers, and the yes or no if that
  applies.
- A submission's answers include the no that ends a list.
- A group with `until` has no `min`, so its only entry can be removed. `fill` then asks for another.
- If `remove` fails as it saves, it exits with 1 and says that the entry may have been removed.
- A kill during `remove` can leave the draft's copy of a removed attachment. No answer names it, and
  the next `fill`, `change`, `remove` or `submit` deletes it.

### Submitting
- `submit` asks only the secrets and the confirmation, and asks them afresh each time. If any other
  answer is needed, even one that expires while it waits, it stops and says to run `fill`.
- If the draft can't be removed once it has been submitted, `submit` says so, and still succeeds.
- A submitted attachment is named after its question, with its extension if that's up to 8 letters or
  digits.
- The seal covers the names, kinds and contents of all that's in the folder, even an empty
  `attachments/`, so a copy has to keep that too. It leaves out permissions, owners and times.
- Once `submitted/` exists, `fill`, `change` and `remove` refuse. For any edition of its own form,
  `submit` prints the same receipt again, and `status` the reference. For another form, both exit
  with 1, print nothing on standard output, and name the form that it belongs to.

### An application's folder
- It has to start out new or empty, and what's in it is private to its user. A second run on it is
  refused, and doesn't wait.
- It may be named by a link. A link inside it isn't followed, since that could lead to another
  application.
- A kill can leave the old draft beside `submitted/` until the next run removes it, whichever form or
  edition that run is given. So to collect an application, copy `submitted/` and then remove the
  application's whole folder.
- If anything but the draft's own intact submission is named `submitted`, the draft is kept, and every
  command on it refuses until that has been moved away.
