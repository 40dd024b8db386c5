# pickup

A branching application form for a Linux terminal. It saves each answer as it's given, and when you
come back it asks only what's needed: what's unanswered, expired or changed on the branch that you're
on. Submitting turns the draft into one sealed folder with a receipt.

## Running it
Build it with `stet build -o tmp/pickup`. Each application has a folder of its own.

    export PATH="$PWD/tmp:$PATH"
    export PICKUP_KEY=$(head -c 32 /dev/urandom | base64)  # the bank's key, for secret answers

    pickup check forms/account.json               # look for mistakes in a form
    pickup fill forms/account.json tmp/ann        # Ctrl-D stops; run it again to pick up
    pickup change forms/account.json tmp/ann work
    pickup remove forms/account.json tmp/ann homes.2
    pickup status forms/account.json tmp/ann
    pickup submit forms/account.json tmp/ann      # asks the secrets, and prints the receipt
    pickup verify tmp/ann/submitted
    pickup reveal-secrets tmp/ann/submitted       # needs the same key

Questions go to standard error, and answers may be piped in, one to a line. The exit code is 0 when
done, 1 for a failure, 2 for a mistake in the form or the command line, and 3 if you stopped or more
answers are needed. After a kill, run the same command again.

**If a folder is moved while a run has it open, the run carries on in that folder,** under its new
name. It also keeps to that folder if a link to it is repointed. If the folder is deleted, or moved to
another disk, the run's next save or submission exits with 1 and prints no receipt. Either way, it
leaves alone whatever now has the old name.

A question that's asked again shows "You had said", and **Enter keeps that answer**, whose
`valid_days` then start again. An attachment can't be kept, and nor can an answer that the question no
longer accepts, so there Enter only asks again. To clear an optional question's answer, type `-`.

The sealed folder is read-only. It has `application.json`, `attachments/`, `secrets.enc`,
`SHA256SUMS` and `receipt.txt`, whose seal is the SHA-256 of `SHA256SUMS`.

Secret answers are asked only by `submit`, without echo, and are encrypted in memory with
AES-256-GCM. Keep the key, since they can't be read without it. Core dumps are turned off first.
Memory is also locked against swap, if the user may do that.

## Writing a form
A form is JSON with an `id`, a `title` and `questions`, as in [forms/account.json](forms/account.json).

It may have an `edition`, a whole number of 1 or more. Without one, it's edition 1. A draft remembers
the highest edition that `fill`, `change`, `remove` or `submit` has opened it with. Given a lower one,
those commands and `status` change nothing and exit with 1.

| A question's field | Meaning |
|-|-|
| `id`, `ask` | Its name, of up to 64 of `a-z 0-9 _ -`, and its wording |
| `type` | `text` (the default), `digits`, `number`, `date`, `yes_no`, `choice` or `file` |
| `choices` | The options of a `choice`. They're numbered, and can be picked by position, unless any of them has a digit from 0 to 9 |
| `min`, `max` | Limits on a number, on the characters of text or digits, or on a file's bytes |
| `optional` | If true, Enter skips it, or `-` once it has an earlier answer |
| `secret` | If true, its answer is never in the draft. It can't be a file, or be named in a `when`. A secret `text` keeps the spaces at its ends, and they count toward `min` and `max` |
| `valid_days` | How many days its answer lasts |
| `when` | Conditions on earlier questions, which must all hold: `{"question": "work", "is": ["employed"]}`, or for a number `at_least` and `at_most` |

For "either", list the options in one `is`. It's a mistake if no answer could meet all the conditions
that one `when` puts on one question: `is` lists with no option common to all, or ranges with no number
in common.

### Questions that repeat
One of a form's `questions` may be a group, which `check` counts as one question:

    {"id": "homes", "type": "group", "max": 10,
     "until": {"question": "months", "at_least": 36}, "questions": [...]}

| A group's field | Meaning |
|-|-|
| `id`, `questions` | Its name, and one or more ordinary questions to ask in each entry. Ids are unique across the whole form |
| `max` | The most entries that it can have, from 1 to 50 |
| `when` | Conditions for the whole group, if there are any |
| `ask`, `min` | The first `min` entries apply outright, which by default is none. Each later one begins with `ask` as a yes-or-no question, and no ends the list |
| `until` | In place of `ask` and `min`. Entries go on until their answers to `question` total `at_least`, which is 1 or more. That question has to be a number in the group that has no `when`, and isn't secret or optional |

A `when` inside a group may name an earlier question of the same entry, or one before the group. No
`when` may name a group, or reach into one from outside.

Entries are numbered from 1. In the group `jobs`, the second entry's `slip` is named `jobs.2.slip`,
and its yes or no is `jobs.2`. Each is a question in its own right, and has that name in prompts,
`status`, `change`, `reveal-secrets` and the submission, where its file is `jobs.2.slip.pdf`.

`remove FORM DIR jobs.2` removes that entry's answers and attachments for good, and asks nothing.
Every later entry, abandoned or not, moves down one number with its yes or no, and its answers keep
their age. A yes that lands within the first `min` is dropped. It exits with 1 if the name isn't an
entry that applies, or if no more than `min` entries apply.

## Limits
**Secrets and the seal**
- The program is for terminals that the bank controls. One key encrypts and decrypts, so anyone who
  can run `submit` can read the secrets in any sealed folder that they get hold of.
- `submit` can't tell a mistyped `PICKUP_KEY`, and the real key then can't read the secrets.
- Memory is locked against swap only if the user may do that (`ulimit -l unlimited`). Otherwise
  `submit` and `reveal-secrets` warn on standard error before they ask for or decrypt a secret, and
  go on.
- The cipher's code is Stet's own, which no cryptographer has reviewed.
- The seal isn't a signature, so a folder that's been rewritten whole shows only against the
  customer's own receipt.

**Answers**
- Piped answers go to whichever questions are still needed, so don't pipe the same ones again after a
  kill. A refused line shifts the rest, since the next line is taken for the same question.
- Look at `status` before you repeat a `remove` that was killed. It may have finished, and the name is
  then the next entry's.
- A line of 4,095 bytes or more is refused at a terminal, even for a secret. It can be piped in.
- What's typed before a run's first prompt appears is kept, though Linux may have cut it. A line that
  passes 4,095 bytes and is shortened in that time loses text with no sign.
- A customer can attach any file that their Unix user can read, including another application's.

**Forms**
- Editions with the same number can't be told apart, and a draft loses the answers that its form
  lacks. So number every edit higher, even one that undoes another.
- After a question's type changes or a choice is respelled, Enter may not keep the answer.
- A list that reaches its `max` short of its total can be submitted.
- `check` finds a `when` that contradicts itself, but not a question that's unreachable for another
  reason, as when its `when` clashes with its group's, or asks for a number above a question's `max`.

**The folder**
- The disk has to allow `chmod`.
- A draft that's copied by hand into a folder that a run has open isn't noticed, and that run's next
  save or submission replaces it.

## What's proved, and what's tested
The proofs hold for every form and draft. They share these gaps:
- Most are about one step, such as opening a draft or asking one question. That a command passes the
  draft unharmed from step to step is only tested.
- For files, they say which calls are made, with what and in what order. What those calls do to a
  disk, and which path names which file, is only tested.
- Reading a line from the customer is only tested. So is finding the questions, groups and mistakes
  in a form's file.

**A run keeps to its own folder.**
- Proved: a run opens at most one folder to change. It makes that folder by name if it has to, and
  from then on changes files only through the open folder.
- Only tested: that it reads its draft and receipt from there too, and what happens when the folder
  is moved, deleted or replaced.

**Answers are kept.**
- Proved: each answer is saved and synced to disk before the run goes on, and the other answers are
  left alone. An attachment's copy is synced too, and no save removes a copy that an answer needs.
- Proved: if the form hasn't changed, resuming brings back every answer, except an attachment whose
  copy is found damaged. It starts afresh only if there's no draft file.
- Proved: a draft opens with the edition that saved it or a higher one, and never with a lower one or
  another form. Nothing is asked, saved, attached or submitted until the draft has opened, or been
  found missing. `status` never saves it.
- Only tested: that after the form is edited, resuming keeps every answer whose question is still
  there and isn't secret.
- Only tested: that a copy has the whole file, with the right size and digest; telling a damaged
  copy from a good one; and that a run with a lower edition leaves every file as it was.

**An answer is saved whole.**
- Proved: a line of 4,095 bytes or more is never taken from a terminal.
- Only tested, at a real terminal: that a line is exactly what its edits left, or is refused. Drawn
  pastes and edits are compared with a plain model.
- Only tested: the echo, Ctrl-C, Ctrl-D, and resuming with `fg`.

**Enter never erases an answer.**
- Proved: Enter, or a line of only spaces, keeps an earlier answer that the question still accepts,
  unless it's an attachment. Otherwise it leaves that answer as it was.
- Proved: a kept answer counts as given at that moment, and no other answer or age changes. Only `-`
  turns an answer into a skip.
- Only tested: what the prompts and corrections say, including the words after "You had said"; that
  `-` does clear an optional answer; and that it's an ordinary answer elsewhere.

**Secrets stay off the disk.**
- Proved: a draft never holds an answer to a question that the form marks secret, in any entry or
  outside one, and `submit` records no answer. Resuming saves that draft at once, and clears its
  temporaries.
- Proved: asking for secrets writes no file, prints only fixed messages and the form's own
  questions, and hands on the cipher's output for `secrets.enc`. Before a secret is asked for or
  decrypted, core dumps have been turned off, and either memory has been locked or the warning about
  swap has been given.
- Proved: a text secret that isn't skipped is taken exactly as it was read, apart from a carriage
  return at its end.
- Only tested: that no write, and nothing else that `submit` prints, contains a secret; that a
  terminal doesn't echo one, even after a stop and `fg`; that the key reveals exactly what was typed,
  under its entry's name; that there's one warning if the lock is refused, and none otherwise; and that
  the lock takes effect, if the tests' user may have one.

**Only what's needed is asked.**
- Proved: `fill` asks only questions that aren't secret, are on the branch and have no current
  answer, and finishes only when none is left. An answer is current if it has the question's wording
  and options, fits its type and limits, and hasn't expired. One that's just been given is current.
- Proved: if any of a question's choices has a digit, a line picks only the choice that it names.
- Only tested: that anything else that's typed is read as the right value, and that a good one isn't
  refused; the order of an entry's questions; and what `status` lists. Generated histories of a group
  are compared with a plain model.

**A submission is the branch finally taken.**
- Proved: apart from secrets, it answers every question on that branch, and no other. Each answer is
  the draft's own, and is still current after the customer's yes. Its list of attachments matches
  those answers, and the text saved as `application.json` reads back as that submission.
- Proved: it has exactly the entries that apply, with no gaps, and each yes or no that applies. In an
  entry, it has the answers and lists the secrets of just those questions whose conditions hold.
- Checked on every submission: the secrets are those of the branch taken, and each listed attachment
  has been copied and matches its digest.
- Only tested: that the sealed folder holds nothing else, and that an abandoned branch leaves no
  trace.

**Removing an entry leaves the others whole.**
- Proved: once `remove` has opened the draft, all that it saves is that draft without the named entry.
  That entry applied, and so did more than `min`. Each later entry's answers are one number down, with
  their ages, and all other answers are as they were. It reads no input, and prints nothing on
  standard output.
- Only tested: that an entry that may go isn't refused; that the group's last entry is left blank;
  that the removed attachments leave the disk; and that a kill, a power cut or a failing disk leaves
  all of the entry or none.

**A kill leaves a draft or one application.**
- Proved: nothing is submitted until the confirmation has been read as a yes. The sealed folder is
  written, made read-only and synced before it's renamed to `submitted/`.
- Proved: the draft is removed only once that rename has been synced. A later run removes a leftover
  draft's answers only if `submitted/` passes `verify` and has that draft's reference. A draft that
  can't be removed doesn't make the command fail.
- Proved: a run never waits for another's lock.
- Only tested: that nothing but the customer's own yes is read as one; that a run takes the lock, and
  so keeps a second one out; and recovery as a whole. The tests simulate kills, power cuts and disk
  failures at the file operations of starting, answering, attaching and submitting.
  `slow/kill.py tmp/pickup` kills the real program at each system call that changes a file, as it
  submits and as it removes an entry.

**A receipt is for the form that was named.**
- Proved: `submit` prints a receipt only from a folder that has passed `verify` and has that form's
  id. `status` prints only after it has read that form's draft or submission.
- Only tested: that any edition of its own form gets the same receipt or reference.

**A change to the sealed folder shows.**
- Only tested: the receipt and `verify`. The tests change each file, remove or swap entries, and add
  files, links, folders and pipes. They also rewrite a folder, checksums and all, and check that its
  own seal is what's shown.
