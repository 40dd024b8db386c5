# pickup

pickup lets a bank's customer fill in a long application form at a Linux terminal, over as many visits
as it takes. Later questions can depend on earlier answers. Each answer is saved as it's given, and a
customer who comes back is asked only the questions that still apply and are unanswered, expired or
changed. Secret answers, such as a PIN, are never in the draft. Submitting turns the draft into one
sealed folder with a receipt.

## A first application
From the project's folder, build the program, and make the key that encrypts secret answers.

```sh
stet build -o tmp/pickup
export PATH="$PWD/tmp:$PATH"
export PICKUP_KEY=$(head -c 32 /dev/urandom | base64)
```

Start the sample form in a new folder, `tmp/ann`. This example pipes its answers in, one to a line, and
stops when they run out. To type them yourself, leave out the `printf`, and press Ctrl-D to stop.

```console
$ printf '%s\n' 'Ann Lee' 1960-04-01 '1 High St' | pickup fill forms/account.json tmp/ann
Open a current account
Each answer is saved as you go. Press Ctrl-D to stop for now.

What is your full name? (text, at most 200 characters)
>

When were you born? (a date, as YYYY-MM-DD)
>

Where do you live? (text)
>

homes.1.street: List your homes of the last three years, newest first. What is this one's address? (text)
>
pickup: stopped. Your draft is saved, so pick it up when you like.
```

Look at what has been saved, and what's still needed.

```console
$ pickup status forms/account.json tmp/ann
Open a current account
  name: Ann Lee
  born: 1960-04-01
  address: 1 High St
  homes.1.street: (needed)
  homes.1.months: (needed)
  work: (needed)
  employer: (depends on an earlier answer)
  payslip: (depends on an earlier answer)
  company: (depends on an earlier answer)
  company_number: (depends on an earlier answer)
  tax_number: (depends on an earlier answer)
  deposit: (needed)
  source: (depends on an earlier answer)
  phone: (needed)
  pin: (secret, asked when you submit)
```

Pick it up with the same command. Ann has lived at 1 High St for 48 months, is retired, will pay in
500, and skips her phone number with an empty line. Here `tail` leaves out the questions.

```console
$ printf '%s\n' '1 High St' 48 retired 500 '' | pickup fill forms/account.json tmp/ann 2>&1 | tail -n 1
Your draft is complete, and ready to submit.
```

Submit it, which asks for the PIN and then for a yes. Your reference, time and seal will differ.

```console
$ printf '%s\n' 2468 yes | pickup submit forms/account.json tmp/ann 2> /dev/null
Receipt for: Open a current account
Reference:   6983cf4e-fda5-428d-b948-1b96b2e45ac9
Submitted:   2027-01-08T05:49:45.894383Z
Seal:        810c2f9cc6c7386ad3f500e6fd04c6a3b54350c0db126d1c33a00b3577202061
```

The bank can now check that the sealed folder is intact, and read the PIN with the same key.

```console
$ pickup verify tmp/ann/submitted
Receipt for: Open a current account
Reference:   6983cf4e-fda5-428d-b948-1b96b2e45ac9
Submitted:   2027-01-08T05:49:45.894383Z
Seal:        810c2f9cc6c7386ad3f500e6fd04c6a3b54350c0db126d1c33a00b3577202061
$ pickup reveal-secrets tmp/ann/submitted
pin: 2468
```

## Commands
| Command | What it does |
|-|-|
| `check FORM` | Looks for mistakes in a form |
| `fill FORM DIR` | Starts an application in a folder of its own, or picks it up again |
| `status FORM DIR` | Shows the answers, and what's still needed |
| `change FORM DIR work` | Asks one question again, and then any others that are needed |
| `remove FORM DIR homes.2` | Removes one entry of a [group](#questions-that-repeat) |
| `submit FORM DIR` | Asks the secrets, seals the application in `DIR/submitted` and prints its receipt |
| `verify SEALED` | Checks a sealed folder, and prints its receipt |
| `reveal-secrets SEALED` | Prints a sealed folder's secret answers |

Questions go to standard error, and results to standard output. The exit code is 0 when done, 1 for a
failure, 2 for a mistake in the form or the command line, and 3 if you stopped or more answers are
needed. After a kill, run the same command again, but see [Limits](#limits) first if it was a `remove`
or its answers were piped.

A question that's asked again shows "You had said", and **Enter keeps that answer**, whose
`valid_days` then start again. An attachment can't be kept, and nor can an answer that the question no
longer accepts, so there Enter only asks again. To clear an optional question's answer, type `-`.

Secret answers are asked only by `submit`, without echo, and are encrypted in memory with
AES-256-GCM. **Keep the key,** since they can't be read without it.

The sealed folder is read-only. It has `application.json`, `attachments/`, `secrets.enc`,
`SHA256SUMS` and `receipt.txt`, whose seal is the SHA-256 of `SHA256SUMS`.

If a folder is moved while a run has it open, the run carries on in that folder, under its new
name. It also keeps to that folder if a link to it is repointed. If the folder is deleted, or moved to
another disk, the run's next save or submission exits with 1 and prints no receipt. Either way, it
leaves alone whatever now has the old name.

## Writing a form
A form is JSON with an `id`, a `title` and `questions`, as in [forms/account.json](forms/account.json).

It may have an `edition`, a whole number of 1 or more. Without one, it's edition 1. A draft remembers
the highest edition that `fill`, `change`, `remove` or `submit` has opened it with. Given a lower one,
those commands and `status` change nothing and exit with 1.

| A question's field | Meaning |
|-|-|
| `id`, `ask` | Its name, of up to 64 of `a-z 0-9 _ -`, and its wording |
| `type` | `text` (the default), `digits`, `number`, `date`, `yes_no`, `choice` or `file` |
| `choices` | The options of a `choice`. They're numbered, and can be picked by position, unless any of them has a digit from 0 to 9 |
| `min`, `max` | Limits on a number, on the characters of text or digits, or on a file's bytes |
| `optional` | If true, Enter skips it, or `-` once it has an earlier answer |
| `secret` | If true, its answer is never in the draft. It can't be a file, or be named in a `when`. A secret `text` keeps the spaces at its ends, and they count toward `min` and `max` |
| `valid_days` | How many days its answer lasts |
| `when` | Conditions on earlier questions, which must all hold: `{"question": "work", "is": ["employed"]}`, or for a number `at_least` and `at_most` |

For "either", list the options in one `is`. It's a mistake if no answer could meet all the conditions
that one `when` puts on one question: `is` lists with no option common to all, or ranges with no number
in common.

### Questions that repeat
One of a form's `questions` may be a group, which `check` counts as one question:

    {"id": "homes", "type": "group", "max": 10,
     "until": {"question": "months", "at_least": 36}, "questions": [...]}

| A group's field | Meaning |
|-|-|
| `id`, `questions` | Its name, and one or more ordinary questions to ask in each entry. Ids are unique across the whole form |
| `max` | The most entries that it can have, from 1 to 50 |
| `when` | Conditions for the whole group, if there are any |
| `ask`, `min` | The first `min` entries apply outright, which by default is none. Each later one begins with `ask` as a yes-or-no question, and no ends the list |
| `until` | In place of `ask` and `min`. Entries go on until their answers to `question` total `at_least`, which is 1 or more. That question has to be a number in the group that has no `when`, and isn't secret or optional |

A `when` inside a group may name an earlier question of the same entry, or one before the group. No
`when` may name a group, or reach into one from outside.

Entries are numbered from 1. In the group `jobs`, the second entry's `slip` is named `jobs.2.slip`,
and its yes or no is `jobs.2`. Each is a question in its own right, and has that name in prompts,
`status`, `change`, `reveal-secrets` and the submission, where its file is `jobs.2.slip.pdf`.

`remove FORM DIR jobs.2` removes that entry's answers and attachments for good, and asks nothing.
Every later entry, abandoned or not, moves down one number with its yes or no, and its answers keep
their age. A yes that lands within the first `min` is dropped. It exits with 1 if the name isn't an
entry that applies, or if no more than `min` entries apply.

## Limits
**Secrets and the seal**
- The program is for terminals that the bank controls. One key encrypts and decrypts, so anyone who
  can run `submit` can read the secrets in any sealed folder that they get hold of.
- `submit` can't tell a mistyped `PICKUP_KEY`, and the real key then can't read the secrets.
- Memory is locked against swap only if the user may do that (`ulimit -l unlimited`). Otherwise
  `submit` and `reveal-secrets` warn on standard error before they ask for or decrypt a secret, and
  go on.
- The cipher's code is Stet's own, which no cryptographer has reviewed.
- The seal isn't a signature, so a folder that's been rewritten whole shows only against the
  customer's own receipt.

**Answers**
- Piped answers go to whichever questions are still needed, so don't pipe the same ones again after a
  kill. A refused line shifts the rest, since the next line is taken for the same question.
- Look at `status` before you repeat a `remove` that was killed. It may have finished, and the name is
  then the next entry's.
- A line of 4,095 bytes or more is refused at a terminal, even for a secret. It can be piped in.
- What's typed before a run's first prompt appears is kept, though Linux may have cut it. A line that
  passes 4,095 bytes and is shortened in that time loses text with no sign.
- A customer can attach any file that their Unix user can read, including another application's.

**Forms**
- Editions with the same number can't be told apart, and a draft loses the answers that its form
  lacks. So number every edit higher, even one that undoes another.
- After a question's type changes or a choice is respelled, Enter may not keep the answer.
- A list that reaches its `max` short of its total can be submitted.
- `check` finds a `when` that contradicts itself, but not a question that's unreachable for another
  reason, as when its `when` clashes with its group's, or asks for a number above a question's `max`.

**The folder**
- The disk has to allow `chmod`.
- A draft that's copied by hand into a folder that a run has open isn't noticed, and that run's next
  save or submission replaces it.

## What's proved, and what's only tested
The proofs hold for every form and draft, but most cover one step, such as asking one question. That a
command passes the draft unharmed from step to step is only tested. For files, the proofs say which
calls are made and in what order, and not what those calls do to a disk.

These things are proved:
- **Answers are kept.** Each is saved and synced before the run goes on, and no other changes. With an
  unchanged form, all of them read back, except an attachment whose copy is found damaged. Enter never
  erases an answer, and a draft never opens with a lower edition or another form.
- **Only what's needed is asked.** `fill` asks only the questions that apply, aren't secret and have
  no current answer, and it finishes only when none is left.
- **Secrets stay out of the draft.** Asking for them writes no file. Core dumps are turned off first,
  and either memory is locked or a warning is given.
- **A submission is the branch finally taken.** Apart from secrets, it has the draft's current answer
  to every question on that branch, and to no other. It lists just those answers' attachments.
- **Removing an entry leaves the others whole.** Their answers keep their values and their ages.
- **The draft outlasts an unfinished submission.** The sealed folder is written, made read-only,
  synced and renamed to `submitted/` before the draft is removed.
- **Nothing typed gets into a saved receipt.** An answer's echo goes only to a terminal. All that
  `submit` writes to a redirected standard output is the receipt of a folder that has passed `verify`
  and belongs to the named form.
- **A run keeps to its own folder.** Once it has opened that, it changes files only through it.

These things are only tested:
- A form's file is read rightly, and its mistakes are found.
- A typed line is read as the right value, the editing keys and signals work, and a terminal never
  echoes a secret. The prompts and `status` say the right things.
- Answers survive an edit to the form, an attachment is copied whole, and a damaged copy is noticed.
- No other file or message holds a secret readably, and the key reveals exactly what was typed.
- No file keeps a trace of a removed entry, or of an abandoned branch after submission.
- A kill, a power cut or a failing disk leaves a draft or exactly one application, and all of a
  removed entry or none of it.
- A second run is kept out, and a run copes with its folder being moved, deleted or replaced.
- The sealed folder holds nothing extra, its receipt is right, and `verify` notices a change to it.

Every submission also checks, as it runs, that its secrets are those of the branch taken, and that each
attachment matches its digest.

`stet prove --list-claims` lists exactly what's proved, and `stet test --scripts` runs the tests. Those
in src/scenes/ run whole commands on a simulated machine, and those in test/ run the built program.
`slow/kill.py tmp/pickup` kills a real submission and a real removal at each call that changes a file.
[NOTES.md](NOTES.md) has the finer rules.
