# pickup

A branching application form for a Linux terminal. It saves each answer as it's given, and when you
come back it asks only what's needed: what's unanswered, expired or changed on the branch that you're
on. Submitting turns the draft into one sealed folder with a receipt.

## Running it
Build it with `stet build -o tmp/pickup`. Each application has a folder of its own.

    export PATH="$PWD/tmp:$PATH"
    export PICKUP_KEY=$(head -c 32 /dev/urandom | base64)  # the bank's key, for secret answers

    pickup check forms/account.json               # look for mistakes in a form
    pickup fill forms/account.json tmp/ann        # Ctrl-D stops; run it again to pick up
    pickup change forms/account.json tmp/ann work
    pickup status forms/account.json tmp/ann
    pickup submit forms/account.json tmp/ann      # asks the secrets, and prints the receipt
    pickup verify tmp/ann/submitted
    pickup reveal-secrets tmp/ann/submitted       # needs the same key

Questions go to standard error, and answers may be piped in, one to a line. The exit code is 0 when
done, 1 for a failure, 2 for a mistake in the form or the command line, and 3 if you stopped or more
answers are needed. After a kill, run the same command again.

The sealed folder is read-only. It has `application.json`, `attachments/`, `secrets.enc`,
`SHA256SUMS` and `receipt.txt`, whose seal is the SHA-256 of `SHA256SUMS`.

Secret answers are asked only by `submit`, without echo, and are encrypted in memory with
AES-256-GCM. Keep the key, since they can't be read without it. Core dumps are turned off first.
Memory is also locked against swap, but only if the user may do that (`ulimit -l unlimited`).

## Writing a form
A form is JSON with an `id`, a `title` and `questions`, as in [forms/account.json](forms/account.json).

| A question's field | Meaning |
|-|-|
| `id`, `ask` | Its name, of up to 64 of `a-z 0-9 _ -`, and its wording |
| `type` | `text` (the default), `digits`, `number`, `date`, `yes_no`, `choice` or `file` |
| `choices` | The options of a `choice` |
| `min`, `max` | Limits on a number, on the characters of text or digits, or on a file's bytes |
| `optional` | If true, Enter skips it |
| `secret` | If true, its answer is never in the draft. It can't be a file, or be named in a `when` |
| `valid_days` | How many days its answer lasts |
| `when` | Conditions on earlier questions, which must all hold: `{"question": "work", "is": ["employed"]}`, or for a number `at_least` and `at_most` |

## What's proved, and what's tested
Proved, for every form and draft:
- A draft in memory never holds an answer to a question that the form marks secret. Carrying it
  over to an edited form keeps every other answer whose question is still there, and recording one
  answer leaves the rest alone.
- A question isn't finished with until the draft has been saved with its answer.
- The next question is always one that isn't secret, is on the branch, and has no current answer.
  There's none only when no such question is left.
- A submission has exactly the non-secret answers that its own answers lead to. Each is the draft's
  own, and hasn't expired or had its question changed. Its list of attachments matches those answers.
- The module that asks secrets returns the text that the cipher gave it. It writes no file, and
  `submit` records no answer.
- Submitting needs a confirmation. It renames the sealed folder into place only after writing it has
  succeeded, and removes the draft only after that.

Checked on every submission: the secrets are those of the branch taken, and each copied attachment
matches its digest.

Only tested: which answers a question offers and accepts; asking again for a damaged attachment;
that the files on the disk match those values; that no write contains a secret; verifying a seal;
locking; and recovery. The tests simulate kills, power cuts and disk failures at the file operations
of answering, attaching and submitting. `slow/kill.py tmp/pickup` kills the real program at each
system call that changes a file. Locking memory was only checked by hand, and the cipher is Stet's
own, which no cryptographer has reviewed.
