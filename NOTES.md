# Notes

## Open questions about the spec
- **Where do secret answers go?** The spec keeps them "off the disk", but the bank presumably needs
  them. So they're asked only at submission, and go into the sealed folder encrypted, under a key
  that comes from the environment and is never saved. No file ever holds one readably. If even
  ciphertext on the disk is too much, they need another route to the bank.
- **What does "sealed" mean?** Here it's read-only, with a checksum for every file, and a receipt
  that carries one digest of them all. It isn't a signature: someone who can rewrite the whole folder
  is only found out by comparing its seal with the customer's copy of the receipt.
- **Should the draft forget an abandoned branch at once?** It doesn't. A customer who changes an
  answer by mistake can change it back and lose nothing. Those answers go when the draft does.

## Rules that must always hold
1. An answer that I've given is still there when I come back, whatever stopped the program.
2. My secret answers never reach the draft or its temporaries, and no file holds them readably.
3. When I come back, I'm asked only what's needed: questions on my branch that have no answer, or
   whose answer has expired, or that have changed.
4. My submission has only answers and attachments from the branch that I finally took.
5. My submission leaves out nothing that this branch asks for, and has no expired or outdated answer.
6. A kill during submission leaves me a draft that I can resume, or exactly one submitted
   application.
7. My receipt matches what I submitted, and a later change to the sealed folder shows.
