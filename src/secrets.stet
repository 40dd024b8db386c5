// Asks the secret questions. Their answers leave this module only encrypted, or to be shown to
// someone who has the key.
import json { Json }
import keys { Key, Keys }
import printf
import terminal
import unix { Process, ProcessControl, Terminal }
import uuid { Uuid }
import ./answer { Value }
import ./dialog { read_hidden_line, say }
import ./question { Question }

// The answers to these questions, as a JSON object that's encrypted for one application.
pub type Encrypted { pub readonly questions: List<Text>, pub readonly ciphertext: Text }

data Answers { by_id: Map<Text, Value> }

Answers is Json { is_saved = true }

pub table Problem | message: Str {
  no_key          | "secret answers need the bank's key, of 16 bytes or more, in PICKUP_KEY"
  not_encrypted   | "the secret answers couldn't be encrypted"
  wrong_key       | "PICKUP_KEY isn't the key that these answers were encrypted with"
  unreadable      | "the secret answers were decrypted, but can't be read"
  may_dump_core   | "core dumps couldn't be turned off, so secret answers wouldn't be safe"
}

// Padding to a multiple of this hides the length of a short secret, or whether it's "yes" or "no".
const padding_bytes = 1024

const mismatch = "Those didn't match, so please start again."
const swap_warning = "Warning: memory couldn't be locked, so secret answers could reach swap."

pub fn ask(questions: [Question], reference: Uuid) -> Encrypted {
  claim never uses files
  claim before read_hidden_line(_) { is_memory_kept_off_disk() and is_locked_or_warned() }
  claim never uses Stdin except [read_hidden_line]
  claim if succeeds {
    last Keys.seal returned :ok(sealed) and result.ciphertext == sealed
  }

  // Output often goes to a log file, so all that's printed is fixed, or comes from the form.
  claim never uses Stdout except [terminal.read_secret]
  claim never uses Log except [say, dialog.show_prompt, terminal.read_secret]
  claim before terminal.read_secret(prompt, _) { prompt == "secret> " or prompt == "again> " }
  claim before say(text) {
    text == ""
      or text == mismatch
      or text == swap_warning
      or text == dialog.too_long
      or any question in questions {
        text == dialog.heading(question) or text == dialog.correction(question)
      }
  }

  key = load_key()
  keep_memory_off_disk()
  var by_id = Map<Text, Value>()
  for question in questions { by_id[question.id] = ask_one(question) }

  var plain = json.encode(Answers { by_id })
  plain.add(" ".repeat(plain.size.round_up(padding_bytes) - plain.size))
  :ok(ciphertext) = Keys.seal(key, context(reference), plain) else fail Problem.not_encrypted
  Encrypted { questions: by_id.keys(), ciphertext }
}

// Returns a line for each answer.
pub fn reveal_all(ciphertext: Str, reference: Uuid) -> Text {
  claim never uses files
  claim never uses Log except [say]
  claim before say(text) { text == swap_warning }
  claim before keys.unseal(_, _, _) { is_memory_kept_off_disk() and is_locked_or_warned() }

  key = load_key()
  keep_memory_off_disk()
  plain = keys.unseal(key, context(reference), ciphertext) else fail Problem.wrong_key
  answers = json.decode_saved<Answers>(plain) catch _ { fail Problem.unreadable }
  answers.by_id
    .map((id, value) => "{printf.replace_control_chars(id)}: {value.describe()}\n")
    .join("")
}

// Tying the ciphertext to its application stops it from being moved into another.
fn context(reference: Uuid) -> Text { "pickup secrets {reference}" }

fn load_key() -> Key {
  key = Keys.get("PICKUP_KEY") else fail Problem.no_key
  if not keys.has_min_size(key, 16) { fail Problem.no_key }
  key
}

// A core dump or swap would put this process's memory on the disk.
fn keep_memory_off_disk() {
  claim before say(_) { last ProcessControl.lock_memory returned :failed(_) }

  // Linux ignores a limit of 0 when it pipes dumps to a collector, but a limit of 1 stops both
  // kinds. Only a process whose hard limit is already 0 can't have that.
  is_limited = ProcessControl.set_resource_limit(:core, 1, 1) is :done
    or ProcessControl.set_resource_limit(:core, 0, 0) is :done
  if not is_limited { fail Problem.may_dump_core }

  // Most users aren't allowed to lock memory, and they still have to be able to apply.
  if ProcessControl.lock_memory() is not :done { say(swap_warning) }
}

// The latest limit that was set stops core dumps, and a lock on memory has been asked for.
spec fn is_memory_kept_off_disk() -> Bool {
  last ProcessControl.set_resource_limit(resource, soft, hard) returned :done
    and resource is :core
    and 0 <= soft <= hard <= 1
    and ProcessControl.lock_memory called
}

spec fn is_locked_or_warned() -> Bool {
  last ProcessControl.lock_memory returned :done or say(swap_warning) called
}

fn ask_one(question: Question) -> Value {
  claim if succeeds {
    last read_hidden_line returned typed and answer.parse(question, typed) == result
  }

  say(dialog.heading(question))
  loop {
    typed = read_hidden_line("secret> ")
    value = answer.parse(question, typed) else {
      say(dialog.correction(question))
      continue
    }

    // The customer can't see a slip in what's hidden.
    if not Terminal.is_terminal(:input) or read_hidden_line("again> ") == typed { return value }
    say(mismatch)
  }
}
