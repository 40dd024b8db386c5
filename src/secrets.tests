import keys { FakeKeys }
import server/scenarios { CommandResult, becomes_true, run_command, start_command }
import ./question { Line }

const pin = Question { id: "pin", wording: "PIN?", kind: :digits, is_secret: true }
const key = "PICKUP_KEY=0123456789abcdef"

// Prints the size of the ciphertext, and then what it holds.
fn ask_and_reveal() -> u8 { ask_and_reveal_one(pin) }

fn ask_and_reveal_one(question: Question) -> u8 {
  {
    encrypted = ask([question], uuid.nil)
    reference = if Env.args().is_empty() { uuid.nil } else { uuid.max_value }
    Console.print("{encrypted.ciphertext.size}\n{reveal_all(encrypted.ciphertext, reference)}")
  } catch e {
    Problem(problem) = e else return 1
    Console.print(problem.name)
  }

  0
}

test "a secret reads back, and its ciphertext doesn't show its length" with scenarios {
  scenarios.run(ask_and_reveal, autostart: false, () => {
    short = run_command(key, input: "oops\n007\n")
    long = run_command(key, input: "12345678901234567890\n")
    expect short.stdout.lines()[1] == "pin: 007" and not short.stderr.contains("oops")
    expect short.stdout.lines()[0] == long.stdout.lines()[0]
  })
}

test "what's printed doesn't depend on the secret" (secret: u64) with scenarios {
  scenarios.run(ask_and_reveal, autostart: false, () => {
    expect run_command(key, input: "x{secret}\n{secret}\n").stderr
      == "\nPIN? (digits)\n> \nPlease give digits.\n> \n"
  })
}

test "secrets can't be read as another application's" with scenarios {
  scenarios.run(ask_and_reveal, autostart: false, () => {
    expect run_command("{key} other", input: "007\n").stdout == "wrong_key\n"
  })
}

test "nothing is asked without a usable key" with scenarios {
  scenarios.run(ask_and_reveal, autostart: false, () => {
    expect run_command(each("", "PICKUP_KEY=short"), input: "007\n")
      == CommandResult { stdout: "no_key\n" }
  })
}

// Types each line at a terminal when it's prompted for, and returns all that was shown.
fn type_at_terminal(lines: [Text]) -> Text {
  run = start_command(key, has_terminal: true)
  for at, line in lines {
    expect becomes_true(1s, () => run.terminal_output().count("> ") == at + 1)
    run.type_text("{line}\r")
  }

  expect run.wait_for_exit(1s) == 0
  run.terminal_output()
}

test "at a terminal, a secret has to be typed the same way twice" with scenarios {
  scenarios.run(ask_and_reveal, autostart: false, () => {
    shown = type_at_terminal(["1111", "1112", "2222", "2222"])
    expect shown.contains("didn't match") and shown.contains("pin: 2222")
  })
}

const password = Question { id: "word", wording: "Password?", is_secret: true }

type Spaces = Int where 0 <= it <= 3

test "any text secret is revealed exactly as it was typed, piped in or at a terminal" (
  before: Spaces,
  text: Line,
  after: Spaces,
  has_return: Bool,
) with scenarios {
  scenarios.run(() => ask_and_reveal_one(password), autostart: false, () => {
    typed = " ".repeat(before) + text + " ".repeat(after)
    piped = run_command(key, input: typed + if has_return { "\r\n" } else { "\n" })
    expect piped.stdout.lines()[1] == "word: {typed}"
    expect piped.stderr == "\nPassword? (text)\n> \n"
    if typed.size < 4095 {
      expect type_at_terminal([typed, typed]).contains("\nword: {typed}\r\n")
    }
  })
}

test "a secret of 4,095 bytes is refused at a terminal, but may be piped in" with scenarios {
  scenarios.run(ask_and_reveal, autostart: false, () => {
    (too_long, longest) = ("1".repeat(4095), "2".repeat(4094))
    shown = type_at_terminal([too_long, longest, longest])
    expect shown.count("more than a terminal can take") == 1 and shown.contains("pin: {longest}\r")
    expect run_command(key, input: "{too_long}\n").stdout.contains("pin: {too_long}\n")
  })
}

fn bank_key() -> FakeKeys { FakeKeys.with_keys([("PICKUP_KEY", "0123456789abcdef")]) }

test "no secret is asked for or decrypted while a core dump is possible"
    with Keys, KeyChecks = bank_key() {
  for _ in 0..4 {
    ProcessControl.set_resource_limit.answer_next(:failed(:denied))
  }

  expect ask([pin], uuid.nil) fails Problem.may_dump_core
  expect reveal_all("", uuid.nil) fails Problem.may_dump_core
}

test "a user who can't lock memory or raise the limit on core dumps isn't turned away"
    with Keys, KeyChecks = bank_key() {
  ProcessControl.set_resource_limit.answer_next(:failed(:denied))
  ProcessControl.set_resource_limit.answer_next(:done)
  ProcessControl.lock_memory.answer_next(:failed(:denied))
  :ok(ciphertext) = Keys.seal(load_key(), context(uuid.nil), json.encode(Answers { by_id: Map() }))
    else panic("the key is good")
  expect reveal_all(ciphertext, uuid.nil) == ""
  expect ProcessControl.lock_memory called
}

// Whoever can submit has the key, and so can encrypt anything.
test "whatever was encrypted, an answer is revealed as one plain line" (id: Text, value: Value)
    with Keys, KeyChecks = bank_key() {
  ProcessControl.set_resource_limit.answer_next(:done)
  ProcessControl.lock_memory.answer_next(:done)
  plain = json.encode(Answers { by_id: Map.of_pairs([(id, value)]) })
  :ok(ciphertext) = Keys.seal(load_key(), context(uuid.nil), plain) else panic("the key is good")
  line = reveal_all(ciphertext, uuid.nil).trim_suffix("\n")
  expect not line.chars.any(char => char.is_unsafe_to_print())
}
