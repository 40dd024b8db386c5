// Secret answers reach no file or message readably, and the bank's key reveals them.
import server/scenarios {
  CommandResult, count_files_containing, count_writes_containing, move_clock, read_file,
  run_command, write_file,
}
import ../main {
  change, edit_form, fill, last_answers, retired, self_employed, status, submit, with_tool,
}

const no_secrets = `{"id": "f", "title": "F", "questions": [{"id": "name", "ask": "Name?"}]}`

const up_to_two_secrets = `
  {"id": "f", "title": "F", "questions": [
    {"id": "count", "ask": "How many?", "type": "number"},
    {"id": "a", "ask": "A?", "secret": true, "when": [{"question": "count", "at_least": 1}]},
    {"id": "b", "ask": "B?", "secret": true, "when": [{"question": "count", "at_least": 2}]}]}
  `

fn count_swap_warnings(stderr: Str) -> Int { stderr.lines().count(line => line.contains("swap")) }

test "the bank's key reveals the secrets of the branch taken, and no write had them"
    with scenarios {
  with_tool(() => {
    expect fill(self_employed).exit_code == 0
    expect submit("TAX-555\n111222\nno\n").exit_code == 3
    if each(true, false) {
      expect submit("TAX-555\n{last_answers}").exit_code == 0
      expect run_command("reveal-secrets app/submitted").stdout
        == "tax_number: TAX-555\npin: 918273\n"
    } else {
      expect change("work", "student\n").exit_code == 0 and submit().exit_code == 0
      expect run_command("reveal-secrets app/submitted").stdout == "pin: 918273\n"
    }

    expect ["TAX-555", "111222", "918273"].all(text => count_writes_containing(text) == 0)
    wrong = run_command("PICKUP_KEY=fedcba9876543210 reveal-secrets app/submitted")
    expect wrong.exit_code == 1 and wrong.stdout == "" and wrong.stderr.contains("isn't the key")
  })
}

test "the bank reads a password with the spaces at its ends" with scenarios {
  with_tool(() => {
    expect fill(self_employed).exit_code == 0
    run = submit(" pass word \n 918273 \nyes\n")
    expect run.exit_code == 0 and not (run.stdout + run.stderr).contains("pass word")
    expect count_writes_containing("pass word") == 0
    expect run_command("reveal-secrets app/submitted").stdout
      == "tax_number:  pass word \npin: 918273\n"
  })
}

test "a submission prints no secret, whether it's accepted, refused or cut off" with scenarios {
  with_tool(() => {
    expect fill(self_employed).exit_code == 0
    (ending, exit_code) = each(("918273", 3), ("918273\n918273\nno\n", 3), (last_answers, 0))
    run = submit("TAX-555\n91827364\n{ending}")
    expect run.exit_code == exit_code and run.stderr.contains("Please give digits")
    for secret in ["TAX-555", "918273"] {
      expect not run.stderr.contains(secret) and not run.stdout.contains(secret)
    }
  })
}

test "a piped secret isn't taken as the answer to a question that has expired" with scenarios {
  with_tool(() => {
    expect fill(retired).exit_code == 0
    move_clock(24h * 91)
    run = submit()
    expect run.exit_code == 3
      and run.stderr.ends_with("some answers are needed first, so run fill\n")
    expect count_writes_containing("918273") == 0
  })
}

test "an answer leaves the draft when its question becomes secret" with scenarios {
  with_tool(() => {
    expect fill("Ann Lee\n").exit_code == 3
    edit_form(`"max": 200`, `"secret": true`)
    expect not status().contains("Ann Lee") and not fill("").stderr.contains("Ann Lee")
    expect count_files_containing("Ann Lee") == 0
  })
}

test "what a failed save left also goes when its question becomes secret" with scenarios {
  with_tool(() => {
    expect fill("").exit_code == 3
    _ = simulate(() => fill("Ann Lee\n"))
    edit_form(`"max": 200`, `"secret": true`)
    expect fill("").exit_code == 3
    expect count_files_containing("Ann Lee") == 0
  })
}

test "a temporary that no later save would reuse is removed on return" with scenarios {
  with_tool(() => {
    expect fill("").exit_code == 3
    write_file("app/draft/.answers.json.0123456789abcdef.saving~", "Ann Lee")
    edit_form(`"max": 200`, `"secret": true`)
    _ = run_command(
      each("fill form app", "change form app born", "submit form app", "remove form app jobs.1")
    )
    expect count_files_containing("Ann Lee") == 0
  })
}

test "an ordinary user is told that a secret could reach swap" with scenarios {
  with_tool(may_lock_memory: false, () => {
    expect fill(retired).exit_code == 0
    run = submit()
    expect run.exit_code == 0 and run.stderr.contains("swap")
  })
}

test "there's one warning, ahead of any secret, just when there are secrets and no lock"
    with scenarios {
  (is_granted, secret_count) = (each(true, false), each(0..=2))
  expected = if secret_count > 0 and not is_granted { 1 } else { 0 }
  with_tool(may_lock_memory: is_granted, () => {
    write_file("form", up_to_two_secrets)
    expect count_swap_warnings(fill("{secret_count}\n").stderr) == 0

    submitted = submit("sesame\n".repeat(secret_count) + "yes\n")
    (before_prompt, _) = submitted.stderr.cut_text("> ")
    expect submitted.exit_code == 0 and submitted.stdout == read_file("app/submitted/receipt.txt")
    expect count_swap_warnings(before_prompt) == expected
    expect count_swap_warnings(submitted.stderr) == expected

    revealed = run_command("reveal-secrets app/submitted")
    expect revealed.exit_code == 0 and revealed.stdout.lines().size == secret_count
    expect count_swap_warnings(revealed.stderr) == expected
    expect revealed.stderr.lines().size == expected

    // No secret is in memory when the receipt is only printed again.
    expect count_swap_warnings(submit("").stderr) == 0
  })
}

test "a form without secrets needs no key" with scenarios {
  with_tool(has_key: false, () => {
    write_file("form", no_secrets)
    expect fill("Ann\n").exit_code == 0 and submit("yes\n").exit_code == 0
    expect run_command("reveal-secrets app/submitted") == CommandResult {}
  })
}
