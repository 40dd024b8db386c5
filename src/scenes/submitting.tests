// A draft becomes exactly one sealed application, and a later change to that shows.
import tasks
import server/scenarios {
  CommandResult, becomes_true, check_all_or_nothing, count_files_containing,
  count_writes_containing, main_host, move_clock, power_loss, read_file, remove_file, run_command,
  start_command, write_file,
}
import ../main {
  change, employed, fill, last_answers, remove, retired, sealed_account, status, stored_slip,
  submit, with_tool,
}

test "a draft is submitted once, and is then gone" with scenarios {
  with_tool(() => {
    expect fill(employed).exit_code == 0
    first = submit()
    expect first.exit_code == 0 and first.stdout.starts_with("Receipt for: Open a current account")
    expect read_file("app/submitted/receipt.txt") == first.stdout
    expect read_file("app/submitted/attachments/payslip.pdf") == "PAYSLIP-1"
    expect read_file("app/draft/answers.json") is none and read_file(stored_slip) is none

    expect submit("").stdout == first.stdout
    expect run_command("verify app/submitted") == CommandResult { stdout: first.stdout }
    expect status().starts_with("Submitted, with reference ")
    refusal = CommandResult {
      exit_code: 1,
      stderr: "pickup: the application has already been submitted\n",
    }

    expect fill(retired) == refusal and change("name", "Bob\n") == refusal
    expect remove("jobs.1") == refusal
  })
}

test "nothing is submitted without a yes" with scenarios {
  with_tool(() => {
    expect fill(retired).exit_code == 0
    before = status()
    expect submit(each("", "918273\n", "918273\n\n", "918273\nno\n")).exit_code == 3
    expect status() == before
  })
}

test "nothing of an abandoned branch is left after submission" with scenarios {
  with_tool(() => {
    expect fill(employed).exit_code == 0 and change("work", "retired\n").exit_code == 0
    remove_file("docs/slip.pdf")
    traces = ["Acme", "slip.pdf", "PAYSLIP-1"]
    expect traces.all(text => count_files_containing(text) > 0)
    expect submit().exit_code == 0
    power_loss()
    expect traces.all(text => count_files_containing(text) == 0)
  })
}

test "an answer that expires during the last question isn't submitted" with scenarios {
  with_tool(() => {
    expect fill(retired).exit_code == 0
    run = start_command("submit form app")
    run.type_text("918273\n")
    expect becomes_true(1s, () => run.stderr().contains("Submit this application?"))
    move_clock(24h * 31)
    run.type_text("yes\n")
    expect run.wait_for_exit(1s) == 3 and status().contains("the answer has expired")
  })
}

test "whatever fails, submission leaves the draft or one application" with scenarios {
  set_time_limit(120s)
  with_tool(() => {
    expect fill(employed).exit_code == 0
    check_all_or_nothing(
      "submit form app",
      input: last_answers,
      reads: ["status form app"],
      // These have the time, or a random nonce, in them. `status` verifies them.
      ignored_files: ["application.json", "secrets.enc", "SHA256SUMS", "receipt.txt"].map(
        name => "app/submitted/{name}"
      ),
    )
    expect count_writes_containing("918273") == 0
  })
}

test "two submissions at once make one application" with scenarios {
  with_tool(() => {
    expect fill(employed).exit_code == 0
    runs = simulate(only: [], () => tasks.map_index(2, _ => submit()))
    receipt = read_file("app/submitted/receipt.txt") else panic("one of them submits")
    expect runs.all(run => run.stdout == receipt or run.stderr.contains("open in another run"))
  })
}

test "a change at the same time as a submission is either in it or refused" with scenarios {
  with_tool(() => {
    expect fill(employed).exit_code == 0
    runs = simulate(only: [], () => {
      tasks.map_index(2, at => if at == 0 { submit() } else { change("name", "Bob Ray\n") })
    })

    expect submit().exit_code == 0
    expect read_file("app/submitted/application.json")?.contains("Bob Ray")
      == (runs[1].exit_code == 0)
  })
}

test "a file that's named submitted doesn't cost the customer their draft" with scenarios {
  with_tool(() => {
    expect fill(employed).exit_code == 0
    before = status()
    write_file("app/submitted", "")  // A shell does this for `pickup submit … > app/submitted`.
    run = submit()
    expect run.exit_code == 1 and not run.stderr.contains("already been submitted")
    remove_file("app/submitted")
    expect status() == before and submit().exit_code == 0
  })
}

test "the receipt is printed again even if the draft can't be removed" with scenarios {
  with_tool(() => {
    expect fill(employed).exit_code == 0
    write_file("app/draft/stuck/file", "")
    main_host().edit_disk(disk => disk.denied = ["app/draft/stuck/file"])
    first = submit()
    expect first.exit_code == 0 and first.stderr.contains("couldn't be removed yet")
    again = submit("")
    expect again.exit_code == 0 and again.stdout == first.stdout
    expect again.stderr.contains("couldn't be removed yet")

    main_host().edit_disk(disk => disk.denied = [])
    expect submit("").stdout == first.stdout and read_file("app/draft/stuck/file") is none
  })
}

test "a change to any sealed file, even the secrets, is reported by every command that reads it"
    with scenarios {
  with_tool(() => {
    expect fill(employed).exit_code == 0 and submit().exit_code == 0
    file = each("application.json", "attachments/payslip.pdf", "secrets.enc")
    write_file("app/submitted/{file}", "forged\n")
    for command in [
      "verify app/submitted",
      "reveal-secrets app/submitted",
      "status form app",
      "submit form app",
    ] {
      run = run_command(command)
      expect run.exit_code == 1 and run.stdout == ""
      expect run.stderr.ends_with("the seal is broken: {file} isn't as it was submitted\n")
    }
  })
}

test "a copy of an older sealed folder verifies, until its attachment changes" with scenarios {
  with_tool(has_key: false, () => {
    for (name, contents) in sealed_account { write_file("copy/{name}", contents) }
    receipt = read_file("copy/receipt.txt") else panic("it has a receipt")
    expect run_command("verify copy") == CommandResult { stdout: receipt }
    expect run_command("reveal-secrets copy") == CommandResult {}

    write_file("copy/attachments/payslip.txt", "owed\n")
    expect run_command("verify copy") == CommandResult {
      exit_code: 1,
      stderr: "pickup: the seal is broken: attachments/payslip.txt isn't as it was submitted\n",
    }
  })
}
