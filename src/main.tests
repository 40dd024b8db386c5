// These tests run the real main on a simulated machine.
import server/scenarios { CommandResult, run_command, write_file }

const account: [u8] = embed "../forms/account.json"

fn with_tool(scene: fn()) {
  scenarios.run(main, autostart: false, files: [("form", account)], scene)
}

test "check counts a good form's questions, and names a bad one's mistake" with scenarios {
  with_tool(() => {
    expect run_command("check form")
      == CommandResult { stdout: "Open a current account: 13 questions\n" }
    expect run_command("check nowhere")
      == CommandResult { exit_code: 1, stderr: "pickup: nowhere: no such file or folder\n" }

    write_file("form", account.replace(`"question": "deposit"`, `"question": "phone"`))
    expect run_command("check form") == CommandResult {
      exit_code: 2,
      stderr: "pickup: the form is invalid: question source: "
        + "\"when\" has to name an earlier question\n",
    }
  })
}
