// Each answer is saved whole, and a customer who comes back is asked only what's needed.
import server/scenarios { move_clock, power_loss, run_command, write_file }
import ../main {
  account, asked, change, edit_form, employed, fill, retired, saved_answers, self_employed, status,
  submit, with_draft, with_tool,
}

const name_town_and_pin = `
  {"id": "account", "title": "Account", "questions": [
    {"id": "name", "ask": "Name?"},
    {"id": "town", "ask": "Town?"},
    {"id": "pin", "ask": "PIN?", "type": "digits", "secret": true}]}
  `

const savings = `
  {"id": "account", "title": "Account", "questions": [
    {"id": "saving", "ask": "How much will you save each week?", "type": "choice",
     "choices": ["£5", "£10", "£20", "£50", "£100"]}]}
  `

const three_lists = `
  {"id": "account", "title": "Account", "questions": [
    {"id": "saving", "ask": "How much will you save each week?", "type": "choice",
     "choices": ["£5", "£10", "£20", "£50", "£100"]},
    {"id": "stay", "ask": "How long have you lived here?", "type": "choice",
     "choices": ["Under 2 years", "Up to 5 years", "Longer"]},
    {"id": "work", "ask": "What do you do?", "type": "choice",
     "choices": ["employed", "self-employed", "retired"]}]}
  `

const draft_with_amount = `
  {"form": "account", "edition": 1, "reference": "7448eea8-3371-47b4-ae2e-ee760f804561",
   "answers": {"saving": {
     "wording": "How much will you save each week?",
     "options": ["£5", "£10", "£20", "£50", "£100"],
     "value": {"choice": "£100"},
     "given": "2020-01-02T10:00:00.000Z"}}}
  `

test "a customer stops halfway, and is asked only the rest" with scenarios {
  with_tool(() => {
    first = fill("Ann Lee\nsoon\n1960-04-01\n")
    expect first.exit_code == 3 and first.stderr.contains("Please give a date, as YYYY-MM-DD.")
    second = fill("1 High St\nretired\n50\n\n")
    expect second.exit_code == 0 and asked(second) == ["address", "work", "deposit", "phone"]
    expect asked(fill("")) == []
    expect status() == """
      Open a current account
        name: Ann Lee
        born: 1960-04-01
        address: 1 High St
        work: retired
        deposit: 50
        phone: (skipped)
        pin: (secret, asked when you submit)

      """
  })
}

test "on return, expired answers and changed questions are asked again" with scenarios {
  with_tool(() => {
    expect fill(self_employed).exit_code == 0
    move_clock(24h * 31)
    edit_form("your full name", "the name on your passport")
    expect status().contains("name: (needed again: the question has changed)")
    expect status().contains("work: (needed again: the answer has expired)")
    expect status().contains("company: (depends on an earlier answer)")

    again = fill("Ann Lee\nstudent\n")
    expect again.exit_code == 0 and asked(again) == ["name", "work"]
    expect again.stderr.contains("Your answer to this has expired. You had said: self-employed")
    expect status().contains("company: (no longer applies, and won't be submitted)")
  })
}

test "changing an answer asks its new branch, and changing it back asks nothing more"
    with scenarios {
  with_tool(() => {
    expect fill(retired).exit_code == 0
    expect asked(change("deposit", "10000\nA legacy\n")) == ["deposit", "source"]
    expect asked(change("deposit", "9999\n")) == ["deposit"]
    expect asked(change("deposit", "20000\n")) == ["deposit"]
    expect change("deposit", "").exit_code == 3
    expect status().contains("  deposit: 20000\n  source: A legacy\n")
  })
}

test "only a question that's in the draft's branch can be changed" with scenarios {
  with_tool(() => {
    expect fill(retired).exit_code == 0
    (id, reason) = each(("nope", "no question"), ("pin", "secret"), ("employer", "doesn't apply"))
    refused = change(id, "1234\n")
    expect refused.exit_code == 1 and refused.stderr.contains(reason) and asked(refused) == []
  })
}

test "a line that's cut off isn't taken as an answer" with scenarios {
  with_tool(() => {
    expect fill("Ann Lee\r\n1960-04-01\r\n1 Hi").exit_code == 3
    expect saved_answers().keys() == ["name", "born"]
  })
}

test "an answer that was cut off is still needed, and submit doesn't ask for it" with scenarios {
  with_draft(name_town_and_pin, "", () => {
    stopped = fill("Ann\r\nLee")
    expect stopped.exit_code == 3 and stopped.stdout == "" and stopped.stderr.contains("stopped")
    early = submit("1234\nyes\n")
    expect early.exit_code == 3 and early.stdout == "" and early.stderr.contains("run fill")
    expect run_command("status form app/.").stdout
      == "Account\n  name: Ann\n  town: (needed)\n  pin: (secret, asked when you submit)\n"
  })
}

test "typing 5 doesn't save £100, and other lists keep their positions" with scenarios {
  with_draft(three_lists, "", () => {
    refused = fill("5\n")
    expect refused.exit_code == 3 and status().contains("saving: (needed)")
    expect refused.stderr.contains("week? (£5 / £10 / £20 / £50 / £100)\n")
    expect refused.stderr.contains("Please give £5 / £10 / £20 / £50 / £100.\n")
    expect fill("£5\n2\n3\nunder 2 years\n3\n").exit_code == 0
    expect status() == "Account\n  saving: £5\n  stay: Under 2 years\n  work: retired\n"
  })
}

test "an amount that was once picked by its position is still current" with scenarios {
  with_draft(savings, "", () => {
    write_file("app/draft/answers.json", draft_with_amount)
    expect status() == "Account\n  saving: £100\n"
  })
}

test "status drops no answer, even with a form that would" with scenarios {
  with_tool(() => {
    expect fill("Ann Lee\n").exit_code == 3
    edit_form(`"id": "name"`, `"id": "full_name"`)
    expect status().contains("full_name: (needed)")
    write_file("form", account)
    expect saved_answers().keys() == ["name"]
  })
}

test "whatever fails, each answer before the question on the screen is kept" with scenarios {
  with_tool(() => {
    run = simulate(() => fill(employed))
    power_loss()
    expect fill("").exit_code is 0 | 3

    // This looks in the draft, since an answer that's kept is asked again if the clock jumps back.
    answered = if run.exit_code == 0 { asked(run).size } else { max(asked(run).size - 1, 0) }
    for id in asked(run)[..answered] { expect saved_answers().has(id) }
  })
}

test "whatever fails in the first run, the next run's answers survive a power cut" with scenarios {
  with_tool(() => {
    _ = simulate(() => fill(""))
    expect fill("Ann Lee\n").exit_code == 3
    power_loss()
    expect saved_answers().keys() == ["name"]
  })
}
