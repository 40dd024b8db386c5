// A form that has a mistake is refused, by `check` and by every other command.
import server/scenarios { CommandResult, run_command, write_file }
import ../main { asked, edit_form, fill, folder_contents, with_draft, with_tool }

const reaches_into_group = `
  {"id": "bad", "title": "Bad", "questions": [
    {"id": "cards", "type": "group", "ask": "Add a card?", "max": 3, "questions": [
      {"id": "owed", "ask": "How much is owed?", "type": "number"}]},
    {"id": "why", "ask": "Why?", "when": [{"question": "owed", "at_least": 1000}]}]}
  `

const two_mistakes = `
  {"id": "account", "title": "Account", "questions": [
    {"id": "work", "ask": "What do you do?", "type": "choice", "choices": ["employed", "retired"]},
    {"id": "employer", "ask": "Employer?", "when": [
      {"question": "work", "is": ["employed"]},
      {"question": "work", "is": ["student"]}]},
    {"id": "work", "ask": "What did you do before?"}]}
  `

const work_and_deposit = `
  {"id": "account", "title": "Account", "questions": [
    {"id": "work", "ask": "What do you do?", "type": "choice",
     "choices": ["employed", "self-employed", "retired"]},
    {"id": "deposit", "ask": "First deposit?", "type": "number"}]}
  `

const impossible_question = `
  {"id": "account", "title": "Account", "questions": [
    {"id": "work", "ask": "What do you do?", "type": "choice",
     "choices": ["employed", "self-employed", "retired"]},
    {"id": "deposit", "ask": "First deposit?", "type": "number"},
    {"id": "employer", "ask": "Who do you work for?", "when": [
      {"question": "work", "is": ["employed"]},
      {"question": "work", "is": ["self-employed"]}]}]}
  `

const impossible_member = `
  {"id": "account", "title": "Account", "questions": [
    {"id": "work", "ask": "What do you do?", "type": "choice",
     "choices": ["employed", "self-employed", "retired"]},
    {"id": "deposit", "ask": "First deposit?", "type": "number"},
    {"id": "jobs", "type": "group", "ask": "Add another?", "max": 3, "questions": [
      {"id": "employer", "ask": "Who do you work for?", "when": [
        {"question": "work", "is": ["employed", "self-employed"]},
        {"question": "work", "is": ["self-employed", "retired"]},
        {"question": "work", "is": ["employed", "retired"]}]}]}]}
  `

const impossible_group = `
  {"id": "account", "title": "Account", "questions": [
    {"id": "work", "ask": "What do you do?", "type": "choice",
     "choices": ["employed", "self-employed", "retired"]},
    {"id": "deposit", "ask": "First deposit?", "type": "number"},
    {"id": "sources", "type": "group", "ask": "Add another?", "max": 3, "when": [
      {"question": "deposit", "at_least": 1000},
      {"question": "work", "is": ["retired"]},
      {"question": "deposit", "at_most": 999}],
     "questions": [{"id": "origin", "ask": "Where is it from?"}]}]}
  `

const barely_possible = `
  {"id": "account", "title": "Account", "questions": [
    {"id": "work", "ask": "What do you do?", "type": "choice",
     "choices": ["employed", "self-employed", "retired"]},
    {"id": "deposit", "ask": "First deposit?", "type": "number"},
    {"id": "employer", "ask": "Who do you work for?", "when": [
      {"question": "work", "is": ["employed", "self-employed"]},
      {"question": "deposit", "at_least": 1000},
      {"question": "work", "is": ["employed", "retired"]},
      {"question": "deposit", "at_most": 1000}]}]}
  `

test "check counts a good form's questions, and names a bad one's mistake" with scenarios {
  with_tool(() => {
    expect run_command("check form")
      == CommandResult { stdout: "Open a current account: 13 questions\n" }
    expect run_command("check nowhere")
      == CommandResult { exit_code: 1, stderr: "pickup: nowhere: no such file or folder\n" }

    edit_form(`"question": "deposit"`, `"question": "phone"`)
    expect run_command("check form") == CommandResult {
      exit_code: 2,
      stderr: "pickup: the form is invalid: question source: "
        + "\"when\" has to name an earlier question\n",
    }
  })
}

test "a condition that reaches into a group is a mistake in the form" with scenarios {
  with_tool(() => {
    write_file("form", reaches_into_group)
    expect run_command("check form") == CommandResult {
      exit_code: 2,
      stderr: "pickup: the form is invalid: question why: "
        + "\"when\" can't name a group, or reach into one\n",
    }
  })
}

test "only the first of a form's mistakes is reported" with scenarios {
  with_tool(() => {
    write_file("form", two_mistakes)
    run = run_command("check form")
    expect run.exit_code == 2 and run.stdout == ""
    expect run.stderr.ends_with("employer: \"when\" names an answer that isn't offered\n")
  })
}

test "a question or a group that nobody could be asked is a mistake, and nothing changes"
    with scenarios {
  (id, source) = each(
    ("employer", impossible_question),
    ("employer", impossible_member),
    ("sources", impossible_group),
  )

  with_draft(work_and_deposit, "employed\n1000\n", () => {
    write_file("form", source)
    before = folder_contents("app")
    for command in [
      "check form",
      "fill form app",
      "fill form new",
      "change form app work",
      "remove form app jobs.1",
      "status form app",
      "submit form app",
    ] {
      run = run_command(command, input: "yes\n")
      expect run.exit_code == 2 and run.stdout == "" and run.stderr.contains("question {id}: ")
    }

    expect folder_contents("app") == before and folder_contents("new") is none
  })
}

test "conditions that leave just one answer are fine" with scenarios {
  with_draft(barely_possible, "employed\n1000\n", () => {
    expect run_command("check form") == CommandResult { stdout: "Account: 3 questions\n" }
    expect asked(fill("")) == ["employer"]
  })
}
