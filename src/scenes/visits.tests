// Compares whole visits with a plain model of one small form.
import server/scenarios {
  count_files_containing, count_writes_containing, move_clock, power_loss, remove_file, run_command,
  write_file,
}
import ../main { asked, change, edit_form, fill, submit, submitted_answers, with_tool }

const mortgage = `
  {"id": "m", "title": "Mortgage", "questions": [
    {"id": "home", "ask": "Own?", "type": "yes_no", "valid_days": 2},
    {"id": "lease", "ask": "Lease?", "type": "file", "when": [{"question": "home", "is": ["no"]}]},
    {"id": "loan", "ask": "Loan?", "type": "yes_no", "when": [{"question": "home", "is": ["yes"]}]},
    {"id": "deed", "ask": "Deed?", "type": "file", "when": [{"question": "loan", "is": ["no"]}]},
    {"id": "code", "ask": "Code?", "secret": true, "when": [{"question": "loan", "is": ["yes"]}]}]}
  `

type Step = answer_next(Reply) | change_home(Reply) | change_loan(Reply) | wait_a_day | reword_loan

type Reply = yes | no | enter

type Steps = List<Step> where it.size <= 12

data Model {
  // The answers that are still good, with a file's contents standing for the file.
  answers: Map<Text, Text> = Map(),
  // The latest yes or no to each question, even if it's no longer good.
  said: Map<Text, Text> = Map(),
  days_since_home: Int = 0,
  uploads: Int = 0,
}

fn Model.branch(self) -> List<Text> {
  if @answers.get("home") == "no" { return ["home", "lease"] }
  if @answers.get("home") != "yes" { return ["home"] }
  if @answers.get("loan") == "no" { ["home", "loan", "deed"] } else { ["home", "loan"] }
}

fn Model.needed(self) -> List<Text> { @branch().filter(id => not @answers.has(id)) }

// Notes an answer, and returns the line to type for it.
fn Model.answer(edit self, id: Str, reply: Reply) -> Text {
  if reply is :enter and not @said.has(id) { return "\n" }
  if id is "lease" | "deed" {
    @uploads += 1
    @answers[id] = "UPLOAD-{@uploads}."
    write_file("scan.pdf", "UPLOAD-{@uploads}.")
    return "scan.pdf\n"
  }

  if id == "home" { @days_since_home = 0 }
  if reply is not :enter { @said[id] = reply.name }
  @answers[id] = @said[id]
  if reply is :enter { "\n" } else { "{reply.name}\n" }
}

fn Model.answer_next(edit self, reply: Reply) {
  needed = @needed()
  run = fill(if needed is [id] { @answer(id, reply) } else { "" })
  expect asked(run) == needed + @needed().filter(id => not needed.has(id))
  expect run.stderr.contains("Please give") == (not needed.is_empty() and needed == @needed())
  expect run.exit_code == if @needed().is_empty() { 0 } else { 3 }
}

fn Model.change(edit self, id: Str, reply: Reply) {
  if @branch().has(id) {
    run = change(id, @answer(id, reply))
    expect asked(run) == [Text(id)] + @needed().filter(other => other != id)
  } else {
    expect change(id, "yes\n").exit_code == 1
  }
}

fn Model.take_step(edit self, step: Step) {
  match step {
    :answer_next(reply) => @answer_next(reply)
    :change_home(reply) => @change("home", reply)
    :change_loan(reply) => @change("loan", reply)
    :wait_a_day => {
      move_clock(24h)
      @days_since_home += 1
      if @days_since_home >= 2 { _ = @answers.swap_remove("home") }
    }
    :reword_loan => {
      edit_form("Loan?", "Loan??")
      _ = @answers.swap_remove("loan")
    }
  }
}

test "any series of visits asks and submits what a plain model does" (steps: Steps, is_yes: Bool)
    with scenarios {
  set_time_limit(120s)
  with_tool(() => {
    write_file("form", mortgage)
    expect fill("").exit_code == 3
    var model = Model {}
    for step in steps { model.take_step(step) }
    while not model.needed().is_empty() {
      expect submit("yes\nyes\n").exit_code == 3
      model.answer_next(if is_yes { :yes } else { :no })
    }

    branch = model.branch()
    model.answers.retain((id, _) => branch.has(id))
    has_code = model.answers.get("loan") == "yes"
    expect submit(if has_code { "CODE-7\nyes\n" } else { "yes\n" }).exit_code == 0
    expect submitted_answers() == model.answers
    expect run_command("reveal-secrets app/submitted").stdout
      == if has_code { "code: CODE-7\n" } else { "" }
    expect count_writes_containing("CODE-7") == 0

    remove_file("scan.pdf")
    power_loss()
    expect count_files_containing("UPLOAD-")
      == model.answers.count((_, a) => a.starts_with("UPLOAD-"))
  })
}
