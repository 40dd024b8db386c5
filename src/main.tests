// What the tests in scenes/ share. They run the real main on a simulated machine, where the form is
// the file `form`, and the application is in the folder `app`.
import json
import server/scenarios {
  CommandResult, HostProcess, becomes_true, main_host, read_file, run_command, start_command,
  write_file,
}
import unix { FakeProcess, ProcessControl }
import ./answer { Answer }
import ./submission { Application }

// The sample's first edition, from before forms had groups.
pub const account: [u8] = embed "golden/account.json"

// The answers that complete three of its branches.
pub const retired = "Ann Lee\n1960-04-01\n1 High St\nretired\n50\n\n"
pub const self_employed = "Ann\n1960-04-01\n1 High St\nself-employed\nno\n50\n\n"
pub const employed = "Ann Lee\n1960-04-01\n1 High St\nemployed\nAcme\ndocs/slip.pdf\n50\n\n"

// The PIN, and then the confirmation.
pub const last_answers = "918273\nyes\n"

// Where the draft keeps the text of docs/slip.pdf.
pub const stored_slip =
  "app/draft/attachments/d649d9a71f75f48fed37764f42ae238b4f9f8f5dd0ef95441ed472574459caf7"

// A sealed folder of the form with the id "account", from before forms had editions.
pub const sealed_account = embed "golden/submitted/"

// Runs a scene on a machine that has the bank's key, a form and a payslip.
pub fn with_tool(has_key: Bool = true, may_lock_memory: Bool = true, scene: fn()) {
  scenarios.run(
    () => if may_lock_memory { main() } else { main_as_ordinary_user() },
    autostart: false,
    settings: if has_key { ["PICKUP_KEY=0123456789abcdef"] } else { [] },
    files: [("form", account), ("docs/slip.pdf", "PAYSLIP-1")],
    scene,
  )
}

// The simulated machine lets only root lock memory.
fn main_as_ordinary_user() -> u8 {
  with ProcessControl = FakeProcess { own_user: 1000 } { main() }
}

// Begins with a draft that has these answers to this form.
pub fn with_draft(source: Str, answers: Str, scene: fn()) {
  with_tool(() => {
    write_file("form", source)
    write_file("acme.pdf", "SLIP-ACME")
    write_file("cog.pdf", "SLIP-COG")
    expect fill(answers).exit_code is 0 | 3
    scene()
  })
}

pub fn fill(input: Str) -> CommandResult { run_command("fill form app", input: input) }

pub fn change(id: Str, input: Str) -> CommandResult {
  run_command("change form app {id}", input: input)
}

pub fn remove(name: Str) -> CommandResult { run_command("remove form app {name}") }

pub fn status() -> Text { run_command("status form app").stdout }

pub fn submit(input: Str = last_answers) -> CommandResult {
  run_command("submit form app", input: input)
}

// Starts a run, and returns once it's waiting for a line.
pub fn start_and_wait(arguments: Str) -> HostProcess {
  run = start_command(arguments)
  expect becomes_true(1s, () => run.stderr().contains("> "))
  run
}

fn read_form() -> Text { read_file("form") else panic("there's a form") }

pub fn edit_form(before: Str, after: Str) {
  source = read_form()
  expect source.contains(before)
  write_file("form", source.replace(before, after))
}

// Returns the ids of the form's questions that a run asked.
pub fn asked(run: CommandResult) -> List<Text> {
  questions = form.parse(read_form()).questions
  questions.filter(each => run.stderr.contains("\n{each.wording} (")).map(each => Text(each.id))
}

// Returns the names of the entries' questions that a run asked.
pub fn prompted(run: CommandResult) -> List<Text> {
  run.stderr.lines()
    .map(line => Text(line.cut_text(": ").0))
    .filter(name => { name.contains(".") and not name.contains(" ") })
}

pub fn saved_answers() -> Map<Text, Answer> {
  saved = read_file("app/draft/answers.json") else panic("there's a draft")
  draft.decode(form.parse(read_form()), saved).answers
}

// Returns the sealed folder's answers, with each attachment as it is on the disk.
pub fn submitted_answers() -> Map<Text, Text> {
  saved = read_file("app/submitted/application.json") else panic("it was submitted")
  application = json.decode_saved<Application>(saved)
  Map.of_pairs(application.answers.map((id, given) => {
    (Text(id), read_file("app/submitted/attachments/{id}.pdf") else given.value.describe())
  }))
}

// Returns all that's in a folder, with each file's contents, or none if it isn't there.
pub fn folder_contents(folder: Path) -> List<(Text, List<u8>)>? {
  main_host().run_function(() => {
    if not io.exists(folder) { return none }
    io.walk(folder, _ => true).map(entry => {
      (Text(entry.name), if entry.stat.kind is :file { io.read(entry.path) } else { [] })
    })
  })
}
