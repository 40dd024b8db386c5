// These tests run the real main on a simulated machine.
import json
import sim
import tasks
import server/scenarios {
  CommandResult, HostProcess, becomes_true, check_all_or_nothing, check_concurrent,
  count_writes_containing, count_files_containing, remove_file, move_clock, power_loss, read_file,
  run_command, start_command, write_file, main_host,
}
import unix { FakeProcess, ProcessControl }
import ./answer { Answer }
import ./digest
import ./submission { Application }

// The sample's first edition, from before forms had groups.
pub const account: [u8] = embed "golden/account.json"

// The answers that complete three of its branches.
pub const retired = "Ann Lee\n1960-04-01\n1 High St\nretired\n50\n\n"
pub const self_employed = "Ann\n1960-04-01\n1 High St\nself-employed\nno\n50\n\n"
pub const employed = "Ann Lee\n1960-04-01\n1 High St\nemployed\nAcme\ndocs/slip.pdf\n50\n\n"

// The PIN, and then the confirmation.
pub const last_answers = "918273\nyes\n"

// Where the draft keeps the text of docs/slip.pdf.
pub const stored_slip =
  "app/draft/attachments/d649d9a71f75f48fed37764f42ae238b4f9f8f5dd0ef95441ed472574459caf7"

// Runs a scene on a machine that has the bank's key, a form and a payslip.
pub fn with_tool(has_key: Bool = true, may_lock_memory: Bool = true, scene: fn()) {
  scenarios.run(
    () => if may_lock_memory { main() } else { main_as_ordinary_user() },
    autostart: false,
    settings: if has_key { ["PICKUP_KEY=0123456789abcdef"] } else { [] },
    files: [("form", account), ("docs/slip.pdf", "PAYSLIP-1")],
    scene,
  )
}

// The simulated machine lets only root lock memory.
fn main_as_ordinary_user() -> u8 {
  with ProcessControl = FakeProcess { own_user: 1000 } { main() }
}

// Begins with a draft that has these answers to this form.
pub fn with_draft(source: Str, answers: Str, scene: fn()) {
  with_tool(() => {
    write_file("form", source)
    write_file("acme.pdf", "SLIP-ACME")
    write_file("cog.pdf", "SLIP-COG")
    expect fill(answers).exit_code is 0 | 3
    scene()
  })
}

pub fn fill(input: Str) -> CommandResult { run_command("fill form app", input: input) }

pub fn change(id: Str, input: Str) -> CommandResult {
  run_command("change form app {id}", input: input)
}

pub fn remove(name: Str) -> CommandResult { run_command("remove form app {name}") }

pub fn status() -> Text { run_command("status form app").stdout }

pub fn submit(input: Str = last_answers) -> CommandResult {
  run_command("submit form app", input: input)
}

// Starts a run, and returns once it's waiting for a line.
pub fn start_and_wait(arguments: Str) -> HostProcess {
  run = start_command(arguments)
  expect becomes_true(1s, () => run.stderr().contains("> "))
  run
}

fn read_form() -> Text { read_file("form") else panic("there's a form") }

pub fn edit_form(before: Str, after: Str) {
  source = read_form()
  expect source.contains(before)
  write_file("form", source.replace(before, after))
}

// Returns the ids of the form's questions that a run asked.
pub fn asked(run: CommandResult) -> List<Text> {
  questions = form.parse(read_form()).questions
  questions.filter(each => run.stderr.contains("\n{each.wording} (")).map(each => Text(each.id))
}

// Returns the names of the entries' questions that a run asked.
pub fn prompted(run: CommandResult) -> List<Text> {
  run.stderr.lines()
    .map(line => Text(line.cut_text(": ").0))
    .filter(name => { name.contains(".") and not name.contains(" ") })
}

pub fn saved_answers() -> Map<Text, Answer> {
  saved = read_file("app/draft/answers.json") else panic("there's a draft")
  draft.decode(form.parse(read_form()), saved).answers
}

// Returns the sealed folder's answers, with each attachment as it is on the disk.
pub fn submitted_answers() -> Map<Text, Text> {
  saved = read_file("app/submitted/application.json") else panic("it was submitted")
  application = json.decode_saved<Application>(saved)
  Map.of_pairs(application.answers.map((id, given) => {
    (Text(id), read_file("app/submitted/attachments/{id}.pdf") else given.value.describe())
  }))
}

// Returns all that's in a folder, with each file's contents, or none if it isn't there.
pub fn folder_contents(folder: Path) -> List<(Text, List<u8>)>? {
  main_host().run_function(() => {
    if not io.exists(folder) { return none }
    io.walk(folder, _ => true).map(entry => {
      (Text(entry.name), if entry.stat.kind is :file { io.read(entry.path) } else { [] })
    })
  })
}

const jobs = `
  {"id": "account", "title": "Account", "questions": [
    {"id": "paid", "ask": "Are you in paid work?", "type": "yes_no"},
    {"id": "jobs", "type": "group", "ask": "Add another job?", "min": 1, "max": 3,
     "when": [{"question": "paid", "is": ["yes"]}], "questions": [
      {"id": "employer", "ask": "Employer?"},
      {"id": "has_slip", "ask": "Do you have a payslip?", "type": "yes_no"},
      {"id": "slip", "ask": "Attach it.", "type": "file",
       "when": [{"question": "has_slip", "is": ["yes"]}]},
      {"id": "staff_no", "ask": "Staff number?", "secret": true}]}]}
  `

const three_jobs = "yes\nAcme\nyes\nacme.pdf\nyes\nBolt\nno\nyes\nCog\nyes\ncog.pdf\n"

test "entries are asked in order under their names, until a no or the max" with scenarios {
  with_draft(jobs, "yes\n", () => {
    expect run_command("check form").stdout == "Account: 2 questions\n"
    first = fill("Acme\nno\nno\n")
    expect first.exit_code == 0
      and first.stderr.contains("\njobs.2: Add another job? (yes or no)\n")
    expect prompted(first) == ["jobs.1.employer", "jobs.1.has_slip", "jobs.2"]

    more = change("jobs.2", "yes\nBolt\nyes\ncog.pdf\nyes\nCog\nno\n")
    expect more.exit_code == 0
      and prompted(more) == [
        "jobs.2", "jobs.2.employer", "jobs.2.has_slip", "jobs.2.slip",
        "jobs.3", "jobs.3.employer", "jobs.3.has_slip",
      ]
  })
}

test "each entry is submitted under its own names, with its own secret" with scenarios {
  with_draft(jobs, three_jobs, () => {
    run = submit("STAFF-1\nSTAFF-2\nSTAFF-3\nyes\n")
    expect run.exit_code == 0
    expect prompted(run) == ["jobs.1.staff_no", "jobs.2.staff_no", "jobs.3.staff_no"]
    expect submitted_answers().map((name, value) => "{name}={value}") == [
      "paid=yes",
      "jobs.1.employer=Acme", "jobs.1.has_slip=yes", "jobs.1.slip=SLIP-ACME",
      "jobs.2=yes", "jobs.2.employer=Bolt", "jobs.2.has_slip=no",
      "jobs.3=yes", "jobs.3.employer=Cog", "jobs.3.has_slip=yes", "jobs.3.slip=SLIP-COG",
    ]

    expect run_command("reveal-secrets app/submitted").stdout
      == "jobs.1.staff_no: STAFF-1\njobs.2.staff_no: STAFF-2\njobs.3.staff_no: STAFF-3\n"
    expect count_writes_containing("STAFF-") == 0
  })
}

test "entries that a no cuts off come back with a yes, and are otherwise left out" with scenarios {
  with_draft(jobs, three_jobs, () => {
    for answer in ["no", "yes", "no"] {
      expect prompted(change("jobs.2", "{answer}\n")) == ["jobs.2"]
    }

    expect change(each("jobs.3", "jobs.2.employer", "jobs.1", "jobs", "employer"), "no\n").exit_code
      == 1
    expect submit("STAFF-1\nyes\n").exit_code == 0
    expect submitted_answers().keys()
      == ["paid", "jobs.1.employer", "jobs.1.has_slip", "jobs.1.slip", "jobs.2"]
    remove_file("cog.pdf")
    expect count_files_containing("Bolt") == 0 and count_files_containing("SLIP-COG") == 0
  })
}

test "each entry's answer expires on its own" with scenarios {
  with_draft(jobs.replace(`"Employer?"`, `"Employer?", "valid_days": 2`), three_jobs, () => {
    move_clock(24h)
    expect change("jobs.2.employer", "Bolt\n").exit_code == 0
    move_clock(24h)
    expect submit().exit_code == 3
    expect prompted(fill("Acme\nCog\n")) == ["jobs.1.employer", "jobs.3.employer"]
  })
}

test "entries above a lowered max leave the draft, and so does a question that becomes secret"
    with scenarios {
  with_draft(jobs, three_jobs, () => {
    remove_file("cog.pdf")
    edit_form(`"max": 3`, `"max": 2`)
    expect fill("").exit_code == 0
    expect count_files_containing("Cog") == 0 and count_files_containing("SLIP-COG") == 0

    edit_form(`"Employer?"`, `"Employer?", "secret": true`)
    expect fill("").exit_code == 0
    expect count_files_containing("Acme") == 0 and count_files_containing("Bolt") == 0
  })
}

const homes = `
  {"id": "account", "title": "Account", "questions": [
    {"id": "homes", "type": "group", "max": 5,
     "until": {"question": "months", "at_least": 36}, "questions": [
      {"id": "street", "ask": "Street?"},
      {"id": "months", "ask": "Months there?", "type": "number", "min": 1}]}]}
  `

const homes_and_jobs = `
  {"id": "account", "title": "Account", "questions": [
    {"id": "homes", "type": "group", "max": 5,
     "until": {"question": "months", "at_least": 36}, "questions": [
      {"id": "street", "ask": "Street?"},
      {"id": "months", "ask": "Months there?", "type": "number", "min": 1}]},
    {"id": "paid", "ask": "Are you in paid work?", "type": "yes_no"},
    {"id": "jobs", "type": "group", "ask": "Add another job?", "min": 1, "max": 3,
     "when": [{"question": "paid", "is": ["yes"]}], "questions": [
      {"id": "employer", "ask": "Employer?"},
      {"id": "has_slip", "ask": "Do you have a payslip?", "type": "yes_no"},
      {"id": "slip", "ask": "Attach it.", "type": "file",
       "when": [{"question": "has_slip", "is": ["yes"]}]},
      {"id": "staff_no", "ask": "Staff number?", "secret": true}]}]}
  `

const three_homes = "Elm Road\n12\nOak Lane\n23\nAsh Close\n1\n"

test "a smaller total asks for another entry, and a larger one leaves the last out" with scenarios {
  with_draft(homes, three_homes, () => {
    expect prompted(change("homes.1.months", "11\nFir Way\n1\n"))
      == ["homes.1.months", "homes.4.street", "homes.4.months"]
    expect prompted(change("homes.2.months", "25\n")) == ["homes.2.months"]
    expect submit("yes\n").exit_code == 0
    expect submitted_answers().keys()
      == ["homes.1.street", "homes.1.months", "homes.2.street", "homes.2.months"]
  })
}

test "status lists all of an entry that applies, and no blanks beyond it" with scenarios {
  with_draft(homes_and_jobs, "", () => {
    expect status() == """
      Account
        homes.1.street: (needed)
        homes.1.months: (needed)
        paid: (needed)

      """

    expect fill("Elm Road\n36\nyes\n").exit_code == 3
    expect status() == """
      Account
        homes.1.street: Elm Road
        homes.1.months: 36
        paid: yes
        jobs.1.employer: (needed)
        jobs.1.has_slip: (needed)
        jobs.1.slip: (depends on an earlier answer)
        jobs.1.staff_no: (secret, asked when you submit)
        jobs.2: (needed)

      """
  })
}

test "status lists only the saved answers of entries that are cut off or waiting" with scenarios {
  with_draft(jobs, "yes\nAcme\nno\nyes\nBolt\nno\nyes\nCog\n", () => {
    (opening, rest) = if each(true, false) {
      expect change("jobs.2", "no\n").exit_code == 0
      ("no", "(no longer applies, and won't be submitted)")
    } else {
      edit_form("Add another job?", "Any other job?")
      ("(needed again: the question has changed)", "(depends on an earlier answer)")
    }

    expect status() == """
      Account
        paid: yes
        jobs.1.employer: Acme
        jobs.1.has_slip: no
        jobs.1.staff_no: (secret, asked when you submit)
        jobs.2: {opening}
        jobs.2.employer: {rest}
        jobs.2.has_slip: {rest}
        jobs.3: {rest}
        jobs.3.employer: {rest}

      """
  })
}

test "while a number in a total is needed, the later entries wait and are kept" with scenarios {
  with_draft(homes.replace(`"min": 1`, `"valid_days": 2`), three_homes, () => {
    move_clock(24h)
    expect change("homes.1.months", "12\n").exit_code == 0
    expect change("homes.3.months", "40\n").exit_code == 0
    move_clock(24h)
    expect status() == """
      Account
        homes.1.street: Elm Road
        homes.1.months: 12
        homes.2.street: Oak Lane
        homes.2.months: (needed again: the answer has expired)
        homes.3.street: (depends on an earlier answer)
        homes.3.months: (depends on an earlier answer)

      """
    expect prompted(fill("23\n")) == ["homes.2.months"]
  })
}

test "later entries move down, even abandoned ones, and fill asks for what's then needed"
    with scenarios {
  with_draft(homes_and_jobs, three_homes + three_jobs, () => {
    expect change("homes.1.months", "13\n").exit_code == 0
    expect remove("jobs.1")
      == CommandResult { stderr: "Removed jobs.1. Any later entries have moved down one number.\n" }
    expect remove("homes.3") == CommandResult {
      exit_code: 1,
      stderr: "pickup: that entry doesn't apply to your answers so far\n",
    }

    two_jobs = """
        paid: yes
        jobs.1.employer: Bolt
        jobs.1.has_slip: no
        jobs.1.staff_no: (secret, asked when you submit)
        jobs.2: yes
        jobs.2.employer: Cog
        jobs.2.has_slip: yes
        jobs.2.slip: cog.pdf (8 bytes)
        jobs.2.staff_no: (secret, asked when you submit)
        jobs.3: (needed)
      """

    expect status() == """
      Account
        homes.1.street: Elm Road
        homes.1.months: 13
        homes.2.street: Oak Lane
        homes.2.months: 23
        homes.3.street: (no longer applies, and won't be submitted)
        homes.3.months: (no longer applies, and won't be submitted)
      {two_jobs}

      """

    expect remove("homes.2").exit_code == 0
    expect status() == """
      Account
        homes.1.street: Elm Road
        homes.1.months: 13
        homes.2.street: Ash Close
        homes.2.months: 1
        homes.3.street: (needed)
        homes.3.months: (needed)
      {two_jobs}

      """

    expect prompted(fill("Fir Way\n22\nno\n")) == ["homes.3.street", "homes.3.months", "jobs.3"]
  })
}

test "a removed entry leaves no trace, but a file that another entry has too is kept"
    with scenarios {
  is_shared = each(true, false)
  answers = if is_shared { three_jobs.replace("cog.pdf", "acme.pdf") } else { Text(three_jobs) }
  with_draft(jobs, answers, () => {
    remove_file("acme.pdf")
    expect remove("jobs.1").exit_code == 0
    power_loss()
    expect count_files_containing("Acme") == 0
    expect count_files_containing("SLIP-ACME") == if is_shared { 1 } else { 0 }
    expect prompted(fill("no\n")) == ["jobs.3"]
  })
}

test "a moved answer keeps its age" with scenarios {
  with_draft(jobs.replace(`"Employer?"`, `"Employer?", "valid_days": 2`), three_jobs, () => {
    move_clock(24h)
    expect change("jobs.2.employer", "Bolt\n").exit_code == 0 and remove("jobs.1").exit_code == 0
    expect prompted(fill("no\n")) == ["jobs.3"]
    move_clock(24h)
    expect prompted(fill("Cog\n")) == ["jobs.2.employer"]
  })
}

test "only an entry that applies can be removed, and not the last that the form needs"
    with scenarios {
  with_draft(homes_and_jobs, three_homes + "yes\nAcme\nno\nno\n", () => {
    before = folder_contents("app")
    (name, reason) = each(
      ("jobs.1", "needs all of the entries"),
      (each("jobs.2", "jobs.4", "homes.0", "homes.-1", "homes.4"), "doesn't apply"),
      (each("homes", "homes.", "homes.01", "homes.+1", "homes.1.street", "paid.1"), "no entry"),
    )

    run = remove(name)
    expect run.exit_code == 1 and run.stdout == "" and run.stderr.contains(reason)
    expect folder_contents("app") == before
  })
}

test "whatever fails, an entry is removed whole or not at all" with scenarios {
  with_draft(jobs, three_jobs, () => {
    check_all_or_nothing("remove form app jobs.1", reads: ["status form app"])
  })
}

test "whatever fails in a removal, the next run keeps the file only if it keeps the entry"
    with scenarios {
  with_draft(jobs, three_jobs, () => {
    remove_file("acme.pdf")
    _ = simulate(() => remove("jobs.1"))
    expect fill("").exit_code is 0 | 3
    expect count_files_containing("SLIP-ACME") == if status().contains("Acme") { 1 } else { 0 }
  })
}

test "a removal that fails after it has taken effect warns against trying again" with scenarios {
  with_draft(jobs, three_jobs, () => {
    stored = "app/draft/attachments/{digest.of("SLIP-ACME")}"
    run = simulate(except: [:crash, :power_loss], () => remove("jobs.1"))
    if run.exit_code == 0 {
      expect read_file(stored) is none
    } else if not status().contains("Acme") {
      // A fault on standard error loses the whole message.
      expect run.stderr == "" or run.stderr.contains("may have been removed")
    }
  })
}

test "a removal and a change at the same time take turns" with scenarios {
  with_draft(jobs, three_jobs, () => {
    check_concurrent(
      "remove form app jobs.1",
      "change form app jobs.2.employer",
      reads: ["status form app"],
      busy: ["open in another run"],
      second_input: "Dent\n",
    )
  })
}
