// An application opens only with its own form, and a draft never with a lower edition.
import server/scenarios { CommandResult, read_file, run_command, write_file }
import ../draft
import ../main {
  account, asked, employed, fill, folder_contents, prompted, sealed_account, submit,
  submitted_answers, with_tool,
}

const sample: [u8] = embed "../../forms/account.json"

const loan = `{"id": "loan", "title": "Loan", "questions": [{"id": "name", "ask": "Name?"}]}`

const first_edition = `
  {"id": "account", "title": "Account", "questions": [
    {"id": "name", "ask": "Name?"}]}
  `

const second_edition = `
  {"id": "account", "title": "Account", "edition": 2, "questions": [
    {"id": "name", "ask": "Name?"},
    {"id": "employer", "ask": "Employer?"},
    {"id": "payslip", "ask": "Payslip?", "type": "file"}]}
  `

const tenth_edition = `
  {"id": "account", "title": "Account", "edition": 10, "questions": [
    {"id": "name", "ask": "Name?"},
    {"id": "employer", "ask": "Employer?"}]}
  `

// Each edition has a file of its own to attach, so any other would drop it.
const any_edition = `
  {"id": "f", "title": "F", "edition": EDITION, "questions": [
    {"id": "name", "ask": "Name?"},
    {"id": "scan_EDITION", "ask": "Scan?", "type": "file"}]}
  `

const all_three = "Account\n  name: Ann\n  employer: Acme\n  payslip: slip.pdf (9 bytes)\n"

fn write_edition(edition: Int) {
  write_file("form", any_edition.replace("EDITION", "{edition}"))
}

// Begins with a draft that has all of the second edition's answers.
fn with_editions(scene: fn()) {
  with_tool(() => {
    write_file("first", first_edition)
    write_file("second", second_edition)
    write_file("tenth", tenth_edition)
    expect run_command("fill second app", input: "Ann\nAcme\ndocs/slip.pdf\n").exit_code == 0
    scene()
  })
}

fn edition_refusal(given: Int, highest: Int) -> CommandResult {
  CommandResult {
    exit_code: 1,
    stderr: "pickup: this form is edition {given}, but the draft needs edition {highest} or later\n",
  }
}

fn other_form_refusal(id: Str) -> CommandResult {
  CommandResult { exit_code: 1, stderr: "pickup: this application belongs to another form, {id}\n" }
}

table Errand   | arguments: Str         | input: Str {
  fill_nothing | "fill form app"        | ""
  attach       | "fill form app"        | "docs/slip.pdf\n"
  change_name  | "change form app name" | "Bob\n"
  mistype_id   | "change form app nmae" | "Bob\n"
  decline      | "submit form app"      | "no\n"
  look         | "status form app"      | ""
}

type SmallEdition = Int where 1 <= it <= 4

type Errands = List<(Errand, SmallEdition)> where it.size <= 8

test "an older edition of the form erases no answer" with scenarios {
  with_editions(() => {
    run = run_command(
      each("change first app nmae", "submit first app", "remove first app jobs.1"),
      input: "yes\n",
    )
    expect run_command("status second app").stdout == all_three
    expect run == edition_refusal(1, 2)
  })
}

test "fill raises a draft's edition without asking anything, and status doesn't" with scenarios {
  with_editions(() => {
    expect run_command("status tenth app")
      == CommandResult { stdout: "Account\n  name: Ann\n  employer: Acme\n" }
    expect run_command("status second app") == CommandResult { stdout: all_three }
    expect run_command("fill tenth app").exit_code == 0
    expect run_command("change second app name", input: "Bob\n") == edition_refusal(2, 10)
  })
}

test "in any series of runs, just those with a lower edition are refused, and they change nothing" (
  first: SmallEdition,
  errands: Errands,
) with scenarios {
  set_time_limit(120s)
  with_tool(() => {
    write_edition(first)
    expect fill("Ann\ndocs/slip.pdf\n").exit_code == 0
    var highest = first
    for (errand, edition) in errands {
      write_edition(edition)
      write_file("app/draft/attachments/incoming", "what a killed run left")
      before = folder_contents("app")
      run = run_command(errand.arguments, input: errand.input)
      if edition < highest {
        expect folder_contents("app") == before
        expect run == edition_refusal(edition, highest)
      } else {
        expect not run.stderr.contains("edition")
        if errand is not :mistype_id { expect run.exit_code is 0 | 3 }
        if errand is not :change_name { expect not asked(run).has("name") }
        if errand is not :look { highest = edition }
      }
    }
  })
}

test "the sample form asks for three years of addresses, and keeps an older draft's answers"
    with scenarios {
  with_tool(() => {
    expect fill(employed).exit_code == 0
    write_file("first", account)
    write_file("form", sample)
    expect run_command("check form").stdout == "Open a current account: 14 questions\n"
    run = fill("1 High St\n35\n2 Low Rd\n1\n")
    expect run.exit_code == 0 and asked(run) == []
    expect prompted(run) == ["homes.1.street", "homes.1.months", "homes.2.street", "homes.2.months"]

    expect run_command("fill first app") == edition_refusal(1, 2)
    expect submit().exit_code == 0 and submitted_answers().get("address") == "1 High St"
  })
}

test "a loan doesn't get the receipt for an account" with scenarios {
  with_tool(() => {
    write_file("app/.pickup", "This folder holds one application, and is managed by pickup.")
    for (name, contents) in sealed_account { write_file("app/submitted/{name}", contents) }
    write_file("second", second_edition)
    write_file("loan", loan)

    expect run_command(each("submit loan app", "status loan app"), input: "yes\n")
      == other_form_refusal("account")
    own = run_command("submit second app")
    expect own.exit_code == 0 and own.stdout == read_file("app/submitted/receipt.txt")
  })
}

test "a submission is reported for any edition of its own form, and for no other form"
    with scenarios {
  with_editions(() => {
    saved = read_file("app/draft/answers.json") else panic("there's a draft")
    receipt = run_command("submit second app", input: "yes\n").stdout
    expect receipt.starts_with("Receipt for: Account\n")

    // A kill can leave the draft beside its submission.
    if each(false, true) { write_file("app/draft/answers.json", saved) }
    id = each("account", "account2", "loan")
    source = each(first_edition, second_edition, tenth_edition)
    write_file("form", source.replace(`"account"`, "\"{id}\""))
    (command, report) = each(
      ("submit", receipt),
      ("status", "Submitted, with reference {draft.decode_reference(saved)}\n"),
    )

    run = run_command("{command} form app", input: "yes\n")
    if id == "account" {
      expect run.exit_code == 0 and run.stdout == report
    } else {
      expect run == other_form_refusal("account")
    }
  })
}
