// Enter keeps an earlier answer and never erases one, and a dash clears an optional one.
import server/scenarios { count_files_containing, move_clock, power_loss, remove_file, write_file }
import ../main {
  asked, change, edit_form, fill, folder_contents, retired, saved_answers, status, submit,
  submitted_answers, with_draft, with_tool,
}

const extras = `
  {"id": "account", "title": "Account", "questions": [
    {"id": "name", "ask": "Name?"},
    {"id": "phone", "ask": "Phone?", "optional": true},
    {"id": "slip", "ask": "Slip?", "type": "file", "optional": true}]}
  `

const all_extras = "Ann\n555 0100\nacme.pdf\n"

const lookalikes = `
  {"id": "account", "title": "Account", "questions": [
    {"id": "dash", "ask": "Dash?", "optional": true},
    {"id": "word", "ask": "Word?", "optional": true},
    {"id": "code", "ask": "Code?", "type": "digits"},
    {"id": "day", "ask": "Day?", "type": "date"},
    {"id": "letter", "ask": "Letter?", "type": "choice", "choices": ["a", "b"]},
    {"id": "scan", "ask": "Scan?", "type": "file", "optional": true}]}
  `

const pay_work_and_extras = `
  {"id": "account", "title": "Account", "questions": [
    {"id": "pay", "ask": "Pay?", "type": "number", "min": 0},
    {"id": "work", "ask": "Work?", "type": "choice", "choices": ["employed", "student"],
     "optional": true},
    {"id": "name", "ask": "Name?"},
    {"id": "phone", "ask": "Phone?", "optional": true},
    {"id": "slip", "ask": "Slip?", "type": "file", "optional": true}]}
  `

const renewable = `
  {"id": "account", "title": "Account", "questions": [
    {"id": "address", "ask": "Where do you live?", "valid_days": 90},
    {"id": "work", "ask": "What do you do?", "type": "choice",
     "choices": ["employed", "student"], "valid_days": 30},
    {"id": "jobs", "type": "group", "ask": "Add another job?", "min": 1, "max": 3,
     "when": [{"question": "work", "is": ["employed"]}], "questions": [
      {"id": "employer", "ask": "Employer?"},
      {"id": "pay", "ask": "Monthly pay?", "type": "number", "min": 0, "valid_days": 30}]},
    {"id": "slip", "ask": "Attach a payslip.", "type": "file", "optional": true, "valid_days": 60},
    {"id": "phone", "ask": "Phone?", "optional": true, "valid_days": 90},
    {"id": "email", "ask": "Email?", "optional": true, "valid_days": 90},
    {"id": "note", "ask": "Anything else?", "optional": true}]}
  `

// This rewords the address, offers another kind of work, and adds three questions.
const renewable_revised = `
  {"id": "account", "title": "Account", "edition": 2, "questions": [
    {"id": "address", "ask": "What is your home address?", "valid_days": 90},
    {"id": "work", "ask": "What do you do?", "type": "choice",
     "choices": ["employed", "student", "retired"], "valid_days": 30},
    {"id": "jobs", "type": "group", "ask": "Add another job?", "min": 1, "max": 3,
     "when": [{"question": "work", "is": ["employed"]}], "questions": [
      {"id": "employer", "ask": "Employer?"},
      {"id": "pay", "ask": "Monthly pay?", "type": "number", "min": 0, "valid_days": 30}]},
    {"id": "slip", "ask": "Attach a payslip.", "type": "file", "optional": true, "valid_days": 60},
    {"id": "phone", "ask": "Phone?", "optional": true, "valid_days": 90},
    {"id": "email", "ask": "Email?", "optional": true, "valid_days": 90},
    {"id": "note", "ask": "Anything else?", "optional": true},
    {"id": "town", "ask": "Town of birth?"},
    {"id": "middle", "ask": "Middle name?", "optional": true},
    {"id": "title", "ask": "Title?", "optional": true}]}
  `

test "Enter keeps an expired answer for its days again, and leaves the others' ages"
    with scenarios {
  with_tool(() => {
    expect fill(retired).exit_code == 0
    (shown, before) = (status(), saved_answers())
    move_clock(24h * 31)

    // Neither of these has an Enter.
    expect fill(each("", "  ")).exit_code == 3 and saved_answers() == before

    run = fill(each("\n", "   \n", "\r\n", "\u{a0}\t\n"))
    expect run.exit_code == 0 and run.stderr.contains("4 retired; Enter to keep)\n")
    for id, given in before { expect (saved_answers().get(id) == given) == (id != "work") }

    move_clock(24h * 30 - 1m)
    expect status() == shown
    move_clock(1m)
    expect asked(fill("\n")) == ["work"]
    expect submit().exit_code == 0 and submitted_answers().get("work") == "retired"
  })
}

test "what's kept is the answer that was shown, and not what typing it would mean" with scenarios {
  with_draft(lookalikes, "-\n(skipped)\n007\n2024-02-29\n1\n\n", () => {
    before = saved_answers()
    edit_form("?", ", now?")
    edit_form(`"a", "b"`, `"c", "b", "a"`)
    run = fill("\n".repeat(6))
    expect run.exit_code == 0 and run.stderr.count("; Enter to keep") == 6
    for id, given in before { expect saved_answers().get(id)?.value == given.value }
    expect asked(fill("")) == []
  })
}

test "Enter asks again, and erases nothing, if the answer can't be kept" with scenarios {
  (id, before, after, hint) = each(
    ("work", `"student"`, `"retired"`, "1 employed / 2 retired; - to skip"),
    ("pay", `"min": 0`, `"max": 9`, "a whole number, at most 9"),
    ("pay", `"number"`, `"file"`, "the path of a file that isn't empty, at least 0 bytes"),
    ("phone", `"Phone?", "optional": true`, `"Phone?"`, "text"),
    ("slip", "Slip?", "Payslip?", "the path of a file that isn't empty; - to skip"),
    ("slip", `"file"`, `"text"`, "text; - to skip"),
  )

  with_draft(pay_work_and_extras, "10\nstudent\nAnn\n\nacme.pdf\n", () => {
    write_file("\u{a0}", "A line of spaces isn't this file's path.")
    edit_form(before, after)
    files = folder_contents("app")
    run = fill("\n\u{a0}\n")
    expect run.exit_code == 3 and asked(run) == [Text(id)] and folder_contents("app") == files
    expect run.stderr.contains("({hint})\n") and run.stderr.count("Please give {hint}.\n") == 2
  })
}

test "a correction offers to keep the answer, and Enter then does" with scenarios {
  with_draft(extras, all_extras, () => {
    run = change("phone", "a\tb\n\n")
    expect run.exit_code == 0 and status().contains("phone: 555 0100\n")
    expect run.stderr.contains("Please give text; Enter to keep; - to skip.\n")
  })
}

test "whatever fails while answers are kept, none is lost, and each is saved before the next"
    with scenarios {
  with_draft(extras, all_extras, () => {
    before = saved_answers()
    edit_form("?", "??")
    run = simulate(() => fill("\n\n\n"))
    power_loss()
    after = saved_answers()
    for id, given in before { expect after.get(id)?.value == given.value }
    for id in asked(run)[..max(asked(run).size - 1, 0)] {
      expect after.get(id)?.wording.ends_with("??") == true
    }
  })
}

test "a dash clears an optional question's earlier answer, even an attachment" with scenarios {
  with_draft(extras, all_extras, () => {
    dash = each("-\n", " - \r\n")
    remove_file("acme.pdf")
    for id in ["phone", "slip", "phone"] {
      run = change(id, dash)
      expect run.exit_code == 0 and run.stderr.contains("; - to skip)\n")
      expect not run.stderr.contains("Enter to skip")
    }

    expect status() == "Account\n  name: Ann\n  phone: (skipped)\n  slip: (skipped)\n"
    expect count_files_containing("SLIP-ACME") == 0
  })
}

test "a dash is an ordinary answer if the question is required, or has no earlier one"
    with scenarios {
  with_draft(extras, "Ann\n", () => {
    write_file("-", "DASH")
    run = change("name", "-\n-\n-\n")
    expect run.exit_code == 0 and run.stderr.count("; Enter to skip)\n") == 2
    expect not run.stderr.contains("- to skip")
    expect status() == "Account\n  name: -\n  phone: -\n  slip: - (4 bytes)\n"
  })
}

test "a customer who comes back types only what's new, in a group or outside one" with scenarios {
  answers = "1 High St\nemployed\nAcme\n1200\nyes\nBolt\n300\nno\nacme.pdf\n555 0100\n\n"
  with_draft(renewable, answers + "Ring after six\n", () => {
    move_clock(24h * 91)
    write_file("new.txt", "1250 and 350\n")
    back = fill("\n\n  \n350\n\nnew.txt\n\n\n")
    expect back.exit_code == 0 and back.stdout == "" and back.stderr.contains("Enter to keep")
    expect not back.stderr.contains("Enter to skip")

    note = change("note", "\n")
    expect note.exit_code == 0 and note.stderr.contains("- to skip")
    slip = change("slip", "\n")
    expect slip.exit_code == 3 and not slip.stderr.contains("Enter to")
    expect change("jobs.2", "\n").exit_code == 0 and change("jobs.3", "\n").exit_code == 0
    kept = """
      Account
        address: 1 High St
        work: employed
        jobs.1.employer: Acme
        jobs.1.pay: 1200
        jobs.2: yes
        jobs.2.employer: Bolt
        jobs.2.pay: 350
        jobs.3: no
        slip: new.txt (13 bytes)
        phone: 555 0100
        email: (skipped)
        note: Ring after six

      """
    expect status() == kept

    expect change("note", "-\n").exit_code == 0 and change("slip", "-\n").exit_code == 0
    cleared = kept.replace("new.txt (13 bytes)", "(skipped)").replace("Ring after six", "(skipped)")
    edit_form(`"title": "Account"`, `"title": "Account", "edition": 2`)
    edit_form("Where do you live?", "What is your home address?")
    edit_form(`"student"`, `"student", "retired"`)
    edit_form(
      `true}]}`,
      `true}, {"id": "town", "ask": "Town of birth?"},`
        + `{"id": "middle", "ask": "Middle name?", "optional": true},`
        + `{"id": "title", "ask": "Title?", "optional": true}]}`,
    )
    expect fill("\n\n\nLeeds\n-\n\n").exit_code == 0
    expect status() == cleared + "  town: Leeds\n  middle: -\n  title: (skipped)\n"
  })
}
