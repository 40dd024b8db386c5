// A group's entries are asked, listed and submitted as questions in their own right.
import server/scenarios {
  count_files_containing, count_writes_containing, move_clock, remove_file, run_command,
}
import ../main { change, edit_form, fill, prompted, status, submit, submitted_answers, with_draft }

pub const jobs = `
  {"id": "account", "title": "Account", "questions": [
    {"id": "paid", "ask": "Are you in paid work?", "type": "yes_no"},
    {"id": "jobs", "type": "group", "ask": "Add another job?", "min": 1, "max": 3,
     "when": [{"question": "paid", "is": ["yes"]}], "questions": [
      {"id": "employer", "ask": "Employer?"},
      {"id": "has_slip", "ask": "Do you have a payslip?", "type": "yes_no"},
      {"id": "slip", "ask": "Attach it.", "type": "file",
       "when": [{"question": "has_slip", "is": ["yes"]}]},
      {"id": "staff_no", "ask": "Staff number?", "secret": true}]}]}
  `

const homes = `
  {"id": "account", "title": "Account", "questions": [
    {"id": "homes", "type": "group", "max": 5,
     "until": {"question": "months", "at_least": 36}, "questions": [
      {"id": "street", "ask": "Street?"},
      {"id": "months", "ask": "Months there?", "type": "number", "min": 1}]}]}
  `

pub const homes_and_jobs = `
  {"id": "account", "title": "Account", "questions": [
    {"id": "homes", "type": "group", "max": 5,
     "until": {"question": "months", "at_least": 36}, "questions": [
      {"id": "street", "ask": "Street?"},
      {"id": "months", "ask": "Months there?", "type": "number", "min": 1}]},
    {"id": "paid", "ask": "Are you in paid work?", "type": "yes_no"},
    {"id": "jobs", "type": "group", "ask": "Add another job?", "min": 1, "max": 3,
     "when": [{"question": "paid", "is": ["yes"]}], "questions": [
      {"id": "employer", "ask": "Employer?"},
      {"id": "has_slip", "ask": "Do you have a payslip?", "type": "yes_no"},
      {"id": "slip", "ask": "Attach it.", "type": "file",
       "when": [{"question": "has_slip", "is": ["yes"]}]},
      {"id": "staff_no", "ask": "Staff number?", "secret": true}]}]}
  `

pub const three_jobs = "yes\nAcme\nyes\nacme.pdf\nyes\nBolt\nno\nyes\nCog\nyes\ncog.pdf\n"

pub const three_homes = "Elm Road\n12\nOak Lane\n23\nAsh Close\n1\n"

test "entries are asked in order under their names, until a no or the max" with scenarios {
  with_draft(jobs, "yes\n", () => {
    expect run_command("check form").stdout == "Account: 2 questions\n"
    first = fill("Acme\nno\nno\n")
    expect first.exit_code == 0
      and first.stderr.contains("\njobs.2: Add another job? (yes or no)\n")
    expect prompted(first) == ["jobs.1.employer", "jobs.1.has_slip", "jobs.2"]

    more = change("jobs.2", "yes\nBolt\nyes\ncog.pdf\nyes\nCog\nno\n")
    expect more.exit_code == 0
      and prompted(more) == [
        "jobs.2", "jobs.2.employer", "jobs.2.has_slip", "jobs.2.slip",
        "jobs.3", "jobs.3.employer", "jobs.3.has_slip",
      ]
  })
}

test "each entry is submitted under its own names, with its own secret" with scenarios {
  with_draft(jobs, three_jobs, () => {
    run = submit("STAFF-1\nSTAFF-2\nSTAFF-3\nyes\n")
    expect run.exit_code == 0
    expect prompted(run) == ["jobs.1.staff_no", "jobs.2.staff_no", "jobs.3.staff_no"]
    expect submitted_answers().map((name, value) => "{name}={value}") == [
      "paid=yes",
      "jobs.1.employer=Acme", "jobs.1.has_slip=yes", "jobs.1.slip=SLIP-ACME",
      "jobs.2=yes", "jobs.2.employer=Bolt", "jobs.2.has_slip=no",
      "jobs.3=yes", "jobs.3.employer=Cog", "jobs.3.has_slip=yes", "jobs.3.slip=SLIP-COG",
    ]

    expect run_command("reveal-secrets app/submitted").stdout
      == "jobs.1.staff_no: STAFF-1\njobs.2.staff_no: STAFF-2\njobs.3.staff_no: STAFF-3\n"
    expect count_writes_containing("STAFF-") == 0
  })
}

test "entries that a no cuts off come back with a yes, and are otherwise left out" with scenarios {
  with_draft(jobs, three_jobs, () => {
    for answer in ["no", "yes", "no"] {
      expect prompted(change("jobs.2", "{answer}\n")) == ["jobs.2"]
    }

    expect change(each("jobs.3", "jobs.2.employer", "jobs.1", "jobs", "employer"), "no\n").exit_code
      == 1
    expect submit("STAFF-1\nyes\n").exit_code == 0
    expect submitted_answers().keys()
      == ["paid", "jobs.1.employer", "jobs.1.has_slip", "jobs.1.slip", "jobs.2"]
    remove_file("cog.pdf")
    expect count_files_containing("Bolt") == 0 and count_files_containing("SLIP-COG") == 0
  })
}

test "each entry's answer expires on its own" with scenarios {
  with_draft(jobs.replace(`"Employer?"`, `"Employer?", "valid_days": 2`), three_jobs, () => {
    move_clock(24h)
    expect change("jobs.2.employer", "Bolt\n").exit_code == 0
    move_clock(24h)
    expect submit().exit_code == 3
    expect prompted(fill("Acme\nCog\n")) == ["jobs.1.employer", "jobs.3.employer"]
  })
}

test "entries above a lowered max leave the draft, and so does a question that becomes secret"
    with scenarios {
  with_draft(jobs, three_jobs, () => {
    remove_file("cog.pdf")
    edit_form(`"max": 3`, `"max": 2`)
    expect fill("").exit_code == 0
    expect count_files_containing("Cog") == 0 and count_files_containing("SLIP-COG") == 0

    edit_form(`"Employer?"`, `"Employer?", "secret": true`)
    expect fill("").exit_code == 0
    expect count_files_containing("Acme") == 0 and count_files_containing("Bolt") == 0
  })
}

test "a smaller total asks for another entry, and a larger one leaves the last out" with scenarios {
  with_draft(homes, three_homes, () => {
    expect prompted(change("homes.1.months", "11\nFir Way\n1\n"))
      == ["homes.1.months", "homes.4.street", "homes.4.months"]
    expect prompted(change("homes.2.months", "25\n")) == ["homes.2.months"]
    expect submit("yes\n").exit_code == 0
    expect submitted_answers().keys()
      == ["homes.1.street", "homes.1.months", "homes.2.street", "homes.2.months"]
  })
}

test "while a number in a total is needed, the later entries wait and are kept" with scenarios {
  with_draft(homes.replace(`"min": 1`, `"valid_days": 2`), three_homes, () => {
    move_clock(24h)
    expect change("homes.1.months", "12\n").exit_code == 0
    expect change("homes.3.months", "40\n").exit_code == 0
    move_clock(24h)
    expect status() == """
      Account
        homes.1.street: Elm Road
        homes.1.months: 12
        homes.2.street: Oak Lane
        homes.2.months: (needed again: the answer has expired)
        homes.3.street: (depends on an earlier answer)
        homes.3.months: (depends on an earlier answer)

      """
    expect prompted(fill("23\n")) == ["homes.2.months"]
  })
}

test "status lists all of an entry that applies, and no blanks beyond it" with scenarios {
  with_draft(homes_and_jobs, "", () => {
    expect status() == """
      Account
        homes.1.street: (needed)
        homes.1.months: (needed)
        paid: (needed)

      """

    expect fill("Elm Road\n36\nyes\n").exit_code == 3
    expect status() == """
      Account
        homes.1.street: Elm Road
        homes.1.months: 36
        paid: yes
        jobs.1.employer: (needed)
        jobs.1.has_slip: (needed)
        jobs.1.slip: (depends on an earlier answer)
        jobs.1.staff_no: (secret, asked when you submit)
        jobs.2: (needed)

      """
  })
}

test "status lists only the saved answers of entries that are cut off or waiting" with scenarios {
  with_draft(jobs, "yes\nAcme\nno\nyes\nBolt\nno\nyes\nCog\n", () => {
    (opening, rest) = if each(true, false) {
      expect change("jobs.2", "no\n").exit_code == 0
      ("no", "(no longer applies, and won't be submitted)")
    } else {
      edit_form("Add another job?", "Any other job?")
      ("(needed again: the question has changed)", "(depends on an earlier answer)")
    }

    expect status() == """
      Account
        paid: yes
        jobs.1.employer: Acme
        jobs.1.has_slip: no
        jobs.1.staff_no: (secret, asked when you submit)
        jobs.2: {opening}
        jobs.2.employer: {rest}
        jobs.2.has_slip: {rest}
        jobs.3: {rest}
        jobs.3.employer: {rest}

      """
  })
}
