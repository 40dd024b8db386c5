// Removing an entry removes all of it or none, and leaves the other entries whole.
import server/scenarios {
  CommandResult, check_all_or_nothing, check_concurrent, count_files_containing, move_clock,
  power_loss, read_file, remove_file,
}
import ../digest
import ../main { change, fill, folder_contents, prompted, remove, status, with_draft }
import ./groups { homes_and_jobs, jobs, three_homes, three_jobs }

test "later entries move down, even abandoned ones, and fill asks for what's then needed"
    with scenarios {
  with_draft(homes_and_jobs, three_homes + three_jobs, () => {
    expect change("homes.1.months", "13\n").exit_code == 0
    expect remove("jobs.1")
      == CommandResult { stderr: "Removed jobs.1. Any later entries have moved down one number.\n" }
    expect remove("homes.3") == CommandResult {
      exit_code: 1,
      stderr: "pickup: that entry doesn't apply to your answers so far\n",
    }

    two_jobs = """
        paid: yes
        jobs.1.employer: Bolt
        jobs.1.has_slip: no
        jobs.1.staff_no: (secret, asked when you submit)
        jobs.2: yes
        jobs.2.employer: Cog
        jobs.2.has_slip: yes
        jobs.2.slip: cog.pdf (8 bytes)
        jobs.2.staff_no: (secret, asked when you submit)
        jobs.3: (needed)
      """

    expect status() == """
      Account
        homes.1.street: Elm Road
        homes.1.months: 13
        homes.2.street: Oak Lane
        homes.2.months: 23
        homes.3.street: (no longer applies, and won't be submitted)
        homes.3.months: (no longer applies, and won't be submitted)
      {two_jobs}

      """

    expect remove("homes.2").exit_code == 0
    expect status() == """
      Account
        homes.1.street: Elm Road
        homes.1.months: 13
        homes.2.street: Ash Close
        homes.2.months: 1
        homes.3.street: (needed)
        homes.3.months: (needed)
      {two_jobs}

      """

    expect prompted(fill("Fir Way\n22\nno\n")) == ["homes.3.street", "homes.3.months", "jobs.3"]
  })
}

test "a removed entry leaves no trace, but a file that another entry has too is kept"
    with scenarios {
  is_shared = each(true, false)
  answers = if is_shared { three_jobs.replace("cog.pdf", "acme.pdf") } else { Text(three_jobs) }
  with_draft(jobs, answers, () => {
    remove_file("acme.pdf")
    expect remove("jobs.1").exit_code == 0
    power_loss()
    expect count_files_containing("Acme") == 0
    expect count_files_containing("SLIP-ACME") == if is_shared { 1 } else { 0 }
    expect prompted(fill("no\n")) == ["jobs.3"]
  })
}

test "a moved answer keeps its age" with scenarios {
  with_draft(jobs.replace(`"Employer?"`, `"Employer?", "valid_days": 2`), three_jobs, () => {
    move_clock(24h)
    expect change("jobs.2.employer", "Bolt\n").exit_code == 0 and remove("jobs.1").exit_code == 0
    expect prompted(fill("no\n")) == ["jobs.3"]
    move_clock(24h)
    expect prompted(fill("Cog\n")) == ["jobs.2.employer"]
  })
}

test "only an entry that applies can be removed, and not the last that the form needs"
    with scenarios {
  with_draft(homes_and_jobs, three_homes + "yes\nAcme\nno\nno\n", () => {
    before = folder_contents("app")
    (name, reason) = each(
      ("jobs.1", "needs all of the entries"),
      (each("jobs.2", "jobs.4", "homes.0", "homes.-1", "homes.4"), "doesn't apply"),
      (each("homes", "homes.", "homes.01", "homes.+1", "homes.1.street", "paid.1"), "no entry"),
    )

    run = remove(name)
    expect run.exit_code == 1 and run.stdout == "" and run.stderr.contains(reason)
    expect folder_contents("app") == before
  })
}

test "whatever fails, an entry is removed whole or not at all" with scenarios {
  with_draft(jobs, three_jobs, () => {
    check_all_or_nothing("remove form app jobs.1", reads: ["status form app"])
  })
}

test "whatever fails in a removal, the next run keeps the file only if it keeps the entry"
    with scenarios {
  with_draft(jobs, three_jobs, () => {
    remove_file("acme.pdf")
    _ = simulate(() => remove("jobs.1"))
    expect fill("").exit_code is 0 | 3
    expect count_files_containing("SLIP-ACME") == if status().contains("Acme") { 1 } else { 0 }
  })
}

test "a removal that fails after it has taken effect warns against trying again" with scenarios {
  with_draft(jobs, three_jobs, () => {
    stored = "app/draft/attachments/{digest.of("SLIP-ACME")}"
    run = simulate(except: [:crash, :power_loss], () => remove("jobs.1"))
    if run.exit_code == 0 {
      expect read_file(stored) is none
    } else if not status().contains("Acme") {
      // A fault on standard error loses the whole message.
      expect run.stderr == "" or run.stderr.contains("may have been removed")
    }
  })
}

test "a removal and a change at the same time take turns" with scenarios {
  with_draft(jobs, three_jobs, () => {
    check_concurrent(
      "remove form app jobs.1",
      "change form app jobs.2.employer",
      reads: ["status form app"],
      busy: ["open in another run"],
      second_input: "Dent\n",
    )
  })
}
