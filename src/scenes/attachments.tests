// A draft keeps its own copy of each attached file, for as long as an answer names it.
import server/scenarios {
  check_all_or_nothing, count_files_containing, read_file, remove_file, run_command, write_file,
}
import ../main {
  asked, change, edit_form, employed, fill, saved_answers, status, stored_slip, with_tool,
}

test "the draft keeps its own copy of an attachment, until that's replaced" with scenarios {
  with_tool(() => {
    expect fill(employed).exit_code == 0
    remove_file("docs/slip.pdf")
    expect asked(fill("")) == [] and read_file(stored_slip) == "PAYSLIP-1"

    write_file("docs/new.png", "PAYSLIP-22")
    expect run_command("HOME=docs change form app payslip", input: "~/new.png\n").exit_code == 0
    expect status().contains("payslip: new.png (10 bytes)") and read_file(stored_slip) is none
  })
}

test "an attachment's name can't hide the questions after it" with scenarios {
  with_tool(() => {
    write_file("docs/\u{1b}[8m.pdf", "PAYSLIP-1")
    expect fill(employed.replace("slip", "\u{1b}[8m")).exit_code == 0
    expect change("payslip", "").stderr.contains("You had said: \u{fffd}[8m.pdf")
  })
}

test "a file that's missing, empty, too large or a folder is refused" with scenarios {
  with_tool(() => {
    edit_form(`"type": "file"`, `"type": "file", "max": 9`)
    write_file("empty", "")
    write_file("large", "TEN-BYTES!")
    run = fill(employed.replace("docs/slip.pdf", "nowhere\nempty\nlarge\ndocs\n\ndocs/slip.pdf"))
    expect run.exit_code == 0 and run.stderr.count("Please give the path of a file") == 5
    expect run.stderr.contains("nowhere: no such file or folder")
    expect count_files_containing("TEN-BYTES!") == 1
  })
}

test "an attachment that's been damaged or lost is asked for again" with scenarios {
  with_tool(() => {
    expect fill(employed).exit_code == 0
    if each(true, false) { write_file(stored_slip, "PAYSLIP-2") } else { remove_file(stored_slip) }
    expect asked(fill("docs/slip.pdf\n")) == ["payslip"]
    expect read_file(stored_slip) == "PAYSLIP-1"
  })
}

test "a folder in place of an attachment's copy doesn't lock the customer out" with scenarios {
  with_tool(() => {
    expect fill(employed).exit_code == 0
    remove_file(stored_slip)
    write_file("{stored_slip}/page1", "")
    again = fill("docs/slip.pdf\n")
    expect again.exit_code == 0 and asked(again) == ["payslip"]
  })
}

test "whatever fails while an attachment is replaced, the draft has one of the two" with scenarios {
  with_tool(() => {
    expect fill(employed).exit_code == 0
    write_file("new.png", "PAYSLIP-22")
    check_all_or_nothing("change form app payslip", input: "new.png\n", reads: ["status form app"])
  })
}

test "whatever fails while a file is attached, the next run keeps it only if it's an answer"
    with scenarios {
  with_tool(() => {
    expect fill("Ann\n1960-04-01\n1 High St\nemployed\nAcme\n").exit_code == 3
    _ = simulate(() => fill("docs/slip.pdf\n"))
    remove_file("docs/slip.pdf")
    expect fill("").exit_code == 3
    expect count_files_containing("PAYSLIP-1") == if saved_answers().has("payslip") { 1 } else { 0 }
  })
}
