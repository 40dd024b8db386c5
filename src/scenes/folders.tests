// A run has its folder to itself, and never changes anyone else's.
import file_details
import io
import server/scenarios {
  CommandResult, check_concurrent, main_host, read_file, run_command, start_command, write_file,
}
import ../main {
  fill, folder_contents, last_answers, retired, start_and_wait, status, submit, submitted_answers,
  with_draft, with_tool,
}

const name_only = `
  {"id": "account", "title": "Account", "questions": [
    {"id": "name", "ask": "Name?"}]}
  `

const asks_pin = `
  {"id": "account", "title": "Account", "questions": [
    {"id": "name", "ask": "Name?"},
    {"id": "phone", "ask": "Phone?", "optional": true},
    {"id": "slip", "ask": "Slip?", "type": "file", "optional": true},
    {"id": "pin", "ask": "PIN?", "secret": true}]}
  `

const asks_town = `
  {"id": "account", "title": "Account", "questions": [
    {"id": "name", "ask": "Name?"},
    {"id": "phone", "ask": "Phone?", "optional": true},
    {"id": "slip", "ask": "Slip?", "type": "file", "optional": true},
    {"id": "town", "ask": "Town?"}]}
  `

table Waiting | arguments: Str       | rest: Str         | outcome: Str {
  answering   | "change form @ name" | "Anne\n"          | "name: Anne"
  keeping     | "change form @ name" | "\n"              | "name: Ann"
  attaching   | "change form @ slip" | "docs/slip.pdf\n" | "slip: slip.pdf"
  filling     | "fill longer @"      | "Leeds\n"         | "town: Leeds"
  submitting  | "submit form @"      | "918273\nyes\n"   | "Submitted"
}

type Loss = moved | parent_moved | unlinked | deleted

type Successor = nothing | empty_folder | draft | submission

test "someone else's folder, and a damaged draft, are left alone" with scenarios {
  with_tool(() => {
    write_file("letters/draft/answers.json", "mine")
    expect run_command("fill form letters").stderr.contains("has other files in it")
    expect run_command("status form letters").stderr.contains("no application has been started")
    expect read_file("letters/draft/answers.json") == "mine"

    expect fill("Ann\n").exit_code == 3
    write_file("app/draft/answers.json", "[")
    expect fill(retired).stderr.starts_with("pickup: the draft is damaged")
    expect read_file("app/draft/answers.json") == "["
  })
}

test "an application isn't started among other files" with scenarios {
  with_tool(() => {
    write_file("letters/bank.txt", "Dear bank\n")
    expect run_command("fill form letters") == CommandResult {
      exit_code: 1,
      stderr: "pickup: that folder has other files in it, so choose a new or empty one\n",
    }
  })
}

test "a second run is turned away while the first has the application open" with scenarios {
  with_tool(() => {
    first = start_and_wait("fill form app")
    expect fill("Bob\n")
      == CommandResult { exit_code: 1, stderr: "pickup: the application is open in another run\n" }
    first.signal(:kill)
    _ = first.wait_for_exit(1s)
    expect fill(retired).exit_code == 0
  })
}

test "a second run is turned away at once, and doesn't wait for the first" with scenarios {
  with_tool(() => {
    first = start_and_wait("fill form app")
    second = start_command(
      each(
        "status form app",
        "fill form app",
        "change form app name",
        "submit form app",
        "remove form app jobs.1",
      )
    )
    expect second.wait_for_exit(100ms) == 1
    expect second.stderr() == "pickup: the application is open in another run\n"
    first.close_input()
    expect first.wait_for_exit(1s) == 3
  })
}

test "two runs that start an application at once take turns" with scenarios {
  with_tool(
    () => check_concurrent(
      "fill form app",
      "fill form app",
      reads: ["status form app"],
      busy: ["open in another run"],
      first_input: "Ann\n",
      second_input: "Bob\n",
    )
  )
}

test "a waiting submission doesn't destroy the application that takes its folder's name"
    with scenarios {
  with_draft(name_only, "Ann\n", () => {
    waiting = start_and_wait("submit form app")
    main_host().run_function(() => io.rename("app", "old"))
    expect fill("Bob\n").exit_code == 0
    waiting.type_text("yes\n")
    expect waiting.wait_for_exit(1s) == 0
    expect status() == "Account\n  name: Bob\n"

    expect run_command("submit form old").stdout == waiting.stdout()
    bobs = submit("yes\n")
    expect bobs.exit_code == 0 and bobs.stdout != waiting.stdout()
    expect submitted_answers().get("name") == "Bob"
  })
}

test "whatever becomes of its folder's name, a run keeps to its own folder" with scenarios {
  set_time_limit(120s)
  (waiting, loss, successor) = (each(Waiting.all), each(Loss.all), each(Successor.all))
  with_draft(asks_pin, "Ann\n555 0100\nacme.pdf\n", () => {
    write_file("longer", asks_town)
    main_host().run_function(() => {
      io.make_folders("desk")
      io.rename("app", if loss is :unlinked { "own" } else { "desk/app" })
      if loss is :unlinked { file_details.make_symlink("/here/own", "desk/app") }
    })

    run = start_and_wait(waiting.arguments.replace("@", "desk/app"))
    main_host().run_function(() => {
      match loss {
        :moved => io.rename("desk/app", "own")
        :parent_moved => io.rename("desk", "shelf")
        :unlinked => io.remove("desk/app")
        :deleted => io.remove_tree("desk/app")
      }

      if successor is :empty_folder { io.make_folders("desk/app") }
    })

    if successor is :draft | :submission {
      expect run_command("fill form desk/app", input: "Bob\n\ncog.pdf\n").exit_code == 0
    }

    if successor is :submission {
      expect run_command("submit form desk/app", input: last_answers).exit_code == 0
    }

    before = folder_contents("desk/app")
    run.type_text(waiting.rest)
    exit_code = run.wait_for_exit(1s)
    expect folder_contents("desk/app") == before
    if loss is :deleted {
      expect exit_code == 1 and run.stdout() == ""
      return
    }

    own = if loss is :parent_moved { "shelf/app" } else { "own" }
    expect exit_code == 0 and run.stdout() == (read_file("{own}/submitted/receipt.txt") else "")
    expect run_command("status longer {own}").stdout.contains(waiting.outcome)
  })
}
