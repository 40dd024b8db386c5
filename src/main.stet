// The command line, and how each failure is reported.
import cli
import io
import system
import ./form { Form }

// Fills in a branching application form, over as many visits as it takes.
data Options { command: Command }

type Command =
  | check(form: cli.File)  // look for mistakes in a form's definition

Options is cli.Cli { command as "COMMAND" }

fn load_form(file: cli.File) -> Form { form.parse(io.read(file.path())) }

fn run(command: Command) {
  match command {
    :check(file) => {
      checked = load_form(file)
      Console.print("{checked.title}: {checked.questions.size.with_noun("question", "questions")}")
    }
  }
}

fn report(exit_code: u8, message: Str) -> u8 {
  io.report(exit_code, "pickup: {system.unquoted_line(message)}")
}

fn main() -> u8 {
  options = cli.read<Options>("pickup") catch e { return cli.report(e) }
  run(options.command) catch failure {
    return match failure {
      form.Invalid(invalid) => report(2, "the form is invalid: {invalid.message()}")
      io.Error(error) => report(1, error.unquoted())
    }
  }

  0
}
