import ./answer { Value }
import ./question { Condition }
import ./samples { form_of }

// A tree of questions: home leads to lease or loan, and loan leads to deed or code.
const home = Question { id: "home", wording: "Own?", kind: :yes_no, valid_days: 2 }

const lease = Question {
  id: "lease",
  wording: "Lease?",
  kind: :file,
  conditions: when("home", "no"),
}

const loan = Question {
  id: "loan",
  wording: "Loan?",
  kind: :yes_no,
  conditions: when("home", "yes"),
}

const deed = Question { id: "deed", wording: "Deed?", kind: :file, conditions: when("loan", "no") }

const code = Question {
  id: "code",
  wording: "Code?",
  is_secret: true,
  conditions: when("loan", "yes"),
}

fn when(id: Str, option: Str) -> List<Condition> { [Condition { question: id, one_of: [option] }] }

fn scan(name: Str) -> Attachment { Attachment { name, size: 1, sha256: "0".repeat(64) } }

type Step = own(Bool) | borrow(Bool) | attach_lease | attach_deed | wait_a_day

test "any history submits what a walk down the tree would" (steps: List<Step>) {
  var draft = Draft.new(form_of([home, lease, loan, deed, code]), uuid.nil)
  var now = Moment.epoch(), age = 0
  var owns: Bool? = none, borrows: Bool? = none, has_lease = false, has_deed = false
  for step in steps {
    match step {
      :own(is_yes) => {
        draft.record(home, :yes_no(is_yes), now)
        (owns, age) = (is_yes, 0)
      }
      :borrow(is_yes) => {
        draft.record(loan, :yes_no(is_yes), now)
        borrows = is_yes
      }
      :attach_lease => {
        draft.record(lease, :file(scan("a.pdf")), now)
        has_lease = true
      }
      :attach_deed => {
        draft.record(deed, :file(scan("b.png")), now)
        has_deed = true
      }
      :wait_a_day => (now, age) = (now + 24h, age + 1)
    }

    expected: Str? = match (owns, borrows) {
      _ if age >= 2 => none
      (some(false), _) if has_lease => "home lease | lease.pdf | "
      (some(true), some(false)) if has_deed => "home loan deed | deed.png | "
      (some(true), some(true)) => "home loan |  | code"
      else => none
    }

    expect Submission.of(draft, now).map(made => summary(made.application())) == expected
  }
}

fn summary(application: Application) -> Text {
  answers = application.answers.keys().join(" ")
  files = application.attachments.map(enclosure => enclosure.file).join(" ")
  "{answers} | {files} | {application.secret_questions.join(" ")}"
}

test "an odd extension isn't kept" {
  expect file_name("id", scan("my.scan.PDF")) == "id.PDF"
  expect file_name("id", scan("a.12345678")) == "id.12345678"
  expect file_name("id", scan(each("scan", "scan.", "a.b\nc", "a.b c", "a.extension"))) == "id"
}
