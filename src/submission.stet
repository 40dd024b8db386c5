// What a complete draft hands to the bank: the answers on the branch finally taken, and no others.
import json { Json }
import uuid { Uuid }
import ./answer { Answer, Attachment }
import ./assessment { answers_in_force, applies, is_current, is_on_branch, next_question }
import ./digest { Digest }
import ./draft { Draft }
import ./form { Form }
import ./question { Question }

pub type Submission {
  pub readonly form: Form,
  pub readonly reference: Uuid,
  pub readonly time: Moment,
  pub readonly answers: Map<Text, Answer>,
}
  // Each answer is current, and its question is one that the submission's own answers lead to.
  claim every id, answer in @answers {
    any question in @form.questions {
      question.id == id
        and not question.is_secret
        and is_on_branch(question, @answers)
        and is_current(question, answer, @time)
    }
  }

  // Nothing on that branch is left out, apart from the secrets, which are encrypted beside it.
  claim every question in @form.questions {
    if is_on_branch(question, @answers) and not question.is_secret { @answers.has(question.id) }
  }

// Returns none if the draft still needs an answer.
pub fn Submission.of(draft: Draft, now: Moment) -> Submission? {
  claim (result is none) == (next_question(draft, now) is not none)
  claim if result is some(made) {
    identical(made.form, draft.form)
      and made.reference == draft.reference
      and made.time == now
      and (every id, answer in made.answers { draft.answers.get(id) == answer })
  }

  if next_question(draft, now) is not none { return none }
  answers = answers_in_force(draft, now)
  Submission { form: draft.form, reference: draft.reference, time: now, answers }
}

pub fn Submission.secret_questions(self) -> List<Question> {
  claim every question in result { question.is_secret and is_on_branch(question, @answers) }
  claim every question in @form.questions {
    if question.is_secret and is_on_branch(question, @answers) { result.has(question) }
  }

  @form.questions.filter(question => question.is_secret and applies(question, @answers))
}

// A file to copy from the draft, and its name in the submission's folder of attachments.
pub data Enclosure is Json { question: Text, file: Text, sha256: Digest }

pub fn Submission.enclosures(self) -> List<Enclosure> {
  claim every enclosure in result {
    @answers.get(enclosure.question) is some(answer)
      and answer.value is :file(attachment)
      and attachment.sha256 == enclosure.sha256
  }

  claim every id, answer in @answers {
    if answer.value is :file(_) { result.any(enclosure => enclosure.question == id) }
  }

  var enclosures = List<Enclosure>()
  for id, answer in @answers {
    if answer.value is :file(attachment) {
      file = file_name(id, attachment)
      enclosures.push(Enclosure { question: id, file, sha256: attachment.sha256 })
    }
  }

  enclosures
}

// The customer's own name for a file could be anything, so only a plain extension is kept.
fn file_name(id: Str, attachment: Attachment) -> Text {
  (_, some(extension)) = attachment.name.cut_last('.') else return id
  is_plain = extension.bytes.all(byte => byte.is_letter() or byte.is_digit())
  if is_plain and 1 <= extension.size <= 8 { "{id}.{extension}" } else { id }
}

// The contents of application.json.
pub data Application {
  reference: Uuid,
  form: Text,
  title: Text,
  submitted: Moment,
  answers: Map<Text, Answer>,
  attachments: List<Enclosure>,
  secret_questions: List<Text>,
}

pub Application is Json { is_saved = true }

pub fn Submission.application(self) -> Application {
  claim identical(result.answers, @answers) and result.attachments == @enclosures()
  claim result.reference == @reference and result.submitted == @time and result.form == @form.id
  claim result.secret_questions == @secret_questions().map(question => Text(question.id))

  Application {
    reference: @reference,
    form: @form.id,
    title: @form.title,
    submitted: @time,
    answers: @answers,
    attachments: @enclosures(),
    secret_questions: @secret_questions().map(question => Text(question.id)),
  }
}
