// The answers so far. A Draft is what gets saved, so it can't hold the answer to a secret question.
import json { Json }
import uuid { Uuid }
import ./answer { Answer, Value }
import ./assessment { answer_to }
import ./form { Edition, Form }
import ./group { Group }
import ./question { Id, Name, Place, Question, member_name, name_at }

pub type Draft {
  pub readonly form: Form,
  // This is chosen when the draft is begun, so every attempt to submit it has the same one.
  pub readonly reference: Uuid,
  pub readonly answers: Map<Text, Answer> = Map(),
}
  claim every id, _ in @answers { may_save(@form, id) }

// No lower edition opens a draft, so the one that saved it is the highest so far.
data Saved { form: Id, edition: Edition = 1, reference: Uuid, answers: Map<Text, Answer> }

Saved is Json { is_saved = true }

pub type Unusable =
  | damaged(Text)
  | other_form(Text)
  | lower_edition(given: Edition, highest: Edition)

pub fn Unusable.message(self) -> Text {
  match self {
    :damaged(reason) => "the draft is damaged, and has been left as it is: {reason}"
    :other_form(id) => "this draft belongs to another form, {id}"
    :lower_edition(given, highest) =>
      "this form is edition {given}, but the draft needs edition {highest} or later"
  }
}

// A question that has left the form may have come back as a secret one under another id, so its
// answer isn't kept either.
pub fn may_save(form: Form, id: Str) -> Bool {
  claim result == any question in form.questions { question.id == id and not question.is_secret }

  form.find(id) is some(question) and not question.is_secret
}

pub fn Draft.new(form: Form, reference: Uuid) -> Draft { Draft { form, reference } }

// Carries answers over to the form as it now stands.
pub fn Draft.resume(form: Form, reference: Uuid, take answers: Map<Text, Answer>) -> Draft {
  // No answer is lost while its question is in the form and isn't secret.
  claim every question in form.questions {
    if not question.is_secret {
      result.answers.get(question.id) == (old answers).get(question.id)
    }
  }

  claim every id: Text {
    result.answers.get(id) == if may_save(form, id) { (old answers).get(id) } else { none }
  }

  answers.retain((id, _) => may_save(form, id))
  Draft { form, reference, answers }
}

pub fn Draft.record(edit self, question: Question, value: Value, now: Moment) {
  proved require may_save(@form, question.id)
  claim @answers.get(question.id) is some(answer) and answer.value == value and answer.given == now
  claim identical(@form, old @form) and @reference == old @reference
  claim every id: Text {
    id == question.id or @answers.get(id) == (old @answers).get(id)
  }

  @answers[question.id] = Answer {
    wording: question.wording,
    options: question.options(),
    value,
    given: now,
  }
}

pub fn Draft.forget(edit self, id: Str) {
  claim every other: Text {
    @answers.get(other) == if other == id { none } else { (old @answers).get(other) }
  }

  @answers.retain((other, _) => other != id)
}

// Returns the draft with an entry gone, and each later one moved down. A yes that would land within
// the group's `min` has no question there, so it's dropped.
pub fn Draft.without_entry(self, entry: Place) -> Draft {
  claim identical(result.form, @form) and result.reference == @reference

  // From that entry on, each question has the answer of the next entry's, if there was one. All
  // other questions keep their own.
  claim every question in @form.questions {
    result.answers.get(question.id) == answer_after_removal(self, question, entry)
  }

  // No answer of the group's other entries is lost, or ends up under another question.
  claim every item in @form.items {
    if item is :group(group) and group.id == entry.group and entry.number >= 1 {
      every number in 1..=group.max {
        number == entry.number
          or is_moved(
            self,
            result,
            group,
            number,
            if number < entry.number { number } else { number - 1 },
          )
      }
    }
  }

  var kept = Map<Text, Answer>()
  questions = @form.questions
  for at, question in questions {
    invariant every id, _ in kept { may_save(@form, id) }
    invariant every i in at..questions.size { not kept.has(questions[i].id) }
    invariant every i in 0..at {
      kept.get(questions[i].id) == answer_after_removal(self, questions[i], entry)
    }

    if not question.is_secret
        and @answers.get(name_before_removal(question, entry)) is some(answer) {
      kept[question.id] = answer
    }
  }

  Draft { ..self, answers: kept }
}

// Returns the name of the answer that this question has once the entry has gone.
fn name_before_removal(question: Question, entry: Place) -> Name {
  place = question.place else return question.id
  if place.group != entry.group or place.number < entry.number { return question.id }
  Place { ..place, number: place.number + 1 }.name()
}

pub fn Draft.encode(self) -> Text {
  saved = Saved { form: @form.id, edition: @form.edition, reference: @reference, answers: @answers }
  json.pretty(json.encode(saved)) + "\n"
}

fn decode_saved(source: [u8]) -> Saved {
  json.decode_saved<Saved>(source) catch e { fail Unusable.damaged("{e}") }
}

pub fn decode_reference(source: [u8]) -> Uuid { decode_saved(source).reference }

pub fn decode(form: Form, source: [u8]) -> Draft {
  saved = decode_saved(source)
  if saved.form != form.id { fail Unusable.other_form(saved.form) }
  if form.edition < saved.edition { fail Unusable.lower_edition(form.edition, saved.edition) }
  Draft.resume(form, saved.reference, saved.answers)
}

// The rest is only for proofs.

spec fn answer_after_removal(draft: Draft, question: Question, entry: Place) -> Answer? {
  if question.place is some(place) and place.group == entry.group and place.number >= entry.number {
    if question.is_secret {
      none
    } else {
      answer_to(draft.answers, name_at(place, place.number + 1))
    }
  } else {
    draft.answers.get(question.id)
  }
}

spec fn is_moved(before: Draft, after: Draft, group: Group, from: Int, to: Int) -> Bool {
  every member in group.members {
    answer_to(after.answers, member_name(group.id, to, member.id))
      == answer_to(before.answers, member_name(group.id, from, member.id))
  }
}

pub proof fn has_no_secrets(draft: Draft) {
  claim every question in draft.form.questions {
    if question.is_secret { not draft.answers.has(question.id) }
  }
}

// Whatever is saved reads back, so an answer can't be lost on its way through the file's format.
pub proof fn reads_back(draft: Draft) {
  claim decode(draft.form, draft.encode()) returns found
    and found.reference == draft.reference
    and found.answers == draft.answers
}

// Whatever is saved opens with its own edition of its form, or a later one, and with nothing else.
pub proof fn opens_with(draft: Draft, form: Form) {
  claim (decode(form, draft.encode()) succeeds)
    == (form.id == draft.form.id and form.edition >= draft.form.edition)
}
