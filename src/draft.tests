import ./samples { form_of }

const name = Question { id: "name", wording: "Name?" }
const town = Question { id: "town", wording: "Town?" }

fn answered() -> Draft {
  var draft = Draft.new(form_of([name, town]), uuid.nil)
  draft.record(name, :text("Ann"), Moment.epoch())
  draft.record(town, :text("Leeds"), Moment.epoch())
  draft
}

test "any answer reads back as it was saved" (value: Value, given: Moment) {
  var draft = answered()
  draft.record(town, value, given)
  expect decode(draft.form, draft.encode()) == draft
}

test "an answer is dropped once its question is secret, or gone" {
  secret_town = Question { ..town, is_secret: true }
  changed = if each(true, false) { form_of([name, secret_town]) } else { form_of([name]) }

  resumed = decode(changed, answered().encode())
  expect resumed.answers.keys() == ["name"]
  expect not resumed.encode().contains("Leeds")
}

test "a draft isn't resumed with another form" {
  expect decode(form_of([name], "loan"), answered().encode()) fails Unusable.other_form("f")
}

test "a draft that's cut short isn't taken for a shorter one" {
  draft = answered()
  saved = draft.encode().trim()
  for size in 0..saved.size {
    expect decode(draft.form, saved[..size]) fails Unusable.damaged(_)
  }
}

test "a draft is saved with its form's edition" (edition: Edition) {
  draft = Draft.new(form_of([name], edition: edition), uuid.nil)
  expect decode_saved(draft.encode()).edition == edition
}

test "a draft from before there were editions opens, as edition 1" {
  saved = `{"form": "f", "reference": "00000000-0000-0000-0000-000000000000", "answers": {"name": `
    + `{"wording": "Name?", "options": [], "value": {"text": "Ann"},`
    + ` "given": "2027-01-07T09:00:00Z"}}}`
  expect decode_saved(saved).edition == 1
  expect decode(answered().form, saved).answers.get("name")?.value == Value.text("Ann")
}
