// Works out which of a draft's answers still apply, and what has to be asked. Nothing here is
// saved: it's worked out afresh from the form, the draft and the time.
import ./answer { Answer, Value, accepts, is_valid_answer }
import ./draft { Draft }
import ./group { Group }
import ./question { Condition, Question, offers }

pub type Need = unanswered | changed | expired

// Returns the answers that count: they're on the branch taken, and needn't be asked again.
pub fn answers_in_force(draft: Draft, now: Moment) -> Map<Text, Answer> {
  claim every question in draft.form.questions {
    result.get(question.id) == answer_that_counts(draft, question, result, now)
  }

  claim every id, _ in result { draft.answers.has(id) }

  var in_force = Map<Text, Answer>()
  questions = draft.form.questions
  for at, question in questions {
    invariant every id, _ in in_force { draft.answers.has(id) }
    invariant every i in at..questions.size { not in_force.has(questions[i].id) }

    // The claim already holds for the questions so far, and later answers don't disturb it.
    invariant every i in 0..at {
      in_force.get(questions[i].id) == answer_that_counts(draft, questions[i], in_force, now)
    }

    answer = draft.answers.get(question.id) else continue
    if applies(question, in_force) and reason_to_ask_again(question, answer, now) is none {
      spec before = in_force
      in_force[question.id] = answer

      // No question so far depends on this one, so its answer doesn't move them on or off the
      // branch.
      prove every i in 0..=at {
        every condition in questions[i].conditions {
          condition.question != question.id
            and every name in condition.added { name != question.id }
        }
      }

      prove every i in 0..=at {
        every condition in questions[i].conditions {
          condition.added.sum(name => amount(in_force, name))
            == condition.added.sum(name => amount(before, name))
        }
      }

      prove every i in 0..=at {
        is_on_branch(questions[i], in_force) == is_on_branch(questions[i], before)
      }
    }
  }

  in_force
}

// Returns the first question to ask, and why. Secret ones wait for the submission.
pub fn next_question(draft: Draft, now: Moment) -> (Question, Need)? {
  claim if result is some((question, _)) {
    draft.form.questions.has(question)
      and is_needed(draft, question, answers_in_force(draft, now), now)
  }

  claim if result is none {
    every question in draft.form.questions {
      not is_needed(draft, question, answers_in_force(draft, now), now)
    }
  }

  in_force = answers_in_force(draft, now)
  for question in draft.form.questions {
    if question.is_secret or not applies(question, in_force) { continue }
    if need_for(draft, question, now) is some(need) { return (question, need) }
  }

  none
}

// Returns true if the question is on the branch taken so far.
pub fn applies(question: Question, in_force: Map<Text, Answer>) -> Bool {
  claim result == is_on_branch(question, in_force)

  all_hold(question.conditions, in_force)
}

pub fn entry_applies(group: Group, number: Int, in_force: Map<Text, Answer>) -> Bool {
  1 <= number <= group.max and all_hold(group.conditions_of(number), in_force)
}

fn all_hold(conditions: [Condition], in_force: Map<Text, Answer>) -> Bool {
  conditions.all(condition => {
    in_force.get(condition.question) is some(answer) and holds(condition, answer.value, in_force)
  })
}

pub fn holds(condition: Condition, value: Value, in_force: Map<Text, Answer>) -> Bool {
  claim result == meets(value, condition, in_force)

  match value {
    :choice(choice) => condition.one_of.has(choice)
    :yes_no(is_yes) => condition.one_of.has(if is_yes { "yes" } else { "no" })
    :number(number) => {
      // Fifty answers can total more than an Int holds.
      total = i128(number) + condition.added.sum(name => {
        if in_force.get(name)?.value is some(:number(added)) { i128(added) } else { i128(0) }
      })

      (condition.at_least is not some(least) or total >= least)
        and (condition.at_most is not some(most) or total <= most)
    }
    :text(_) | :date(_) | :file(_) | :skipped => false
  }
}

// Says why a question would have to be asked if it applied, or returns none if it wouldn't.
pub fn need_for(draft: Draft, question: Question, now: Moment) -> Need? {
  answer = draft.answers.get(question.id) else return :unanswered
  reason_to_ask_again(question, answer, now)
}

fn reason_to_ask_again(question: Question, answer: Answer, now: Moment) -> Need? {
  claim (result is none) == is_current(question, answer, now)

  if has_changed(question, answer) { return :changed }
  if has_expired(question, answer, now) { return :expired }
  none
}

// A new option counts as a change, since the customer might have preferred it.
fn has_changed(question: Question, answer: Answer) -> Bool {
  options = question.options()
  has_same_options = options.all(option => answer.options.has(option))
    and answer.options.all(option => options.has(option))
  answer.wording != question.wording or not has_same_options or not accepts(question, answer.value)
}

// An answer that's dated in the future was given by a wrong clock, so its age is unknown.
fn has_expired(question: Question, answer: Answer, now: Moment) -> Bool {
  days = question.valid_days else return false
  now < answer.given or now - answer.given >= 24h * days
}

// The rest defines the terms that the claims use.

pub spec fn is_on_branch(question: Question, answers: Map<Text, Answer>) -> Bool {
  all_met(question.conditions, answers)
}

pub spec fn all_met(conditions: [Condition], answers: Map<Text, Answer>) -> Bool {
  every condition in conditions {
    answers.get(condition.question) is some(answer) and meets(answer.value, condition, answers)
  }
}

pub spec fn meets(value: Value, condition: Condition, answers: Map<Text, Answer>) -> Bool {
  match value {
    :choice(choice) => condition.one_of.has(choice)
    :yes_no(true) => condition.one_of.has("yes")
    :yes_no(false) => condition.one_of.has("no")
    :number(number) => {
      total = number + condition.added.sum(name => amount(answers, name))
      (if condition.at_least is some(least) { total >= least })
        and (if condition.at_most is some(most) { total <= most })
    }
    else => false
  }
}

pub spec fn amount(answers: Map<Text, Answer>, name: [u8]) -> Int {
  if answer_to(answers, name) is some(answer) and answer.value is :number(number) {
    number
  } else {
    0
  }
}

// A name that a claim puts together is only bytes, of any length.
pub spec fn answer_to(answers: Map<Text, Answer>, name: [u8]) -> Answer? {
  if name.size <= Size.max_items() and is_utf8(name) { answers.get(name) } else { none }
}

pub spec fn is_current(question: Question, answer: Answer, now: Moment) -> Bool {
  answer.wording == question.wording
    and (every option: Text { answer.options.has(option) == offers(question, option) })
    and is_valid_answer(question, answer.value)
    and (if question.valid_days is some(days) {
      0 <= now.micros() - answer.given.micros() < days * 86_400_000_000
    })
}

pub spec fn answer_that_counts(
  draft: Draft,
  question: Question,
  others: Map<Text, Answer>,
  now: Moment,
) -> Answer? {
  answer = try draft.answers.get(question.id)
  if is_on_branch(question, others) and is_current(question, answer, now) { answer } else { none }
}

pub spec fn is_needed(
  draft: Draft,
  question: Question,
  in_force: Map<Text, Answer>,
  now: Moment,
) -> Bool {
  not question.is_secret
    and is_on_branch(question, in_force)
    and not (draft.answers.get(question.id) is some(answer) and is_current(question, answer, now))
}
