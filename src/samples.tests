// Forms that the tests of several modules share.
import ./form { Edition, Form, Item }
import ./question { Id, Question }

// Returns a form that has no groups.
pub fn form_of(questions: [Question], id: Id = "f", edition: Edition = 1) -> Form {
  Form.new(id, "Form", questions.map(question => Item.question(question)), edition)
}
