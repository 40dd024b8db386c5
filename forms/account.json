{
  "id": "current-account",
  "title": "Open a current account",
  "edition": 2,
  "questions": [
    {"id": "name", "ask": "What is your full name?", "max": 200},
    {"id": "born", "ask": "When were you born?", "type": "date"},
    {"id": "address", "ask": "Where do you live?", "valid_days": 90},
    {"id": "homes", "type": "group", "max": 10,
     "until": {"question": "months", "at_least": 36}, "questions": [
      {"id": "street", "ask": "List your homes of the last three years, newest first. What is this one's address?"},
      {"id": "months", "ask": "How many months have you lived there?", "type": "number", "min": 0}
    ]},
    {"id": "work", "ask": "What do you do?", "type": "choice",
     "choices": ["employed", "self-employed", "student", "retired"], "valid_days": 30},
    {"id": "employer", "ask": "Who is your employer?",
     "when": [{"question": "work", "is": ["employed"]}]},
    {"id": "payslip", "ask": "Attach a recent payslip.", "type": "file", "valid_days": 60,
     "when": [{"question": "work", "is": ["employed"]}]},
    {"id": "company", "ask": "Do you trade as a company?", "type": "yes_no",
     "when": [{"question": "work", "is": ["self-employed"]}]},
    {"id": "company_number", "ask": "What is its registration number?", "type": "digits",
     "when": [{"question": "company", "is": ["yes"]}]},
    {"id": "tax_number", "ask": "What is your tax number?", "secret": true,
     "when": [{"question": "work", "is": ["self-employed"]}]},
    {"id": "deposit", "ask": "How much will you pay in at first?", "type": "number", "min": 0},
    {"id": "source", "ask": "Where does that money come from?",
     "when": [{"question": "deposit", "at_least": 10000}]},
    {"id": "phone", "ask": "What is your phone number?", "optional": true},
    {"id": "pin", "ask": "Choose a PIN for your card.", "type": "digits", "min": 4, "max": 6,
     "secret": true}
  ]
}
