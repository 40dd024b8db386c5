{
  "reference": "46d03255-2e78-4ab9-a0c2-867a5f2bdc32",
  "form": "account",
  "title": "Account",
  "submitted": "2027-01-08T00:22:05.311602Z",
  "answers": {
    "name": {
      "wording": "Name?",
      "options": [],
      "value": {
        "text": "Ann"
      },
      "given": "2027-01-08T00:22:05.308081Z"
    },
    "employer": {
      "wording": "Employer?",
      "options": [],
      "value": {
        "text": "Acme"
      },
      "given": "2027-01-08T00:22:05.308557Z"
    },
    "payslip": {
      "wording": "Payslip?",
      "options": [],
      "value": {
        "file": {
          "name": "slip.txt",
          "size": 5,
          "sha256": "3c42c70dc17f17b02103c56fe9d89a2a1cd0703e9bd65eae5b4ea4ddda5c4a16"
        }
      },
      "given": "2027-01-08T00:22:05.309204Z"
    }
  },
  "attachments": [
    {
      "question": "payslip",
      "file": "payslip.txt",
      "sha256": "3c42c70dc17f17b02103c56fe9d89a2a1cd0703e9bd65eae5b4ea4ddda5c4a16"
    }
  ],
  "secret_questions": []
}
