4ea627588edfdc369f2fc6325227bdf14f758eb680990eea2935ef5975e9be72  application.json
3c42c70dc17f17b02103c56fe9d89a2a1cd0703e9bd65eae5b4ea4ddda5c4a16  attachments/payslip.txt
