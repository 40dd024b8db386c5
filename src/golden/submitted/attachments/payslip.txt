paid
