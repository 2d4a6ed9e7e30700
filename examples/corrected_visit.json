{
  "date": "2027-01-09",
  "receipts": ["R-100"],
  "items": [{ "product": "night cream", "condition": "opened", "reason": "faulty" }]
}
