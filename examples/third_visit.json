{
  "date": "2027-01-12",
  "receipts": ["R-101"],
  "items": [{ "product": "day cream", "condition": "sealed", "reason": "unwanted" }]
}
