{
  "date": "2027-01-08",
  "items": [
    { "product": "night cream", "condition": "opened", "reason": "unwanted" },
    { "product": "cleanser", "condition": "sealed", "reason": "unwanted" }
  ]
}
