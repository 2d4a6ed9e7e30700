{
  "receipt": "R-100",
  "date": "2026-12-20",
  "items": [{ "product": "night cream", "price": 48.00 }],
  "sets": [
    {
      "price": 60.00,
      "pieces": [{ "product": "cleanser", "worth": 20 }, { "product": "serum", "worth": 60 }]
    }
  ],
  "gifts": [{ "product": "tote", "minimum_spend": 75.00 }]
}
