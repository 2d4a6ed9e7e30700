{
  "receipt": "R-101",
  "date": "2027-01-09",
  "items": [{ "product": "day cream", "price": 55.00 }],
  "slips": ["S-1"]
}
