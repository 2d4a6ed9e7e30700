import ./samples { gift, one, sale, set_of, today }

test "a sale becomes one unit for each physical thing" {
  bought =
    sale("A", 0, [one("cream", 40, 2)], [set_of(["soap", "toner"], 25.01, 2)], [gift("tote", 50)])
  expect bought.purchase().units == [
    Unit { product: "cream", paid: 40, role: :single },
    Unit { product: "cream", paid: 40, role: :single },
    Unit { product: "soap", paid: 12.51, role: :piece(1) },
    Unit { product: "toner", paid: 12.50, role: :piece(1) },
    Unit { product: "soap", paid: 12.51, role: :piece(2) },
    Unit { product: "toner", paid: 12.50, role: :piece(2) },
    Unit { product: "tote", paid: 0, role: :gift(50) },
  ]
}

test "a set's price is shared by worth" {
  pieces: Pieces = [Piece { product: "soap", worth: 20 }, Piece { product: "serum", worth: 60 }]
  expect SoldSet { price: 60, pieces }.shares() == [15, 45]
}

test "only the refund of an unwanted item lowers the spend" {
  var bought = sale("A", 0, [one("cream", 40, 3)]).purchase()
  bought.units[0].returned = Return { slip: "S", date: today, reason: :faulty, outcome: :refunded }
  bought.units[1].returned = Return {
    slip: "S",
    date: today,
    reason: :unwanted,
    outcome: :exchanged,
  }

  expect bought.spend() == 120
  bought.units[2].returned = Return {
    slip: "S",
    date: today,
    reason: :unwanted,
    outcome: :refunded,
  }

  expect bought.spend() == 80
}

test "a sale with a bad line is refused as it's read" {
  line = each(
    `"items":[{"product":"cream","price":-1}]`,
    `"items":[{"product":"cream","price":1.001}]`,
    `"items":[{"product":"cream","price":1,"quantity":0}]`,
    `"items":[{"product":" ","price":1}]`,
    `"sets":[{"price":1,"pieces":[]}]`,
    `"sets":[{"price":1,"pieces":[{"product":"soap","worth":0}]}]`,
  )
  expect json.decode_strict<Sale>(
    `{"receipt":"A","date":"2027-01-08",` + line + "}"
  ) fails json.Error { .. }
}
