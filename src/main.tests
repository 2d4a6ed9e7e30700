// These tests run the real main on a simulated machine.
import server/scenarios {
  CommandResult, check_all_or_nothing, check_concurrent, read_file, run_command, start_command,
  write_file,
}

const examples = embed "../examples/"

// The file `ann` holds the example's sale.
fn with_customer(scene: fn()) {
  scenarios.run(main, autostart: false, () => {
    for (name, contents) in examples { write_file(name, contents) }
    write_file(
      "other.json",
      `{"receipt":"R-2","date":"2027-01-02","items":[{"product":"serum","price":70}]}`,
    )
    expect run_command("buy ann sale.json") == CommandResult {}
    scene()
  })
}

fn printed(lines: Str) -> CommandResult { CommandResult { stdout: "{lines}\n" } }

fn failed(exit_code: u8, message: Str) -> CommandResult {
  CommandResult { exit_code, stderr: "returns: {message}\n" }
}

test "a quote gives remedies, reasons and advice, and changes nothing" with scenarios {
  with_customer(() => {
    before = read_file("ann")
    expect run_command("quote ann visit.json") == printed("""
      1. night cream (opened, unwanted): exchange, 48.00
         From receipt R-100. No refund, as it has been opened, there's no receipt and a free gift would no longer qualify.
      2. cleanser (sealed, unwanted): exchange, 15.00
         From receipt R-100. No refund, as there's no receipt and it would break up a set.
         For a refund, bring receipt R-100, the set's serum (sealed) and the free tote (sealed).
      The free tote from receipt R-100 still qualifies: it needs 75.00, and 108.00 counts.
      Refund 0.00, exchange 63.00
      """)
    expect read_file("ann") == before
  })
}

test "an accepted return is recorded, and can't be made again" with scenarios {
  with_customer(() => {
    expect run_command("accept ann second_visit.json --slip S-1") == printed("""
      1. night cream (opened, unwanted): exchange, 48.00
         From receipt R-100. No refund, as it has been opened.
      2. cleanser (sealed, unwanted): refund or exchange, 15.00
         From receipt R-100.
      3. serum (sealed, unwanted): refund or exchange, 45.00
         From receipt R-100.
      4. tote (sealed, unwanted): to be given back
         From receipt R-100. No refund, as it was a free gift.
      The free tote from receipt R-100 no longer qualifies: it needs 75.00, and 48.00 counts.
      Refund 60.00, exchange 48.00
      """)
    expect run_command("accept ann second_visit.json --slip S-1")
      == failed(1, "slip S-1 is already recorded")
    expect run_command("accept ann second_visit.json --slip S-2").stdout
      .ends_with("Refund 0.00, exchange 0.00\n")
    expect run_command("show ann") == printed("""
      Receipt  Date        Product       Paid  Sold as        Status
      R-100    2026-12-20  night cream  48.00  single         exchanged on 2027-01-09, slip S-1
      R-100    2026-12-20  cleanser     15.00  set 1          refunded on 2027-01-09, slip S-1
      R-100    2026-12-20  serum        45.00  set 1          refunded on 2027-01-09, slip S-1
      R-100    2026-12-20  tote          0.00  gift at 75.00  given back on 2027-01-09, slip S-1
      Slip S-1 has 48.00 of credit left.
      """)
  })
}

test "even the strictest policy takes an opened item that's faulty" with scenarios {
  with_customer(() => {
    write_file("strict", `{"opened":"nothing","no_receipt":"nothing","broken_set":"nothing"}`)
    items = [
      ("serum", "faulty"),
      ("serum", "faulty"),
      ("tote", "faulty"),
      ("cleanser", "unwanted"),
      (`kohl\u001b`, "faulty"),
    ].map(
      ((
        product,
        reason,
      )) => "\{\"product\":\"{product}\",\"condition\":\"opened\",\"reason\":\"{reason}\"}"
    )
    write_file("visit", `{"date":"2027-01-08","items":[` + items.join(",") + "]}")
    expect run_command("{each("quote", "accept --slip S-1")} ann visit --policy strict")
      == printed("""
        1. serum (opened, faulty): refund or exchange, 45.00
           From receipt R-100.
        2. serum (opened, faulty): nothing
           Every one that was bought has been returned, or is part of this return.
        3. tote (opened, faulty): exchange, like for like
           From receipt R-100. No refund, as it was a free gift.
        4. cleanser (opened, unwanted): nothing
           From receipt R-100. Refused, as it has been opened and there's no receipt.
        5. kohl\u{fffd} (opened, faulty): nothing
           No purchase of it was found.
        The free tote from receipt R-100 still qualifies: it needs 75.00, and 108.00 counts.
        Refund 45.00, exchange 0.00
        """)
  })
}

test "mistakes are reported, and a file that isn't a history is left alone" with scenarios {
  with_customer(() => {
    expect run_command("buy ann sale.json") == failed(1, "receipt R-100 is already recorded")
    expect run_command("accept bob visit.json --slip S-1")
      == failed(2, "bob: no such file or folder")
    expect run_command("buy bob other.json") == CommandResult {}
    expect run_command("quote bob second_visit.json")
      == failed(1, "receipt R-100 isn't in this customer's history")
    expect run_command("quote ann sale.json").exit_code == 2
    expect run_command("accept ann visit.json").exit_code == 2

    before = read_file("visit.json")
    expect run_command("buy visit.json sale.json").exit_code == 2
    expect read_file("visit.json") == before
  })
}

// Ann has exchanged her night cream, so slip S-1 holds 48.00.
fn with_credit(scene: fn()) {
  with_customer(() => {
    expect run_command("accept ann second_visit.json --slip S-1").exit_code == 0
    scene()
  })
}

fn write_sale(name: Str, slips: Str, date: Str = "2027-01-09") {
  write_file(
    name,
    "\{\"receipt\":\"{name}\",\"date\":\"{date}\",\"slips\":[{slips}],"
      + `"items":[{"product":"kohl","price":30}]}`,
  )
}

test "a sale says what its slips paid, and the history shows it" with scenarios {
  with_credit(() => {
    expect run_command("buy ann exchange_sale.json")
      == printed("Credit used 48.00, to pay 7.00, credit left 0.00")
    write_sale("X", "")
    expect run_command("buy ann X") == CommandResult {}
    expect run_command("show ann") == printed("""
      Receipt  Date        Product       Paid  Credit  Sold as        Status
      R-100    2026-12-20  night cream  48.00          single         exchanged on 2027-01-09, slip S-1
      R-100    2026-12-20  cleanser     15.00          set 1          refunded on 2027-01-09, slip S-1
      R-100    2026-12-20  serum        45.00          set 1          refunded on 2027-01-09, slip S-1
      R-100    2026-12-20  tote          0.00          gift at 75.00  given back on 2027-01-09, slip S-1
      R-101    2027-01-09  day cream    55.00   48.00  single         kept
      X        2027-01-09  kohl         30.00          single         kept
      """)
    write_sale("Y", `"S-1"`)
    expect run_command("buy ann Y") == failed(1, "slip S-1 has nothing left")
  })
}

test "the exchange in the README ends with its credit on a new slip" with scenarios {
  with_credit(() => {
    expect run_command("buy ann exchange_sale.json").exit_code == 0
    expect run_command("accept ann third_visit.json --slip S-2") == printed("""
      1. day cream (sealed, unwanted): refund or exchange, 55.00, of which 48.00 stays credit
         From receipt R-101.
      Refund 7.00, exchange 48.00
      """)
    expect run_command("show ann").stdout
      .ends_with("slip S-2\nSlip S-2 has 48.00 of credit left.\n")
  })
}

test "a sale with a bad slip names it, and leaves the history as it was" with scenarios {
  (slips, date, message) = each(
    (`"S-9"`, "2027-01-09", "slip S-9 isn't in this customer's history"),
    (`"S-1","S-1"`, "2027-01-09", "slip S-1 is listed twice"),
    (`"S-1"`, "2027-01-08", "slip S-1 is dated after the sale"),
  )
  with_credit(() => {
    before = read_file("ann")
    write_sale("X", slips, date)
    expect run_command("buy ann X") == failed(1, message)
    expect read_file("ann") == before
  })
}

test "two tills that spend one slip act as if one went after the other" with scenarios {
  other = each("buy ann X", "buy ann exchange_sale.json", "accept ann visit.json --slip S-2")
  with_credit(() => {
    write_sale("X", `"S-1"`)
    check_concurrent("buy ann exchange_sale.json", other, reads: ["show ann"])
  })
}

test "whatever fails, credit is spent along with its sale or not at all" with scenarios {
  with_credit(() => check_all_or_nothing("buy ann exchange_sale.json", reads: ["show ann"]))
}

test "the mistake in the README is cancelled, and put right on the same slip" with scenarios {
  with_customer(() => {
    before = read_file("ann")
    expect run_command("accept ann mistaken_visit.json --slip S-1").stdout
      .ends_with("Refund 0.00, exchange 48.00\n")
    expect run_command("cancel ann --slip S-1")
      == printed("Cancelled S-1: take back 0.00, credit withdrawn 48.00")
    expect read_file("ann") == before
    expect run_command("buy ann exchange_sale.json")
      == failed(1, "slip S-1 isn't in this customer's history")
    expect run_command("accept ann corrected_visit.json --slip S-1").stdout
      .ends_with("Refund 48.00, exchange 0.00\n")
  })
}

test "a slip that can't be cancelled is named, and the history is left as it was" with scenarios {
  with_credit(() => {
    write_sale("X", `"S-1"`)
    expect run_command("buy ann X").exit_code == 0
    before = read_file("ann")
    expect run_command("cancel ann --slip S-9")
      == failed(1, "slip S-9 isn't in this customer's history")
    expect run_command("cancel ann --slip S-1")
      == failed(1, "slip S-1 can't be cancelled, as 30.00 of its credit has been spent")
    expect run_command("cancel ann").exit_code == 2
    expect run_command("cancel bob --slip S-1") == failed(2, "bob: no such file or folder")
    expect read_file("ann") == before
  })
}

test "a cancellation and another till act as if one went after the other" with scenarios {
  other = each(
    "cancel ann --slip S-1",
    "buy ann exchange_sale.json",
    "accept ann corrected_visit.json --slip S-1",
  )
  with_credit(() => check_concurrent("cancel ann --slip S-1", other, reads: ["show ann"]))
}

test "whatever fails, a return is cancelled whole or not at all" with scenarios {
  with_credit(() => check_all_or_nothing("cancel ann --slip S-1", reads: ["show ann"]))
}

test "a return whose output is lost says that it was made" with scenarios {
  with_customer(() => {
    process = start_command("accept ann visit.json --slip S-1")
    process.close_output()
    expect process.wait_for_exit(1m) == 3
    expect run_command("show ann").stdout.contains("slip S-1")
  })
}

table Concurrent | arguments: Str {
  buy            | "buy ann other.json"
  quote          | "quote ann visit.json"
  accept         | "accept ann visit.json --slip S-1"
  accept_more    | "accept ann second_visit.json --slip S-2"
}

test "two clerks at once act as if one went after the other" (first: Concurrent, second: Concurrent)
    with scenarios {
  with_customer(() => check_concurrent(first.arguments, second.arguments, reads: ["show ann"]))
}

test "whatever fails, the history is the old one or the new one" with scenarios {
  command = each("buy ann other.json", "accept ann second_visit.json --slip S-1")
  with_customer(() => check_all_or_nothing(command, reads: ["show ann"]))
}
