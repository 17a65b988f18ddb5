// Uses the library to list the credits owed for the example's month.
import time
import uptime
import uptime/records

const source: [u8] = embed "june.json"

fn main() {
  june = time.YearMonth { year: 2026, month: 6 }
  for statement in uptime.statements(records.from_json(source), june) {
    Console.print("{statement.customer} was up {statement.availability}%: owed {statement.credit}")
  }
}
