import ./handmade { alone, notice, outage, phase, plan, span }

const period = span(0, 1000)

fn statement_for(contract: List<Phase>) -> Statement {
  Account("acme", period, contract).statement()
}

test "the allowance decides whether announced maintenance earns a credit" {
  api = alone([outage(100, 130)], [notice(0, 100, 130)], notice_period: 100)
  tier = Tier { below: 99, percent_of_fee: 25 }

  kept = statement_for([phase(0, 1000, [api], plan("basic", [tier], allowed: 20))])
  expect (kept.downtime_seconds, kept.excused_seconds) == (10, 20)
  expect kept.availability == 99 and kept.tier is none and kept.credit == 0

  missed = statement_for([phase(0, 1000, [api], plan("basic", [tier], allowed: 19))])
  expect missed.availability == 98.9 and missed.credit == 20
  expect missed.incidents == [Cause { incident: "work", seconds: 11 }]
}

test "the statement's tier is the one that pays the highest percentage, and then the lower" {
  api = alone([outage(0, 50, "crash")])
  best = Tier { below: 98, percent_of_fee: 25 }
  other = each(Tier { below: 99, percent_of_fee: 25 }, Tier { below: 97, percent_of_fee: 24 })
  (early, late) = each((best, other), (other, best))
  first = phase(0, 1, [api], plan("a", [early]))
  expect statement_for([first, phase(1, 1000, [api], plan("b", [late]))]).tier == best
}
