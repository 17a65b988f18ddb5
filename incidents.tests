import ./downtime { Component, Members, Notice, Outage }
import ./spans { Period, Second }

const period = Span { start: 0, end: 100 }
const min_notice = 10
const allowance = 20
const announced = [Notice { sent: 0, window: Span { start: 10, end: 60 } }]

fn out(outages: [(Str, Second, Second)], notices: [Notice] = []) -> Frozen<Component> {
  list = outages.map(((incident, start, end)) => Outage { incident, span: Span { start, end } })
  Frozen.of(Component(list, notices, [min_notice]))
}

fn group(members: Members) -> Frozen<Group> { Frozen.of(Group(members, min_notice)) }

fn phase(span: Period, groups: [Frozen<Group>]) -> Phase {
  plan = Frozen.of(phases.Plan { name: "basic", tiers: [], allowance })
  Phase { span, plan, monthly_fee: 80, groups }
}

fn blamed(groups: [Frozen<Group>]) -> Text { blamed_in([phase(period, groups)]) }

fn blamed_in(contract: [Phase]) -> Text {
  found = causes(contract, phases.assess(contract))
  found.map(cause => "{cause.incident}={cause.seconds}").join(" ")
}

test "overlapping incidents each answer for their seconds, longest first and then by name" {
  expect blamed([group([out([("b", 0, 10), ("c", 5, 25)])]), group([out([("a", 0, 10)])])])
    == "c=20 a=10 b=10"
}

test "an incident on several components counts each second once" {
  expect blamed([group([out([("a", 0, 10)])]), group([out([("a", 5, 15)])])]) == "a=15"
}

test "an outage that's reported again at each update counts once, in each stretch of downtime" {
  updated = out([("a", 0, 20), ("a", 0, 45), ("b", 10, 35), ("a", 0, 30), ("a", 60, 70)])
  flapping = out([("c", 5, 15), ("c", 25, 35), ("c", 40, 65)])
  expect blamed([group([updated, flapping])]) == "a=30 c=30 b=15"
}

test "both members of a pair are named, but only for the time that both were down" {
  pair = group([out([("a", 0, 50), ("alone", 70, 80)]), out([("b", 40, 60)])])
  expect blamed([pair]) == "a=10 b=10"
}

test "an incident that redundancy covered isn't blamed for another's downtime" {
  expect blamed([group([out([("covered", 0, 50)]), out([])]), group([out([("a", 0, 9)])])]) == "a=9"
}

test "maintenance is named only for overrunning its window or the allowance" {
  expect blamed([group([out([("work", 10, 30)], announced)])]) == ""
  expect blamed([group([out([("work", 10, 35)], announced)])]) == "work=5"
  expect blamed([group([out([("work", 55, 63)], announced)])]) == "work=3"
  expect blamed([group([out([("work", 10, 30)], announced)]), group([out([("a", 15, 20)])])])
    == "a=5"
}

test "an outage of no length is never named" {
  expect blamed([group([out([("a", 0, 10), ("blip", 5, 5)])])]) == "a=10"
}

// Up to 3 jobs are cut into pieces by their group, and more than that by each statement.
test "jobs that overlap are each blamed beyond the allowance, but not for a flapping crash" {
  jobs = List.filled_by(each(1..=8), n => "job{n}")
  window = Span { start: 10, end: 60 }
  notices = jobs.map(job => Notice { sent: 0, window, incident: Frozen.of(job) })
  work = jobs.map(job => Outage { incident: job, span: window })
  crashes = [12, 22, 32, 42, 52].map(start => {
    Outage { incident: "crash", span: Span { start, end: start + 1 } }
  })

  api = Frozen.of(Component(work + crashes, notices, [min_notice]))
  expect Group([api], min_notice).work.is_empty() == (jobs.size <= 3)
  expect blamed([group([api])]) == jobs.map(job => "{job}=25 ").join("") + "crash=5"

  // Here the group has failed throughout, and the work shares the blame except during a crash.
  pair = group([api, out([("partner", 0, 100)])])
  expect blamed([pair]) == "partner=50 " + jobs.map(job => "{job}=45 ").join("") + "crash=5"
}

test "an incident is named once for the month, for the seconds when it had down what was needed" {
  api = group([out([("a", 0, 60), ("early", 0, 10), ("dropped", 30, 40)])])
  search = group([out([("a", 50, 99), ("not yet", 20, 30)])])
  contract = [
    phase(Span { start: 10, end: 30 }, [api]),
    phase(Span { start: 30, end: 80 }, [search]),
  ]
  expect blamed_in(contract) == "a=50"
}

test "a short phase finds its incidents among many, and a long one that began well before" {
  var outages =
    List.filled_by(1000, n => Outage { incident: "i{n}", span: Span { start: n, end: n + 1 } })
  outages.push(Outage { incident: "long", span: Span { start: 0, end: 1000 } })
  api = group([Frozen.of(Component(outages.reversed(), [], [min_notice]))])
  for n in 0..1000 {
    expect blamed_in([phase(Span { start: n, end: n + 1 }, [api])]) == "i{n}=1 long=1"
  }
}
