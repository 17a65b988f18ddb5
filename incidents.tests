import ./events { Notice }
import ./example
import ./handmade { alone, component, group, notice, outage, phase }

const announced = [notice(0, 10, 60)]

fn blamed(groups: [Frozen<Group>]) -> Text { blamed_in([phase(0, 100, groups)]) }

fn blamed_in(contract: [Phase]) -> Text {
  example.blame(causes(contract, phases.timeline_of(contract)))
}

test "overlapping incidents each answer for their seconds, longest first and then by name" {
  expect blamed([alone([outage(0, 10, "b"), outage(5, 25, "c")]), alone([outage(0, 10, "a")])])
    == "c=20 a=10 b=10"
}

test "an incident on several components counts each second once" {
  expect blamed([alone([outage(0, 10, "a")]), alone([outage(5, 15, "a")])]) == "a=15"
}

test "an outage that's reported again at each update counts once, in each stretch of downtime" {
  updated = component([
    outage(0, 20, "a"),
    outage(0, 45, "a"),
    outage(10, 35, "b"),
    outage(0, 30, "a"),
    outage(60, 70, "a"),
  ])
  flapping = component([outage(5, 15, "c"), outage(25, 35, "c"), outage(40, 65, "c")])
  expect blamed([group([updated, flapping])]) == "a=30 c=30 b=15"
}

test "both members of a pair are named, but only for the time that both were down" {
  pair = group([
    component([outage(0, 50, "a"), outage(70, 80, "alone")]),
    component([outage(40, 60, "b")]),
  ])
  expect blamed([pair]) == "a=10 b=10"
}

test "an incident that redundancy covered isn't blamed for another's downtime" {
  expect blamed([
    group([component([outage(0, 50, "covered")]), component([])]),
    alone([outage(0, 9, "a")]),
  ]) == "a=9"
}

test "maintenance is named only for overrunning its window or the allowance" {
  expect blamed([alone([outage(10, 30, "work")], announced)]) == ""
  expect blamed([alone([outage(10, 35, "work")], announced)]) == "work=5"
  expect blamed([alone([outage(55, 63, "work")], announced)]) == "work=3"
  expect blamed([alone([outage(10, 30, "work")], announced), alone([outage(15, 20, "a")])]) == "a=5"
}

test "an outage of no length is never named" {
  expect blamed([alone([outage(0, 10, "a"), outage(5, 5, "blip")])]) == "a=10"
}

// Up to 3 jobs are cut into pieces by their group, and more than that by each statement.
test "jobs that overlap are each blamed beyond the allowance, but not for a flapping crash" {
  jobs = List.filled_by(each(1..=8), n => "job{n}")
  notices = jobs.map(job => Notice { ..notice(0, 10, 60), incident: Frozen.of(job) })
  work = jobs.map(job => outage(10, 60, job))
  crashes = [12, 22, 32, 42, 52].map(start => outage(start, start + 1, "crash"))

  api = component(work + crashes, notices)
  expect group([api]).work.is_empty() == (jobs.size <= 3)
  expect blamed([group([api])]) == jobs.map(job => "{job}=25 ").join("") + "crash=5"

  // Here the group has failed throughout, and the work shares the blame except during a crash.
  pair = group([api, component([outage(0, 100, "partner")])])
  expect blamed([pair]) == "partner=50 " + jobs.map(job => "{job}=45 ").join("") + "crash=5"
}

test "an incident is named once for the month, for the seconds when it had down what was needed" {
  api = alone([outage(0, 60, "a"), outage(0, 10, "early"), outage(30, 40, "dropped")])
  search = alone([outage(50, 99, "a"), outage(20, 30, "not yet")])
  expect blamed_in([phase(10, 30, [api]), phase(30, 80, [search])]) == "a=50"
}

test "a short phase finds its incidents among many, and a long one that began well before" {
  var outages = List.filled_by(1000, n => outage(n, n + 1, "i{n}"))
  outages.push(outage(0, 1000, "long"))
  api = alone(outages.reversed())
  for n in 0..1000 {
    expect blamed_in([phase(n, n + 1, [api])]) == "i{n}=1 long=1"
  }
}
