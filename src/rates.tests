import ./survey { Catch, PartySize, Trip, TripHours }

const all_kept = Target { fate: :kept, species: none }

fn party(anglers: PartySize, hours: TripHours, trip: Trip, kept: u32) -> Interview {
  Interview { anglers, hours, trip, catches: [Catch { species: "Pike", kept, released: 0 }] }
}

fn rate_of(interviews: [Interview], target: Target = all_kept) -> F64 {
  tally(interviews, target).rate() else panic("there are interviews")
}

test "finished trips give total fish over total hours" {
  expect rate_of([party(1, 1, :finished, 4), party(2, 3.5, :finished, 0)]) == 4.0 / 8.0
}

test "unfinished trips give the mean of the anglers' own rates" {
  expect rate_of([party(1, 1, :unfinished, 4), party(3, 7, :unfinished, 0)]) == 4.0 / 4.0
  expect rate_of([party(2, 4, :unfinished, 4), party(1, 3, :finished, 0)]) == 1.0 / 5.0
}

test "a trip that has just begun counts, but for less" {
  expect rate_of([party(1, 2, :unfinished, 3), party(1, 0.25, :unfinished, 0)]) == 1.5 / 1.5
  expect rate_of([party(1, 2, :unfinished, 0), party(1, 0.25, :unfinished, 3)]) == 6.0 / 1.5
}

test "a species' rate is over everyone's hours" {
  perch = Interview {
    ..party(1, 3, :finished, 0),
    catches: [Catch { species: "Perch", kept: 2, released: 6 }],
  }

  both = [perch, party(1, 1, :finished, 1)]
  expect rate_of(both, Target { fate: :kept, species: "Pike" }) == 0.25
  expect rate_of(both, Target { fate: :released, species: "Perch" }) == 1.5
  expect rate_of(both) == 0.75
}

test "no interviews give no rate, and any others give a finite one" (interviews: List<Interview>) {
  rate = tally(interviews, all_kept).rate()
  expect (rate is none) == interviews.is_empty()
  if rate is some(found) { expect found.is_finite() and found >= 0.0 }
}
