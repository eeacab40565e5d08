// Draws random surveys, and writes their files. It calls none of the code.
import random { Rng }
import time { Date }
import ./intake { Files }

pub data Survey { holidays: List<Date>, sites: List<Site> }
pub data Site { name: Text, first_day: Date, last_day: Date, strata: List<Stratum> }

// One type of day in one month.
pub data Stratum {
  year: Int,
  month: Int,
  day_type: Text,
  dates: List<Date>,
  slots: List<Slot>,
  visits: List<Visit>,
  next_slots: List<Slot> = [],  // those of the day after each of its dates, all together
}

// `start` is in minutes since midnight.
pub data Slot { name: Text, start: Int, minutes: Int, percent: Int }
pub data Visit { date: Date, slot: Slot, counts: List<Int>, parties: List<Party> }
pub data Party { anglers: Int, hours: F64, is_finished: Bool, hauls: List<Haul> }
pub data Haul { species: Text, kept: Int, released: Int }

// In the order that a report lists them.
pub const species: List<Text> = ["bass", "Perch", "pike"]

// The seasons may cross a new year and a leap day, and the holidays may fall anywhere.
// Long seasons touch up to six months, which leaves room for several merges.
pub fn survey(seed: u32, is_long: Bool = false) -> Survey {
  var rng = random.new(seed)
  opening = Date.parse("2027-12-20") else panic("that's a date")
  var holidays = List.filled_by(rng.below(8), _ => later(opening, rng.below(90)))
  sites = List.filled_by(1 + rng.below(3), number => {
    first_day = later(opening, rng.below(45))
    last_day = later(first_day, rng.below(if is_long { 140 } else { 50 }))
    strata = draw_strata(edit rng, first_day.through(last_day), holidays)
    Site { name: "Lake {9 - number}", first_day, last_day, strata }
  })

  // Holidays that are all in other years are refused. No season reaches July, so no group changes.
  years = sites.flat_map(site => site.strata).map(stratum => stratum.year)
  if not holidays.is_empty() and not holidays.any(date => years.has(date.year)) {
    holidays.push(Date.of(years[0], 7, 4) else panic("that's a date"))
  }

  Survey { holidays, sites }
}

// The same, but each lake lacks a different species, however well it was sampled.
pub fn chain(seed: u32, is_long: Bool = false) -> Survey {
  var drawn = survey(seed, is_long)
  for number, edit site in drawn.sites {
    for edit stratum in site.strata {
      for edit visit in stratum.visits {
        for edit party in visit.parties {
          party.hauls.retain(haul => haul.species != species[number])
        }
      }
    }
  }

  drawn
}

fn later(date: Date, days: Int) -> Date { date.plus_days(days) else panic("it's in 2028") }

fn draw_strata(edit rng: Rng, season: [Date], holidays: [Date]) -> List<Stratum> {
  // Some lakes are so thinly sampled that they lack estimates or errors, and others lack none.
  fewest_days = rng.below(3)
  most_parties = rng.below(5)
  var strata = List<Stratum>()
  for month in season.chunks_by(date => date.month) {
    for day_type in ["weekday", "weekend"] {
      var dates = month.filter(date => {
        (date.weekday() >= 6 or holidays.has(date)) == (day_type == "weekend")
      })

      if dates.is_empty() { continue }

      rng.shuffle(edit dates)
      slots = draw_slots(edit rng)
      var visits = List<Visit>()
      for date in dates.first_items(fewest_days + rng.below(3)) {
        var worked = copy slots
        rng.shuffle(edit worked)
        for slot in worked.first_items(1 + rng.below(slots.size)) {
          visits.push(draw_visit(edit rng, date, slot, most_parties))
        }
      }

      first = month[0]
      strata.push(Stratum { year: first.year, month: first.month, day_type, dates, slots, visits })
    }
  }

  strata.map(stratum => Stratum {
    ..stratum,
    next_slots: stratum.dates.flat_map(date => {
      strata.filter(next => next.dates.has(later(date, 1))).flat_map(next => next.slots)
    }),
  })
}

// Shifts start at any minute, may leave gaps, and have chances that add up to 99%, 100% or 101%.
fn draw_slots(edit rng: Rng) -> List<Slot> {
  count = 1 + rng.below(4)
  var start = rng.below(1440), percent_left = 99 + rng.below(3)
  List.filled_by(count, number => {
    var minutes = 3 + rng.below(1440 / count - 33)
    if start < 13 * 60 { minutes = min(minutes, 1440 - start) }  // Any longer would be refused.
    percent = if number == count - 1 {
      min(percent_left, 100)
    } else {
      1 + rng.below(percent_left / 2)
    }

    slot = Slot { name: "S{number}", start, minutes, percent }
    start = (start + minutes + 30 * rng.below(2)) % 1440
    percent_left -= percent
    slot
  })
}

fn draw_visit(edit rng: Rng, date: Date, slot: Slot, most_parties: Int) -> Visit {
  busiest = rng.below(6)
  counts = List.filled_by(1 + rng.below(3), _ => rng.below(busiest + 1))
  parties = List.filled_by(rng.below(most_parties + 1), _ => {
    longest = if rng.below(2) == 0 { 6 } else { 64 }
    Party {
      anglers: 1 + rng.below(3),
      hours: F64(1 + rng.below(longest)) / 8.0,
      is_finished: rng.below(2) == 0,
      hauls: species
        .filter(_ => rng.below(3) == 0)
        .map(name => Haul { species: name, kept: rng.below(6), released: rng.below(6) }),
    }
  })

  Visit { date, slot, counts, parties }
}

// The rows of every file but lakes.csv are in no order, and each day's ids start again from 1.
pub fn Survey.files(self) -> Files {
  var shifts = List<Text>(), counts = List<Text>(), interviews = List<Text>()
  var catches = List<Text>(), last_ids = Map<Text, Int>()
  for site in @sites {
    for stratum in site.strata {
      for slot in stratum.slots {
        times = "{clock(slot.start)},{clock(slot.start + slot.minutes)}"
        chance = F64(slot.percent) / 100.0
        shifts.push("{site.name},{stratum.month},{stratum.day_type},{slot.name},{times},{chance}")
      }

      for visit in stratum.visits {
        day = "{site.name},{visit.date}"
        for number, anglers in visit.counts {
          moment = clock(visit.slot.start + number * visit.slot.minutes / 2)
          counts.push("{day},{visit.slot.name},{moment},{anglers}")
        }

        for party in visit.parties {
          edit id = last_ids.get_or_insert(day, 0)
          id += 1
          trip = if party.is_finished { "finished" } else { "unfinished" }
          interviews.push("{day},{visit.slot.name},{id},{party.anglers},{party.hours},{trip}")
          for haul in party.hauls {
            catches.push("{day},{id},{haul.species},{haul.kept},{haul.released}")
          }
        }
      }
    }
  }

  lakes = @sites.map(site => "{site.name},{site.first_day},{site.last_day}")
  Files {
    lakes: "lake,first_day,last_day\n" + lakes.join("\n"),
    holidays: shuffled("date", @holidays.map(date => "{date}")),
    shifts: shuffled("lake,month,day_type,shift,start,end,probability", shifts),
    counts: shuffled("lake,date,shift,time,anglers", counts),
    interviews: shuffled("lake,date,shift,interview,anglers,hours,trip", interviews),
    catches: shuffled("lake,date,interview,species,kept,released", catches),
  }
}

fn clock(minute: Int) -> Text { "{minute / 60 % 24}:{(minute % 60).zero_pad(2)}" }

fn shuffled(header: Str, take rows: List<Text>) -> Text {
  var rng = random.new(rows.size)
  rng.shuffle(edit rows)
  "{header}\n" + rows.join("\n")
}
