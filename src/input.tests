import ./testing/helpers { at, daily, log_of }

fn two_zones() -> Greenhouse {
  var greenhouse = Greenhouse {}
  read_layout(edit greenhouse, "zone,supply\nbasil,north\nfigs,north\nfigs,south\nfigs,north\n")
  greenhouse
}

fn with_valves(rows: Str) -> Greenhouse {
  var greenhouse = two_zones()
  read_valves(edit greenhouse, "time,zone,position\n{rows}")
  greenhouse
}

test "a zone can have several supplies" {
  expect two_zones().zones["figs"].supplies == ["north", "south"]
}

test "a name can't be blank or move the cursor" {
  var greenhouse = Greenhouse {}
  row = each("basil,", " ,north", "ba\u{1b}sil,north")
  expect read_layout(edit greenhouse, "zone,supply\n{row}\n") fails BadRow { line: 2, .. }
}

test "columns are found by name, as a spreadsheet might write them" {
  var greenhouse = two_zones()
  text = "\u{feff}Position, Zone ,note,Time\r\n 40 , figs ,\"a, b\",2027-01-05 00:10\r\n"
  read_valves(edit greenhouse, text)
  expect greenhouse.zones["figs"].valve == log_of([(10, 40)])
}

test "a column has to be there, even in a file with no rows" {
  var greenhouse = two_zones()
  expect read_schedule(edit greenhouse, each("", "zone,minutes\n")) fails BadRow {
    line: 1,
    problem: "there's no column named time",
  }
}

test "a bad header is refused with its own line" {
  var greenhouse = two_zones()
  expect read_schedule(edit greenhouse, "\n\nzone,minutes\n") fails BadRow { line: 3, .. }
}

test "each zone has its own order, and the later of two rows for one time stands" {
  greenhouse = with_valves("""
    2027-01-05 00:10,figs,40
    2027-01-05 00:05,basil,33.333
    2027-01-05 00:10,figs,50
    """)

  expect greenhouse.zones["figs"].valve == log_of([(10, 50)])
  expect greenhouse.zones["basil"].valve.readings == [Reading { at: at(5), position: 33.3 }]
}

test "a bad valve row is refused with its line" {
  row = each(
    "2027-01-05 00:09,figs,40",
    "2027-01-05 00:11,fig,40",
    "2027-01-05 00:11,,40",
    "2027-01-05 00:11,figs,100.01",
    "2027-01-05 00:11,figs,-0.01",
    "2027-01-05 00:11,figs,NaN",
    "2027-01-05 00:11,figs,",
    "2027-01-05 00:11,figs",
    "2027-01-05 00:11,\"figs,40",
    "00:11,figs,40",
  )

  expect with_valves("2027-01-05 00:10,figs,40\n{row}\n") fails BadRow { line: 3, .. }
}

test "a bad temperature is refused" {
  var greenhouse = two_zones()
  row = each("00:09,figs,18", "00:11,fig,18", "00:11,figs,-127", "00:11,figs,1e300", "00:11,figs,")
  text = "time,zone,celsius\n2027-01-05 00:10,figs,-2.5\n2027-01-05 {row}\n"
  expect read_temperatures(edit greenhouse, text) fails BadRow { line: 3, .. }
}

test "a bad event is refused" {
  var greenhouse = two_zones()
  row = each("06:00,fig,vent,opened", "06:00,,door,opened", "06:00,,vent,", "6,,vent,opened")
  expect read_events(edit greenhouse, "time,zone,device,action\n2027-01-05 {row}\n") fails BadRow {
    line: 2,
    ..,
  }
}

test "a scheduled change is for one zone or for all, and daily or dated" {
  var greenhouse = two_zones()
  read_schedule(edit greenhouse, "time,zone,minutes\n06:00,,30\n2027-01-05 08:00,figs,10\n")
  expect greenhouse.zones["basil"].schedule == daily([360], 30)
  expect greenhouse.zones["figs"].schedule.changes
    == daily([360], 30).changes + [Change { when: :once(at(480)), minutes: 10 }]
}

test "a bad scheduled change is refused" {
  var greenhouse = two_zones()
  row = each("24:00,,30", "06:00,fig,30", "06:00,,-1", "06:00,,1440", "06:00,,")
  expect read_schedule(edit greenhouse, "time,zone,minutes\n{row}\n") fails BadRow { line: 2, .. }
}

type Bay = basil | figs
data Entry { bay: Bay, is_for_all: Bool, wait: u8, value: Position }

test "every row reaches its zone, and no other" (entries: List<Entry>) {
  var valves = "time,zone,position\n", temperatures = "time,zone,celsius\n"
  var events = "time,zone,device,action\n", changes = "time,zone,minutes\n"
  var expected = two_zones(), now = at(0)
  for entry in entries {
    now += 1s + entry.wait * 17s
    value = entry.value
    row = "{clock.show(now)},{entry.bay.name},{value}\n"
    valves.add(row)
    temperatures.add(row)
    start = "{clock.show(now)},{if entry.is_for_all { "" } else { entry.bay.name }}"
    events.add("{start},lamp,to {value}\n")
    changes.add("{start},{entry.wait}\n")

    for name, edit zone in expected.zones {
      if name == entry.bay.name {
        zone.valve = Log(zone.valve.readings + [Reading { at: now, position: value }])
        zone.temperatures.push(Temperature { at: now, celsius: Degrees.units(value.units * 10) })
      }

      if name == entry.bay.name or entry.is_for_all {
        zone.events.push(Event { at: now, device: :lamp, action: "to {value}" })
        zone.schedule.changes.push(Change { when: :once(now), minutes: entry.wait })
      }
    }
  }

  var greenhouse = two_zones()
  read_valves(edit greenhouse, valves)
  read_temperatures(edit greenhouse, temperatures)
  read_events(edit greenhouse, events)
  read_schedule(edit greenhouse, changes)
  expect greenhouse == expected
}

// Each line is one pipe. An accent is more than a difference of case.
const spellings: List<List<Text>> = [
  ["north", "North", "norTH"],
  ["süd", "SÜD", "sÜd"],
  ["sud", "SUD", "Sud"],
  ["straße", "STRASSE", "Straße"],
]

type Pipe = Int where 0 <= it <= 3
type Spelling = Int where 0 <= it <= 2
data Feed { bay: Bay, pipe: Pipe, spelling: Spelling }

test "a layout is refused at the first row that spells a pipe another way" (feeds: List<Feed>) {
  var greenhouse = Greenhouse {}, text = "zone,supply\n"
  for k, feed in feeds {
    supply = spellings[feed.pipe][feed.spelling]
    text.add("{feed.bay.name},{supply}\n")
    earlier = feeds.first_where(other => other.pipe == feed.pipe) else panic("this one is there")
    if earlier.spelling == feed.spelling { continue }

    first = spellings[feed.pipe][earlier.spelling]
    problem =
      "supply: \"{supply}\" differs only in upper and lower case from \"{first}\" in an earlier row"
    expect read_layout(edit greenhouse, text) fails BadRow { line: k + 2, problem }
    return
  }

  read_layout(edit greenhouse, text)
  for feed in feeds {
    expect greenhouse.zones[feed.bay.name].supplies.has(spellings[feed.pipe][feed.spelling])
  }
}
