// The interim readings that a preview lists as ignored.
import json
import keys { KeyChecks }
import time { Date }
import server/scenarios { Reply }
import ./dates { date }
import ./flats { Flat, ann, beside_usual, let, set_up, usual, weighted }
import ./measures { Units }
import ./scenes { TestBill, added, manager, with_server }
import ./sheet { Sheet }

with scenarios
with Keys, KeyChecks = scenes.secrets()

const july_to_june = TestBill { ..weighted, first_day: "2026-07-01", last_day: "2027-06-30" }

// Ann had A throughout, and it has no reading for the year.
const a_is_unread = beside_usual(let("2026-07-01", none, reading: none))

const all_are_read = beside_usual(usual)

fn read_on(day: Str, year: Int, units: Int = 0, apartment: Int = 1) {
  expect scenes.put_interim(manager(), apartment, day, "{units}", year).status() == 204
}

fn preview() -> Reply { manager().get("/bills/1/preview") }

fn ignored_in(previewed: Reply) -> List<Text> {
  List.filled_by(Size(previewed.int_at("ignored_readings.size")), at => {
    entry = "ignored_readings.{at}"
    (apartment, year) = (previewed.int_at("{entry}.apartment_id"), previewed.int_at("{entry}.year"))
    "{apartment}: {previewed.text_at("{entry}.day")} under {year}"
  })
}

test "a move's reading under the wrong year is listed until it's deleted" {
  with_server(() => {
    handed_over = Flat { tenancies: [("2026-07-01", "2026-10-31"), ("2026-11-01", none)] }
    _ = set_up(july_to_june, beside_usual(handed_over))

    for (year, cents) in [(2026, 23_800), (2027, 3500)] {
      read_on("2026-10-31", year, 20)
      previewed = preview()
      expect previewed.int_at("charges.0.variable_cents") == cents
      expect previewed.json_at("ignored_readings")
        == `[{"apartment_id":1,"year":2026,"day":"2026-10-31","units":20.00}]`
      expect previewed.int_at("ignored_count") == 1
    }

    expect manager().delete("/apartments/1/readings/2026/2026-10-31").status() == 204
    expect preview().json_at("ignored_readings") == "[]" and preview().int_at("ignored_count") == 0
  })
}

test "a reading that's a day late is listed in the preview, and nowhere on the statement" {
  with_server(() => {
    _ = set_up(july_to_june, a_is_unread)
    read_on("2027-07-01", 2027, 400)
    estimated = preview()
    expect estimated.json_at("apartments.0.units") == "1000.00"
    expect estimated.int_at("apartments.0.variable_cents") == 175_000
    expect ignored_in(estimated) == ["1: 2027-07-01 under 2027"]

    expect scenes.put_reading(manager(), 1, "400", year: 2027).status() == 204
    expect preview().int_at("apartments.0.variable_cents") == 82_353
    expect ignored_in(preview()) == ["1: 2027-07-01 under 2027"]

    issued = scenes.post_statement(1)
    own = scenes.sign_in(ann).get("/my/charges")
    expect own.int_at("items.0.variable_cents") == 82_353
    for reply in [manager().get("/statements/{added(issued)}"), issued, own] {
      expect not reply.contains("ignored")
    }
  })
}

test "just the building's readings that have the bill's year or its days, but not both, are listed" {
  with_server(() => {
    _ = set_up(july_to_june, all_are_read)
    elsewhere = added(scenes.post_apartment(scenes.add_building("Oak"), 1, "A", "50"))
    for (day, year) in [
      ("2026-06-30", 2026),
      ("2026-07-01", 2026),
      ("2026-06-30", 2027),
      ("2026-07-01", 2027),
      ("2027-06-30", 2027),
      ("2027-06-30", 2028),
      ("2027-07-01", 2028),
    ] {
      for apartment in [1, elsewhere] { read_on(day, year, apartment: apartment) }
    }

    expect preview().int_at("ignored_count") == 3
    expect ignored_in(preview())
      == ["1: 2026-06-30 under 2027", "1: 2026-07-01 under 2026", "1: 2027-06-30 under 2028"]
  })
}

test "a preview lists the first 200 ignored readings, and counts them all" {
  with_server(() => {
    _ = set_up(july_to_june, all_are_read)
    for day in date("2027-01-01").through(date("2027-06-30")) { read_on("{day}", 2028) }
    for day in date("2027-07-01").through(date("2027-07-20")) { read_on("{day}", 2027) }

    listed = ignored_in(preview())
    expect preview().int_at("ignored_count") == 201
    expect listed.size == 200 and listed[199] == "1: 2027-07-19 under 2027"
  })
}

test "ignored readings are listed by apartment and then by day, even if the bill goes by area" {
  with_server(() => {
    _ = set_up(TestBill { ..july_to_june, estimate_cap_percent: 0 }, a_is_unread)
    expect preview().text_at("summary.area_only_reason") == "estimates_over_cap"
    expect preview().json_at("ignored_readings") == "[]" and preview().int_at("ignored_count") == 0

    read_on("2026-01-01", 2027, apartment: 2)
    read_on("2027-07-01", 2027)
    read_on("2027-03-01", 2028)
    expect ignored_in(preview())
      == ["1: 2027-03-01 under 2028", "1: 2027-07-01 under 2027", "2: 2026-01-01 under 2027"]
  })
}

// True if one of A's stretches ends at this reading.
fn goes_by(sheet: Sheet, day: Date, units: Int) -> Bool {
  var used: Units = 0
  for stretch in sheet.charges[0].stretches.value {
    used += stretch.units
    if stretch.last_day == day { return not stretch.is_estimated and used == Units(units) }
  }

  false
}

// This asks the bill itself which readings it went by, so it knows no rule for ignoring one.
test "a reading that has the bill's year or one of its days is either used or listed" {
  with_server(() => {
    (first_day, last_day) = each(
      ("2026-01-01", "2026-12-31"),
      ("2026-07-01", "2027-06-30"),
      ("2026-01-01", "2027-01-01"),
      ("2028-02-29", "2028-02-29"),
      ("0001-01-01", "0001-12-31"),
      ("9999-01-01", "9999-12-31"),
    )

    (unread, read) = (let(first_day, none, reading: none), let(first_day, none, reading: 1000))
    _ = set_up(TestBill { ..weighted, first_day, last_day }, [unread, read, read, read])
    (first, last) = (date(first_day), date(last_day))
    near_ends = [first, last].flat_map(end => [-1, 0, 1].filter_map(days => end.plus_days(days)))

    // Each reading has its own units. The days and years that can't be filed are refused.
    var filed = List<(Date, Int, Int)>()
    for day in Set.of(near_ends).keys().sorted() {
      for year in day.year..=day.year + 1 {
        units = filed.size + 1
        if scenes.put_interim(manager(), 1, "{day}", "{units}", year).status() == 204 {
          filed.push((day, year, units))
        }
      }
    }

    previewed = preview()
    sheet = json.decode<Sheet>(previewed.body)
    unused = filed.filter(((day, year, units)) => {
      (year == last.year or (first <= day and day <= last)) and not goes_by(sheet, day, units)
    })

    expect not unused.is_empty() and unused.size < filed.size
    expect ignored_in(previewed) == unused.map(((day, year, _)) => "1: {day} under {year}")
    expect previewed.int_at("ignored_count") == unused.size
  })
}
