// The wording that examples/nine-theaters.txt doesn't show.
import ./cases { Case }
import ./fixtures { City, cities, exclusive, place_of, run_in, staged_by }
import ./productions { Theater }
import ./rights { Right }
import ./settlement

// Returns the report from this section's title on, without its last newline.
fn report_from(title: Str, case: Case) -> Text {
  (_, rest) = text(settlement.settle(case), case.today).cut_text(title)
  title + (rest else panic("the report has no such section")).trim_suffix("\n")
}

test "a report says who's waiting for whom, and marks a rival that's still pending" {
  case = Case {
    atlas: cities,
    today: 0,
    requests: [
      staged_by("Lake", [exclusive(run_in(:chicago, 10, 20), 10, days_before: 1)], 2),
      staged_by("Shore", [run_in(:evanston, 8, 9)], 1),
    ],
    rights: [
      Right { holder: Theater("Globe"), territory: :world },
      Right { holder: Theater("Campus"), territory: :places([place_of(:evanston)]), expires: 4 },
    ],
  }

  expect report_from("Licenses to offer", case) == """
    Licenses to offer, guaranteeing 0.00 in all
      None

    Holders to ask first
      Globe, whose right in the world doesn't expire, about Lake, Shore
      Campus, whose right in evanston lasts through 1970-01-05, about Lake, Shore

    Pending
      Lake, guarantee 2.00
        chicago, 1970-01-11 to 1970-01-21
          exclusive in chicago, evanston, from 1 day before to 0 days after
        Waits for Globe and Campus. Its dates are held.
      Shore, guarantee 1.00
        evanston, 1970-01-09 to 1970-01-10
        Waits for Globe and Campus. As things stand, it would then be turned down.
        Its run in evanston would break the exclusivity of the run in chicago by Lake (still pending).
        Nearest workable dates, 1 day earlier:
          evanston, 1970-01-08 to 1970-01-09

    Turned down
      None

    Counteroffers, guaranteeing 0.00 in all
      Shore, guarantee 1.00
        evanston, 1970-01-08 to 1970-01-09
        Waits for Globe and Campus: 1 day earlier.
    """
}

test "a report names a signed license, and the billing that's left on the same dates" {
  case = Case {
    atlas: cities,
    today: 0,
    licensed: [staged_by("Harbor", [run_in(:boston, 1, 5)])],
    requests: [
      staged_by("Lake", [run_in(:chicago, 10, 20, :world)]),
      staged_by("Harbor", [run_in(:boston, 4, 8)]),
    ],
  }

  expect report_from("Turned down", case) == """
    Turned down
      Lake, guarantee 0.00
        chicago, 1970-01-11 to 1970-01-21, world premiere
        Its world premiere in chicago would be lost to the run in boston by Harbor (already licensed).
        Nearest workable dates, 10 days earlier:
          chicago, 1970-01-01 to 1970-01-11, world premiere
        With a lesser billing, on the same dates:
          chicago, 1970-01-11 to 1970-01-21, regional premiere
      Harbor, guarantee 0.00
        boston, 1970-01-05 to 1970-01-09
        Its run in boston overlaps the run in boston by Harbor (already licensed).
        Nearest workable dates, 2 days later:
          boston, 1970-01-07 to 1970-01-11

    Counteroffers, guaranteeing 0.00 in all
      Lake, guarantee 0.00
        chicago, 1970-01-01 to 1970-01-11, world premiere
        Send now: 10 days earlier.
      Harbor, guarantee 0.00
        boston, 1970-01-07 to 1970-01-11
        Send now: 2 days later.
    """
}

test "a counteroffer names each theater that it makes way for once, in turn" {
  // Late isn't named, since it's only in the way once Wide has moved for the others.
  requests: List<Production> = [
    staged_by("Wide", [exclusive(run_in(:chicago, 0, 4), 100)], 1),
    staged_by("Lake", [run_in(:chicago, 0, 0)], 2),
    staged_by("SHORE", [run_in(:milwaukee, 0, 0)], 2),
    staged_by("Shore", [run_in(:evanston, 0, 0)], 3),
    staged_by("Late", [run_in(:boston, 0, 0), run_in(:chicago, 5, 5)], 4),
  ]
  report = report_from("Counteroffers", Case { atlas: cities, today: 10, requests })
  expect report.ends_with("    Send now: 16 days later.\n    Makes way for Shore and Lake.")
}

test "each signed license that clashes is named in its turn, above every one of its clashes" {
  licensed: List<Production> = [
    staged_by("Lake", [exclusive(run_in(:chicago, 10, 20, :regional), 10)]),
    staged_by("Harbor", [run_in(:boston, 1, 5)]),
    staged_by("Shore", [run_in(:evanston, 10, 12)]),
    staged_by("Harbor", [run_in(:boston, 5, 6), run_in(:chicago, 20, 25)]),
  ]
  report = report_from("As of", Case { atlas: cities, today: 15, requests: [], licensed })
  expect report.cut_text("\n\nLicenses to offer").0 == """
    As of 1970-01-16

    Signed licenses that clash
      Shore
        Its run in evanston would destroy the regional premiere in chicago by Lake (already licensed).
        Its run in evanston would break the exclusivity of the regional premiere in chicago by Lake (already licensed).
      Harbor
        Its run in chicago would break the exclusivity of the regional premiere in chicago by Lake (already licensed).
        Its run in boston overlaps the run in boston by Harbor (already licensed).
    """
}

test "a holder with two rights is named once, and each right by its territory" {
  case = Case {
    atlas: cities,
    today: 0,
    requests: [
      staged_by("Tour", [run_in(:boston, 10, 20), run_in(:limerick, 30, 40)]),
      staged_by("Tour", [run_in(:chicago, 50, 60)]),
    ],
    rights: [
      Right { holder: Theater("Globe"), territory: :country("US") },
      Right { holder: Theater("Globe"), territory: :country("Ireland") },
    ],
  }

  expect report_from("Holders to ask first", case) == """
    Holders to ask first
      Globe, whose right in US doesn't expire, about Tour
      Globe, whose right in Ireland doesn't expire, about Tour

    Pending
      Tour, guarantee 0.00
        boston, 1970-01-11 to 1970-01-21
        limerick, 1970-01-31 to 1970-02-10
        Waits for Globe. Its dates are held.
      Tour, guarantee 0.00
        chicago, 1970-02-20 to 1970-03-02
        Waits for Globe. Its dates are held.

    Turned down
      None
    """
}

// Few names, so that one theater often appears twice, and in two spellings.
table Spelling | text: Str {
  globe        | "Globe"
  loud_globe   | "GLOBE"
  lake         | "Lake"
  shore        | "Shore"
}

fn has_no_repeats(names: [Str]) -> Bool {
  Set.of(names.map(name => name.lower_ascii())).size == names.size
}

test "no list names a theater twice, and no two rights read alike" (
  asking: [(Spelling, City); 4],
  holding: [(Spelling, City); 4],
) {
  requests = asking.map(((name, city)) => {
    staged_by(name.text, [run_in(city, 10, 20), run_in(:boston, 30, 40)])
  })

  rights = holding.map(((name, city)) => {
    Right { holder: Theater(name.text), territory: :places([place_of(city)]) }
  })

  lines = report_from("Holders to ask first", Case { atlas: cities, today: 0, requests, rights })
  var inquiries = Set<Text>()
  for line in lines.lines() {
    if line.cut_text(", about ") is (_, some(theaters)) {
      expect inquiries.add(line)
      expect has_no_repeats(theaters.split_text(", ").list())
    }

    if line.cut_text("Waits for ") is (_, some(rest)) {
      expect has_no_repeats(rest.cut('.').0.split_text(" and ").list())
    }
  }
}

test "an exclusivity's territory is named" {
  expect territory_text(:world) == "the world"
  expect territory_text(:country("US")) == "US"
  expect territory_text(:region("US", "Midwest")) == "Midwest (US)"
  expect territory_text(:places([place_of(:boston), place_of(:chicago)])) == "boston, chicago"
}
