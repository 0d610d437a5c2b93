// Distances that a radius needs, and that the file leaves out.
import server/scenarios
import ../main { refused, run_on }
import ./example { CaseFile, Entry, cream_city, entry, hudsons_right, on_map, unbilled_lakefront }

const cream_city_in_october: Entry = cream_city.playing("2027-10-01", "2027-10-10")

// By way of Evanston, Milwaukee is at most 94 miles from Chicago.
fn lakefront_with_radius(radius: Int) -> CaseFile {
  lakefront = unbilled_lakefront.set_run("\"exclusive\": \{\"radius\": {radius}}")
  on_map(rights: [hudsons_right], requests: [lakefront, cream_city_in_october])
}

// Lists this distance in place of the example's, or leaves it out.
fn with_chicago_to_milwaukee(miles: Int?, case: CaseFile) -> CaseFile {
  var distances = case.distances.filter(((from, to, _)) => from != "Chicago" or to != "Milwaukee")
  if miles is some(listed) { distances.push(("Chicago", "Milwaukee", listed)) }
  CaseFile { ..case, distances }
}

test "a case is refused if it forgets a distance that two others put within a radius"
    with scenarios {
  expect run_on(with_chicago_to_milwaukee(none, lakefront_with_radius(94)))
    == refused("Lakefront Rep: the distance from Chicago to Milwaukee is needed")
}

test "a place is far if two distances exceed the radius, or if it's listed as far" with scenarios {
  case = each(
    with_chicago_to_milwaukee(none, lakefront_with_radius(93)),
    with_chicago_to_milwaukee(120, lakefront_with_radius(100)),
  )
  expect run_on(case).stdout.contains("guaranteeing 22,000.00 in all")
}

test "a right's radius needs a forgotten distance too" with scenarios {
  right = entry(`"holder": "Lakefront Rep", "territory": {"around": ["Chicago", 100]}`)
  case = on_map(rights: [right], requests: [cream_city_in_october])
  expect run_on(with_chicago_to_milwaukee(none, case))
    == refused("the right of Lakefront Rep: the distance from Chicago to Milwaukee is needed")
}
