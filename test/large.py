#!/usr/bin/env python3
# Runs the built program on cases far larger than the spec's nine theaters. Every test of size or
# speed belongs here. 150 single runs are promised an answer in under a second.
import datetime, hashlib, json, math, os, random, resource, subprocess, sys


# The limit is on CPU time, so a busy machine doesn't matter.
def report_on(name, case, seconds, today="2030-01-01", is_piped=False):
    source = json.dumps(case, separators=(",", ":"))
    with open("case.json", "w") as file:
        file.write(source)

    ended = subprocess.run(
        [os.environ["PROGRAM"], "-" if is_piped else "case.json", "--today", today],
        input=source if is_piped else "",
        stdout=subprocess.PIPE,
        text=True,
        preexec_fn=lambda: resource.setrlimit(resource.RLIMIT_CPU, (seconds, seconds)),
    )
    if ended.returncode != 0:
        sys.exit(f"{name} wasn't settled in {seconds} s: the program ended with {ended.returncode}")
    return ended.stdout


def offers(report, total):
    return f"Licenses to offer, guaranteeing {total} in all" in report.splitlines()


# Each tour follows the one before it along the same route of monthly stops, a month behind, so its
# 40 days of exclusivity only block the very next tour.
def tours(count, stops):
    def run(tour, stop):
        month = f"{2030 + (tour + stop) // 12}-{(tour + stop) % 12 + 1:02}"
        dates = {"opens": f"{month}-01", "closes": f"{month}-05"}
        return {"place": f"Town {stop}", **dates, "exclusive": {"radius": 0, "days_after": 40}}

    requests = [
        {"theater": f"Tour {tour}", "guarantee": 1, "runs": [run(tour, at) for at in range(stops)]}
        for tour in range(count)
    ]
    return {"places": {"US": {"Road": [f"Town {at}" for at in range(stops)]}}, "requests": requests}


def test_tours():
    for count, stops, offered in [(301, 1, 151), (9, 50, 5)]:
        report = report_on(f"{count} tours", tours(count, stops), seconds=20, is_piped=True)
        assert offers(report, f"{offered}.00"), count
        assert report.count("Nearest workable dates") == count - offered, count
        assert report.count("Send now") == count - offered, count


# Every second tour is marked, and then all are. Only marked ones are offered.
def test_marked_tours():
    for marked, offered in [(range(1, 301, 2), 150), (range(301), 151)]:
        case = tours(301, 1)
        for at in marked:
            case["requests"][at]["our_choice"] = True

        report = report_on(f"{len(marked)} choices", case, seconds=20)
        assert offers(report, f"{offered}.00"), marked
        assert report.splitlines().count("    Our choice.") == offered, marked


# Each but the first clashes with the one before it.
def test_signed_tours():
    case = tours(5000, 1)
    case["licensed"], case["requests"] = case["requests"], []
    assert report_on("5,000 licenses", case, seconds=20).count("(already licensed)") == 4999


FIVE_DAYS = {"opens": "2030-01-01", "closes": "2030-01-05"}


# 150 theaters want one town to themselves on the same five days. Each is free on those days in each
# of the next `years` years, and then from the year 5000 on.
def queue(years):
    free = [[f"{year}-01-01", f"{year}-01-05"] for year in range(2030 + years, 2030, -1)]
    free.append(["5000-01-01", "9999-12-31"])
    terms = {"premiere": "world", "exclusive": {"radius": 0}, "free": free}
    run = {"place": "Town", **FIVE_DAYS, **terms}
    requests = [{"theater": f"Theater {at}", "guarantee": 1, "runs": [run]} for at in range(150)]
    return {"places": {"US": {"Road": ["Town"]}}, "requests": requests}


def test_free_periods():
    for years, last_opening in [(0, "5002-01-11"), (500, "2179-01-01")]:
        lines = report_on(f"{years} free years", queue(years), seconds=1).splitlines()
        assert "Counteroffers, guaranteeing 149.00 in all" in lines, years
        assert any(f"Town, {last_opening} to" in line for line in lines[-4:]), years


# Regions of towns that lie a mile apart along one road, each with distances to the `reach` before
# it. The first town asks for that many exclusive miles, and the town at their edge for a run.
def gazetteer(regions, towns, reach):
    places = {
        f"Region {region}": [f"Town {region * towns + town}" for town in range(towns)]
        for region in range(regions)
    }
    distances = [
        [f"town {town}", f"Town {town - miles}", miles]
        for town in range(regions * towns)
        for miles in range(1, min(reach, town) + 1)
    ]
    owned = {"place": "Town 0", **FIVE_DAYS, "exclusive": {"radius": reach}}
    visit = {"place": f"Town {reach}", **FIVE_DAYS}
    return {
        "places": {"US": places},
        "unlisted_farther_than": reach,
        "distances": distances,
        "requests": [
            {"theater": "Owner", "guarantee": 2, "runs": [owned]},
            {"theater": "Visitor", "guarantee": 1, "runs": [visit]},
        ],
    }


def test_places():
    for name, case in [
        ("a long road", gazetteer(50, 100, 20)),
        ("a whole mileage chart", gazetteer(1, 800, 799)),
        ("places alone", gazetteer(50, 600, 0)),
    ]:
        assert offers(report_on(name, case, seconds=20), "2.00"), name


def request(number, guarantee, place, opens, days, exclusive):
    day = lambda n: str(datetime.date(2027, 9, 1) + datetime.timedelta(n))
    run = {"place": place, "opens": day(opens), "closes": day(opens + days), "exclusive": exclusive}
    return {"theater": f"T{number}", "guarantee": guarantee, "runs": [run]}


# Runs that open within `span` days, in 60 towns on a square of `side` miles.
def crowded(seed, runs=150, side=350, span=240):
    rng = random.Random(seed)
    towns = [(rng.random() * side, rng.random() * side) for _ in range(60)]
    requests = []
    for number in range(runs):
        opens, days = rng.randrange(span), rng.choice([2, 9, 16, 23])
        guarantee = rng.randint(2, 50) * 500
        # The seasons that were once slow were made with this unused draw. Without it, their seeds
        # would give other seasons, and the totals and digests below would no longer apply.
        rng.random()
        town = rng.randrange(60)
        exclusive = {"radius": 100, "days_before": 30, "days_after": 30}
        requests.append(request(number, guarantee, f"P{town}", opens, days, exclusive))

    distances = [
        [f"P{a}", f"P{b}", round(math.dist(towns[a], towns[b]))] for a in range(60) for b in range(a)
    ]
    places = {"US": {"R": [f"P{town}" for town in range(60)]}}
    return {"places": places, "distances": distances, "requests": requests}


# A request for each of 150 weekends in one town.
def weekends(days_after):
    exclusive = {"radius": 10, "days_after": days_after}
    requests = [request(week, 1000, "Chicago", 2 + 7 * week, 2, exclusive) for week in range(150)]
    return {"places": {"US": {"Midwest": ["Chicago"]}}, "requests": requests}


# Each digest is of the whole report, as a search that took no shortcuts printed it.
def test_seasons_that_were_slow():
    for name, case, seconds, total, digest in [
        ("150 weekends", weekends(45), 1, "22,000.00", "5598c2b54ea39b6c"),
        ("150 runs", crowded(2), 1, "584,500.00", "de5f032d06083d7f"),
        ("200 runs", crowded(1, runs=200, side=400, span=300), 3, "849,500.00", "d75c972bc0729e3e"),
    ]:
        report = report_on(name, case, seconds, today="2027-01-08")
        assert offers(report, total), name
        assert hashlib.sha256(report.encode()).hexdigest().startswith(digest), name


# Whatever the seed, the guarantees, the terms and the order in which the requests are listed.
def vary(case, rng):
    guarantees = rng.choice([[1000], [0, 1000, 2000], range(1000, 25001, 500)])
    premiere_share, has_mixed_terms = rng.choice([0, 0, 0.1]), rng.random() < 0.3
    for entry in case["requests"]:
        entry["guarantee"] = rng.choice(guarantees)
        run = entry["runs"][0]
        if rng.random() < premiere_share:
            run["premiere"] = rng.choice(["world", "national", "regional"])
        if has_mixed_terms:
            run["exclusive"] = {
                "radius": rng.choice([25, 50, 100, 150]),
                "days_before": rng.choice([0, 30, 60]),
                "days_after": rng.choice([0, 30, 90]),
            }

    rng.shuffle(case["requests"])
    return case


def test_varied_seasons():
    for seed in range(60):
        rng = random.Random(seed)
        if seed % 4 == 0:
            case = weekends(rng.randrange(7, 120))
        else:
            case = crowded(seed, side=rng.randrange(250, 500), span=rng.randrange(120, 365))
        report_on(f"season {seed}", vary(case, rng), seconds=1, today="2027-01-08")


test_tours()
test_marked_tours()
test_signed_tours()
test_free_periods()
test_places()
test_seasons_that_were_slow()
test_varied_seasons()
