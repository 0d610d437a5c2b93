#!/usr/bin/env python3
# Times the built program on seasons of single runs. 150 are promised an answer in under a second.
import datetime, hashlib, json, math, os, random, resource, subprocess, sys


def request(number, guarantee, place, opens, days, exclusive):
    day = lambda n: str(datetime.date(2027, 9, 1) + datetime.timedelta(n))
    run = {"place": place, "opens": day(opens), "closes": day(opens + days), "exclusive": exclusive}
    return {"theater": f"T{number}", "guarantee": guarantee, "runs": [run]}


# Runs that open within `span` days, in 60 towns on a square of `side` miles, as in REVIEWS.md.
def crowded(seed, runs=150, side=350, span=240):
    rng = random.Random(seed)
    towns = [(rng.random() * side, rng.random() * side) for _ in range(60)]
    requests = []
    for number in range(runs):
        opens, days = rng.randrange(span), rng.choice([2, 9, 16, 23])
        guarantee, _, town = rng.randint(2, 50) * 500, rng.random(), rng.randrange(60)
        exclusive = {"radius": 100, "days_before": 30, "days_after": 30}
        requests.append(request(number, guarantee, f"P{town}", opens, days, exclusive))

    distances = [
        [f"P{a}", f"P{b}", round(math.dist(towns[a], towns[b]))] for a in range(60) for b in range(a)
    ]
    places = {"US": {"R": [f"P{town}" for town in range(60)]}}
    return {"places": places, "distances": distances, "requests": requests}


# A request for each of 150 weekends in one town.
def weekends(days_after):
    exclusive = {"radius": 10, "days_after": days_after}
    requests = [request(week, 1000, "Chicago", 2 + 7 * week, 2, exclusive) for week in range(150)]
    return {"places": {"US": {"Midwest": ["Chicago"]}}, "requests": requests}


# The limit is on CPU time, so a busy machine doesn't matter.
def report_on(name, case, seconds=1):
    ended = subprocess.run(
        [os.environ["PROGRAM"], "-", "--today", "2027-01-08"],
        input=json.dumps(case).encode(),
        stdout=subprocess.PIPE,
        preexec_fn=lambda: resource.setrlimit(resource.RLIMIT_CPU, (seconds, seconds)),
    )
    if ended.returncode != 0:
        sys.exit(f"{name} wasn't settled in {seconds} s: the program ended with {ended.returncode}")
    return ended.stdout


# Each digest is of the whole report, as a search that took no shortcuts printed it.
for name, case, seconds, total, digest in [
    ("150 weekends", weekends(45), 1, "22,000.00", "5598c2b54ea39b6c"),
    ("150 runs", crowded(2), 1, "584,500.00", "de5f032d06083d7f"),
    ("200 runs", crowded(1, runs=200, side=400, span=300), 3, "849,500.00", "d75c972bc0729e3e"),
]:
    report = report_on(name, case, seconds)
    assert f"Licenses to offer, guaranteeing {total} in all".encode() in report, name
    assert hashlib.sha256(report).hexdigest().startswith(digest), name


# Whatever the seed, the guarantees, the terms and the order in which the requests are listed.
def vary(case, rng):
    guarantees = rng.choice([[1000], [0, 1000, 2000], range(1000, 25001, 500)])
    premiere_share, has_mixed_terms = rng.choice([0, 0, 0.1]), rng.random() < 0.3
    for entry in case["requests"]:
        entry["guarantee"] = rng.choice(guarantees)
        run = entry["runs"][0]
        if rng.random() < premiere_share:
            run["premiere"] = rng.choice(["world", "national", "regional"])
        if has_mixed_terms:
            run["exclusive"] = {
                "radius": rng.choice([25, 50, 100, 150]),
                "days_before": rng.choice([0, 30, 60]),
                "days_after": rng.choice([0, 30, 90]),
            }

    rng.shuffle(case["requests"])
    return case


for seed in range(60):
    rng = random.Random(seed)
    if seed % 4 == 0:
        case = weekends(rng.randrange(7, 120))
    else:
        case = crowded(seed, side=rng.randrange(250, 500), span=rng.randrange(120, 365))
    report_on(f"season {seed}", vary(case, rng))
