# Reviews

## 2027-01-08, at 42a1721

**No bug found.**

### What I tried
- 6,000 random cases of up to eight requests, with tours, marks, rights, signed licenses, theaters' limits and many ties. Every report was just that of a separate model, which tries every set, day and billing.
- About 100 variations on the nine theaters: the edges of radii, expiry, money and the calendar, repeated and misspelled fields, odd names, and time zones. Also a file that's cut short, doubled, linked or piped, the report as input, and a full disk.
- The library from another project, with hand-written territories, an outdated area and a place from another atlas.
- Size. Nine tours of 100 stops took 0.1 s, 1,000 requests for one premiere 7 s, and 20,000 that don't clash 20 s and 2.3 GB. See also 9 below.

### For the owner to decide
README.md or NOTES.md allows each of these, so I don't count them as bugs. I saw each happen, and each could hurt. Places are the example's, and today is 2027-01-08.

1. **A choice can lose the last dates to a richer unmarked request.** A signed license keeps Ours (marked, 1,000, Chicago, radius 50) and Rich (2,000, Evanston) from October 1 to 10. Both are free only November 1 to 10. Rich gets "Send now", and Ours "No dates are left. Makes way for Rich." If Rich guarantees 500, Ours gets them. Rule 13 in NOTES.md says "never passed over", but holds only for the dates that were asked for. Should choices have the first turns?
2. **A choice that fails isn't pointed out, and protects nothing.** Mark both Lakefront and Elm City, and Elm City is turned down with no sign that it was marked. A marked world premiere (9,000) that overlaps a signed exclusivity by one day loses the premiere to an unmarked request for 100, and is counteroffered a national one. Should the report warn of a mark that it couldn't honor?
3. **A wrong or forgotten distance breaks an exclusivity without warning.** With no distances and `unlisted_farther_than` 250, Evanston is offered the same days as Chicago with radius 50. With 920 typed for Chicago to Milwaukee, Milwaukee is offered beside a radius of 100, though the legs through Evanston add up to 94.
4. **A right doesn't stop a premiere elsewhere, or favor its holder.** Hudson Workshop asks for New York in October 2027 (1,000). A London world premiere in October 2029 (2,000) is offered without asking Hudson, which is moved 732 days. Against Bowery (2,000, same days, exclusive), Hudson is turned down and sent a counteroffer, while it's still to be asked about Bowery.
5. **A right only meets an exclusivity at a listed place.** In the example, Elm City's 50 miles and Hudson's 50 are centered 80 apart, and Elm City is offered. List Stamford, 40 from each, and Hudson has to be asked first.
6. **A request that's entered twice can be licensed twice.** The copy gets "Send now: 10 days later" for a ten-day run, and is in the counteroffers' total. So does a request that's signed but left in `requests`. Two sets of dates from one theater are both offered, and so is a repeated stop.
7. **A counteroffer can open today.** Beside a chosen London run on 2027-01-09, a Chicago world premiere on October 1 gets "Send now: 266 days earlier", which is today. A national premiere would have worked on its own dates. Should there be a least notice?
8. **Names decide who and what is the same.** Two "Civic Theatre"s are offered the same days, one inside the other's exclusivity. If "New England" is listed twice, once with a no-break space, it's two regions and gets two regional premieres.
9. **A crowded season takes minutes.** The 200 single runs below took 125 s and 2.6 GB. The total is right (849,500.00), but a short exact solver in Python found it in 0.2 s. Such cases took 0.4 to 23 s with 150 runs, and under 0.1 s with 100. That's far from the spec's nine theaters, but count it as a bug if you expect hundreds.

```python
import datetime, json, math, random
r = random.Random(1)
towns = [(r.random() * 400, r.random() * 400) for _ in range(60)]
day = lambda n: str(datetime.date(2027, 9, 1) + datetime.timedelta(n))
requests = []
for i in range(200):
    opens, days = r.randrange(300), r.choice([2, 9, 16, 23])
    guarantee, _, town = r.randint(2, 50) * 500, r.random(), r.randrange(60)
    requests.append({"theater": f"T{i}", "guarantee": guarantee, "runs": [{
        "place": f"P{town}", "opens": day(opens), "closes": day(opens + days),
        "exclusive": {"radius": 100, "days_before": 30, "days_after": 30}}]})
print(json.dumps({"places": {"US": {"R": [f"P{i}" for i in range(60)]}}, "requests": requests,
    "distances": [[f"P{i}", f"P{j}", round(math.dist(towns[i], towns[j]))]
                  for i in range(60) for j in range(i)]}))
```
