# Reviews

## 2027-01-08, at 42a1721

**No bug found.**

### What I tried
- 6,000 random cases of up to eight requests, with tours, marks, rights, signed licenses, theaters' limits and many ties. Every report was just that of a separate model, which tries every set, day and billing.
- About 100 variations on the nine theaters: the edges of radii, expiry, money and the calendar, repeated and misspelled fields, odd names, and time zones. Also a file that's cut short, doubled, linked or piped, the report as input, and a full disk.
- The library from another project, with hand-written territories, an outdated area and a place from another atlas.
- Size. Nine tours of 100 stops took 0.1 s, 1,000 requests for one premiere 7 s, and 20,000 that don't clash 20 s and 2.3 GB. See also 9 below.

### For the owner to decide
README.md or NOTES.md allows each of these, so I don't count them as bugs. I saw each happen, and each could hurt. Places are the example's, and today is 2027-01-08.

1. **A choice can lose the last dates to a richer unmarked request.** A signed license keeps Ours (marked, 1,000, Chicago, radius 50) and Rich (2,000, Evanston) from October 1 to 10. Both are free only November 1 to 10. Rich gets "Send now", and Ours "No dates are left. Makes way for Rich." If Rich guarantees 500, Ours gets them. Rule 13 in NOTES.md says "never passed over", but holds only for the dates that were asked for. Should choices have the first turns?
2. **A choice that fails isn't pointed out, and protects nothing.** Mark both Lakefront and Elm City, and Elm City is turned down with no sign that it was marked. A marked world premiere (9,000) that overlaps a signed exclusivity by one day loses the premiere to an unmarked request for 100, and is counteroffered a national one. Should the report warn of a mark that it couldn't honor?
3. **A wrong or forgotten distance breaks an exclusivity without warning.** With no distances and `unlisted_farther_than` 250, Evanston is offered the same days as Chicago with radius 50. With 920 typed for Chicago to Milwaukee, Milwaukee is offered beside a radius of 100, though the legs through Evanston add up to 94.
4. **A right doesn't stop a premiere elsewhere, or favor its holder.** Hudson Workshop asks for New York in October 2027 (1,000). A London world premiere in October 2029 (2,000) is offered without asking Hudson, which is moved 732 days. Against Bowery (2,000, same days, exclusive), Hudson is turned down and sent a counteroffer, while it's still to be asked about Bowery.
5. **A right only meets an exclusivity at a listed place.** In the example, Elm City's 50 miles and Hudson's 50 are centered 80 apart, and Elm City is offered. List Stamford, 40 from each, and Hudson has to be asked first.
6. **A request that's entered twice can be licensed twice.** The copy gets "Send now: 10 days later" for a ten-day run, and is in the counteroffers' total. So does a request that's signed but left in `requests`. Two sets of dates from one theater are both offered, and so is a repeated stop.
7. **A counteroffer can open today.** Beside a chosen London run on 2027-01-09, a Chicago world premiere on October 1 gets "Send now: 266 days earlier", which is today. A national premiere would have worked on its own dates. Should there be a least notice?
8. **Names decide who and what is the same.** Two "Civic Theatre"s are offered the same days, one inside the other's exclusivity. If "New England" is listed twice, once with a no-break space, it's two regions and gets two regional premieres.
9. **A crowded season takes minutes.** The 200 single runs below took 125 s and 2.6 GB. The total is right (849,500.00), but a short exact solver in Python found it in 0.2 s. Such cases took 0.4 to 23 s with 150 runs, and under 0.1 s with 100. That's far from the spec's nine theaters, but count it as a bug if you expect hundreds.

```python
import datetime, json, math, random
r = random.Random(1)
towns = [(r.random() * 400, r.random() * 400) for _ in range(60)]
day = lambda n: str(datetime.date(2027, 9, 1) + datetime.timedelta(n))
requests = []
for i in range(200):
    opens, days = r.randrange(300), r.choice([2, 9, 16, 23])
    guarantee, _, town = r.randint(2, 50) * 500, r.random(), r.randrange(60)
    requests.append({"theater": f"T{i}", "guarantee": guarantee, "runs": [{
        "place": f"P{town}", "opens": day(opens), "closes": day(opens + days),
        "exclusive": {"radius": 100, "days_before": 30, "days_after": 30}}]})
print(json.dumps({"places": {"US": {"R": [f"P{i}" for i in range(60)]}}, "requests": requests,
    "distances": [[f"P{i}", f"P{j}", round(math.dist(towns[i], towns[j]))]
                  for i in range(60) for j in range(i)]}))
```

## 2027-01-08, second review, at 636574b

**One bug, of speed.** I found no wrong answer and no panic.

### Bug: 150 single runs can take 47 seconds, where the owner asked for under one
**Input,** with `--today 2027-01-08`:
- A crowded season: the script above, with `Random(2)`, 350 for both 400s, `range(150)` for `range(200)` and `randrange(240)` for `randrange(300)`.
- One town, with a request for each weekend: the script below. No request has more than 12 rivals.

**Right answer.** Offers of 584,500.00 and of 22,000.00, each in under a second. The counteroffers ticket (`git show 23bb97b:TICKET.md`) says "150 single runs should still take under a second, however long their free periods are." An exact solver in Python found the first total in 0.13 s, and the second is every seventh weekend.

**What it did.** Both totals are right, but the season took 47 s and 1.1 GB, and the weekends 11 s and 300 MB. 200 weekends took 74 s and 1.9 GB.

This is the slowness of 9 above, which wasn't weighed against that ticket. README.md and NOTES.md leave its target out. They say that the search has no limit, as an earlier ticket decided, but I count it because the owner has since named this size and time.

```python
import datetime, json
day = lambda n: str(datetime.date(2027, 9, 3) + datetime.timedelta(n))
print(json.dumps({"places": {"US": {"Midwest": ["Chicago"]}}, "requests": [
    {"theater": f"T{i}", "guarantee": 1000, "runs": [{
        "place": "Chicago", "opens": day(7 * i), "closes": day(7 * i + 2),
        "exclusive": {"radius": 10, "days_after": 45}}]} for i in range(150)]}))
```

### What else I tried
- Whole negotiations. In 1,500 random cases of 9 to 25 requests, I signed the offers and "Send now" counteroffers one at a time, in random order, and ran it again after each. None of the 17,199 signings changed another offer, hold or counteroffer, or made signed licenses clash. Declining the rights offered just what had been held, an expired right acted as a declined one, and marking winners changed no outcome.
- About 35 odd forms of the file: nulls, misshapen territories and billings, money as text, a byte-order mark and other encodings. Also runs that close in 9999, and holders who block each other.
- Other kinds of size: every distance among 1,000 towns, 5,000 signed licenses, 2,000 rights, and nine theaters with 30 sets of dates each. Each took under 2 s. See also 15 below.
- I only ran the command, and didn't call the library from another project.

### For the owner to decide
README.md or NOTES.md allows each of these, and I saw each happen. The numbers go on from the first review's.

10. **When one theater drops out, a premiere that's already on offer can be offered again.** Send the example's offers. Cream City says no, so delete it and run again. Lakefront is now offered the world premiere that Elm City was sent, and Elm City is turned down. Marking Elm City keeps its offer, but README.md doesn't say what to do about offers that are sent and not yet signed.
11. **A request that may never be released can take a premiere from one that's ready.** Hudson's right in New York lasts through 2028. Bowery (25,000, New York, October 1 to 31, 2027) and Lakefront (18,000, Chicago, September 10 to October 17) both want the world premiere. Bowery is held, though it opens 15 months before the right ends, and Lakefront gets "Send now: 22 days later, with a lesser billing." Should a counteroffer wait when only a pending request is in its way?
12. **One "no" ends a right for every request.** Once Hudson's right is marked `declined` for Bowery, another theater's New York run a year later is offered without asking, though the right hasn't expired. Should a holder decline one request at a time?
13. **A counteroffer can put one company in two places at once.** A company asks separately for Chicago, October 1 to 10, and London, October 11 to 20. A signed exclusivity covers the Chicago days. London is offered, and Chicago gets "Send now" for October 11 to 20.
14. **A signed tour that destroyed its own premiere stops the whole report.** List under `licensed` a 2026 tour that played Boise and then billed Seattle as a regional premiere. The case is refused until its record is altered, where the same clash between two licenses is only a warning.
15. **A long list of places is slow, even if none is used.** Adding 18,600 towns in 3,100 regions to the example makes it take 4 s. With 40,000 in 4,000 regions it takes 11 s, or 35 s if their names have accents.
