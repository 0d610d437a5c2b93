# Stagings

Several theaters want to stage your new play. A premiere can only be promised once, one theater's exclusive territory shuts out its neighbors, and some theaters have a right of first refusal. Stagings works out which licenses to offer for the largest total guarantee, whom to ask first, and what to propose to everyone else. It's a Stet library, with a small command that drives it.

## Run it

Save this case as `case.json`. Three theaters are asking, and a fourth has first refusal around New York.

```json
{
  "places": {"US": {"Midwest": ["Chicago", "Evanston"], "Northeast": ["New York"]}},
  "distances": [["Chicago", "Evanston", 14]],
  "unlisted_farther_than": 250,
  "rights": [{"holder": "Hudson Workshop", "territory": {"around": ["New York", 50]}}],
  "requests": [
    {"theater": "Lakefront Rep", "guarantee": 18000, "runs": [
      {"place": "Chicago", "opens": "2027-09-10", "closes": "2027-10-17", "premiere": "world",
       "exclusive": {"radius": 100, "days_after": 30}}
    ]},
    {"theater": "Sheridan Road Studio", "guarantee": 1500, "runs": [
      {"place": "Evanston", "opens": "2027-11-05", "closes": "2027-11-14"}
    ]},
    {"theater": "Bowery Playhouse", "guarantee": 25000, "runs": [
      {"place": "New York", "opens": "2028-03-03", "closes": "2028-04-16"}
    ]}
  ]
}
```

Then build the program and run it.

```sh
stet build
tmp/main case.json --today 2027-01-08
```

It prints this report.

```text
As of 2027-01-08

Licenses to offer, guaranteeing 18,000.00 in all
  1. Lakefront Rep, guarantee 18,000.00
    Chicago, 2027-09-10 to 2027-10-17, world premiere
      exclusive in Chicago, Evanston, from 0 days before to 30 days after

Holders to ask first
  Hudson Workshop, whose right in New York doesn't expire, about Bowery Playhouse

Pending
  Bowery Playhouse, guarantee 25,000.00
    New York, 2028-03-03 to 2028-04-16
    Waits for Hudson Workshop. Its dates are held.

Turned down
  Sheridan Road Studio, guarantee 1,500.00
    Evanston, 2027-11-05 to 2027-11-14
    Its run in Evanston would break the exclusivity of the world premiere in Chicago by Lakefront Rep (offered).
    Nearest workable dates, 12 days later:
      Evanston, 2027-11-17 to 2027-11-26

Counteroffers, guaranteeing 1,500.00 in all
  Sheridan Road Studio, guarantee 1,500.00
    Evanston, 2027-11-17 to 2027-11-26
    Send now: 12 days later.
```

Lakefront can have its license now. Bowery is *pending* until Hudson answers. It competes like any other request, and since it fits, its dates are *held*. Sheridan Road is too near Lakefront, but could play 12 days later. There's a larger case in [examples/nine-theaters.json](examples/nine-theaters.json), with [its report](examples/nine-theaters.txt).

Without `--today` the command uses the local date, and `-` reads the case from standard input. It exits with 1 for a mistake in the case, 2 for a wrong option or an unreadable file, and 3 if output was lost.

## What to do next

If you prefer a theater to the one that won, mark its request with `"our_choice": true` and run it again. Then ask the holders that the report lists, and send the offers and the counteroffers that say "Send now". All of those can be signed together. The dates under "Turned down" are each worked out alone, so two of them may clash.

Nothing is saved, and the program can't know what you've sent. So **as soon as you send an offer or a counteroffer, move it from `requests` to `licensed`, with the terms that you sent.** Whatever is left in `requests` may go to a rival next time, even if it was offered or held before.

After each answer, edit the case and run it again.

| The answer | What to do |
|-|-|
| A theater says yes. | Leave it in `licensed`. |
| A theater says no. | Remove it from `licensed`. |
| A theater can't take those dates or that billing. | Put its original request back in `requests`, in place of what you sent. Say what it can take, with `free`, `same_weekday` or `same_billing`. |
| A holder passes on one theater. | Add that theater to the right, as in `"declined_for": ["Bowery Playhouse"]`. That releases all of the theater's requests, even later ones, from that one right. |
| A holder gives up its right altogether. | Mark the right `"declined": true`, which ends it for everyone. |
| A holder takes up its right. | Add its production to `licensed`, and remove the right. If that breaks an earlier promise, the report begins with "Signed licenses that clash". That's only a warning, and the exit code is still 0. |
| A holder doesn't answer. | Wait. The right ends by itself after its `expires` day, if it has one. |

## What's proved, and what's tested

A production is *going ahead* if it's licensed, offered or held. Two productions *clash* if one breaks the other's exclusivity or premiere, or if they book one theater twice for the same place and day. Dates *work* if they aren't in the past, clash with nothing that's going ahead, and are ones that the theater can take.

**These are proved** of the library's answer, for every case:

- **Promises are kept.** Nothing that's offered or held opens in the past, or clashes with anything else that's going ahead. So no such run falls inside another theater's exclusive area and dates, and none opens on or before a premiere within that premiere's territory. Every clash between two licenses is reported, and none that isn't real.
- **Holders are asked first.** A request is pending exactly when it would play, or be exclusive, at a place where another theater's right is in force and hasn't been declined for it. Each such right is listed once, with just the requests that it blocks.
- **Marked requests come first.** One is offered or held unless it opens in the past, or clashes with a license or with another marked request that's going ahead. No workable set of marked requests guarantees more than those that go ahead. None makes way for an unmarked request's counteroffer.
- **The best set wins.** No other way of settling the rest around the marked requests guarantees more, or as much with more requests, counting held requests as offered. Offers are ranked by guarantee. Their total leaves out held requests, so it can be less than other offers would have brought.
- **Refusals are fair.** Every request gets one decision, and is only refused if it opens in the past or clashes with something that's going ahead. A refusal names just the productions that are in the way, says rightly whether each is licensed, offered or held, and gives true reasons.
- **Suggested dates are the nearest that work,** and later ones win a tie. If none are suggested, none would work. A lesser billing is suggested exactly when it allows nearer dates, or the only ones, and then no other billing allows nearer.
- **Counteroffers fit together.** Each request that's neither offered nor held gets one turn, with marked ones first and then by guarantee. It gets the nearest dates that are left with its own billing, however far off, or else the nearest with a lesser one, at the best billing that's left for each stop. No counteroffer clashes with another, or with anything that's going ahead. Each waits for exactly the rights that block its request, and the total counts just those that have dates and wait for nobody.
- **Terms are respected.** A suggestion or a counteroffer moves all of a tour's stops together, may lower a billing, and changes nothing else. It never has a day, a weekday or a billing that the theater has ruled out.
- **The map is followed.** A radius covers exactly the places whose listed distance is within it, and is refused exactly when it needs a missing distance. Distances hold both ways and are never lost, each name has one spelling, and a country or a region covers its places however it's capitalized. `settle` fails exactly when the case doesn't agree with its atlas.
- **Repeats are caught.** No case that's read from a file has a request with the same theater and stops as a license or an earlier request.

Apart from the last, the proofs start at a `Case` and end at a `Settlement`. They don't rule out a panic or a long search. They take your places and distances as true, and rely on Stet's `unicode.name_key` to say which names match. The main claims are in src/settlement.stet, src/proofs/settlement.stet, src/answer.stet, src/atlas.stet and src/case_file.stet, and src/promises.stet defines their terms.

**These are only tested:**

- The rest of reading the file is only tested, including that other files aren't refused as repeats. So are the local date, the wording of the report and the exit codes.
- The remaining ties are only tested. They're between equally good sets, equal offers, turns with equal guarantees, and equally near dates for a suggestion with a lesser billing.
- Tests show that a refusal lists every clash with a rival, and that each stop of a suggestion with a lesser billing gets the best one that's left.
- Tests show whom a counteroffer is said to make way for, and that `can_be_sent()`, and so "Send now", is only for one that has dates and waits for nobody.
- Tests show that a radius covers its own center, and which place is named when several distances are missing.

src/model.tests also compares whole settlements with a model that tries every set of requests and every day.

## Known limits

- A mark that can't be honored isn't pointed out.
- There's no least notice, so a counteroffer can open today.
- A counteroffer can say "Send now" when only a pending request is in its way.
- One company's separate requests can be given two places on the same days.
- A signed tour that destroyed its own premiere is refused, where two signed licenses would only get a warning.
- A copy with other dates counts as another production. So if you put a counteroffer in `licensed` and leave its request behind, nothing warns you.
- A theater is known only by its name, so give namesakes different ones, such as "Civic Theatre, Akron".
- A no-break space inside a name makes it another name.
- A wrong or forgotten distance can break an exclusivity or get past a right. A listed distance is always taken as given, and a missing one is only caught as "The case file" describes.
- A right only meets an exclusive radius at a place that you've listed. It doesn't block a premiere elsewhere, even one that's in the holder's way.
- The search is exact and has no limit. Expect nine theaters to be settled at once, 150 single runs in under a second, however long their free periods are, and 200 in a few seconds at most. A season that's more crowded than that, or has a hundred tours, can take far longer and use over a gigabyte.
- Tens of thousands of places take seconds, and so do tens of thousands of licenses.

## The case file

Fields marked ? are optional, and unknown ones are refused.

| Field | What it holds |
|-|-|
| `places` | Place names, by country and then by region. These are the territories of national and regional premieres. |
| `distances`? | Entries such as `["Chicago", "Evanston", 14]`, in whole miles or any other one unit. |
| `unlisted_farther_than`? | Your word that all other pairs of places are more than this far apart (0 if left out). |
| `requests` | Each has a `theater`, a `guarantee`, `runs`, `our_choice`?, `same_weekday`? and `same_billing`?. All guarantees are in one currency. |
| `licensed`? | Productions that are signed, including past ones, and offers that you've sent, which count as signed. They're written as requests are, but need no `guarantee`. |
| `rights`? | Each has a `holder`, a `territory`, `expires`? (its last day), `declined`? and `declined_for`?, a list of theaters' names. A name that matches no request does nothing. |

**A run** has a `place`, the days that it `opens` and `closes`, a `premiere`? (`"world"`, `"national"` or `"regional"`), `free`? and `exclusive`?, which has a `radius`, `days_before`? and `days_after`?. A tour has a run for each stop, and is licensed whole or not at all.

**A right's territory** is `"world"`, `{"country": "US"}`, `{"region": ["US", "Midwest"]}` or `{"around": ["New York", 50]}`.

**What a theater can take** limits its suggestions and its counteroffer. It never changes which requests are offered, pending or turned down.

- A run's `free` lists the periods when its stage is free, such as `[["2028-02-01", "2028-02-29"]]`. The run can only move to those days and the ones that it asked for. Without the field every day is free, and with `[]` it can't move.
- `"same_weekday": true` lets a request move by whole weeks only.
- `"same_billing": true` rules out a lesser billing.

**Marked requests** have `"our_choice": true`, and there can be any number of them. They're offered as they were asked for, whatever they guarantee, and each such offer ends with "Our choice." A mark never breaks a promise. A marked request is pending if a right blocks it, and doesn't get its dates if it opens in the past or clashes with a license. If marked requests clash with each other, the compatible set of them with the largest total guarantee goes ahead. On a license the mark has no effect.

**A case is refused** in each of these events:

- A radius needs a distance that isn't listed. One that's larger than `unlisted_farther_than` needs the distance from its center to every place. Any other only needs it for a place that two listed distances, through a third place, put within the radius.
- A request has the same theater and the same stops as a license or an earlier request. Stops are the same if their places and days are, in any order, whatever the other terms. Two signed copies are only a warning.
- A production has no run, a run or a free period ends before it starts, a tour destroys its own premiere, or the guarantees are too large to add up.

## The library

In your own project, run `stet add DIR plays/stagings`, where DIR is this folder, and write `import plays/stagings`. [stagings.stet](stagings.stet) lists all that you can use, and [examples/two_theaters.stet](examples/two_theaters.stet) is a whole program.

Build places with an `Atlas`, put it in a `Case` with the `Production`s and `Right`s, and call `stagings.settle`. It reads no files and no clock. `parse_case` reads a `Case` from JSON, and `report_text` words the answer. Only `parse_case` refuses a repeat, and `settle` takes each copy as a production of its own. The last group of mistakes above is checked whenever such a value is made, and the library panics on them.

A `Settlement` has a `Decision` for each request, a `SignedClash` for each license that clashes with an earlier one, and a `Counteroffer` for each turn. That has its `terms` (none if no dates are left), the rights that it `waits_for`, and the earlier counteroffers that it `makes_way_for`. Ask `can_be_sent()` before you send one. `counteroffer_total()` adds up those that can be.

`settle` fails with an `AtlasError` if a place comes from another atlas, a country or a region has no place in it, or a radius needs a missing distance. It also fails if an area from `Atlas.around` has been outdated by a place or a distance that was added later, so take the area again. `Atlas.around` itself fails for a missing distance, and `Atlas.add_distance` for a place from another atlas.
