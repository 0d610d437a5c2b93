# Stagings

Settles theaters' competing requests to stage a new play. Give it the proposed runs, the distances between their places, and any signed licenses and rights of first refusal. It returns:

- **the licenses to offer,** from the compatible set with the largest total guarantee that your own choices leave possible, ranked by guarantee
- **the holders to ask first,** and the requests that are pending until they answer
- **the nearest workable dates** for those turned down, with what's in their way, and the lesser billing that's left if their premiere is gone
- **counteroffers that can be sent together,** for the requests that are neither offered nor held
- **the signed licenses that clash** with each other, if any do, as a warning that changes no answer and no exit code

It's a Stet library, with a small command that drives it.

## Run it

    stet build
    tmp/main examples/nine-theaters.json --today 2027-01-08

That prints [examples/nine-theaters.txt](examples/nine-theaters.txt). Without `--today` it uses the local date, and `-` reads standard input. It exits with 1 for a mistake in the case, 2 for a wrong option or an unreadable file, and 3 if output was lost.

Nothing is saved, and the program can't know what you've sent. So keep to one rule: **as soon as you send an offer or a counteroffer, move it from `requests` to `licensed`, with the terms that you sent.** Remove it if the theater says no. Whatever is left in `requests` may go to a rival the next time you run it, even if it was offered or held before. The program treats all of `licensed` as signed, and so does the rest of this page.

When a holder passes on one theater, add that theater to the right's `declined_for`, as in `"declined_for": ["Bowery Playhouse"]`. The right stays in force against everyone else, and other rights still block that theater. **A listed theater is released for all of its requests** and counteroffers, even those that you enter later. Only mark the right `"declined": true` when the holder gives it up altogether, since that ends it for everyone. When a holder takes it up, add that production to `licensed` and remove the right. Then run it again. If that production breaks a promise that you've already made, the report begins with "Signed licenses that clash".

Each suggestion works beside what's licensed, offered and held, but two suggestions may clash with each other. Counteroffers never do. They're in the report's last section, in turn: marked requests first, and then the rest, each group by guarantee and then in listed order. Each gets the best that's left: the nearest dates with its own billing, however far off, or else the nearest with a lesser one. Send those marked "Send now". One that waits for a holder keeps its dates, but isn't in the total.

## The case file

[examples/nine-theaters.json](examples/nine-theaters.json) is one to start from. Fields marked ? are optional, and unknown ones are refused.

| Field | What it holds |
|-|-|
| `places` | Place names, by country and then by region. These are the territories of national and regional premieres. |
| `distances`? | Entries such as `["Chicago", "Evanston", 14]`, in whole miles or any other one unit. |
| `unlisted_farther_than`? | Your word that all other pairs of places are more than this far apart (0 if left out). A larger radius needs the distance from its center to every place. |
| `requests` | Each has a `theater`, a `guarantee` and `runs`, one for each stop, and `our_choice`?, `same_weekday`? and `same_billing`?. All guarantees are in one currency. |
| `licensed`? | Productions that are signed, including past ones, and offers that you've sent, in the same form. They need no `guarantee`. |
| `rights`? | Each has a `holder`, a `territory`, `expires`? (its last day), `declined`? and `declined_for`?, a list of theaters' names. A name that matches no request does nothing. |

A case is refused if a place has no listed distance from a radius's center, but two listed distances through a third place add up to that radius or less. For a radius up to `unlisted_farther_than`, **that's the only forgotten distance that's caught.** Any other pair that's left out counts as far, even if three or more distances in a row show that it's near. A listed distance is always taken as given, even if two others add up to less.

A case file is also refused if a request has the same theater and the same stops as a signed license or an earlier request. Stops are the same if their places, opening days and closing days are, in any order, whatever the other terms. **A copy with other dates counts as another production,** so when you move a counteroffer to `licensed`, nothing warns you if its request is left behind with other dates. Two signed copies are only a warning.

A theater is known only by its name, so give namesakes different ones, such as "Civic Theatre, Akron".

A run has a `place`, the days that it `opens` and `closes`, a `premiere`? (`"world"`, `"national"` or `"regional"`) and `exclusive`?, which has a `radius`, `days_before`? and `days_after`?.

Mark any number of requests with `"our_choice": true` to have them offered as they were asked for, whatever they guarantee. The rest are settled around them, and each marked offer ends with "Our choice." On a signed license the mark has no effect. **A mark never breaks a promise:**

- A choice that a right blocks is pending, like any other request. Its dates are held if it would otherwise be offered.
- A choice doesn't get its dates if it opens in the past or clashes with a signed license.
- If choices clash with each other, the compatible set of them with the largest total guarantee goes ahead, whatever the unmarked requests would add.

A choice that doesn't get its dates has its reasons and suggestions in the usual way, and its turn at a counteroffer comes before any unmarked request's.

Three optional fields say what a theater can take. They limit its suggestions and its counteroffer, and never change which requests are offered, pending or turned down.

- A run's `free` lists the periods when its stage is free, such as `[["2028-02-01", "2028-02-29"]]`. The run can only move to those days and the ones that it asked for. Without the field every day is free, and with `[]` it can't move.
- A request's `"same_weekday": true` lets it move by whole weeks only.
- A request's `"same_billing": true` rules out a lesser billing.

A right's territory is `"world"`, `{"country": "US"}`, `{"region": ["US", "Midwest"]}` or `{"around": ["New York", 50]}`.

## The library

In your own project, run `stet add DIR plays/stagings`, where DIR is this folder, and write `import plays/stagings`. [stagings.stet](stagings.stet) lists all that you can use.

Build places with an `Atlas`, put it in a `Case` with the `Production`s and `Right`s, and call `stagings.settle`. It reads no files and no clock. [examples/two_theaters.stet](examples/two_theaters.stet) is a whole program that does so. `parse_case` reads a `Case` from JSON, and `report_text` words the answer. Only `parse_case` refuses a production that's entered twice, and `settle` takes each copy as a production of its own. A `Settlement` has a `Decision` for each request, and a `SignedClash` for each signed license that clashes with one listed before it.

A `Run`'s `free` is a list of `Period`s, and a `Production` has `our_choice`, `same_weekday` and `same_billing`. A `Right`'s `declined_for` is a list of `Theater`s. `Settlement.counteroffers` has a `Counteroffer` for each turn, with its `terms` (none if no dates are left), the rights that it `waits_for`, and the earlier counteroffers that it `makes_way_for`. Ask `can_be_sent()` before you send one. `counteroffer_total()` adds up those that can be.

`settle` fails with an `AtlasError` if the case doesn't agree with its atlas: a place comes from another atlas, a country or a region has no place in it, or an area from `Atlas.around` has been outdated by a place or a distance that was added later. To mend the last, take the area again. `Atlas.around` fails if its radius needs a distance that's missing, and so does `settle` if the radius has come to need one since. `Atlas.add_distance` also fails for a place from another atlas.

## What's proved, and what's tested

These are proved of the library's answer. A request is *held* if it's pending and its dates are kept for it. A production is *going ahead* if it's signed, offered or held. Two productions *clash* if one breaks the other's exclusivity or premiere, or if they book one theater twice for the same place and day.

**Exclusivities and premieres**

- No offered or held run falls inside the exclusive area and dates of another theater's production that's going ahead. Its own exclusivity is kept in the same way.
- No offered or held run opens on or before a premiere that's going ahead, within that premiere's territory. Its own premiere is kept in the same way, so it's never promised one that another has.
- Every clash between two signed licenses is reported, and none that isn't real. Each comes under the license that's listed later, in listed order.

**Rights of first refusal**

- A request is pending exactly when it would play, or be exclusive, at a place where another theater's right is in force and hasn't been declined for its theater. A premiere that's billed elsewhere isn't blocked, though it can be in the holder's way.
- The holders to ask are exactly those whose rights block a request. Each such right is listed once, with just the requests that it blocks.

**Who gets their dates**

- Every request gets one decision, and no offer opens in the past.
- A request is only turned down if it opens in the past or clashes with something that's going ahead, even if it guarantees nothing.
- A marked request is offered or held, unless it opens in the past, or clashes with a signed license or with another marked request that's going ahead. If marked requests clash, no workable set of them guarantees more than those that go ahead.
- No other way of settling the rest around those choices guarantees more, or as much with more requests. Held requests count here as if they were offered.
- Offers are ranked by guarantee. Their total leaves out held requests, so it can be less than other offers would have brought.
- A refusal names every production that's in the way and no other. It says rightly whether each is signed, offered or held, and gives at least one reason for each. Every reason is true.

**Suggestions**

Dates *work* if they aren't in the past, clash with nothing that's going ahead, and are ones that the theater can take. A pending request still has to wait for its holders. A tour's stops all move together.

- No suggestion or counteroffer has a day, a weekday or a billing that the theater has ruled out.
- The suggested dates are the nearest that work, and later ones win a tie. If none are suggested, none would work.
- A lesser billing is suggested exactly when it allows nearer dates than the requested billing does, or the only ones. Its dates are the nearest that work with any lesser billing. No billing is raised, and no other term changes.

**Counteroffers**

- Each request that's neither offered nor held gets one turn. Marked requests go before all unmarked ones, and in each group the largest guarantee goes first.
- A marked request gets the counteroffer that it would if no unmarked request had one, and never makes way for one of theirs. It still has to fit beside unmarked requests that are offered or held.
- No counteroffer opens in the past, or clashes with another or with anything that's going ahead. It changes only dates and billings, and raises no billing.
- Each is the best that's left in its turn: the nearest dates that work with the requested billing, or else the nearest with a lesser one, where each stop has the best billing that's left. Later dates win a tie. A request only goes without if nothing works.
- A counteroffer waits for exactly the rights that block its request. The total counts just those that have dates and wait for nobody.

**Places and distances**

- A radius covers exactly the places whose listed distance is within it. It's refused exactly when it needs a missing distance: one that `unlisted_farther_than` doesn't vouch for, or that two listed distances put within it.
- So no offered or held run breaks an exclusive radius that the listed distance shows it to be inside. If that distance is missing, two listed ones that show it count too.
- A distance holds both ways, joins two of the atlas's own places, and isn't changed or lost when more is added.
- An atlas has one spelling for each name. A country or a region covers its places however it's capitalized.
- `settle` fails exactly when the case doesn't agree with its atlas, as "The library" describes.

**The case file**

- No case that's read from a file has a request with the same theater and stops as a signed license or an earlier request. That other files aren't refused for this, and which name the message gives, are only tested.

The claims are in src/settlement.stet, src/atlas.stet and src/case_file.stet, and src/promises.stet defines their terms.

**Where the proofs stop.**

- Apart from the one about the file, they start at a `Case` and end at a `Settlement`. They don't rule out a panic or a search that takes too long.
- They take your places, distances and `unlisted_farther_than` as true. A wrong or forgotten distance can still break an exclusivity or get past a right.
- They only know the places that you list. If an exclusive radius overlaps a holder's territory where you've listed no place, the holder isn't asked.
- They rely on Stet's `unicode.name_key` to say which names match.

**Checked at run time.** Whenever one is made, a run mustn't close before it opens, a free period mustn't end before it starts, a production needs a run and mustn't destroy its own premiere, and a case's guarantees mustn't be too large to add up. The library panics otherwise, and the command refuses the file.

**Only tested.** These have tests and no proof:

- that a place is no distance from itself, so that a radius always covers its own center
- the remaining ties: between sets of the same total and size, sets of clashing choices with the same total, equal offers, turns with equal guarantees, and equally near dates for a suggestion with a lesser billing
- that a refusal lists every clash with a rival, and not just one
- which place is named when several distances are missing
- that each stop of a suggestion with a lesser billing gets the best one that's left
- which of the earlier counteroffers a request is said to make way for
- that `can_be_sent()`, and so "Send now", is only for a counteroffer that has dates and waits for nobody
- the rest of reading the file, finding the local date, wording the report and the exit codes

src/model.tests also compares whole settlements with a model that tries every set of requests and every day.

The search is exact and has no limit, so it can take exponential time. Nine theaters are settled at once. Of 1,000 generated seasons of 150 single runs, half took 0.02 seconds or less and the slowest 0.4. Crowded seasons of 200 took up to 0.2. test/large.py, which needs Python 3, holds some sixty of them to their time. More crowding can still be slow: 300 single runs within eight months took 28 seconds and 1.2 GB, and 100 four-stop tours took from 0.1 seconds to 7, when all of them played on the same days. The length of a free period costs nothing, but their number does: 150 runs with 1,000 periods each took up to 0.4 seconds and 300 MB. Signed licenses are compared pair by pair, so 2,000 took under 0.1 seconds and 20,000 about 4.
