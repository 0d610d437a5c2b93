# Notes

## Open questions
None.

## Rules that must always hold
1. No offered run falls inside another theater's exclusive area and dates, and nobody is offered an exclusivity that another run already breaks.
2. Nothing opens before a promised premiere within that premiere's territory, and no premiere is promised twice.
3. A request blocked by a right of first refusal stays pending until that right expires, or is declined for its theater or for everyone, and we're told whom to ask. No holder is asked about a request that its right doesn't block.
4. Every request gets one answer, and nobody is turned down without a real obstacle, even if they guarantee nothing.
5. No other way of settling the rest around our choices would guarantee us more. If none is marked, no other set of compatible requests would.
6. The dates suggested to a theater really work, and no nearer ones that it can take do.
7. Every clash between two signed licenses is reported, and none that isn't real.
8. Nobody is offered a run or an exclusivity in a holder's territory while its right is in force, unless that holder has declined for that theater.
9. No offered run falls inside another theater's exclusive radius and dates, where one listed distance or two show it to be inside. Two only count where the direct one isn't listed, since a listed distance is always taken as given.
10. Every offer, held request and counteroffer could be signed together, without breaking anyone's exclusivity or premiere.
11. No theater is suggested or counteroffered dates or a billing that it has ruled out.
12. Each theater gets the best counteroffer that's left in its turn, and none is to be sent while a right blocks it.
13. Our choice is never passed over for the sake of a larger guarantee from requests that we haven't marked.
14. Our choice never makes way for a counteroffer to a request that we haven't marked.
15. A case file that repeats a request, or lists it as signed too, gets no report.

## Other rules
- The best set is the one with the largest total guarantee that our choices leave possible. A premiere has no value beyond its guarantee.
- A mark never outranks rules 1 to 3, 8 or 9. A choice is pending if a right blocks it, and doesn't get its dates if it opens in the past or clashes with a signed license.
- Choices that clash with each other are settled first, as if they were the only requests, so an unmarked request never decides between them, even in a tie.
- A choice that doesn't get its dates keeps no other request from getting its own.
- "Our choice." is only printed under "Licenses to offer", and not for a request that's pending, turned down or counteroffered.
- The search is exact, and has no limit on its size or its time. A season of 150 single runs should take under a second, however long their free periods are, and one of 200 a few seconds at most.
- A shared opening day destroys a premiere, within that premiere's territory.
- A right in force blocks the request of any other theater that it isn't declined for, whatever its dates, if one of its runs is in the right's territory, or has an exclusive area that shares one of the case's places with it. A premiere alone, billed outside the territory, isn't blocked.
- `declined_for` belongs to one right, so a holder's other rights still block a listed theater. A blank name in it is refused, as it is anywhere.
- A pending request competes like any other, and if it wins, its dates are held.
- A holder's own request competes on its guarantee, and doesn't take up its right. That right never blocks it.
- Each suggestion is worked out alone, so two may clash, or be told that the same premiere is left.
- A theater is known by its name alone. Namesakes are one theater, even in different towns.
- A clash between signed licenses is only a warning, and new offers have to respect both. Every kind counts, past or future, but having opened in the past isn't one. It's reported under the license that's listed later, in listed order.
- A tour is licensed whole or not at all. Suggested dates move all of its stops by the same number of days.
- A tour's stops aren't checked against each other for overlap, so one that's listed twice is offered as it's written.
- Between sets with the same total, the one with more requests wins, and then the one with the request that's listed first.
- Offers with the same guarantee are ranked in the order that they're listed.
- Between equally near dates, the later ones are suggested.
- A lesser billing is only suggested if its dates are nearer than any that keep the requested terms.
- A request can open today, but not earlier.
- A blocked request stays pending even if it would be turned down anyway, and the report says what's in its way.
- A request that loses to a pending one is turned down, and the report marks that rival as still pending.
- A case is refused if a radius needs a distance that's left out, in a request, a signed license or a right, even one that has ended. The message names the first place, in the order of `places`, whose distance is needed, whether because of `unlisted_farther_than` or of two listed distances.
- A radius includes its edge, and every period includes its first and last days.
- A theater's requests are separate productions, not alternatives. Its exclusivity doesn't bind it, but it can't be licensed twice for one place and day, and its own earlier run destroys its premiere.
- A file that has a production twice is refused with "THEATER: the same production is entered twice", as the first request that's a repeat spells the name. Any other mistake in the file is reported first. A tour that lists a stop twice isn't the same as one that lists it once.
- A case is refused if a tour's stop opens on or before that tour's own premiere, within the premiere's territory.
- Names match whatever their case and outer spaces, in the file and through the library. No two places may share a name, even in different countries.
- `free`, `same_weekday` and `same_billing` limit suggestions and counteroffers. They never change which requests are offered, pending or turned down, and on a signed license they're checked but have no effect.
- Every day of a moved run must be in one of its free periods, or be a day that this run asked for. Its exclusive days needn't be. Periods may come in any order, touch or overlap, but one that ends before it starts is refused.
- A run with no `free` is always free. With an empty list it can't move, but may still get a lesser billing on its own dates.
- Each request that's neither offered nor held gets one turn at a counteroffer. Marked requests go before all unmarked ones. In each group the largest guarantee goes first, and equals go in listed order. No earlier counteroffer is moved to make room.
- A counteroffer keeps the requested billing if any dates that the theater can take allow that, however far off. Otherwise it takes the nearest dates that a lesser billing allows, with the best billing that's left for each stop. The guarantee and the exclusivity never change.
- A blocked request's counteroffer keeps its dates against later ones, but waits for the same holders, and isn't in the total.
- A request makes way for each earlier counteroffer that clashes with the one that it would get if its turn were first, even one to its own theater. If it would get none even then, it makes way for nobody.
