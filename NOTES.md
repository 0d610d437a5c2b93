# Notes

## Open questions
None.

## Rules that must always hold
1. No offered run falls inside another theater's exclusive area and dates, and nobody is offered an exclusivity that another run already breaks. A run is inside a radius if its listed distance shows that, or, where that isn't listed, if two listed distances do.
2. Nothing opens before a promised premiere within that premiere's territory, and no premiere is promised twice.
3. A request for a run or an exclusivity where another theater holds a right of first refusal stays pending until that right expires, or is declined for its theater or for everyone, and we're told whom to ask. No holder is asked about a request that its right doesn't block.
4. Every request gets one answer, and nobody is turned down without a real obstacle, even if they guarantee nothing.
5. No other way of settling the rest around our choices would guarantee us more. If none is marked, no other set of compatible requests would.
6. Our choice is never passed over for a larger guarantee from requests that we haven't marked, and never makes way for a counteroffer to one of them.
7. The dates suggested to a theater really work, and no nearer ones that it can take do. It's never suggested or counteroffered dates or a billing that it has ruled out.
8. Every offer, held request and counteroffer could be signed together, without breaking anyone's exclusivity or premiere.
9. Each theater gets the best counteroffer that's left in its turn, and none is to be sent while a right blocks it.
10. Every clash between two signed licenses is reported, and none that isn't real.
11. A case file that repeats a request, or lists it as signed too, gets no report.

## Other rules
- A premiere has no value beyond its guarantee.
- Ties go by listed order: between sets with the same total and size, offers with the same guarantee, and turns with the same guarantee.
- Choices that clash are settled as if they were the only requests, so an unmarked request never decides between them, even in a tie. A choice that doesn't get its dates keeps no other request from getting its own. "Our choice." isn't printed for one that's pending, turned down or counteroffered.
- A right in force blocks a request whatever its dates, even if it would be turned down anyway, and the report then says what's in its way. A request that loses to a held one is turned down, and that rival is marked as still pending.
- A holder's own request competes on its guarantee, and doesn't take up its right.
- A theater's requests are separate productions, not alternatives. Its exclusivity doesn't bind it, but its own earlier run destroys its premiere.
- A tour's stops aren't checked against each other for overlap. One that's listed twice is offered as it's written, and that tour isn't a repeat of one that lists it once.
- A radius includes its edge, and every period includes its first and last days.
- Free periods may come in any order, touch or overlap, and a moved run's exclusive days needn't be in them. A run that can't move may still get a lesser billing on its own dates. On a signed license, `free`, `same_weekday` and `same_billing` are checked but have no effect.
- No earlier counteroffer is moved to make room for a later one, even if it waits for a holder. Between equally near dates, a counteroffer takes the later.
- A request makes way for each earlier counteroffer that clashes with the one that it would get if its turn were first, even one to its own theater. If it would get none even then, it makes way for nobody.
- Signed licenses that clash are reported under the one that's listed later, in listed order, whether they're past or future. Having opened in the past isn't a clash. New offers have to respect both.
- A missing distance refuses a case even if the radius is in a signed license, or in a right that has ended. The message names the first place, in the order of `places`, whose distance is needed.
- A repeat is refused with "THEATER: the same production is entered twice", as the first request that's a repeat spells the name. Any other mistake in the file is reported first.
- Names match whatever their case and outer spaces, in the file and through the library. A blank name is refused, and no two places may share a name, even in different countries.
