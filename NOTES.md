# Notes

## Open questions
SPEC.md leaves these open. Each is followed by what the program does today.

- **What makes one set of offers better than another?** The largest total guarantee. A premiere has no value beyond its guarantee.
- **May another run open on the same day as a premiere?** Not within its territory. The spec only forbids opening before it, but a shared opening night would give the premiere to two theaters.
- **Does a pending request keep its place?** Yes. It competes like any other, and if it wins, its dates are held. Otherwise a small offer could take its premiere while the holder is still deciding.
- **What does a right of first refusal block?** Any other theater's request with a run in the right's territory, whatever the run's dates. It doesn't block a run outside that territory, even if that run's exclusive area or premiere reaches into it. So a theater next door can be offered an exclusivity that turns the holder down in its own territory, and the holder isn't asked.
- **Does a holder's own request take up its right?** No. It competes on its guarantee. If a request that the right blocks outbids it, that one is pending, and the holder is asked.
- **What if two signed licenses already clash?** They're taken as facts, since their theaters may have agreed to it, and aren't reported. New offers have to respect both.
- **Should a forgotten distance be caught when the others give it away?** It isn't, since `unlisted_farther_than` is taken at its word. With A to B and B to C at 10 miles each, and A to C left out, C is offered a run inside A's 100 exclusive miles. The case could be refused instead.
- **Should suggestions be compatible with each other?** They aren't. Each is the nearest for its own theater, so two theaters can both be told that the same national premiere is left. The later one could be given farther dates instead.
- **Can two theaters share a name?** No. They're taken as one theater, even in different towns, so neither's exclusivity or right binds the other. The case could give each theater an id instead.
- **How many requests must it handle?** The spec has nine, and the search is exact and has no limit. README.md says where it gets slow. It could stop at a time limit instead, without the promise of the best total.

## Rules that must always hold
1. No offered run falls inside another theater's exclusive area and dates, and nobody is offered an exclusivity that another run already breaks.
2. Nothing opens before a promised premiere within that premiere's territory, and no premiere is promised twice.
3. A request blocked by a right of first refusal stays pending until that right is declined or expires, and we're told whom to ask. No holder is asked about a request that its right doesn't block.
4. Every request gets one answer, and nobody is turned down without a real obstacle, even if they guarantee nothing.
5. No other set of compatible requests would guarantee us more.
6. The dates suggested to a theater really work, and no nearer ones do.

## Other rules
- A tour is licensed whole or not at all. Suggested dates move all of its stops by the same number of days.
- A tour's stops aren't checked against each other for overlap, so one that's listed twice is offered as it's written.
- Between sets with the same total, the one with more requests wins, and then the one with the request that's listed first.
- Offers with the same guarantee are ranked in the order that they're listed.
- Between equally near dates, the later ones are suggested.
- A lesser billing is only suggested if its dates are nearer than any that keep the requested terms.
- A request can open today, but not earlier.
- A blocked request stays pending even if it would be turned down anyway, and the report says what's in its way.
- A request that loses to a pending one is turned down, and the report marks that rival as still pending.
- A radius includes its edge, and every period includes its first and last days.
- A theater's requests are separate productions, not alternatives. Its exclusivity doesn't bind it, but it can't be licensed twice for one place and day, and its own earlier run destroys its premiere.
- A case is refused if a tour's stop opens on or before that tour's own premiere, within the premiere's territory.
- Names match whatever their case and outer spaces, in the file and through the library. No two places may share a name, even in different countries.
