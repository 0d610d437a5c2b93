# Notes

## Open questions
SPEC.md leaves these open. Each is followed by what the program does today.

- **What makes one set of offers better than another?** The largest total guarantee. A premiere has no value beyond its guarantee.
- **May another run open on the same day as a premiere?** Not within its territory. The spec only forbids opening before it, but a shared opening night would give the premiere to two theaters.
- **Does a pending request keep its place?** Yes. It competes like any other, and if it wins, its dates are held. Otherwise a small offer could take its premiere while the holder is still deciding.
- **What does a right of first refusal block?** Any other theater's request with a run in the right's territory, whatever the run's dates. It doesn't block a run outside that territory, even if that run's exclusive area or premiere reaches into it.

## Rules that must always hold
1. No offered run falls inside another theater's exclusive area and dates, and nobody is offered an exclusivity that another run already breaks.
2. Nothing opens before a promised premiere within that premiere's territory, and no premiere is promised twice.
3. A request blocked by a right of first refusal stays pending until that right is declined or expires, and we're told whom to ask.
4. Every request gets one answer, and nobody is turned down without a real obstacle.
5. No other set of compatible requests would guarantee us more.
6. The dates suggested to a theater really work, and no nearer ones do.
