# Notes

## Open questions about the spec
- **May a box be put back in another slot?** Here a container has one position for its whole trip. A box that's lifted to reach another goes back where it was, so the plan has to refill the slot beneath it at that port. If it doesn't, the box is unsupported on the next leg and the plan is refused.
- **Is a short box on a long one fully supported?** Here it is, and so is a long box across two long ones: support means that each slot beneath is filled. Real corner castings allow neither, so this may need to be stricter.
- **Which violations refuse a plan?** The spec names only support. Here a slot that the ship lacks, or that's already taken, refuses it too. Weight, power and separation are reported, and the plan is still saved, so that it can be worked on.
- **How far is "apart"?** Here each line of the ship's table gives a distance in slots, which is the same along, across and up.
- **How does a long box load its two stacks?** Here each bears half of it.
- **Are there hatch covers?** The spec has none, so a bay and a row have one stack, from the hold up.

## Rules that must always hold
1. No saved plan has a container without full support beneath it, on any leg, even after the ship is edited.
2. No saved plan has two containers in one slot, or one outside the ship. A long container takes both of its slots.
3. A report never passes an overweight stack, or a refrigerated box without power.
4. A report never passes cargo that's too close, measured from either end of a long container.
5. A box counts as one extra move at a port, however many it blocks, and only if it's in the way.
6. A slot that's offered for an extra container is legal on every leg of its trip, and no legal slot is left out.
7. Only the fleet office changes a ship, and no planner changes another's plan.
