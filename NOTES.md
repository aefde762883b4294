# Notes

## Open questions
SPEC.md is a brief, so these were decided without the owner.

- **Which rules can a designer write?** They set the numbers (die, hit rolls, armor, fleeing, terrain)
  in one fixed order of play. There's no scripting, and no rerolls or critical hits.
- **What is a stalemate?** A battle that can never end, or that's still on after the designer's last
  round. A battle that the server had no time to finish is unresolved, and never a stalemate.
- **Does an enemy's retreat count toward a target chance?** Yes: the target is the chance of holding
  the field.
- **Who may ask?** Anyone who can reach the port. There's no sign-in, so it belongs on the designer's
  machine or the studio's network.
- **Does a target of 100 mean certainty?** No. A target is compared with the chance rounded to four
  places, so 99.99996 reaches 100. Six orcs "reach" it against one, though they can still lose. The
  alternative is to require that nothing else can happen, which few battles would meet.
- **Is the most work that a question may ask for enough?** It's 20,000,000 steps. That leaves 100
  against 100, with `hit_on` 4 and `armor` 3, 97% unresolved, and a search from 1 against 70 of them
  gives up just short of its target. A higher limit would finish those, and make floods cost more.
- **Should losses be shown for a battle that's mostly unresolved?** They are, as the losses so far,
  which can be 0 for a battle that's sure to kill someone. The alternative is to leave them out.
- **Should an editor's newest question replace its older ones?** No, they're answered in order. So an
  editor that sends every frame of a drag gets stale odds for seconds, and may get `busy` for the
  position that it ends on. Dropping the older ones would suit a drag, but not a batch.

## Rules that must always hold
1. The chances add up to exactly one hundred percent, and none is negative.
2. The odds are the ones that my dice rules give. What the server didn't finish working out is shown
   as unresolved, and never as a victory, a retreat or a stalemate.
3. The same question always gets the same answer.
4. If the rules favor neither side, swapping the armies swaps their odds, to the last digit.
5. If I'm told that some reinforcements reach my target, they do, and no fewer would.
6. No datagram can stop the server or keep it working without end.

## Other rules that a user would notice
- No roll always hits or always misses, so terrain or armor can make a wound certain or impossible.
- A wounded unit fights at full strength and isn't a loss. Nor is one that flees, and there's no pursuit.
- A force with no units loses at once, and two such forces count as both destroyed.
- If several numbers of losses are equally likely, the smallest is reported.
- A chance may be off by up to 0.000003, so that the total is exact and equal sides stay equal.
- A misspelled or unknown member is refused, and never ignored.
- A whole number can't be written with a point, so a `count` of 3.0 is refused.
- A refusal has no `id` if the datagram isn't valid JSON, or repeats a member.
- There's no reply to a datagram that doesn't begin as a JSON object does, that has an `error` member,
  or that's too short for its refusal to fit in four times its size.
- A question gets `busy` at once if there are already 64 in progress from its socket, 512 from its
  machine's address or 2,048 in all. It also gets `busy` if it isn't answered in 10 seconds.
- A machine's questions run one for each of the server's cores, so editors that share an address can
  keep each other waiting.
