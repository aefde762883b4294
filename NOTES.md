# Notes

## Rules that must always hold
1. The chances add up to exactly one hundred percent, and none is negative, at any `places`.
2. The odds are the ones that my dice rules give. What the server didn't finish working out is shown
   as unresolved, and never as a victory, a retreat or a stalemate.
3. The same question always gets the same answer.
4. If the rules favor neither side, swapping the armies swaps their odds, to the last digit.
5. If I'm told that some reinforcements reach my target, they do, and no fewer would. The
   `reinforce.chance` that's written meets the target just when the status is `reached`.
6. No datagram can stop the server or keep it working without end.
7. One machine's slow searches don't hold up another machine's duel.
8. If the work limit cut nothing short, a higher limit gives the question the same reply, and no more
   slowly.
9. One die never harms more than one unit, so a side never loses more units in a round than there were
   dice rolled at it.
10. On an idle server, even the slowest question gets an answer, and not `busy`, whatever its weapons.
11. Fewer `places` never mislead. A question without `places` gets the same reply as with 6, which has the
    full figures. A shortened chance is less than 2, in its last place, from its full figure. A 0 stays 0,
    an `unresolved` that isn't 0 never becomes 0, and no chance below 99.99995 becomes 100, not even a
    search's.

## Other rules that a user would notice
These are the ones that neither SPEC.md nor README.md gives.

**Battles**
- No roll always hits or always misses, so terrain or armor can make a wound certain or impossible.
- A critical hit deals its own `damage` even if that's less than the kind's. If its `on` is above the
  die's faces, it never happens.
- A unit's `range` lengthens the approach even if it has no dice, or dies before they meet.
- A wounded unit fights at full strength and isn't a loss. Nor is one that flees, and there's no pursuit.
- A force with no units loses at once, and two such forces count as both destroyed.
- If several numbers of losses are equally likely, the smallest is reported.
- Two equal chances may be shortened 1 apart in their last place, unless they belong to equal sides.

**The work limit**
- The JSON and the first working out of a battle's volleys aren't counted. Working them out again is,
  each time that more of a side's dice come into range. So a search with hundreds of dice at several
  ranges can run out of work.
- The limit can end a battle during the approach. What's left is then unresolved, even if it would have
  been a stalemate in round 1.
- A battle can be cut short with too little left to show as `unresolved`. A higher limit fights it on,
  which can move a last digit.

**Refusals and load**
- A misspelled or unknown member is refused, and never ignored. So is a whole number that's written with
  a point, such as a `count` of 3.0.
- A refusal has no `id` if the datagram isn't valid JSON, or repeats a member.
- There's no reply to a datagram that doesn't begin as a JSON object does, that has an `error` member,
  or that's too short for its refusal to fit in four times its size.
- A question gets `busy` at once if there are already 64 in progress from its socket, 512 from its
  machine's address or 2,048 in all. Only a `busy` may come out of turn, and a newer question replaces none.
- A machine's questions run one for each of the server's cores, so editors that share an address can
  keep each other waiting.
