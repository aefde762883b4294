# Notes

## Rules that must always hold
1. The chances add up to exactly one hundred percent, and none is negative, at any `places`.
2. The odds are the ones that my dice rules give. What the server didn't finish working out is shown
   as unresolved, and never as a victory, a retreat or a stalemate. An `unresolved` that isn't 0 in
   full, which means at six places, isn't written 0 at any `places`.
3. The same question always gets the same answer.
4. If the rules favor neither side, swapping the armies swaps their odds, to the last digit.
5. If I'm told that some reinforcements reach my target, they do, and no fewer would.
6. No datagram can stop the server or keep it working without end.
7. One machine's slow searches don't hold up another machine's duel.
8. If a question was fully worked out within one work limit, a higher limit gives it the same reply,
   and no more slowly.
9. One die never harms more than one unit, so a side never loses more units in a round than there were
   dice rolled at it.
10. On an idle server, even the slowest question gets an answer, and not `busy`, whatever its weapons.
11. A shortened chance is less than 2, in its last place, from its full figure. One that's 0 stays 0.
12. A question without `places` gets the same reply as with `places` 6.
13. No chance below 99.99995 in full is written 100, at any `places`. That includes a search's.
14. The `reinforce.chance` that's written meets the target just when the status is `reached`.

## Other rules that a user would notice
- `work_limit` may be 1 to 100,000,000, and is 100,000,000 if the question doesn't give it.
- A question is fully worked out if the work limit cut nothing short. One that was cut short with too
  little left to show as `unresolved` is fought on under a higher limit, which can move a last digit.
- Designers set the numbers in one fixed order of play. There's no scripting.
- A critical hit deals its own `damage` even if that's less than the kind's. If its `on` is above the
  die's faces, it never happens.
- A unit's `range` lengthens the approach even if it has no dice, or dies before they meet.
- Each time that more of a side's dice come into range, working out its volleys again counts toward
  the work limit. So a search with hundreds of dice at several ranges can run out of work.
- The work limit can end a battle during the approach. What's left is then unresolved, even if it
  would have been a stalemate in round 1.
- A stalemate is a battle that can never end, or that's still on after `max_rounds`.
- An enemy's retreat counts toward a target.
- A target is compared with the chance rounded to four places, whatever `places` is, and 100 is no
  exception.
- An unresolved battle still shows its losses so far, which can be 0.
- There's no sign-in, so anyone who can reach the port may ask.
- An editor's questions, which are those from one socket, are answered in order, and a newer one
  replaces none. Only a `busy` may come out of turn.
- No roll always hits or always misses, so terrain or armor can make a wound certain or impossible.
- A wounded unit fights at full strength and isn't a loss. Nor is one that flees, and there's no pursuit.
- A force with no units loses at once, and two such forces count as both destroyed.
- If several numbers of losses are equally likely, the smallest is reported.
- A full figure may be off by up to 0.000003, so that the total is exact and equal sides stay equal.
- `places` may be 0 to 6. Each chance is shortened to its nearest figure, unless that would break rule
  1, 2, 4 or 13. Then the chances are the nearest that keep those, by the sum of their squared errors,
  with none more than 1 off in its last place unless nothing else will do. Even an exact one can
  move, so equal sides' 37.5 and 37.5 beside a 25 are written 37, 37 and 26.
- Sides whose victories and retreats are both equal in full stay equal when they're shortened. Any other
  two equal chances may end up 1 apart in their last place.
- A misspelled or unknown member is refused, and never ignored.
- A whole number can't be written with a point, so a `count` of 3.0 is refused.
- A refusal has no `id` if the datagram isn't valid JSON, or repeats a member.
- There's no reply to a datagram that doesn't begin as a JSON object does, that has an `error` member,
  or that's too short for its refusal to fit in four times its size.
- A question gets `busy` at once if there are already 64 in progress from its socket, 512 from its
  machine's address or 2,048 in all. It also gets `busy` if it isn't answered in 10 seconds.
- A machine's questions run one for each of the server's cores, so editors that share an address can
  keep each other waiting.
