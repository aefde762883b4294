# Reviews

## 2027-01-09, at 2f0330a: no bug found

### What was tried, on the built server
- **The odds.** 55,000 random small battles, with weapons, fleeing, terrain and first strike, agreed
  with a model written for this review, in chances and losses. Three very long duels agreed with their
  closed forms.
- **Places, swapping and the search.** Each of those battles was asked at every `places`, swapped, and
  with reinforcements, and some at a low work limit. The shortened chances were always the nearest that
  keep the rules, by brute force. Armies that differ only in name got equal odds.
- **Odd text.** About 90 datagrams: nulls, exponents, huge ids, repeated and misspelled members, a
  byte-order mark, bad UTF-8, and values just past their limits.
- **Load.** One machine sent slow searches for 24 seconds, from 1, 4 and 200 sockets. Another's duel
  never took over 7 ms, and every question got a reply. Also 500 large bad datagrams a second, answers
  in order during a drag, a stop while busy, a restart, and IPv6.

### For the owner to decide
README.md or NOTES.md allows each of these. A unit has `hit_on` 4 and the defaults, unless it says otherwise.
1. **A battle that can be lost is shown as 100.** Three units against one win 99.365080%. With `places` 0,
   `attacker_victory` is 100, though its own nearest figure is 99, because the total has to be made up.
   Add a `target` of 100 and `max_added` 0, and one reply says `attacker_victory` 100, `reinforce.chance`
   99 and `out_of_reach`. Should 100 be kept for a sure thing?
2. **An unfinished battle can look finished** (the open question in NOTES.md). One unit against one with
   `dice` 0, at `work_limit` 50, is 99.609376 victory and 0.390624 unresolved. With `places` 0, it's 100 and 0.
3. **`reached` doesn't always look it, or mean certain.** One against one with a `target` of 90.4 and
   `places` 0 is `reached` with a chance of 90. A `target` of 100 is `reached` at 99.999997.
4. **An editor that doesn't wait for replies starves itself.** One socket that sent a 4-second search
   every 30 ms got 3 answers and 797 `busy`. Should a newer question replace one that's waiting?
5. **Several machines can hold up another.** While two sent slow searches, a third's 0.2-second battle
   took up to 3.3 seconds. While eight did, it once got `busy` after 10 seconds.
6. **There's less room under the 10 seconds than README.md suggests.** This search took 5.3 to 6.0 seconds
   on an idle server, where the two slowest in test/run.stet took 4.0 to 4.4. It was answered, so rule 10
   held, but it would be the first to get `busy` on a slower machine.
   ```json
   {"attacker":{"units":[{"name":"s","count":3,"hit_on":51,"dice":10,"critical":{"on":76,"damage":7}},
     {"name":"w","count":1,"hit_on":1,"dice":0,"health":60},{"name":"a","count":0,"hit_on":1,"dice":0}],
     "flee":{"at_losses":0,"morale":99}},
    "defender":{"units":[{"name":"s","count":3,"hit_on":51,"dice":10,"critical":{"on":76,"damage":7}},
     {"name":"w","count":1,"hit_on":1,"dice":0,"health":70}]},
    "rules":{"die":100},"reinforce":{"side":"attacker","unit":"a","target":100}}
   ```

### What's called proved
Two things that README.md called proved are only tested. In a scratch copy, every claim in src/rounds.stet
was still proved after a battle that ran short of work was made a stalemate, and bringing dice into
range was made to count as no work. The committed code does both correctly.
