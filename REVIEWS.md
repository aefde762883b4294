# Reviews

## 2027-01-09, at 2f0330a: no bug found

### What was tried, on the built server
- **The odds.** 55,000 random small battles, with weapons, fleeing, terrain and first strike, agreed
  with a model written for this review, in chances and losses. Three very long duels agreed with their
  closed forms.
- **Places, swapping and the search.** Each of those battles was asked at every `places`, swapped, and
  with reinforcements, and some at a low work limit. The shortened chances were always the nearest that
  keep the rules, by brute force. Armies that differ only in name got equal odds.
- **Odd text.** About 90 datagrams: nulls, exponents, huge ids, repeated and misspelled members, a
  byte-order mark, bad UTF-8, and values just past their limits.
- **Load.** One machine sent slow searches for 24 seconds, from 1, 4 and 200 sockets. Another's duel
  never took over 7 ms, and every question got a reply. Also 500 large bad datagrams a second, answers
  in order during a drag, a stop while busy, a restart, and IPv6.

### For the owner to decide
README.md or NOTES.md allows each of these. A unit has `hit_on` 4 and the defaults, unless it says otherwise.
1. **A battle that can be lost is shown as 100.** Three units against one win 99.365080%. With `places` 0,
   `attacker_victory` is 100, though its own nearest figure is 99, because the total has to be made up.
   Add a `target` of 100 and `max_added` 0, and one reply says `attacker_victory` 100, `reinforce.chance`
   99 and `out_of_reach`. Should 100 be kept for a sure thing?
2. **An unfinished battle can look finished** (the open question in NOTES.md). One unit against one with
   `dice` 0, at `work_limit` 50, is 99.609376 victory and 0.390624 unresolved. With `places` 0, it's 100 and 0.
3. **`reached` doesn't always look it, or mean certain.** One against one with a `target` of 90.4 and
   `places` 0 is `reached` with a chance of 90. A `target` of 100 is `reached` at 99.999997.
4. **An editor that doesn't wait for replies starves itself.** One socket that sent a 4-second search
   every 30 ms got 3 answers and 797 `busy`. Should a newer question replace one that's waiting?
5. **Several machines can hold up another.** While two sent slow searches, a third's 0.2-second battle
   took up to 3.3 seconds. While eight did, it once got `busy` after 10 seconds.
6. **There's less room under the 10 seconds than README.md suggests.** This search took 5.3 to 6.0 seconds
   on an idle server, where the two slowest in test/run.stet took 4.0 to 4.4. It was answered, so rule 10
   held, but it would be the first to get `busy` on a slower machine.
   ```json
   {"attacker":{"units":[{"name":"s","count":3,"hit_on":51,"dice":10,"critical":{"on":76,"damage":7}},
     {"name":"w","count":1,"hit_on":1,"dice":0,"health":60},{"name":"a","count":0,"hit_on":1,"dice":0}],
     "flee":{"at_losses":0,"morale":99}},
    "defender":{"units":[{"name":"s","count":3,"hit_on":51,"dice":10,"critical":{"on":76,"damage":7}},
     {"name":"w","count":1,"hit_on":1,"dice":0,"health":70}]},
    "rules":{"die":100},"reinforce":{"side":"attacker","unit":"a","target":100}}
   ```

### What's called proved
Two things that README.md called proved are only tested. In a scratch copy, every claim in src/rounds.stet
was still proved after a battle that ran short of work was made a stalemate, and bringing dice into
range was made to count as no work. The committed code does both correctly.

## 2027-01-09, a second review, at df5af5f: no bug found

### What was tried, on the built server, where the first review didn't look
- **Large battles.** 35,000 random battles, with up to 12 kinds and 100 health a side, and every weapon,
  agreed with a new model that solves a battle directly, in chances and losses. Each was asked again at
  a random `work_limit`, which never inflated an outcome, and `unresolved` covered what was missing.
- **Large searches.** 7,500 were checked against that model at every number that they passed over. 19,800
  smaller ones were asked at six low limits, and each gave the same `status` and `added`, or `unresolved`.
- **One army written two ways.** In 61,000 battles, splitting a kind in two and listing a ranged kind with
  a `count` of 0 changed no chance, and neither side's average or likeliest loss.
- **Damaged questions.** 820,000 had bytes changed, dropped or added. Every reply was valid JSON within
  four times the size, and the 22,000 that were still questions got the model's odds. Also names that
  differ only in case, spacing or Unicode form, and 14 ways to write a `target`.
- **Rule 10.** About 580 variations on the first review's slowest search, most of them by hill climbing,
  found none slower. That one took 5.0 to 5.3 seconds here, and none got `busy`.
- **The process.** One core, 64 open files, a port in use, editors that leave before their reply, 1,000
  machines at once, and a reply sent back to the server. Memory stayed flat over 240,000 senders. Work
  stopped once its question got `busy`, and the server recovered from a 12-second suspension.

### For the owner to decide
README.md allows both of these. A unit has the defaults, unless it says otherwise.
1. **A search can give up on plain six-sided armies, even at the highest `work_limit`.** Every unit has
   `hit_on` 6 and `armor` 5. One attacks 70, and is reinforced to a `target` of 75. After 1.6 seconds, it's
   `unresolved` with 68 added. The answer is 75 units in all, which the same question finds in 0.4 seconds
   if it starts from 70 attackers. At the 20000000 that README.md suggests for a drag, this also happens
   with `hit_on` 5 and `armor` 3. Should README.md say to ask again, with `added` put into the `count`?
2. **The odds of such a search look final.** That second one shows a `chance` of 8.7437 with 61 added, beside
   a `chances.unresolved` of 0, though 74 added would give 79.0521. Only its `status` says that it stopped
   early, so an editor that prints just the numbers would mislead.
