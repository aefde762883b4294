import ./battle { Critical }
import ./samples { army, orc }

test "kinds are ordered by their members, in a fixed order" {
  plain = Kind { ..orc, critical: Critical { on: 5 } }

  // Each raises one member, which counts for more than those above it.
  rising = [
    plain,
    Kind { ..plain, range: 1 },
    Kind { ..plain, critical: Critical { on: 5, damage: 1 } },
    Kind { ..plain, critical: Critical { on: 6 } },
    Kind { ..plain, reroll: 1 },
    Kind { ..plain, damage: 2 },
    Kind { ..plain, pierce: 1 },
    Kind { ..plain, armor: 1 },
    Kind { ..plain, health: 2 },
    Kind { ..plain, dice: 2 },
    Kind { ..plain, hit_on: 5 },
    Kind { ..plain, count: 2 },
    Kind { ..plain, name: "troll" },
  ]
  for at in 1..rising.size { expect is_before(army([rising[at - 1]]), army([rising[at]])) }
}
