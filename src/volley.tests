import ./battle { Critical, Ground }
import ./samples { army }

const orc = Kind { name: "orc", count: 1, hit_on: 3 }  // It hits half the time, on a die of four.
const troll = Kind { name: "troll", count: 1, hit_on: 3, health: 5 }

// The chance of each number of wounds in the first round, in sixteenths.
fn first_volley(shooter: Army, target: Army) -> List<Int> {
  sixteenths(Volleys(4, shooter, target).get(shooter.force.size(), 0))
}

fn sixteenths(volley: Volley) -> List<Int> {
  expect volley.exactly.all(chance => chance % ratio(1, 16) == 0)
  volley.exactly.map(chance => chance / ratio(1, 16))
}

test "every unit rolls all of its dice" {
  expect first_volley(army([Kind { ..orc, count: 2, dice: 2 }]), army([troll])) == [1, 4, 6, 4, 1]
}

test "wounds beyond the target's health are wasted" {
  expect first_volley(army([Kind { ..orc, count: 4 }]), army([orc])) == [1, 15]
}

test "armor blocks hits, less what is pierced" {
  armored = army([Kind { ..troll, armor: 3 }])
  expect first_volley(army([orc]), armored) == [14, 2]
  expect first_volley(army([Kind { ..orc, pierce: 2 }]), armored) == [10, 6]
  expect first_volley(army([Kind { ..orc, pierce: 9 }]), armored) == [8, 8]
}

test "a hit meets the armor of whichever unit is in front by then" {
  target = army([orc, Kind { ..troll, armor: 2 }])
  expect first_volley(army([Kind { ..orc, count: 2 }]), target) == [4, 10, 2]
}

test "the rear unit rolls first" {
  lancer = Kind { ..orc, hit_on: 1, pierce: 4 }
  sure_orc = Kind { ..orc, hit_on: 1 }
  target = army([Kind { ..orc, armor: 4 }, orc])
  expect first_volley(army([sure_orc, lancer]), target) == [0, 0, 16]
  expect first_volley(army([lancer, sure_orc]), target) == [0, 16]
}

test "the front units stop rolling first" {
  volleys = Volleys(4, army([orc, Kind { ..orc, hit_on: 4 }]), army([troll]))
  expect sixteenths(volleys.get(survivors: 1, target_wounds: 0)) == [12, 4]
  expect volleys.get(survivors: 0, target_wounds: 0).is_harmless()
}

test "terrain changes hit rolls and armor, and can make a wound certain or impossible" {
  expect first_volley(army([orc], Ground { hit: -1 }), army([troll])) == [12, 4]
  expect first_volley(army([orc], Ground { hit: 9 }), army([troll])) == [0, 16]
  expect first_volley(army([orc], Ground { hit: -2 }), army([troll])) == [16]
  expect first_volley(army([orc]), army([troll], Ground { armor: 2 })) == [12, 4]
  expect first_volley(army([orc]), army([troll], Ground { armor: 4 })) == [16]
}

test "a heavy blow wastes what the unit in front didn't have left" {
  giant = Kind { ..orc, dice: 2, damage: 3 }
  expect first_volley(army([giant]), army([Kind { ..troll, count: 2 }])) == [4, 0, 0, 8, 0, 4]
  expect first_volley(army([giant]), army([Kind { ..orc, count: 7 }])) == [4, 8, 4]
}

test "one armor roll blocks all of a heavy blow or none of it" {
  giant = Kind { ..orc, damage: 3 }
  expect first_volley(army([giant]), army([Kind { ..troll, armor: 2 }])) == [12, 0, 0, 4]
}

test "a miss is rerolled once, by the number that it shows and not by what the terrain makes it" {
  expect first_volley(army([Kind { ..orc, reroll: 1 }]), army([troll])) == [6, 10]
  expect first_volley(army([Kind { ..orc, reroll: each(2, 3, 100) }]), army([troll])) == [4, 12]
  hindered = army([Kind { ..orc, reroll: 1 }], Ground { hit: -1 })
  expect first_volley(hindered, army([troll])) == [11, 5]
}

test "a hit that's blocked isn't rerolled" {
  armored = army([Kind { ..troll, armor: 2 }])
  expect first_volley(army([Kind { ..orc, reroll: 100 }]), armored) == [10, 6]
}

test "a critical hit can't be blocked, and deals its own damage or else the kind's" {
  armored = army([Kind { ..troll, armor: 2 }])
  axe = Kind { ..orc, damage: 2, critical: Critical { on: 4 } }
  expect first_volley(army([axe]), armored) == [10, 0, 6]
  heavier = Kind { ..axe, critical: Critical { on: 4, damage: 3 } }
  expect first_volley(army([heavier]), armored) == [10, 0, 2, 4]
  lighter = Kind { ..axe, critical: Critical { on: 4, damage: 1 } }
  expect first_volley(army([lighter]), armored) == [10, 4, 2]
}

test "a miss is never critical, nor is a number that the die doesn't have" {
  statue = army([Kind { ..troll, armor: 4 }])
  expect first_volley(army([Kind { ..orc, critical: Critical { on: 1 } }]), statue) == [8, 8]
  expect first_volley(army([Kind { ..orc, critical: Critical { on: 5 } }]), statue) == [16]
}

test "a die that always wounds leaves no chance of a miss, however its criticals round" {
  sure = Kind { ..orc, hit_on: 1, critical: Critical { on: 3, damage: 2 } }
  expect Volleys(3, army([sure]), army([troll])).get(1, 0).exactly[0] == 0
}

test "the quick way to add a plain die gives just what the general way does" (
  chances: List<Mass>,
  dice: u8,
) {
  blows = chances.map(wounding => Blow {
    wounding,
    critical: wounding / 3,
    damage: 1,
    critical_damage: 1,
  })

  var quick = Volley {}, general = Volley {}
  for _ in 0..dice {
    quick.add_plain_die(blows)
    general.add_any_die(blows)
    expect quick == general
  }
}
