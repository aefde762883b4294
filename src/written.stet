// Chances that are written in JSON with just so many places, since a Decimal is always written with
// all of its own. Nothing is rounded here, so they have to be shortened first.
import format { Levels, Reader }
import json { Json }
import ./chances { Chances }
import ./places { Places, SearchChance, last_place }
import ./tally { Outcome }

// An object, with a number for each outcome.
pub data WrittenChances { value: Chances, places: Places }

pub WrittenChances is Json {
  fn put_to(self, edit out: json.Out, _: Levels) {
    out.open_map(Outcome.all.size)
    for at, outcome in Outcome.all {
      out.key(outcome.name, at)
      put_chance(edit out, @value.get(outcome).units, @places)
    }

    out.close(:map)
  }

  // Json needs a reader, but the server never reads an answer.
  fn get_from<I: Reader of json.In>(edit _input: I, _: Levels) -> WrittenChances? { none }
}

// One number.
pub data WrittenSearchChance { value: SearchChance, places: Places } where 0 <= value <= 100

pub WrittenSearchChance is Json {
  fn put_to(self, edit out: json.Out, _: Levels) {
    put_chance(edit out, 100 * @value.units, @places)
  }

  fn get_from<I: Reader of json.In>(edit _input: I, _: Levels) -> WrittenSearchChance? { none }
}

fn put_chance(edit out: json.Out, millionths: Int, places: Places) {
  out.put_units(millionths / last_place(places), places)
}
