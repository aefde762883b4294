// How a question is read. The tests of what it gets in reply are in replies/.
import ./replies/asking { reply }
import ./replies/draws { Draw }

test "every member of a question is read as it's written" (draw: Draw) {
  question = json.decode_strict<Question>(draw.query().text())
  expect question.battle() == draw.battle()
  expect question.work_limit == draw.haste.work_limit and question.reinforce == draw.request()
}

test "the order and spacing of a question's members don't change its reply" (draw: Draw) {
  set_time_limit(120s)
  query = draw.query()
  sorted = json.sort_keys(query.text()) else panic("the question is JSON")
  expect reply(sorted) == query.reply()
  expect reply(sorted.replace(",", " ,\r\n\t")) == query.reply()
}
