// The text of every failure that a caller can get.

import /gittins { BadLearning, CannotSave, ClockOverflow, Misuse, Scheduler, TooMuchWork }

test "each failure says what went wrong" {
  expect "{Misuse.clock_went_back}" == "the time is earlier than in an earlier call"
  expect "{Misuse.already_running}" == "the running task has to be preempted or finished first"
  expect "{Misuse.nothing_running}" == "no task is running"
  expect "{TooMuchWork {}}" == "the histogram's sizes would add up to more than an Int holds"
  expect "{ClockOverflow {}}" == "the jobs wouldn't all be done by tick 4611686018427387903"

  expect "{BadLearning.size_below_one}" == "the saved learning has a size below 1"
  expect "{BadLearning.count_below_one}" == "the saved learning has a count below 1"
  expect "{BadLearning.kind_twice}" == "the saved learning has a kind twice"
  expect "{BadLearning.too_much_work}"
    == "a kind's sizes add up to more than 2^61, either as saved or once scaled"
      + " (if you gave a scale, check it, since it applies again at each start that gives it)"
  expect "{BadLearning.no_order}"
    == "the learning was saved without a memory, so it has no order to forget tasks in"

  var message = ""
  _ = Scheduler<Int>.from_saved(`{"in_order":[{"kind":1}]}`, 0) catch e { message = "{e}" }
  expect message == `the saved learning is cut short or malformed: "in_order[0].tasks": is needed`

  expect "{CannotSave.kind_not_read_back(`{"name":"check"}`)}"
    == `a kind's JSON doesn't read back as the same kind: {"name":"check"}`
  expect "{CannotSave.too_much_held}"
    == "a kind's tasks add up to more than 2^61 ticks, which is too much to save"
}
