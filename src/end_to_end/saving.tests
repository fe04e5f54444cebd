// Saving while other commands run, and through crashes, power cuts and a failing disk.
import server/scenarios { check_all_or_nothing, check_concurrent }
import ../main { run, with_garden, with_no_garden }

table Concurrent | arguments: Str {
  draw           | "bed draw west 0,5,2x4"
  rename         | "bed rename west gate"
  resize         | "resize 20x5"
  plant          | "plant potato west"
  plant_across   | "plant pea 1,1,2x1"
  plant_apart    | "plant pea east"
  plan           | "plan beet onion --record"
  clear          | "clear west --on 2027-09-20"
  list           | "beds"
}

test "two commands at once act as if one ran after the other" (
  first: Concurrent,
  second: Concurrent,
) with scenarios {
  set_time_limit(120s)
  with_garden(() => check_concurrent(first.arguments, second.arguments))
}

test "a plan is made from the garden that it's recorded in" with scenarios {
  set_time_limit(120s)
  other = each("plan pea --record", "plan pea bean --record", "trouble wet east")
  with_garden(() => check_concurrent("plan beet onion --record", other))
}

test "a bed is cleared as it stands, whoever else is recording" with scenarios {
  set_time_limit(120s)
  other = each("clear west", "remove 2 --on 2027-02-01", "plant dill west", "bed draw west 0,0,2x2")
  with_garden(() => {
    _ = run("plant pea 0,0,2x2 --on 2027-01-10")
    _ = run("plant beet 0,2,2x2 --on 2027-01-10")
    check_concurrent("clear west", other)
  })
}

test "whatever fails, all of a bed's crops are cleared or none is" with scenarios {
  set_time_limit(120s)
  with_garden(() => {
    _ = run("plant pea 0,0,2x2 --on 2027-01-10")
    _ = run("plant beet 0,2,2x2 --on 2027-01-10")
    check_all_or_nothing("clear west")
  })
}

test "whatever fails, the garden is the old one or the new one" with scenarios {
  set_time_limit(120s)
  command = each("bed draw west 0,5,2x4", "plant pea east", "remove 1", "plan pea beet --record")
  with_garden(() => {
    _ = run("plant currant west --on 2020-09-20")
    check_all_or_nothing(command)
  })
}

test "whatever fails, a new garden is whole or isn't there" with scenarios {
  with_no_garden(() => check_all_or_nothing("init 20x30"))
}
