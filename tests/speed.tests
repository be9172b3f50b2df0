// These set no time limit, since it's stet's own limit on steps that fails a call that's too slow.
import gridrules { Rules }
import ./texts { group_of, numbered }

test "many copies of a large group are read in good time" {
  expect Rules.parse(group_of(20_000) + numbered("group H# = G\n", 200)) succeeds
}
