import ./playing { session_with }

type NearTwoSeconds = Int where 1990 <= it <= 2010

test "a target is called too low just if the least looking that counts wouldn't meet it" (
  first: NearTwoSeconds,
  second: NearTwoSeconds,
  third: NearTwoSeconds,
) {
  session = session_with(Criteria {}, [first, second, third, 1000, 1000, 1000])
  expect describe_standing(session).contains("below the least looking")
    == not has_habituated(session.trials, session.criteria)
}
