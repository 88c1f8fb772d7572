import ./helpers/steps { four_steps }

fn fix(
  id: Str,
  minutes: Minutes,
  worked: u32 = 0,
  failed: u32 = 0,
  preparations: List<Text> = [],
) -> Candidate {
  Candidate { id, working_minutes: minutes, preparations, record: Record { worked, failed } }
}

fn order(fixes: [Candidate], in_place: List<Text> = []) -> List<Text> {
  best_first(fixes.map(it => offer(four_steps(), in_place, it))).map(it => it.id)
}

test "a quick fix that seldom works can be a better bet than a slow one that mostly does" {
  // These come to 75% in 30 minutes, 20% in 2, and 50% in 10.
  fixes = [fix("slow", 30, worked: 8, failed: 2), fix("quick", 2, failed: 3), fix("new", 10)]
  expect order(fixes) == ["quick", "new", "slow"]
}

test "an untried fix goes between a success and a failure, and level with one of each" {
  fixes = [
    fix("failed", 5, failed: 1),
    fix("even", 5, 1, 1),
    fix("untried", 5),
    fix("worked", 5, 1),
  ]
  expect order(fixes) == ["worked", "even", "untried", "failed"]
}

test "one lucky try doesn't beat a long record" {
  expect order([fix("lucky", 5, 1), fix("proven", 5, 19, 1)]) == ["proven", "lucky"]
}

test "a preparation that's in place is free, but is still listed" {
  fixes = [fix("outside", 8), fix("inside", 2, preparations: ["guard"])]
  expect order(fixes) == ["outside", "inside"]
  expect order(fixes, in_place: ["power", "guard"]) == ["inside", "outside"]

  half_done = offer(four_steps(), ["power", "ladder"], fixes[1])
  expect half_done.minutes == 2 + 6 and half_done.steps.map(it => it.id) == ["power", "guard"]
}

test "of two equal bets, the quicker goes first" {
  expect order([fix("slow", 6, worked: 2), fix("quick", 4)]) == ["quick", "slow"]
  expect order([]).is_empty()
}

// This is the reason to go by success per minute. It tries swapping each pair of fixes.
test "with no preparations, no swap gets the line running sooner on average" (
  drawn: [(u8, u8, u8); 5],
) {
  fixes = drawn.map(((minutes, worked, failed)) => fix("", Int(minutes) + 1, worked, failed))
  ranked = best_first(fixes.map(it => offer([], [], it)))
  for i in 0..ranked.size {
    for j in 0..i {
      var swapped = copy ranked
      swapped.swap(i, j)
      expect average_minutes(ranked) <= average_minutes(swapped) + 1e-9
    }
  }
}

fn average_minutes(offers: [Offer]) -> F64 {
  var total = 0.0, still_down = 1.0
  for tried in offers {
    total += still_down * F64(tried.minutes)
    still_down *= F64(tried.record.failed + 1) / F64(tried.record.worked + tried.record.failed + 2)
  }

  total
}
