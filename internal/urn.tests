import random
import ./runs { open_runs }

type SmallWeight = Int where 0 <= it <= 5
data Entry { weight: SmallWeight, is_excluded: Bool, is_taken: Bool }

test "an urn has the tickets of just the candidates that weren't taken" (
  entries: List<Entry>,
  seed: Int,
) {
  var excluded = List<Size>(), taken = List<Size>(), expected = List<(Size, Int)>()
  for position, entry in entries {
    if entry.is_excluded { excluded.push(position) }
    if entry.is_taken { taken.push(position) }
    if entry.weight > 0 and not entry.is_excluded and not entry.is_taken {
      expected.push((position, entry.weight))
    }
  }

  var rng = random.new(seed)
  rng.shuffle(edit taken)
  totals = Totals.new(entries.map(entry => Int(entry.weight)))
  remainder = Remainder.new(totals, open_runs(excluded, entries.size))
  candidates = Candidates.weighed(totals, remainder)
  var urn = Urn.new(candidates)
  urn.take_out(taken)
  for (position, weight) in expected {
    expect urn.take_winner(0) == Holder { position, weight, offset: 0 }
  }

  expect urn.total() == 0
}
