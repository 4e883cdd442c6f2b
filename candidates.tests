import random

const ring_reach = 9

type Ahead = Int where 0 <= it <= ring_reach
type Count = Int where 0 <= it <= 3 * ring_reach
type LongAhead = u32 where ring_reach < it <= 3 * ring_reach
type Step = predict(Ahead, u8) | predict_long(LongAhead, u8) | advance(Count) | clear

test "the candidates agree with a list of every prediction" (steps: List<Step>) {
  var candidates = Candidates.new(ring_reach)
  var predictions = List<(Int, u8)>()
  var now = 0
  var long_due = -1
  for step in steps {
    match step {
      :predict(ahead, chain) => {
        candidates.predict(ahead, chain)
        predictions.push((now + ahead, chain))
      }
      :predict_long(ahead, chain) => if long_due < now {
        candidates.predict_long(ahead, chain)
        long_due = now + ahead
        predictions.push((long_due, chain))
      }
      :advance(count) => {
        candidates.advance(count)
        now += count
      }
      :clear => {
        candidates.clear()
        predictions.clear()
        long_due = -1
      }
    }

    expect candidates.long_wait() == max(long_due - now, 0)
    for ahead in 0..=3 * ring_reach {
      chains = predictions.filter(((at, _)) => at == now + ahead).map(((_, chain)) => chain)
      expect candidates.chain_at(ahead) == (chains.max() else 0)
    }
  }
}

test "a chain that was left behind doesn't come around again" {
  var candidates = Candidates.new(ring_reach)
  candidates.predict(2, 7)
  for _ in 0..30 {
    candidates.predict(ring_reach, 1)
    candidates.advance(3)
    for ahead in 0..=ring_reach { expect candidates.chain_at(ahead) <= 1 }
  }
}

test "no chain outlives a clear, and no later one is lost, in any block" (seed: Int) {
  var rng = random.new(seed)
  reach: u32 = each(1023, 1024, 3000, 65_536, 524_312)
  var candidates = Candidates.new(reach), predictions = Map<Int, u8>(), now = 0

  // These slots are used again and again, and most are at the edges of blocks.
  slots = List.filled_by(12, _ => 1024 * rng.below(reach / 1024 + 1) + rng.below(5) - 2) + [reach]
  for _ in 0..60 {
    ahead = (slots[rng.below(slots.size)] - candidates.ring.now).floor_mod(reach + 1)
    match rng.below(8) {
      0 => {
        candidates.clear()
        predictions.clear()
      }
      1 => {
        candidates.advance(ahead)
        now += ahead
      }
      else => {
        chain = u8(1 + rng.below(254))
        candidates.predict(ahead, chain)
        predictions[now + ahead] = max(chain, predictions.get(now + ahead) else 0)
      }
    }

    for at in slots {
      distance = (at - candidates.ring.now).floor_mod(reach + 1)
      expect candidates.chain_at(distance) == (predictions.get(now + distance) else 0)
    }
  }
}
