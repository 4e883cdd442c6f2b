const ring_reach = 9

type Ahead = Int where 0 <= it <= ring_reach
type Count = Int where 0 <= it <= 3 * ring_reach
type Step = predict(Ahead, u8) | advance(Count)

test "the ring agrees with a list of every prediction" (steps: List<Step>) {
  var ring = Candidates.new(ring_reach), predictions = List<(Int, u8)>(), now = 0
  for step in steps {
    match step {
      :predict(ahead, chain) => {
        ring.predict(ahead, chain)
        predictions.push((now + ahead, chain))
      }
      :advance(count) => {
        ring.advance(count)
        now += count
      }
    }

    for ahead in 0..=ring_reach {
      chains = predictions.filter(((at, _)) => at == now + ahead).map(((_, chain)) => chain)
      expect ring.chain_at(ahead) == (chains.max() else 0)
    }
  }
}

test "a chain that was left behind doesn't come around again" {
  var ring = Candidates.new(ring_reach)
  ring.predict(2, 7)
  for _ in 0..30 {
    ring.predict(ring_reach, 1)
    ring.advance(3)
    for ahead in 0..=ring_reach { expect ring.chain_at(ahead) <= 1 }
  }
}
