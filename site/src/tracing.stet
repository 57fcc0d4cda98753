// Traces the chains of arrows that explain why a lounger has the waves that it has.
import ./chains { is_chain }
import ./outlook { Outlook }

// Whether this is a chain of the outlook's arrows, along which each lounger's earliest wave is just
// one later than the one before.
pub spec fn sets_earliest(chain: [Int], outlook: Outlook) -> Bool {
  is_chain(chain, outlook.arrows)
    and every i in 1..chain.size { starts_just_before(outlook, chain[i - 1], chain[i]) }
}

// The same, for their latest waves.
pub spec fn sets_latest(chain: [Int], outlook: Outlook) -> Bool {
  is_chain(chain, outlook.arrows)
    and every i in 1..chain.size { ends_just_before(outlook, chain[i - 1], chain[i]) }
}

spec fn starts_just_before(outlook: Outlook, a: Int, b: Int) -> Bool {
  outlook.possible.get(a)?.first() is some(early)
    and outlook.possible.get(b)?.first() is some(late)
    and late == early + 1
}

spec fn ends_just_before(outlook: Outlook, a: Int, b: Int) -> Bool {
  outlook.possible.get(a)?.last() is some(early)
    and outlook.possible.get(b)?.last() is some(late)
    and late == early + 1
}

// The chain that ends at this lounger and sets its earliest wave.
pub fn chain_into(outlook: Outlook, lounger: Int) -> List<Int> {
  claim result.last() == lounger and sets_earliest(result, outlook)

  // It's traced all the way back.
  claim every arrow in outlook.arrows {
    not (arrow.later == result[0] and starts_just_before(outlook, arrow.earlier, arrow.later))
  }

  earliest = outlook.possible[lounger].first() else return [lounger]
  arrow = outlook.arrows.first_where(
    it => it.later == lounger and outlook.possible[it.earlier].first() == earliest - 1
  ) else return [lounger]
  chain_into(outlook, arrow.earlier) + [lounger]
}

// The chain that starts at this lounger and sets its latest wave.
pub fn chain_out_of(outlook: Outlook, lounger: Int) -> List<Int> {
  claim result.first() == lounger and sets_latest(result, outlook)

  // It's traced all the way on.
  claim every arrow in outlook.arrows {
    not (arrow.earlier == result[result.size - 1]
      and ends_just_before(outlook, arrow.earlier, arrow.later))
  }

  latest = outlook.possible[lounger].last() else return [lounger]
  arrow = outlook.arrows.first_where(
    it => it.earlier == lounger and outlook.possible[it.later].last() == latest + 1
  ) else return [lounger]
  [lounger] + chain_out_of(outlook, arrow.later)
}

// A lounger that has lost a wave, the waves that it has left, and the chain that carried the change
// to it.
pub data Effect { lounger: Int, waves: List<Int>, chain: List<Int> }

// Whether the lounger has just these waves now, and the chain sets the end of them that has moved.
pub spec fn Effect.is_real(self, before: Outlook, after: Outlook) -> Bool {
  earlier_waves = before.possible.get(@lounger) else return false
  after.possible.get(@lounger) == @waves
    and @chain.size > 1
    and ((@waves.first() != earlier_waves.first()
        and @chain.last() == @lounger
        and sets_earliest(@chain, after))
      or (@waves.last() != earlier_waves.last()
        and @chain.first() == @lounger
        and sets_latest(@chain, after)))
}

pub fn furthest_effect(before: Outlook, after: Outlook) -> Effect? {
  claim if result is some(effect) { effect.is_real(before, after) }

  var effects = List<Effect>()
  for lounger, waves in after.possible {
    invariant every it in effects { it.chain.size <= 1 or it.is_real(before, after) }

    if waves.first() != before.possible[lounger].first() {
      effects.push(Effect { lounger, waves, chain: chain_into(after, lounger) })
    }

    if waves.last() != before.possible[lounger].last() {
      effects.push(Effect { lounger, waves, chain: chain_out_of(after, lounger) })
    }
  }

  effects.filter(effect => effect.chain.size > 1).max_by(effect => effect.chain.size)
}
