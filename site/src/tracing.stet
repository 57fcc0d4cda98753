// Traces the chains of arrows that explain why a lounger has the waves that it has.
import ./outlook { Outlook }

// The chain that ends at this lounger and sets its earliest wave.
pub fn chain_into(outlook: Outlook, lounger: Int) -> List<Int> {
  earliest = outlook.possible[lounger].first() else return [lounger]
  arrow = outlook.arrows.first_where(
    it => it.later == lounger and outlook.possible[it.earlier].first() == earliest - 1
  ) else return [lounger]
  chain_into(outlook, arrow.earlier) + [lounger]
}

// The chain that starts at this lounger and sets its latest wave.
pub fn chain_out_of(outlook: Outlook, lounger: Int) -> List<Int> {
  latest = outlook.possible[lounger].last() else return [lounger]
  arrow = outlook.arrows.first_where(
    it => it.earlier == lounger and outlook.possible[it.later].last() == latest + 1
  ) else return [lounger]
  [lounger] + chain_out_of(outlook, arrow.later)
}

// A lounger that has lost a wave, and the chain that carried the change to it.
pub data Effect { lounger: Int, chain: List<Int> }

pub fn furthest_effect(before: Outlook, after: Outlook) -> Effect? {
  var effects = List<Effect>()
  for lounger, waves in after.possible {
    if waves.first() != before.possible[lounger].first() {
      effects.push(Effect { lounger, chain: chain_into(after, lounger) })
    }

    if waves.last() != before.possible[lounger].last() {
      effects.push(Effect { lounger, chain: chain_out_of(after, lounger) })
    }
  }

  effects.filter(effect => effect.chain.size > 1).max_by(effect => effect.chain.size)
}
