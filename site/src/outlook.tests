import ./notes { Cross }
import ./samples { arrows }

test "a chain squeezes the waves of every lounger on it" {
  outlook = Outlook(Notes { arrows: arrows("BC AB") }, 4, 4)
  expect outlook.possible == [[1, 2], [2, 3], [3, 4], [1, 2, 3, 4]]
  expect outlook.settled_count() == 0 and outlook.waves() is none
}

test "a cross is felt along the chain" {
  notes = Notes { arrows: arrows("ABC"), crosses: [Cross { lounger: 0, wave: 1 }] }
  expect Outlook(notes, 3, 4).waves() == [2, 3, 4]
}

test "waves alone can show who came first" {
  outlook = Outlook { arrows: [], possible: [[1, 2], [3], [2, 3], []] }
  expect outlook.is_earlier_for_hints(0, 1) and not outlook.is_earlier_for_hints(1, 0)
  expect outlook.is_undecided(0, 2) and outlook.is_undecided(0, 3)
}

type Quarter = Int where 0 <= it < 4

test "the waves that are left are those that trying everything finds" (
  pairs: List<(Quarter, Quarter)>,
  crossed: List<(Quarter, Quarter)>,
) {
  var notes = Notes {}
  for (earlier, later) in pairs {
    if earlier != later { notes.draw(Arrow { earlier, later }) }
    expect_matches_search(notes)
  }

  for (lounger, wave) in crossed {
    notes.toggle(Cross { lounger, wave: wave + 1 })
    expect_matches_search(notes)
  }
}

fn expect_matches_search(notes: Notes) {
  var fitting = List<List<Int>>()
  for n in 0..256 {
    waves: List<Int> = [n % 4 + 1, n / 4 % 4 + 1, n / 16 % 4 + 1, n / 64 + 1]
    if notes.arrows.all(it => it.fits(waves)) and notes.crosses.all(it => it.fits(waves)) {
      fitting.push(waves)
    }
  }

  outlook = Outlook(notes, 4, 4)
  expect fitting.is_empty() == outlook.possible.any(waves => waves.is_empty())
  if fitting.is_empty() { return }
  for lounger, possible in outlook.possible {
    expect possible == [1, 2, 3, 4].filter(wave => fitting.any(waves => waves[lounger] == wave))
  }
}
