// What a customer owes for one version of a job: its lines, and any setup that the shop has made
// for it in vain.
import json { Json }
import sql { Row }
import ./offer { RecordKey }
import ./planning { Line }

// It has the setup's name and whole cost from when it was first marked.
pub data MadeSetup { key: RecordKey, name: Text, cents: Int }
pub MadeSetup is Json { is_saved = true }
pub MadeSetup is Row

pub data Bill {
  lines: List<Line>,
  unused_setups: List<MadeSetup>,
  total_cents: Int,
  owed_cents: Int,
  difference_cents: Int,
}

pub Bill is Json

pub fn bill(take lines: List<Line>, made: [MadeSetup], owed_before: Int) -> Bill {
  // In another revision, a made setup's key may name an operation, which doesn't pay for it.
  needed = planning.sources(lines, :setup)
  unused_setups = made.filter(setup => not needed.has(setup.key))

  total_cents = planning.total_cents(lines)
  owed_cents = total_cents + unused_setups.sum(setup => setup.cents)
  Bill { lines, unused_setups, total_cents, owed_cents, difference_cents: owed_cents - owed_before }
}
