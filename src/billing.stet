// What a customer owes for one version of a job: its lines, and any setup that the shop has made
// for it in vain.
import json { Json }
import sql { Row }
import ./offer { RecordKey }
import ./planning { Line, has_line }

// It has the name and the whole cost that the setup had when it got this mark.
pub data MadeSetup { key: RecordKey, name: Text, cents: Int }
pub MadeSetup is Json { is_saved = true }
pub MadeSetup is Row

pub data Bill {
  lines: List<Line>,
  unused_setups: List<MadeSetup>,
  total_cents: Int,
  owed_cents: Int,
  difference_cents: Int,
}

pub Bill is Json

// Whether the bill is for its lines and for the made setups that aren't among them, and no more.
pub spec fn charges(bill: Bill, made: [MadeSetup]) -> Bool {
  bill.unused_setups == made.filter(setup => not has_line(bill.lines, :setup, setup.key))
    and bill.total_cents == bill.lines.sum(line => line.cents)
    and bill.owed_cents == bill.total_cents + bill.unused_setups.sum(setup => setup.cents)
}

pub fn bill(take lines: List<Line>, made: [MadeSetup], owed_before: Int) -> Bill {
  claim result.lines == old lines and charges(result, made)
  claim owed_before + result.difference_cents == result.owed_cents

  // Nobody pays twice for a made setup, and the shop isn't left to pay for one.
  claim every key: Text {
    if made.count(setup => setup.key == key) == 1 {
      Int(has_line(result.lines, :setup, key))
          + result.unused_setups.count(setup => setup.key == key)
        == 1
    }
  }

  // Nobody pays for an unused setup that wasn't made, or pays more than was marked.
  claim every setup in result.unused_setups { made.has(setup) }

  // In another revision, a made setup's key may name an operation, which doesn't pay for it.
  needed = planning.sources(lines, :setup)
  unused_setups = made.filter(setup => not needed.has(setup.key))

  total_cents = planning.total_cents(lines)
  owed_cents = total_cents + unused_setups.sum(setup => setup.cents)
  Bill { lines, unused_setups, total_cents, owed_cents, difference_cents: owed_cents - owed_before }
}
