// Which of a job's pieces the shop has started, and which of its setups it has made.
import error { Problem }
import json { Json }
import server/row_ids
import ./billing { MadeSetup }
import ./offer { RecordKey }
import ./planning { Line, LineKind }

pub data Marks { started: List<RecordKey>, made: List<MadeSetup> }
pub Marks is Json

// A mark is never deleted, so a retry may always be shown it.
pub Marks is row_ids.Searchable {
  skip started
  skip made
}

pub data InvalidProgress { problems: List<Problem> }

// Returns the marks that these keys add. `lines` are those of the job's latest version.
pub fn Marks.new_among(self, lines: [Line], started: [RecordKey], made: [RecordKey]) -> Marks {
  pieces = unmarked(started, @started)
  setups = unmarked(made, @made.map(setup => setup.key))
  problems = missing(pieces, lines, :piece) + missing(setups, lines, :setup)
  if not problems.is_empty() { fail InvalidProgress { problems } }

  Marks { started: pieces, made: setups.map(key => made_setup(lines, key)) }
}

fn unmarked(keys: [RecordKey], marked: [RecordKey]) -> List<RecordKey> {
  Set.of(keys).difference(Set.of(marked)).keys()
}

fn missing(keys: [RecordKey], lines: [Line], kind: LineKind) -> List<Problem> {
  sources = planning.sources(lines, kind)
  keys
    .filter(key => not sources.has(key))
    .map(key => Problem { field: key, reason: "isn't a {kind} of the job" })
}

fn made_setup(lines: [Line], key: RecordKey) -> MadeSetup {
  portions = lines.filter(line => line.kind == :setup and line.source == key)
  MadeSetup { key, name: portions[0].name, cents: planning.total_cents(portions) }
}

// Returns a started piece whose work isn't the same in two versions' lines, if there is one.
pub fn Marks.altered_piece(self, before: [Line], after: [Line]) -> RecordKey? {
  @started.first_where(piece => work_on(piece, before) != work_on(piece, after))
}

type Work { source: RecordKey, name: Text, quantity: Int, cents: Int }

// It's a set, since another revision may list the same work in another order.
fn work_on(piece: Str, lines: [Line]) -> Set<Work> {
  own = lines.filter(line => line.piece == piece and line.kind != :setup)
  Set.of(own.map(line => Work {
    source: line.source,
    name: line.name,
    quantity: line.quantity,
    cents: line.cents,
  }))
}
