// Which of a job's pieces the shop has started, and which of its setups it has made.
import error { Problem }
import json { Json }
import ./billing { MadeSetup }
import ./offer { RecordKey, Setup }
import ./planning { Line, LineKind, has_line }
import ./setups

pub data Marks { started: List<RecordKey>, made: List<MadeSetup> }
pub Marks is Json

pub data InvalidKeys { problems: List<Problem> }

// ## The rules

spec fn is_made(marks: Marks, key: Str) -> Bool {
  any setup in marks.made { setup.key == key }
}

// Whether each line of the piece, apart from its portions, is also in `others`.
spec fn has_work_in(piece: Str, lines: [Line], others: [Line]) -> Bool {
  every line in lines {
    if line.piece == piece and line.kind != :setup {
      any other in others {
        other.piece == piece
          and other.kind != :setup
          and other.source == line.source
          and other.name == line.name
          and other.quantity == line.quantity
          and other.cents == line.cents
      }
    }
  }
}

spec fn is_unaltered(piece: Str, before: [Line], after: [Line]) -> Bool {
  has_work_in(piece, before, after) and has_work_in(piece, after, before)
}

pub spec fn keeps_started(marks: Marks, before: [Line], after: [Line]) -> Bool {
  every piece in marks.started { is_unaltered(piece, before, after) }
}

// Whether these lines, from a revision with these setups, may charge for a made one under a new
// key.
pub spec fn is_rekeyed(setup: MadeSetup, marks: Marks, offered: [Setup], lines: [Line]) -> Bool {
  (every other in offered { other.key != setup.key }) and any line in lines {
    line.kind == :setup and line.name == setup.name and not is_made(marks, line.source)
  }
}

pub spec fn rekeys_nothing(marks: Marks, offered: [Setup], lines: [Line]) -> Bool {
  every setup in marks.made { not is_rekeyed(setup, marks, offered, lines) }
}

// ## Keys that a request names

// Each key is returned once.
fn keys_not_in(keys: [RecordKey], others: [RecordKey]) -> List<RecordKey> {
  claim every key: RecordKey { result.has(key) == (keys.has(key) and not others.has(key)) }

  Set.of(keys).difference(Set.of(others)).keys()
}

fn keys_with_no_line(keys: [RecordKey], lines: [Line], kind: LineKind) -> List<RecordKey> {
  claim result.is_empty() == every key in keys { has_line(lines, kind, key) }

  sources = planning.sources(lines, kind)
  keys.filter(key => not sources.has(key))
}

fn problems_with(keys: [RecordKey], reason: Literal) -> List<Problem> {
  keys.map(key => Problem { field: key, reason: "{reason}" })
}

// ## Marking

// Returns the marks that these keys add. `lines` are those of the job's latest version.
pub fn Marks.new_among(self, lines: [Line], started: [RecordKey], made: [RecordKey]) -> Marks {
  claim succeeds
    == ((every key in started { @started.has(key) or has_line(lines, :piece, key) })
      and every key in made { is_made(self, key) or has_line(lines, :setup, key) })

  claim if succeeds {
    every key: RecordKey {
      result.started.has(key) == (started.has(key) and not @started.has(key))
        and is_made(result, key) == (made.has(key) and not is_made(self, key))
    }
  }

  // A setup is marked at all that the job's lines charge for it.
  claim if succeeds {
    every setup in result.made { setup.cents == setups.charged(lines, setup.key) }
  }

  piece_keys = keys_not_in(started, @started)
  setup_keys = keys_not_in(made, @made.map(setup => setup.key))
  problems = problems_with(keys_with_no_line(piece_keys, lines, :piece), "isn't a piece of the job")
    + problems_with(keys_with_no_line(setup_keys, lines, :setup), "isn't a setup of the job")
  if not problems.is_empty() { fail InvalidKeys { problems } }

  new = Marks { started: piece_keys, made: setup_keys.map(key => made_setup(lines, key)) }
  prove every at in 0..setup_keys.size { new.made[at].key == setup_keys[at] }
  prove every key: RecordKey { is_made(new, key) == setup_keys.has(key) }
  new
}

fn made_setup(lines: [Line], key: RecordKey) -> MadeSetup {
  claim result.key == key and result.cents == setups.charged(lines, key)

  portions = lines.filter(line => line.kind == :setup and line.source == key)
  MadeSetup { key, name: portions[0].name, cents: planning.total_cents(portions) }
}

// ## Unmarking

// Fails unless each of these keys has that mark.
pub fn Marks.check_unmark(self, started: [RecordKey], made: [RecordKey]) {
  claim succeeds
    == ((every key in started { @started.has(key) }) and every key in made { is_made(self, key) })

  problems = problems_with(keys_not_in(started, @started), "isn't marked as started")
    + problems_with(keys_not_in(made, @made.map(setup => setup.key)), "isn't marked as made")
  if not problems.is_empty() { fail InvalidKeys { problems } }
}

// ## Made setups

// Returns a made setup that these lines may charge for again, if there is one. `offered` are all
// the setups of their revision. Only its name says whether a new key is a new setup.
pub fn Marks.rekeyed_setup(self, offered: [Setup], lines: [Line]) -> RecordKey? {
  claim (result is none) == rekeys_nothing(self, offered, lines)
  claim if result is some(key) {
    any setup in @made { setup.key == key and is_rekeyed(setup, self, offered, lines) }
  }

  offered_keys = Set.of(offered.map(setup => setup.key))
  made_keys = Set.of(@made.map(setup => setup.key))
  unmade = lines.filter(line => line.kind == :setup and not made_keys.has(line.source))
  unmade_names = Set.of(unmade.map(line => line.name))
  rekeyed =
    try @made.first_where(setup => not offered_keys.has(setup.key) and unmade_names.has(setup.name))
  rekeyed.key
}

// ## Started pieces

// Returns a started piece whose work isn't the same in two versions' lines, if there is one.
pub fn Marks.altered_piece(self, before: [Line], after: [Line]) -> RecordKey? {
  claim (result is none) == keeps_started(self, before, after)
  claim if result is some(piece) {
    @started.has(piece) and not is_unaltered(piece, before, after)
  }

  @started.first_where(
    piece => not (is_all_in(piece, before, after) and is_all_in(piece, after, before))
  )
}

// Another revision may list the same work in another order.
fn is_all_in(piece: Str, lines: [Line], others: [Line]) -> Bool {
  claim result == has_work_in(piece, lines, others)

  kept = work_on(piece, others)
  work_on(piece, lines).all(line => kept.any(other => {
    other.source == line.source
      and other.name == line.name
      and other.quantity == line.quantity
      and other.cents == line.cents
  }))
}

fn work_on(piece: Str, lines: [Line]) -> List<Line> {
  lines.filter(line => line.piece == piece and line.kind != :setup)
}
