// Refuses a request that has a NUL in a name or a title. Postgres can't store one, and wouldn't say
// which field has it. A field is named as the library's 400 would name it.
import error { Problem }
import ./errors
import ./offer { Name, Offer }

pub fn refuse_in_account(name: Name) { refuse_in([("name", name)]) }

pub fn refuse_in_estimate(title: Name, offered: Offer) {
  var fields: List<(Text, Name)> = [("title", title)]
  for piece_at, piece in offered.pieces {
    field = "offer.pieces[{piece_at}]"
    fields.push(("{field}.name", piece.name))
    for choice_at, choice in piece.choices {
      for at, alternative in choice.alternatives {
        fields.push(("{field}.choices[{choice_at}].alternatives[{at}].name", alternative.name))
      }
    }

    for at, operation in piece.operations {
      fields.push(("{field}.operations[{at}].name", operation.name))
    }
  }

  for at, setup in offered.setups { fields.push(("offer.setups[{at}].name", setup.name)) }
  refuse_in(fields)
}

fn refuse_in(fields: [(Text, Name)]) {
  problems = fields
    .filter(((_, name)) => name.contains("\0"))
    .map(((field, _)) => Problem { field, reason: "can't have a NUL" })
  if not problems.is_empty() { fail errors.has_nul(problems) }
}
