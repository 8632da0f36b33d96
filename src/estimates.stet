// Staff write estimates, and customers read their own. An edit adds a revision and leaves the
// earlier ones as they were.
import error
import format
import json { Json }
import sql { Row }
import server/db { Page, Tx }
import server/http { Created, MaybeStaff, Staff }
import server/owned
import server/row
import server/verbs { Verbs }
import ./access { Login, Reach, StaffWriter }
import ./errors
import ./nuls
import ./offer { Name, Offer, RecordKey }
import ./offer_check { CheckedOffer }
import ./planning { Line }

pub fn add_routes(edit router: http.Router<Login>) {
  router.with(http.Options { max_body: 4 << 20, cpu: 2s }, group => {
    group.change("POST /estimates", add_estimate)
    group.change("PUT /estimates/:id", revise)
  })

  router.read("GET /estimates", list_estimates)
  router.query("GET /estimates/:id", show_estimate)
  router.query("GET /estimates/:id/revisions/:number", show_revision)
}

pub data Estimate { id: Int, customer_id: Int, revision: Int }
pub Estimate is Row

pub data Revision { title: Text, author_id: Int, created_at: Moment, offer: json.AsText<Offer> }
pub Revision is Json
pub Revision is Row

pub fn find_revision(edit tx: Tx, reach: Reach, id: Int, number: Int) -> Revision? {
  tx.one<Revision>("""
    select title, author_id, created_at, offer from {reach.revisions()}
    where estimate_id = {id} and number = {number}
    """)
}

// Returns the lines that an order or a change would get for these picks, or refuses them.
pub fn Revision.lines_for(self, picks: [RecordKey]) -> List<Line> {
  checked = offer_check.recheck(@offer.value) else panic("a saved offer has been checked")
  planning.plan(checked, Set.of(picks)) catch invalid {
    fail errors.invalid_picks(invalid.problems)
  }
}

// ## Writing

data NewEstimate is Json { customer_id: Int, title: Name, offer: Offer }
data Saved is Json, Row { id: Int, revision: Int }

fn add_estimate(staff: Staff<Login>, edit tx: Tx, new: NewEstimate) -> Created<Saved> {
  nuls.refuse_in_estimate(new.title, new.offer)
  writer = StaffWriter(edit tx, staff)
  customer = tx.one<Int>(
    "select id from {access.accounts(staff)} where id = {new.customer_id} and role = 'customer'"
  )
  customer_id = error.check_field("customer_id", customer, "isn't a customer's")

  saved = row.required(tx.execute_one<Saved>("""
    insert into {writer.estimates_to_edit()} (customer_id, revision) values ({customer_id}, 1)
    returning id, revision
    """))

  add_revision(writer, edit tx, saved, new.title, check_offer(new.offer))
  Created(saved)
}

// `revision` is the one that was edited, so that one estimator can't undo another's edit unawares.
data Edit is Json { revision: Int, title: Name, offer: Offer }

fn revise(staff: Staff<Login>, edit tx: Tx, id: Int, edited: Edit) -> Saved {
  // The edited offer is added to an estimate that's locked, and still at the edited revision.
  claim before add_revision(_, _, next, _, checked) {
    checked.offer == edited.offer
      and any Tx.find_for_update<Estimate>(_, _, _) returned some(locked) {
        next.id == locked.id
          and locked.revision == edited.revision
          and next.revision == locked.revision + 1
      }
  }

  nuls.refuse_in_estimate(edited.title, edited.offer)
  writer = StaffWriter(edit tx, staff)
  estimates = writer.estimates_to_edit()
  estimate = error.found(tx.find_for_update<Estimate>(estimates, id))
  if edited.revision != estimate.revision { fail errors.stale_revision(estimate.revision) }

  saved = Saved { id: estimate.id, revision: estimate.revision + 1 }
  add_revision(writer, edit tx, saved, edited.title, check_offer(edited.offer))
  tx.must_change("update {estimates} set revision = {saved.revision} where id = {id}")
  saved
}

fn check_offer(offered: Offer) -> CheckedOffer {
  offer_check.check(offered) catch invalid { fail errors.invalid_offer(invalid.problems) }
}

fn add_revision(writer: StaffWriter, edit tx: Tx, saved: Saved, title: Str, checked: CheckedOffer) {
  tx.execute("""
    insert into {writer.revisions_to_add().under_parent(saved.id)}
      (number, title, author_id, offer)
    values ({saved.revision}, {title}, {writer.account_id()}, {json.AsText(copy checked.offer)})
    """)
}

// ## Reading

data Summary is Json, Row { id: Int, customer_id: Int, revision: Int, title: Text }

fn list_estimates(user: MaybeStaff<Login>, paging: owned.Wanted<100>) -> Page<Summary> {
  reach = access.reach(user)
  rows: sql.Rows<Summary> = """
    select estimate.id, estimate.customer_id, estimate.revision, revision.title
    from {reach.estimates()} join {reach.revisions()}
      on revision.estimate_id = estimate.id and revision.number = estimate.revision
    """

  db.page<Summary>(rows, "id", paging.page())
}

data EstimateView is Json { estimate: format.Flat<Estimate>, content: format.Flat<Revision> }

fn show_estimate(user: MaybeStaff<Login>, edit tx: Tx, id: Int) -> EstimateView {
  reach = access.reach(user)
  estimate = error.found(tx.find<Estimate>(reach.estimates(), id))
  content = row.required(find_revision(edit tx, reach, id, estimate.revision))
  EstimateView { estimate: format.Flat(estimate), content: format.Flat(content) }
}

fn show_revision(user: MaybeStaff<Login>, edit tx: Tx, id: Int, number: Int) -> Revision {
  error.found(find_revision(edit tx, access.reach(user), id, number))
}
