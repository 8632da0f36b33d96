// Who is calling, and which rows they may reach. A statement takes each table from one of these
// functions, so a handler can't forget whose rows they are.

import error
import json { Json }
import keys
import sql { Row }
import server/auth
import server/db { Tx }
import server/http { MaybeStaff, SignedIn, Staff }
import server/tables
import server/verbs

// ## Callers

// In order of rank, since the library knows a role by its number. Estimators and managers are
// staff.
pub type Role = customer | estimator | manager
pub Role is Json
pub Role is Row

// An account, and the token that signed in to it. The admin's isn't stored, so it has no hash.
pub type Login { account_id: Int, token_hash: [u8; 32]? }

pub check Manager { staff: Staff<Login> }

pub Manager is verbs.Caller<Login> {
  checks = ["manager"]
  role = Int(Role.manager)

  fn admit(take by: Staff<Login>, _given: (), edit _tx: verbs.NoDatabase) -> Manager {
    Manager { staff: by }
  }
}

pub check Customer { caller: SignedIn<Login> }

pub Customer is verbs.Caller<Login> {
  checks = ["customer"]

  fn admit(take by: SignedIn<Login>, _given: (), edit _tx: verbs.NoDatabase) -> Customer {
    if by.role != Int(Role.customer) { fail error.forbidden() }
    Customer { caller: by }
  }
}

// The migration that creates the accounts adds this one, which is a manager.
pub const admin_id = 1

data TokenOwner is Row { id: Int, role: Role }

// The admin's token is a setting. Every other is stored, as its hash.
pub fn sign_in(request: http.SignInRequest, admin_token: keys.Key) -> auth.SignIn<Login> {
  proof = auth.verify_key("ADMIN_TOKEN", request.bearer(), admin_token) catch e {
    return auth.key_unavailable(e)
  }

  if proof is not none {
    return auth.by_proof_lookup_with_id(
      proof,
      _ => :found(Login { account_id: admin_id, token_hash: none }, Int(Role.manager)),
      login => "{login.account_id}",
    )
  }

  auth.by_hash_with_id(request.bearer(), find_login, login => "{login.account_id}")
}

fn find_login(take hash: [u8; 32]) -> auth.LookupResult<Login> {
  owner = Accounts.whole().find_by_token<TokenOwner>("token_hash", hash) else return :unknown
  :found(Login { account_id: owner.id, token_hash: hash }, Int(owner.role))
}

// ## Callers who write
// It takes one of these to get rows that can be written, and each holds its token.

check HeldToken { account_id: Int }

// A token may have been replaced since `sign_in` saw it. This fails if it has, and otherwise keeps
// it until the commit. The lock isn't a shared one, since a stream of those could put off the
// token's replacement forever.
fn hold_token(edit tx: Tx, login: Login) -> HeldToken {
  if login.token_hash is some(hash) {
    owner =
      tx.one<Int>("select id from {Accounts.rows()} where token_hash = {hash} for no key update")
    if owner is none { fail error.new(401, "sign in to do this") }
  }

  HeldToken { account_id: login.account_id }
}

// A manager who is changing accounts.
pub check AccountEditor { token: HeldToken }

pub fn AccountEditor.new(edit tx: Tx, manager: Manager) -> AccountEditor {
  AccountEditor { token: hold_token(edit tx, manager.staff.id) }
}

// One of the staff who is writing an estimate, or marking, unmarking or refunding a job.
pub check StaffWriter { token: HeldToken, staff: read Staff<Login> }

pub fn StaffWriter.new(edit tx: Tx, staff: Staff<Login>) -> StaffWriter {
  StaffWriter { token: hold_token(edit tx, staff.id), staff }
}

pub fn StaffWriter.account_id(self) -> Int { @token.account_id }

// A customer who is ordering, or changing their job.
pub check Buyer { token: HeldToken, customer: read Customer }

pub fn Buyer.new(edit tx: Tx, customer: Customer) -> Buyer {
  Buyer { token: hold_token(edit tx, customer.caller.id), customer }
}

// ## Accounts

pub type Accounts {}

Accounts is tables.Shared {
  name = "account"
  fixed = ["role"]
}

pub fn accounts_to_manage(_: AccountEditor) -> sql.Writable<Accounts, sql.Everyone> {
  Accounts.rows()
}

pub fn accounts(_: Staff<Login>) -> sql.Rows<Accounts> { Accounts.rows().read_only() }

// ## Estimates
// An estimate belongs to its customer, and so does everything under it.

pub type Estimates {}

Estimates is tables.OfMember {
  name = "estimate"
  member_column = "customer_id"
}

pub type Revisions {}

Revisions is tables.OfParent {
  Parent = Estimates
  name = "revision"
  parent_column = "estimate_id"
}

// The estimates that a caller may read, which for staff is all of them.
pub type Reach { rows: sql.Rows<Estimates>, parents: sql.Parents<Estimates> }

pub fn reach(user: MaybeStaff<Login>) -> Reach {
  if user.staff is some(staff) { staff_reach(staff) } else { own_reach(user.caller) }
}

pub fn Customer.reach(self) -> Reach { own_reach(@caller) }

pub fn Manager.reach(self) -> Reach { staff_reach(@staff) }

pub fn Buyer.reach(self) -> Reach { @customer.reach() }

pub fn StaffWriter.reach(self) -> Reach { staff_reach(@staff) }

pub fn staff_reach(staff: Staff<Login>) -> Reach {
  estimates = Estimates.whole().for_staff(staff)
  Reach { rows: estimates.read_only(), parents: estimates.as_parents() }
}

fn own_reach(caller: SignedIn<Login>) -> Reach {
  Reach { rows: Estimates.readable(caller.owner()), parents: Estimates.as_parents(caller.owner()) }
}

pub fn Reach.estimates(self) -> sql.Rows<Estimates> { @rows }

pub fn Reach.revisions(self) -> sql.Rows<Revisions> { Revisions.under(@parents).readable() }

pub fn StaffWriter.estimates_to_edit(self) -> sql.Writable<Estimates, sql.Everyone> {
  Estimates.whole().for_staff(@staff)
}

pub fn StaffWriter.revisions_to_add(self) -> sql.Writable<Revisions, sql.Children> {
  Revisions.under(staff_reach(@staff).parents).writable()
}

pub fn Buyer.estimates_to_lock(self) -> sql.Writable<Estimates> {
  Estimates.writable(@customer.caller.owner())
}

// ## Jobs

pub type Jobs {}

Jobs is tables.OfParent {
  Parent = Estimates
  name = "job"
  parent_column = "estimate_id"
}

pub type Versions {}

Versions is tables.OfParent {
  Parent = Jobs
  name = "job_version"
  parent_column = "job_id"
}

pub type Lines {}

Lines is tables.OfParent {
  Parent = Jobs
  name = "job_line"
  parent_column = "job_id"

  // These hold the same keys as marks do, but a line doesn't belong to a mark.
  outlives = ["piece", "source", "requires", "needed_by"]
}

fn Reach.job_parents(self) -> sql.Parents<Jobs> { Jobs.under(@parents).as_parents() }

pub fn Reach.jobs(self) -> sql.Rows<Jobs> { Jobs.under(@parents).readable() }

pub fn Reach.versions(self) -> sql.Rows<Versions> { Versions.under(@job_parents()).readable() }

pub fn Reach.lines(self) -> sql.Rows<Lines> { Lines.under(@job_parents()).readable() }

pub fn Buyer.jobs_to_add(self) -> sql.Writable<Jobs, sql.Children> {
  Jobs.under(@customer.reach().parents).writable()
}

// What it takes to add a version to a job.
pub type VersionTables { jobs: sql.Parents<Jobs> }

pub fn VersionTables.versions(self) -> sql.Writable<Versions, sql.Children> {
  Versions.under(@jobs).writable()
}

pub fn VersionTables.lines(self) -> sql.Writable<Lines, sql.Children> {
  Lines.under(@jobs).writable()
}

pub fn Buyer.versions_to_add(self) -> VersionTables {
  VersionTables { jobs: @reach().job_parents() }
}

// The only versions that staff add are refunds, so main.stet claims that just `jobs.add_refund`
// calls this.
pub fn StaffWriter.refunds_to_add(self) -> VersionTables {
  VersionTables { jobs: @reach().job_parents() }
}

// ## Marks

pub type StartedPieces {}

StartedPieces is tables.OfParent {
  Parent = Jobs
  name = "started_piece"
  parent_column = "job_id"
}

pub type MadeSetups {}

MadeSetups is tables.OfParent {
  Parent = Jobs
  name = "made_setup"
  parent_column = "job_id"
}

pub fn Reach.started_pieces(self) -> sql.Rows<StartedPieces> {
  StartedPieces.under(@job_parents()).readable()
}

pub fn Reach.made_setups(self) -> sql.Rows<MadeSetups> {
  MadeSetups.under(@job_parents()).readable()
}

// Each `_to_mark` gives the same rows as its `_to_unmark`. They stay apart so that main.stet can
// claim that only `progress.mark` takes the first, and only `progress.save_unmark` the second.

pub fn StaffWriter.started_pieces_to_mark(self) -> sql.Writable<StartedPieces, sql.Children> {
  StartedPieces.under(@reach().job_parents()).writable()
}

pub fn StaffWriter.made_setups_to_mark(self) -> sql.Writable<MadeSetups, sql.Children> {
  MadeSetups.under(@reach().job_parents()).writable()
}

pub fn StaffWriter.started_pieces_to_unmark(self) -> sql.Writable<StartedPieces, sql.Children> {
  StartedPieces.under(@reach().job_parents()).writable()
}

pub fn StaffWriter.made_setups_to_unmark(self) -> sql.Writable<MadeSetups, sql.Children> {
  MadeSetups.under(@reach().job_parents()).writable()
}

// ## Decisions

pub type Decisions {}

Decisions is tables.OfParent {
  Parent = Jobs
  name = "decision"
  parent_column = "job_id"
}

pub fn Manager.decisions(self) -> sql.Rows<Decisions> {
  Decisions.under(@reach().job_parents()).readable()
}

pub fn Buyer.decisions_to_add(self) -> sql.Writable<Decisions, sql.Children> {
  Decisions.under(@customer.reach().job_parents()).writable()
}
