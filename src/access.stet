// Who is calling, and which rows they may reach. A statement takes each table from one of these
// functions, so a handler can only write what its caller's role allows. A mold's records can only
// be written under its lock, which is in mold_lock.stet.
part mold_lock

import error
import json { Json }
import keys
import sql { Row }
import server/auth
import server/db { Tx }
import server/http
import server/row_ids { Id }
import server/tables
import server/verbs { NoDatabase }
import ./fields { Cavities, Shots }

// ## Callers

// The library knows a role by its position here. Roles aren't ranks: each has its own duties.
pub type Role = operator | toolroom | supervisor | admin
pub Role is Json
pub Role is Row

// The first migration adds this account.
const admin_id: Str = "1"

data TokenOwner is Row { id: Int, role: Role }

// The admin's token is a setting. Every other is stored, as its hash.
pub fn sign_in(request: http.SignInRequest, admin_token: keys.Key) -> auth.SignIn<Text> {
  proof = auth.verify_key("ADMIN_TOKEN", request.bearer(), admin_token) catch e {
    return auth.key_unavailable(e)
  }

  if proof is not none {
    return auth.by_proof_lookup(proof, _ => :found(copy admin_id, Int(Role.admin)))
  }

  auth.by_hash(request.bearer(), hash => {
    owner = Accounts.whole().find_by_token<TokenOwner>("token_hash", hash) else return :unknown
    :found("{owner.id}", Int(owner.role))
  })
}

pub fn account_id(user: http.SignedIn<Text>) -> Id<Accounts> {
  Id<Accounts>(user.id.to_int() else panic("sign_in names each caller by their account's id"))
}

fn require_role(user: http.SignedIn<Text>, allowed: [Role]) {
  claim succeeds == allowed.any(role => Int(role) == user.role)

  if not allowed.any(role => Int(role) == user.role) {
    fail error.forbidden("your role may not do that", code: "wrong_role")
  }
}

// A handler that takes one of these only runs for a caller in that role.

pub check Admin {}

pub Admin is verbs.Caller<Text> {
  checks = ["admin"]
  fn admit(take by: http.SignedIn<Text>, _given: (), edit _tx: NoDatabase) -> Admin {
    claim succeeds == (by.role == Int(Role.admin))

    require_role(by, [:admin])
    Admin {}
  }
}

pub check Supervisor { pub id: Id<Accounts> }

pub Supervisor is verbs.Caller<Text> {
  checks = ["supervisor"]
  fn admit(take by: http.SignedIn<Text>, _given: (), edit _tx: NoDatabase) -> Supervisor {
    claim succeeds == (by.role == Int(Role.supervisor))

    require_role(by, [:supervisor])
    Supervisor { id: account_id(by) }
  }
}

pub check Toolroom { pub id: Id<Accounts> }

pub Toolroom is verbs.Caller<Text> {
  checks = ["toolroom"]
  fn admit(take by: http.SignedIn<Text>, _given: (), edit _tx: NoDatabase) -> Toolroom {
    claim succeeds == (by.role == Int(Role.toolroom))

    require_role(by, [:toolroom])
    Toolroom { id: account_id(by) }
  }
}

pub check RunLogger { pub id: Id<Accounts>, pub is_supervisor: Bool }

pub RunLogger is verbs.Caller<Text> {
  checks = ["operator or supervisor"]
  fn admit(take by: http.SignedIn<Text>, _given: (), edit _tx: NoDatabase) -> RunLogger {
    claim succeeds == (by.role == Int(Role.operator) or by.role == Int(Role.supervisor))
    claim if succeeds { result.is_supervisor == (by.role != Int(Role.operator)) }

    require_role(by, [:operator, :supervisor])
    RunLogger { id: account_id(by), is_supervisor: by.role == Int(Role.supervisor) }
  }
}

pub check JobCanceller { pub id: Id<Accounts>, is_operator: Bool }

pub JobCanceller is verbs.Caller<Text> {
  checks = ["operator, supervisor or toolroom"]
  fn admit(take by: http.SignedIn<Text>, _given: (), edit _tx: NoDatabase) -> JobCanceller {
    claim succeeds
      == (by.role == Int(Role.operator)
        or by.role == Int(Role.supervisor)
        or by.role == Int(Role.toolroom))
    claim if succeeds { result.is_operator == (by.role == Int(Role.operator)) }

    require_role(by, [:operator, :supervisor, :toolroom])
    JobCanceller { id: account_id(by), is_operator: by.role == Int(Role.operator) }
  }
}

// ## Tables
// Anyone who's signed in may read any record. An `Id` line lets a change's reply name its row.

pub type Accounts {}

Accounts is tables.Shared {
  name = "account"
  fixed = ["name", "role"]
}

pub Accounts is row_ids.Table {
  Key = Int
  fn column() -> row_ids.Column { Accounts.whole().ids_in("id") }
}

pub fn accounts() -> sql.Rows<Accounts> { Accounts.rows().read_only() }

// This leaves out the admin's own account, whose token is a setting.
pub fn Admin.accounts(self) -> sql.Writable<Accounts, sql.Everyone> {
  Accounts.rows().where("role <> 'admin'")
}

pub type Presses {}
Presses is tables.Shared { name = "press" }

pub Presses is row_ids.Table {
  Key = Int
  fn column() -> row_ids.Column { Presses.whole().ids_in("id") }
}

pub fn presses() -> sql.Rows<Presses> { Presses.rows().read_only() }
pub fn Supervisor.presses(self) -> sql.Writable<Presses, sql.Everyone> { Presses.rows() }

// Jobs start on a press in turn, so that each sees the last. Lock the mold first, or two starts
// could deadlock. Returns false if there's no such press.
pub fn lock_press(edit tx: Tx, id: Int) -> Bool {
  tx.one<Int>("select id from {Presses.rows()} where id = {id} for no key update") is not none
}

pub type Molds {}
Molds is tables.Shared { name = "mold" }

pub Molds is row_ids.Table {
  Key = Int
  fn column() -> row_ids.Column { Molds.whole().ids_in("id") }
}

pub fn molds() -> sql.Rows<Molds> { Molds.rows().read_only() }
pub fn Toolroom.molds(self) -> sql.Writable<Molds, sql.Everyone> { Molds.rows() }

// Fails with 404 if there's no such mold. Molds are never deleted, so the answer lasts.
pub fn require_mold(id: Int) {
  _ = error.found(db.one<Int>("select id from {molds()} where id = {id}"))
}

// ## A mold's records
// Each function that gives these rows for writing asks for proof that the mold is locked.
//
// Only a table's "history" has its voided records, so no count can include one by mistake.

pub type LimitChanges {}
LimitChanges is tables.Shared { name = "limit_change" }

pub LimitChanges is row_ids.Table {
  Key = Int
  fn column() -> row_ids.Column { LimitChanges.whole().ids_in("id") }
}

pub fn limit_changes() -> sql.Rows<LimitChanges> { LimitChanges.rows().read_only() }

pub fn Toolroom.limit_changes(self, mold: LockedMold) -> sql.Writable<LimitChanges, sql.Everyone> {
  LimitChanges.rows().restrict_to("mold_id = {mold.id}")
}

pub type Runs {}
Runs is tables.Shared { name = "run" }

pub Runs is row_ids.Table {
  Key = Int
  fn column() -> row_ids.Column { Runs.whole().ids_in("id") }
}

pub fn run_history() -> sql.Rows<Runs> { Runs.rows().read_only() }
pub fn runs() -> sql.Rows<Runs> { run_history().where("voided_at is null") }

pub fn RunLogger.runs(self, mold: LockedMold) -> sql.Writable<Runs, sql.Everyone> {
  Runs.rows().restrict_to("mold_id = {mold.id}")
}

// For corrections. An operator who could void a run could make room under the limit.
pub fn Supervisor.runs(self, mold: LockedMold) -> sql.Writable<Runs, sql.Everyone> {
  Runs.rows().restrict_to("mold_id = {mold.id}")
}

pub type Blockages {}
Blockages is tables.Shared { name = "blockage" }

pub Blockages is row_ids.Table {
  Key = Int
  fn column() -> row_ids.Column { Blockages.whole().ids_in("id") }
}

pub fn blockage_history() -> sql.Rows<Blockages> { Blockages.rows().read_only() }
pub fn blockages() -> sql.Rows<Blockages> { blockage_history().where("voided_at is null") }

pub fn Toolroom.blockages(self, mold: LockedMold) -> sql.Writable<Blockages, sql.Everyone> {
  Blockages.rows().restrict_to("mold_id = {mold.id}")
}

pub type Maintenances {}
Maintenances is tables.Shared { name = "maintenance" }

pub Maintenances is row_ids.Table {
  Key = Int
  fn column() -> row_ids.Column { Maintenances.whole().ids_in("id") }
}

pub fn maintenance_history() -> sql.Rows<Maintenances> { Maintenances.rows().read_only() }
pub fn maintenances() -> sql.Rows<Maintenances> { maintenance_history().where("voided_at is null") }

pub fn Toolroom.maintenances(self, mold: LockedMold) -> sql.Writable<Maintenances, sql.Everyone> {
  Maintenances.rows().restrict_to("mold_id = {mold.id}")
}

pub type Releases {}
Releases is tables.Shared { name = "shot_release" }

pub Releases is row_ids.Table {
  Key = Int
  fn column() -> row_ids.Column { Releases.whole().ids_in("id") }
}

pub fn release_history() -> sql.Rows<Releases> { Releases.rows().read_only() }
pub fn releases() -> sql.Rows<Releases> { release_history().where("voided_at is null") }

pub fn Toolroom.releases(self, mold: LockedMold) -> sql.Writable<Releases, sql.Everyone> {
  Releases.rows().restrict_to("mold_id = {mold.id}")
}

pub type Jobs {}
Jobs is tables.Shared { name = "job" }

pub Jobs is row_ids.Table {
  Key = Int
  fn column() -> row_ids.Column { Jobs.whole().ids_in("id") }
}

pub fn job_history() -> sql.Rows<Jobs> { Jobs.rows().read_only() }
pub fn running_jobs() -> sql.Rows<Jobs> { job_history().where("status = 'running'") }

pub fn RunLogger.jobs(self, mold: LockedMold) -> sql.Writable<Jobs, sql.Everyone> {
  Jobs.rows().restrict_to("mold_id = {mold.id}")
}

// Just this job's row. An operator gets 403 unless they started it.
pub fn JobCanceller.job(self, job: RunningJob) -> sql.Writable<Jobs, sql.Everyone> {
  claim fails == (@is_operator and job.started_by != @id.value)

  if @is_operator and job.started_by != @id.value {
    fail error.forbidden(
      "an operator may only cancel a job that they started",
      code: "not_your_job",
    )
  }

  Jobs.rows().restrict_to("id = {job.id}")
}
