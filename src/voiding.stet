// How a mistake is taken back. Its record stays, with who voided it, when and why, but no longer
// counts for anything.
import error
import json { Json }
import sql { Row }
import server/db { Tx }
import server/row_ids { Id }
import ./access { Accounts, LockedMold }
import ./fields { Reason }

pub data Voiding is Json { reason: Reason }

// Returns the record as it now is.
pub fn void<R: Row + Owned, T: sql.Named>(
  edit tx: Tx,
  rows: sql.Writable<T, sql.Everyone>,
  id: Int,
  mold: LockedMold,
  who: Id<Accounts>,
  reason: Reason,
) -> R {
  _ = error.found(tx.one<Int>("select id from {rows} where id = {id}"))
  tx.execute_one<R>("""
    update {rows} set voided_at = {mold.now}, voided_by = {who}, void_reason = {reason}
    where id = {id} and voided_at is null returning *
    """)
    else fail already_voided()
}

pub fn already_voided() -> error.Error {
  error.conflict("that record has already been voided", code: "already_voided")
}
