// An issue or a return is pending until the storekeeper confirms its weight, or someone cancels it.
import error
import json { Json }
import sql { Row }

pub type Stage = pending | confirmed | canceled
pub Stage is Json
pub Stage is Row

pub fn Stage.must_be_pending(self) {
  claim succeeds == (self is :pending)

  @must_not_be_canceled()
  if self is :confirmed {
    fail error.conflict("It has been confirmed already.", code: "already_confirmed")
  }
}

pub fn Stage.must_not_be_canceled(self) {
  claim succeeds == (self is not :canceled)

  if self is :canceled {
    fail error.conflict("It has been canceled.", code: "canceled")
  }
}
