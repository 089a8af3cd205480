// The manager opens jobs, and says how much of the fine gold worked on each may be lost.
import error
import json { Json }
import sql { Row }
import server/db { Page, Tx }
import server/http { Created }
import server/row
import server/row_ids { Id }
import server/verbs { Verbs }
import ./access { Bearer, Jobs, Manager, Worker }
import ./gold { AllowedLoss }
import ./inputs { Name, OnlyNamesOf, Paging }

pub fn add_routes(edit router: http.Router<Bearer>) {
  router.read("GET /jobs", list_jobs)
  router.change("POST /jobs", add_job)
  router.change("PUT /jobs/:id", replace_job)
}

pub data Job is Json, Row { id: Id<Jobs>, name: Text, allowed_loss_percent: AllowedLoss }

// Finds a job that a request's body names.
pub fn named_by(edit tx: Tx, job_id: Int) -> Job {
  error.check_field("job_id", tx.find<Job>(access.jobs(), job_id), "isn't a job")
}

fn list_jobs(_: Worker, _: OnlyNamesOf<Paging>, paging: Paging) -> Page<Job> {
  db.page<Job>(access.jobs(), "id desc", paging.page())
}

data JobDetails is Json { name: Name, allowed_loss_percent: AllowedLoss }

fn add_job(manager: Manager, edit tx: Tx, new: JobDetails) -> Created<Job> {
  Created(row.required(tx.execute_one<Job>("""
    insert into {access.jobs_to_manage(manager)} (name, allowed_loss_percent)
    values ({new.name}, {new.allowed_loss_percent}) returning *
    """)))
}

fn replace_job(manager: Manager, edit tx: Tx, id: Int, new: JobDetails) -> Job {
  error.found(tx.execute_one<Job>("""
    update {access.jobs_to_manage(manager)}
    set name = {new.name}, allowed_loss_percent = {new.allowed_loss_percent}
    where id = {id} returning *
    """))
}
