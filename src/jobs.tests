import keys
import server/scenarios
import ./workshop { hire, job_json, manager, with_server }

with scenarios, Keys, keys.KeyChecks = workshop.test_keys()

test "only the manager sets an allowance, and everyone can read it" {
  with_server(() => {
    expect manager().post("/jobs", job_json("ring", "0")).status() == 201
    expect manager().put("/jobs/1", job_json("ring", "1.5")).status() == 200
    for worker in [hire("ann", :goldsmith), hire("sam", :storekeeper)] {
      expect worker.post("/jobs", job_json("ring", "50")).status() == 403
      expect worker.put("/jobs/1", job_json("ring", "50")).status() == 403
      expect worker.get("/jobs").json_at("items.0.allowed_loss_percent") == "1.50"
    }

    expect manager().put("/jobs/2", job_json("ring", "1")).status() == 404
  })
}

test "an allowance that's out of range, or would have to be rounded, is refused" {
  with_server(() => {
    for percent in ["-0.01", "100", "1.005"] {
      expect manager().post("/jobs", job_json("ring", percent)).status() == 400
    }
  })
}
