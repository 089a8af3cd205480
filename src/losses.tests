import keys
import server/scenarios { kill, start, wait }
import server/test_db
import ./direct { NewIssue, confirmed_issue, write_directly }
import ./workshop {
  add_person, ask_for, chain, confirm, correct_to, gold_14k, hand_back, hand_out, hire, losses,
  losses_path, manager, settle, with_workshop,
}

with scenarios, Keys, keys.KeyChecks = workshop.test_keys()

test "goldsmiths are ranked by the fine gold they lost, with a line for each job and alloy" {
  with_workshop(shop => {
    // Ann loses more on the scale, but Bo loses more gold.
    _ = hand_back(shop.sam, shop.ann, hand_out(shop.sam, shop.ann, "100", gold_14k), "98", gold_14k)
    _ = hand_back(shop.sam, shop.bo, hand_out(shop.sam, shop.bo, "50"), "49.5")
    short = hand_out(shop.sam, shop.bo, "10", job_id: chain)
    _ = hand_back(shop.sam, shop.bo, short, "8.7")
    _ = settle(manager(), short, "0.975")

    all = losses()
    expect all.text_at("goldsmiths.0.name") == "bo" and all.text_at("goldsmiths.1.name") == "ann"
    expect all.json_at("goldsmiths.0.totals.lost_fine") == "1.3500000"
    expect all.text_at("goldsmiths.0.by_job_and_alloy.0.job") == "chain"
    expect all.json_at("goldsmiths.0.by_job_and_alloy.0.totals.lost_fine") == "0.9750000"
    expect all.json_at("goldsmiths.0.by_job_and_alloy.1.totals.lost_fine") == "0.3750000"
    expect all.text_at("goldsmiths.1.by_job_and_alloy.0.alloy") == "14k"
    expect all.json_at("goldsmiths.1.totals.lost_fine") == "1.1700000"

    expect losses("job_id=1", to: "2027-03-01").text_at("goldsmiths.0.name") == "ann"
    expect losses("alloy_id=2", to: "2027-03-01").int_at("goldsmiths.size") == 1
  })
}

// Each item of the list at `path` in March's report, as JSON.
fn ranked(rank: Str, path: Str = "goldsmiths") -> List<Text> {
  reply = losses("rank={rank}")
  List.filled_by(reply.int_at("{path}.size"), at => reply.json_at("{path}.{at}"))
}

test "the manager can rank by what's missing, which counts a shortfall before it's settled" {
  with_workshop(shop => {
    (cy, di) = (hire("cy", :goldsmith), hire("di", :goldsmith))
    _ = hand_back(shop.sam, shop.bo, hand_out(shop.sam, shop.bo, "40"), "10")
    _ = hand_back(shop.sam, cy, hand_out(shop.sam, cy, "20"), "19.8")
    short = hand_back(shop.sam, di, hand_out(shop.sam, di, "40"), "10").int_at("issue.id")
    expect settle(manager(), short, "22.5").status() == 201

    usual = losses()
    expect List.filled_by(3, at => usual.text_at("goldsmiths.{at}.name")) == ["di", "cy", "bo"]
    expect losses("rank=lost").body == usual.body
    by_loss = ranked("lost")
    expect ranked("missing") == [by_loss[0], by_loss[2], by_loss[1]]
    for rank in ["most", "Missing", ""] { expect losses("rank={rank}").status() == 400 }
  })
}

test "a goldsmith's lines go by what's missing too, which a surplus doesn't offset" {
  with_workshop(shop => {
    // 0.75 g is lost on a ring, and another comes back with as much too much.
    for returned in ["99", "101"] {
      _ = hand_back(shop.sam, shop.ann, hand_out(shop.sam, shop.ann, "100"), returned)
    }

    // 0.585 g is lost on a 14k ring, and a chain's metal is still at the bench.
    _ = hand_back(shop.sam, shop.ann, hand_out(shop.sam, shop.ann, "100", gold_14k), "99", gold_14k)
    at_bench = each("1", "1.001")
    _ = hand_out(shop.sam, shop.ann, at_bench, job_id: chain)

    path = "goldsmiths.0.by_job_and_alloy"
    [rich_ring, poor_ring, open_chain] = ranked("lost", path) else panic("Ann has three lines")
    expect rich_ring.contains(`"lost_fine":0.7500000`) and open_chain.contains(`"job":"chain"`)
    expect ranked("missing", path)
      == if at_bench == "1" {
        [rich_ring, open_chain, poor_ring]
      } else {
        [open_chain, rich_ring, poor_ring]
      }
  })
}

test "a surplus doesn't hide a loss, and metal at the bench isn't one" {
  with_workshop(shop => {
    for returned in ["99", "101"] {
      _ = hand_back(shop.sam, shop.ann, hand_out(shop.sam, shop.ann, "100"), returned)
    }

    _ = hand_out(shop.sam, shop.ann, "4")
    _ = ask_for(shop.bo, "500")
    expect losses().int_at("goldsmiths.size") == 1
    expect losses().json_at("goldsmiths.0.totals") == json.encode(Totals {
      issues: 3,
      issued_fine: 153,
      returned_fine: 150,
      lost_fine: 0.75,
      outstanding_fine: 3,
      surplus_fine: 0.75,
    })
  })
}

test "a report whose lines would hide some gold is never sent" {
  with_workshop(shop => {
    _ = hand_out(shop.sam, shop.ann, "10")
    expect losses().status() == 200

    // With this standing, the 7.5 g at Ann's bench would be neither lost nor outstanding.
    write_directly("alter table issue drop constraint standing_is_right")
    write_directly("update issue set standing = 'surplus'")
    expect losses().status() == 500
  })
}

// The clock starts just after 09:00 UTC. Time passes quickest while the server is off.
fn skip(time: Duration) {
  kill()
  wait(time)
  start([])
}

test "an issue counts on the day it left the safe, under its corrected alloy" {
  with_workshop(shop => {
    signed = ask_for(shop.bo, "10").int_at("id")
    skip(14h + 50m)
    _ = hand_out(shop.sam, shop.ann, "10")
    skip(20m)
    _ = confirm(shop.sam, "/issues/{signed}", "10")
    _ = correct_to(shop.sam, 1, "10", gold_14k)

    first = losses(from: "2027-03-01", to: "2027-03-01")
    expect first.int_at("goldsmiths.size") == 1 and first.text_at("goldsmiths.0.name") == "ann"
    expect first.text_at("goldsmiths.0.by_job_and_alloy.0.alloy") == "14k"
    expect first.json_at("goldsmiths.0.totals.issued_fine") == "5.8500000"
    second = losses(from: "2027-03-02", to: "2027-03-02")
    expect second.int_at("goldsmiths.size") == 1 and second.text_at("goldsmiths.0.name") == "bo"
  })
}

// No request can be timed to the microsecond, so this writes what confirming an issue does. It's
// for a new goldsmith, who's named after that moment.
fn hand_out_at(moment: Text) {
  write_directly(confirmed_issue(NewIssue { goldsmith_id: add_person(moment, :goldsmith) }, moment))
}

fn names_between(from: Str, to: Str) -> List<Text> {
  reply = losses(from: from, to: to)
  List.filled_by(reply.int_at("goldsmiths.size"), at => reply.text_at("goldsmiths.{at}.name"))
}

// Changes the zone that the database's new connections start in, and restarts the server.
fn set_database_zone(zone: Str) {
  write_directly("""
    create function set_zone(zone text) returns void language plpgsql as $$ begin
      execute format('alter database %I set timezone = %L', current_database(), zone);
    end $$
    """)
  write_directly("select set_zone({zone})")
  expect test_db.rows("""
    select setconfig[1] from pg_db_role_setting join pg_database on oid = setdatabase
    where datname = current_database()
    """)
    == [["TimeZone={zone}"]]
  kill()
  start([])
}

test "a move is timed in UTC, whatever the database's time zone" {
  zone = each("Asia/Kathmandu", "America/Los_Angeles")
  with_workshop(shop => {
    set_database_zone(zone)
    moved = workshop.move_to(shop.sam, hand_out(shop.sam, shop.ann, "10"), chain)
    expect moved.text_at("moves.0.moved_at").starts_with("2027-03-01T09:0")
    expect moved.text_at("moves.0.moved_at").ends_with("Z")
  })
}

test "midnight in UTC belongs to the day that it begins, whatever the database's time zone" {
  // These are 14 hours ahead, and 8 behind until the clocks change on March 14.
  zone = each("UTC", "Pacific/Kiritimati", "America/Los_Angeles")
  with_workshop(shop => {
    set_database_zone(zone)
    moments: List<Text> = [
      "2027-03-13T23:59:59.999999Z",
      "2027-03-14T00:00:00Z",
      "2027-03-14T23:59:59.999999Z",
      "2027-03-15T00:00:00Z",
    ]

    for moment in moments { hand_out_at(moment) }
    expect names_between("2027-03-13", "2027-03-13") == moments[..1]
    expect names_between("2027-03-14", "2027-03-14") == moments[1..3]
    expect names_between("2027-03-15", "2027-03-15") == moments[3..]
    expect names_between("2027-03-13", "2027-03-14") == moments[..3]
    expect names_between("2027-03-14", "9999-12-31") == moments[1..]

    // The server's own weighings are dated in UTC too.
    id = hand_out(shop.sam, shop.ann, "10")
    weighed_at = shop.ann.get("/weighings?issue_id={id}").text_at("items.0.weighed_at")
    expect weighed_at.starts_with("2027-03-01T09:0")
    expect names_between("2027-03-01", "2027-03-01") == ["ann"]
  })
}

test "the report is for the manager, and needs a real period" {
  with_workshop(shop => {
    for other in [shop.ann, shop.sam] {
      expect other.get(losses_path(to: "2027-03-01")).status() == 403
    }

    expect manager().get("/reports/losses?from=2027-03-01").status() == 400
    for from in ["2027-03-02", "2027-02-30", "0000-01-01"] {
      expect losses(from: from, to: "2027-03-01").status() == 400
    }

    expect losses(from: "0001-01-01", to: "9999-12-31").json_at("goldsmiths") == "[]"
  })
}

fn line_of(goldsmith_id: Int, lost: FineGrams, outstanding: FineGrams) -> GoldsmithLine {
  totals = Totals {
    issues: 2,
    issued_fine: 100,
    returned_fine: 100 - lost - outstanding,
    lost_fine: lost,
    outstanding_fine: outstanding,
    surplus_fine: 0,
  }

  line = Line { job_id: 1, job: "ring", alloy_id: 1, alloy: "18k", totals }
  GoldsmithLine { goldsmith_id, goldsmith: "Alex", goldsmith_issues: 3, line }
}

test "namesakes stay apart, and a tie goes by what's outstanding and then by id" {
  lines = [line_of(4, 1, 0), line_of(2, 1, 0), line_of(5, 1, 9), line_of(3, 0, 50)]
  expect rank(lines, :lost).map(goldsmith => goldsmith.id) == [5, 2, 4, 3]
}

test "a tie on what's missing goes by loss and then by id" {
  lines = [
    line_of(2, 1, 9),
    line_of(5, 4, 6),
    line_of(4, 4, 6),
    line_of(3, 9, 0),
    line_of(6, 0, 11),
  ]
  expect rank(lines, :missing).map(goldsmith => goldsmith.id) == [6, 4, 5, 2, 3]
}

test "a goldsmith's weights are the sums of their lines, but their count of issues needn't be" {
  [alex] = rank([line_of(2, 1, 0), line_of(2, 4, 6)], :lost) else panic("they have both lines")
  expect alex.totals.lost_fine == 5 and alex.totals.issues == 3
}
