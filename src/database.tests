// Tests of all the tables at once. Each rule's own test is beside its routes'.
import keys
import server/scenarios
import server/test_db
import ./direct { database_refuses, write_directly }
import ./workshop {
  Shop, add_job, ask_for, correct_to, declare, hand_back, hand_out, hire, manager, move_to, settle,
  with_server, with_workshop,
}

with scenarios, Keys, keys.KeyChecks = workshop.test_keys()

// Leaves a record of each kind at each stage, including some that no foreign key refers to.
fn fill_tables(shop: Shop) {
  _ = hire("newcomer", :goldsmith)
  _ = add_job("unused", "2")
  id = hand_out(shop.sam, shop.ann, "10")
  _ = correct_to(shop.sam, hand_back(shop.sam, shop.ann, id, "7").int_at("weighing.id"), "8")
  expect settle(manager(), id, "1.5").status() == 201
  expect move_to(shop.sam, id, workshop.chain).status() == 200
  _ = shop.ann.post("/returns/{declare(shop.ann, id, "1").int_at("id")}/cancel", "")
  _ = declare(shop.ann, id, "1")
  _ = shop.ann.post("/issues/{ask_for(shop.ann, "5").int_at("id")}/cancel", "")
  _ = ask_for(shop.ann, "5")
}

// The workshop's own tables, including any that are added later. An issue's parts aren't records,
// but are written afresh from its weighings.
fn table_names() -> List<Text> {
  test_db.rows("""
    select tablename::text from pg_tables
    where schemaname = 'public' and tablename !~ '^st_' and tablename not in ('acted_once', 'issue_part')
    order by 1
    """)
    .map(row => row[0] else panic("every table has a name"))
}

// Each of these frees a row's id, so that a different row could take its place and no rule about
// updates would see it. %1$I is the table, and %2$s is the id.
table Removal | pattern: Str {
  delete      | "delete from %1$I where id = %2$s"
  put_back    | "with gone as (delete from %1$I where id = %2$s returning *) insert into %1$I table gone"
  renumber    | "update %1$I set id = -id where id = %2$s"
  truncate    | "truncate %1$I cascade"
}

// Tries each of the table's rows, of which fill_tables leaves at most six.
fn allows(removal: Removal, name: Str) -> Bool {
  [1, 2, 3, 4, 5, 6].any(id => {
    not database_refuses("", "select change_a_row(format({removal.pattern}, {name}::text, {id}))")
  })
}

test "the database lets no row be removed or replaced, apart from an alloy or a job" {
  removal = each(Removal.all)
  with_workshop(shop => {
    fill_tables(shop)
    write_directly("""
      create function change_a_row(statement text) returns void language plpgsql as $$
      declare changed bigint;
      begin
        execute statement;
        get diagnostics changed = row_count;
        if changed = 0 and statement !~ '^truncate' then raise 'there is no such row'; end if;
      end $$
      """)

    // Truncating those two would cascade to the rest.
    expected: List<Text> = if removal is :truncate { [] } else { ["alloy", "job"] }
    allowed = table_names().filter(name => allows(removal, name))
    expect allowed == expected
  })
}

// ## The summary in database.stet

const source: Str = embed "database.stet"

// The names in backquotes under each table's heading, as in "issue.stage".
fn summarized() -> List<Text> {
  var names = List<Text>(), table_name = ""
  for line in source.lines() {
    if line.starts_with("import ") { break }
    if line.strip_prefix("// ### ") is some(heading) { table_name = heading }
    for at, piece in line.split('`').list() {
      if at % 2 == 1 { names.push("{table_name}.{piece}") }
    }
  }

  names
}

// Each column, rule and partial unique index, and each constraint that Postgres didn't name. A
// rule's first trigger is on its own table.
fn in_force() -> List<Text> {
  test_db.rows("""
    select relname || '.' || name from pg_class join (
        select attrelid, attname::text from pg_attribute where attnum > 0 and not attisdropped
        union select tgrelid, substring(tgname from '^st_rule_(.*)_1$') from pg_trigger
        union select indrelid, indexrelid::regclass::text from pg_index
          where indisunique and indpred is not null
        union select conrelid, conname::text from pg_constraint
          where contype <> 't' and not starts_with(conname, conrelid::regclass || '_')
      ) named (table_id, name) on table_id = pg_class.oid
    where relnamespace = 'public'::regnamespace and relkind = 'r' and name is not null
      and relname !~ '^st_' and relname <> 'acted_once'
    """)
    .map(row => row[0] else panic("nothing here is null"))
}

test "the summary names just the columns and the rules that are in force" {
  with_server(() => {
    (told, real) = (summarized(), in_force())
    expect real.has("issue.standing_is_right") and real.has("issue.issue_stays")
    expect real.filter(name => not told.has(name)) == []
    expect told.filter(name => not real.has(name)) == []
  })
}
