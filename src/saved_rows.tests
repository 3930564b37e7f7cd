// Steps for the tests that write to the database directly, to try its rules or to leave rows as an
// earlier build saved them.
import sql
import server/db { Schema }
import server/test_db
import ./database
import ./main

pub fn write_directly(write: Sql) {
  with db.Pool = db.new_pool(), db.Db = test_db.of_scene() {
    db.transaction(tx => tx.execute(db.unchecked(write)))
  }
}

// `rule` is the name of a rule or a constraint.
pub fn expect_refused_by(rule: Str, write: Sql) {
  var refusal = ""
  write_directly(write) catch e { refusal = "{e.detail()}" }
  expect refusal.contains(rule)
}

// A build had run every migration before the one that adds this column.
pub table EarlierBuild      | next_column: Str {
  without_passed_waits      | "passed_to_id"
  without_deadlines         | "answer_by"
  without_erasure           | "is_erased"
  without_application_dates | "made_on"
}

fn EarlierBuild.step_count(self) -> Int {
  database.Migrations.steps.find_where(step => {
    step.statement().with_placeholders().contains(" add {@next_column} ")
  }) else panic("a migration adds that column")
}

// Starts today's server on the rows that an earlier build saved.
pub fn upgrade_from(build: EarlierBuild, rows: [Sql], settings: [Str] = [], scene: fn()) {
  earlier_steps = database.Migrations.steps[..build.step_count()]
  test_db.run(main.main, earlier_steps, settings: settings, inserts: rows, scene)
}
