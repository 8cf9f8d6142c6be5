// Makes this month's round of reminders due in the store at DATA, which mustn't be in use. It's for
// monthly_mail.py, which can't wait for the first of the month.
import server/rules
import server/saved_state
import ../share/calendar
import ../src/rows { Round }
import ../src/state { database }

fn main() {
  with saved_state.Store = database.open(state.store_options) {
    database.upkeep().run(() => {
      database.change(rules.no_caller(), (db, tx) => {
        db.rounds.insert(calendar.month_at(tx.now), Round { due: tx.now })
      })
    })
  }
}
