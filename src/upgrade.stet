// Brings the data that an earlier release saved up to date. On this release's own, it does nothing.
import json { Json }
import server/jobs
import server/rules
import ./outbox { Letter }
import ./people
import ./roll_mail
import ./state { database }

// Call this at each start, before anything else adds a letter.
pub fn bring_up_to_date() {
  take_over_updates()
  list_disabled_accounts()
}

// ## Emails that were left unsent, each as a job of its own

data Update { user_id: Text, roll_id: Text?, subject: Text }
Update is Json { is_saved = true }

data Updates {}

Updates is jobs.Queue {
  name = "roll_updates"
  Value = Update
}

fn take_over_updates() {
  if database.jobs().count(Updates {}) + database.jobs().count_given_up(Updates {}) == 0 { return }

  for member in database.members().list().items {
    database.change(rules.no_caller(), (db, tx) => {
      var unsent = List<jobs.Job<Update>>()
      loop {
        job = Updates {}.first_for(tx, member.id) else break
        Updates {}.cancel(edit tx, job)
        unsent.push(job)
      }

      // Those that are left were given up, and would now be logged at every start, for good.
      Updates {}.remove_for(edit tx, member.id)
      for job in unsent.sorted_by(it => it.added_at) {
        Update { user_id, roll_id, subject } = job.value
        outbox.add(edit db.outbox, edit tx, user_id, Letter { roll_id, subject })
      }
    })
  }
}

// ## Accounts that were disabled or enabled with no change to `State.disabled`

fn list_disabled_accounts() {
  for member in database.members().list().items {
    if member.disabled == database.state().disabled.has(member.id) { continue }
    database.change(rules.no_caller(), (db, tx) => {
      if member.disabled {
        db.disabled.put(member.id, ())
      } else {
        filled = people.list_as_enabled(edit db, member.id, tx.now)
        roll_mail.announce_pairings(edit db.outbox, edit tx, filled)
      }
    })
  }
}
