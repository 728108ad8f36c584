// Scenes run the real main on a simulated network, disk and clock.
import server/rules
import server/scenarios
import ./account
import ./helpers { joined }  // so that stet eval has it

// Starts the server and runs a scene. Put any settings that the server needs here, as in "LIMIT=5".
pub fn play(scene: fn()) {
  settings: [Str] = [
    "ADMIN_EMAIL=admin@example.com",
    "ADMIN_PASSWORD=a-password",
    "SMTP={scenarios.mail_relay_address("smtp")}",
    "MAIL_FROM=app@example.com",
    "SITE_URL=https://app.example",
  ]

  scenarios.run(
    main,
    settings: settings,
    other_programs: _ => earlier_release() catch _ { 1 },
    scene,
  )
}

// A scene runs this as a command while the server is stopped. As earlier releases could, it
// disables Asha without ending her invitations, and adds an account whose address has an accent.
fn earlier_release() -> u8 {
  with saved_state.Store = database.open(state.store_options) {
    password = members.hash_password("a-password", database)
    database.change(rules.no_caller(), (db, tx) => {
      jose = members.add_account(edit tx, "josé@example.com", password, database)
      saved_state.act_as(edit tx, jose.id)
      account.introduce(edit db, jose.id, "José", jose.name)
      asha = tx.members.by_name("asha@example.com") else panic("she has joined")
      members.disable(edit tx, asha.id, members.allowed_by_app(), database)
    })

    database.close()
  }

  0
}
