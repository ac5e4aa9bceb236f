// Scenes run the real main on a simulated network, disk and clock.
import test_tabs { css }
import server/scenarios
import ./faults
import ./helpers/accounts { dealer, joined, technician }  // `joined` is for stet eval
import ./helpers/samples { fault_on, stay, washer }
import ./sales

// Starts the server and runs a scene.
pub fn play(scene: fn()) { play_on([], scene) }

// The same, on a disk that starts with these files.
pub fn play_on(files: [(Str, [u8])], scene: fn()) {
  settings: [Str] = [
    "ADMIN_EMAIL=admin@example.com",
    "ADMIN_PASSWORD=a-password",
    "SMTP={scenarios.mail_relay_address("smtp")}",
    "MAIL_FROM=app@example.com",
    "SITE_URL=https://app.example",
  ]

  scenarios.run(main, settings: settings, files: files, scene)
}

test "the README's example gives the answer that it shows" with scenarios, test_tabs {
  play(() => {
    id = dealer("ann", "Northgate").send(Server.sales.register(washer(sold_on: "2024-03-10")))
    tess = technician("tess")
    seal = fault_on("2024-06-01", [stay("2024-06-01", "2024-06-07")], "Door seal")
    for fault in [seal, fault_on("2025-03-14", [], "Pump")] {
      tess.send(Server.faults.record(id, fault))
    }

    tab = tess.open_tab("/machines/{id}")
    expect tab.texts(css("[aria-label=Pump] .badge")) == ["Warranty pays", "Warranty pays"]
    expect tab.texts(css("[aria-label=Pump] .verdict:last-child :is(p, li > *)")) == [
      "Reported 2 days before the end date.",
      "12 months from Mar 10, 2024", "Mar 9, 2025",
      "Workshop, Jun 1 – Jun 7, 2024", "+7 days", "Mar 16, 2025",
      "End date when reported", "Mar 16, 2025",
    ]
  })
}
