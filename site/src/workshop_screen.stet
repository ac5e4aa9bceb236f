// The machines that are in the workshop now.
import locale
import ../../src/fault_list { Visit }
import ./fault_badges { PayerBadge }
import ./fault_buttons { HandBackButton }
import ./layout { Shell }
import ./typed_text { Typed }
import ./wording

view WorkshopScreen() at "/workshop" in Shell {
  live visits = await Server.fault_list.in_workshop()

  <title>"In the workshop"</title>
  <main class="flow" tabindex="-1">
    <header>
      <hgroup>
        <h1>"In the workshop"</h1>
        <p>
          "Longest stay first. A machine that arrived under warranty gets each of these days back."
        </p>
      </hgroup>
    </header>
    if @visits.is_empty() {
      <p class="empty">"Every machine is back with its customer."</p>
    }
    <div class="visits">
      for visit in @visits { <VisitCard visit={visit}/> }
    </div>
  </main>
}

view VisitCard(visit: Visit) {
  <article class="card visit">
    <header>
      <div class="two-lines">
        <h2><a href="/machines/{visit.machine_id}">{visit.product}</a></h2>
        <small><span class="serial">{visit.serial}</span>" · "<Typed text={visit.customer}/></small>
      </div>
      <strong class="days">{wording.days(visit.days)}</strong>
    </header>
    for fault in visit.faults {
      <p>{fault.description}</p>
      <dl class="payers">
        <div><dt>"Parts"</dt><dd><PayerBadge payer={fault.parts}/></dd></div>
        <div><dt>"Labor"</dt><dd><PayerBadge payer={fault.labor}/></dd></div>
      </dl>
    }
    <footer>
      <span class="muted">"Since {locale.date(visit.since)}"</span>
      if visit.may_hand_back {
        <HandBackButton
          machine_id={visit.machine_id}
          serial={visit.serial}
          open_stays={visit.open_stays}
        />
      }
    </footer>
  </article>
}
