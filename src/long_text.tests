// These measure the screens in Chromium, in a window that's 1,280 pixels wide.
import test_tabs { BrowserTab, css }
import server/scenarios
import ./coverage { stay }
import ./desk { dealer, leak, technician, washer }
import ./faults
import ./main { play }
import ./records { Sale }
import ./sales

with scenarios, test_tabs

// Nothing spills out of its box, is cut off or has to be scrolled to.
fn fits(tab: BrowserTab) -> Bool {
  not tab.overflows_horizontally(css("html, nav, main, main :is(div, article, li, p, td)"))
}

test "a machine with the longest names hides nothing in the technician's lists" {
  play(() => {
    (ann, tess) = (dealer("ann", "Northgate"), technician("tess"))
    _ = ann.send(Server.sales.register(washer("WM-100")))
    long = Sale { ..washer("W".repeat(40)), product: "W".repeat(100), customer: "W".repeat(100) }
    id = ann.send(Server.sales.register(long))
    tess.send(Server.faults.record(id, leak("2027-03-01", [stay("2027-03-01")], "W".repeat(300))))

    tab = tess.open_tab("/")
    expect tab.texts(css("thead th")) == ["Machine", "Customer", "Sold", "Parts", "Labor"]
    expect fits(tab)
    tab.click("Faults")
    expect tab.texts(css("thead th"))
      == ["Machine", "Customer", "Fault", "Reported", "Parts", "Labor"]
    expect fits(tab)
    tab.click("Workshop")
    expect tab.texts(css(".visit :is(.days, .badge, button)"))
      == ["1 day", "Warranty pays", "Customer pays", "Hand back today"]
    expect fits(tab)
  })
}
