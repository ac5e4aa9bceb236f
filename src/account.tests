import test_tabs { css, open_tab }
import server/scenarios { anonymous, checkpoint }
import ./helpers/accounts { joined, mailed_code, post_join }
import ./helpers/forms { sign_in_by_form }
import ./helpers/repair_jobs { rosas_job }
import ./main { play }

test "signing in takes the right password, which its owner can change" with scenarios, test_tabs {
  play(() => {
    (_, tab) = (joined("ann"), open_tab("/"))
    sign_in_by_form(tab, "ann", "a-wrong-one")
    expect tab.is_visible("Those details don't match an account.")
    sign_in_by_form(tab, "ann", "a-password")
    tab.visit("/account")
    tab.type("Current password", "a-password")
    tab.type("New password", "another-password")
    tab.click("Change password")
    expect tab.is_visible("Your password has been changed.")
  })
}

test "after signing out, a machine's address shows it only once they've signed in there"
    with scenarios, test_tabs {
  play(() => {
    job = rosas_job()
    (tab, address) = (job.technician.open_tab("/"), "/machines/{job.machine_id}")
    tab.click("Account menu")
    tab.click("Sign out")
    tab.visit(address)
    expect tab.is_visible("Sign in") and not tab.screen().contains("Rosa")
    sign_in_by_form(tab, "tess", "a-password")
    expect tab.address() == address and tab.is_visible("Rosa Marin")
    expect tab.texts(css(".serial")) == ["WM-1001"]
  })
}

test "nobody joins without the code that was mailed to their address" with scenarios {
  play(() => {
    since = checkpoint()
    _ = post_join("ann", none)
    code = if anyone_may_join { mailed_code("ann", since) } else { "" }
    refusal = if anyone_may_join { "That code is wrong" } else { "You need an invitation" }
    expect post_join("bo", code).contains(refusal)
    expect anonymous().send(Server.account.sign_in("bo@example.com", "a-password")) fails _
  })
}
