import test_tabs { css, open_tab }
import server/scenarios { anonymous }
import ./helpers { joined, sign_in_by_form, signed_in, users }
import ./main { play }
import ./people
import ./samples { lead_with_starter_map }

test "signing in takes the right password, which its owner can change" with scenarios, test_tabs {
  play(() => {
    (_, tab) = (joined("ann"), open_tab("/"))
    sign_in_by_form(tab, "ann", "a-wrong-one")
    expect tab.is_visible("Those details don't match an account.")
    sign_in_by_form(tab, "ann", "a-password")
    tab.visit("/account")
    tab.type("Current password", "a-password")
    tab.type("New password", "another-password")
    tab.click("Change password")
    expect tab.is_visible("Your password has been changed.")
  })
}

test "a visitor is only offered signing in, and a call to join is refused"
    with scenarios, test_tabs {
  play(() => {
    (lead, tab) = (lead_with_starter_map(), open_tab("/"))
    expect tab.is_visible("New here? Ask your curriculum lead for an invitation.")
    expect tab.texts(css("button")) == ["Sign in"]

    for code in [none, some(""), some("123456")] {
      reply = anonymous().post_call(Server.account.join("bo", "bo@example.com", "a-password", code))
      expect reply.status() == 403 and reply.text_at("message") == "You need an invitation to join."
    }

    expect users(lead) == ["lead"]
    expect anonymous().send(Server.account.sign_in("bo@example.com", "a-password")) fails _
  })
}

test "someone changes the name that they were invited by" with scenarios, test_tabs {
  play(() => {
    tab = joined("ann").open_tab("/account")
    tab.type("Your name", "Ann Lee")
    tab.click("Save name")
    expect signed_in("lead").send(Server.people.list()).map(it => it.name)
      == ["Curriculum lead", "Ann Lee"]
  })
}
