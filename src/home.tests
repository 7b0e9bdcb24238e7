import test_tabs { css, open_tab }
import server/scenarios
import ./account { join_by_form }
import ./main { play }

test "a newcomer's walks are listed newest first, until they sign out" with scenarios, test_tabs {
  play(() => {
    tab = open_tab("/")
    join_by_form(tab, "ann")
    expect tab.has_text(css(".empty"), "The dogs are waiting by the door")
    for title in ["Round the pond", "Up the hill"] {
      tab.type("Name of the walk", title)
      tab.click("Start a walk")
      tab.visit("/")
    }

    expect tab.texts(css(".open-walk h3")) == ["Up the hill", "Round the pond"]
    tab.click("Your account")
    tab.click("Sign out")
    expect tab.is_visible("Sign in") and not tab.is_visible("Up the hill")
  })
}
