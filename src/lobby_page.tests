// Gathering for a walk, through the page.
import test_tabs { css, open_tab }
import server/scenarios { becomes_true, wait }
import ./account { join_by_form, joined }
import ./helpers { gathered, people, shown }
import ./lobby
import ./main { play }

with scenarios, test_tabs

test "a newcomer follows the host's link, signs up and appears in the lobby" {
  play(() => {
    host = joined("ann").open_tab("/")
    host.click("Start a walk")
    expect host.is_disabled("Deal and set off")
    host.click("Copy the link")
    path = "/join/{host.texts(css(".code"))[0]}"
    expect host.copied() is some(link) and link.starts_with("http") and link.ends_with(path)

    guest = open_tab(path, browser: "phone")
    join_by_form(guest, "bo")
    expect guest.is_visible("ann invites you to") and guest.is_visible("Coming so far: ann")
    guest.click("Join the walk")
    expect guest.texts(css(".guest")) == ["ann", "bo (you)"]
    expect not guest.is_visible("Deal and set off") and not guest.is_visible("Call off")

    wait(2s)
    expect host.texts(css(".guest")) == ["ann (you)", "bo"]
    expect host.has_text(css(".turn-share"), "Everyone gets 9 turns. ")
    host.click("Deal and set off")
    expect becomes_true(2s, () => not guest.is_visible("Leave"))
  })
}

test "a wrong code is explained, the right one lets someone in, and they can leave" {
  play(() => {
    ann = joined("ann")
    id = gathered(ann, [joined("bo"), joined("cy")])
    tab = joined("di").open_tab("/")
    tab.type("Invitation code", "WOOF")
    tab.click("Join")
    expect tab.has_text(css("main"), "No walk has that code.")
    tab.type("Invitation code", shown(ann, id).code)
    tab.click("Join")
    expect tab.has_text(css(".turn-share"), "Everyone gets 4 turns, and the first 2 get one more.")
    tab.click("Leave")
    expect tab.address() == "/" and shown(ann, id).seats.size == 3
  })
}

test "a lobby stays in the order of joining as people leave, come back and are removed" {
  play(() => {
    [ann, bo, cy, di, ed] = people(["Ann", "Bo", "Cy", "Di", "Ed"]) else never
    id = gathered(ann, [])
    (tab, joining) = (ann.open_tab("/walks/{id}"), Server.lobby.join(shown(ann, id).code))
    expect tab.is_visible("It takes at least two to tangle.")
    for guest in [bo, cy, di, ed] { _ = guest.send(joining) }
    wait(3s)
    expect tab.has_text(css(".turn-share"), "Everyone gets 3 turns, and the first 3 get one more.")

    bo.send(Server.lobby.leave(id))
    wait(3s)
    expect tab.texts(css(".guest")) == ["Ann (you)", "Cy", "Di", "Ed"]
    _ = bo.send(joining)
    wait(3s)
    tab.click("Remove Cy")
    expect tab.texts(css(".guest")) == ["Ann (you)", "Di", "Ed", "Bo"]
    tab.visit("/")
    expect tab.texts(css(".open-walk p")) == ["Ann, Di, Ed and Bo"]
  })
}

test "a pasted code lets a friend in, whatever is between or after its groups" {
  play(() => {
    ann = joined("ann")
    id = gathered(ann, [])
    (code, tab) = (shown(ann, id).code, joined("bo").open_tab("/"))
    for wrong in [
      code[..13] + if code.ends_with("2") { "3" } else { "2" },
      code[..13],
      code + "A",
      code + "é",
      "---",
      "\u{2013}\u{2013}",
    ] {
      tab.type("Invitation code", wrong)
      tab.click("Join")
      expect tab.has_text(css("main"), "No walk has that code.")
    }

    followed = ["\u{a0}", "\t", "\u{200b}", "."].map(extra => code + extra)
    split = ["\u{2011}", "\u{2013}", "\u{3000}"].map(dash => code.replace("-", dash))
    for pasted in followed + split {
      tab.type("Invitation code", "")
      tab.paste("Invitation code", pasted)
      tab.click("Join")
      expect tab.address() == "/walks/{id}"
      tab.click("Leave")
    }
  })
}

test "guests find out when they're removed, or the walk is called off" {
  play(() => {
    (ann, bo, cy) = (joined("ann"), joined("bo"), joined("cy"))
    path = "/walks/{gathered(ann, [bo, cy])}"
    (host, removed, kept) = (ann.open_tab(path), bo.open_tab(path), cy.open_tab(path))
    gone = "That walk was called off, or you aren't on it."
    host.click("Remove bo")
    expect becomes_true(3s, () => removed.is_visible(gone)) and not kept.is_visible(gone)
    host.click("Call off")
    host.click("Call it off")
    expect host.address() == "/" and becomes_true(3s, () => kept.is_visible(gone))
  })
}

test "the invitation and the lobby give a match's length, and the lobby says if it's uneven" {
  play(() => {
    host = joined("ann").open_tab("/")
    host.type("Length", "A match of 4 walks")
    host.click("Start a walk")
    expect host.is_visible("A match of 4 walks")
    path = "/join/{host.texts(css(".code"))[0]}"
    for (name, is_uneven) in [("bo", false), ("cy", true), ("di", false), ("ed", true)] {
      guest = joined(name).open_tab(path)
      expect guest.is_visible("A match of 4 walks")
      guest.click("Join the walk")
      expect guest.is_visible("A match of 4 walks")
      expect guest.has_text(css(".first-turns"), "won't all go first equally often") == is_uneven
    }
  })
}

test "the form starts a single walk unless it's changed" {
  play(() => {
    host = joined("ann").open_tab("/")
    host.click("Start a walk")
    host.click("Add a computer player")
    expect host.is_visible("A single walk") and host.count(css(".first-turns")) == 0
  })
}
