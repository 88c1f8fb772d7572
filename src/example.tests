// The example in README.md, a paragraph for each of its steps. Change the two together.
import test_tabs { BrowserTab, css, open_tab }
import server/scenarios { wait }
import ./helpers/users { sign_in_by_form }
import ./main { play }

// Each listed fix's title, chance and minutes.
fn order(tab: BrowserTab) -> Text {
  tab.texts(css(".fix:has(.odds) h3, .odds > :not(.score) > dd")).join(" ")
}

test "a newcomer can follow the README's example from an empty board" with scenarios, test_tabs {
  set_time_limit(2m)
  play(() => {
    tab = open_tab("/")
    sign_in_by_form(tab, "admin", "a-password")

    tab.click("Preparations")
    tab.click("Add a preparation")
    tab.type("Name", "Cut power")
    tab.type("Minutes", "10")
    tab.click("This is a safety step")
    tab.type("Put back by", "Restore power")
    tab.click("Add")

    tab.click("Board")
    tab.click("Add a fault")
    tab.type("Fault", "Carton jam")
    tab.type("Machine", "Packer")
    tab.click("Add")

    for (title, minutes) in [("Clear chute", "2"), ("Reset drive", "14"), ("Tighten belt", "5")] {
      tab.click("Post a fix")
      if title != "Reset drive" { tab.click("Cut power") }
      tab.type("The fix", title)
      tab.type("Minutes of work", minutes)
      tab.click("Post")
    }

    tab.click("Start a breakdown")
    expect order(tab) == "Clear chute 50% 12 Reset drive 50% 14 Tighten belt 50% 15"

    tab.click("Try Clear chute")
    tab.click(css(".in-hand button[aria-label='Tick Cut power']"))
    tab.click("Didn't work")
    expect order(tab) == "Tighten belt 50% 5 Reset drive 50% 14"

    tab.click("Try Tighten belt")
    wait(5m)
    tab.click("It worked")
    expect tab.texts(css(".put-back-card h2, .put-back-card .step-name"))
      == ["Still to put back", "Restore power"]
    tab.click("Tick Restore power")
    expect not tab.is_visible("Still to put back")

    tab.click("Carton jam")
    expect order(tab) == "Tighten belt 67% 15 Reset drive 50% 14 Clear chute 33% 12"
  })
}
