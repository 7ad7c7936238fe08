// The example in README.md, step by step.
import test_tabs { css, open_tab }
import server/scenarios
import ../helpers { lines, sign_in_by_form }
import ../main { play }

const timetable = """
  534, Anand Vihar, 07:00, Mehrauli, 08:30
  534, Mehrauli, 08:35, Anand Vihar, 10:05
  502, Mehrauli, 08:40, Mori Gate, 10:00
  131, Mori Gate, 10:10, Narela, 11:30
  473, Anand Vihar, 14:10, Badarpur, 15:20
  """

test "a newcomer pastes five trips, claims a day, and sees the two gaps that are left"
    with scenarios, test_tabs {
  play(() => {
    (tab, tomorrow) = (open_tab("/"), css(".dates strong", text: "Tue 2 Mar"))
    sign_in_by_form(tab, "admin", "a-password")

    tab.click("Trips")
    tab.click(tomorrow)
    tab.click("Import")
    tab.paste("Timetable", timetable)
    expect tab.is_visible(
      "5 trips to import. New terminals: Anand Vihar, Badarpur, Mehrauli, Mori Gate, Narela."
    )
    tab.click("Import trips")
    expect tab.is_visible("Added 5 trips.")

    tab.click("Account menu")
    tab.click("Plan a day")
    tab.type("I can start at", "Anand Vihar")
    expect lines(tab, "article h2") == ["3 rides, ending at Narela at 11:30"]
    expect lines(tab, ".stop time") == ["07:00", "08:40", "10:10", "11:30"]

    tab.click("Claim this day")
    expect tab.is_visible("The day is yours.") and lines(tab, "h1") == ["My rides"]

    tab.click("Gaps")
    tab.click(tomorrow)
    expect lines(tab, ".stats div")[0] == "Unclaimed 2 of 5 trips"
    expect lines(tab, ".name") == ["473 1 gap in 1", "534 1 gap in 2", "131 No gaps", "502 No gaps"]
    tab.click(css(".route-sign", text: "534"))
    expect lines(tab, "[open] li") == ["08:35 Mehrauli to Anand Vihar Unclaimed"]
  })
}
