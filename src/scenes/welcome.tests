import test_tabs { css, open_tab }
import server/scenarios
import ../account { join_by_form, sign_in_by_form }
import ../lessons { start_lesson }
import ../main { play }

with scenarios, test_tabs

test "a visitor finishes the sample pattern, joins, and signs out" {
  play(() => {
    tab = open_tab("/")
    expect tab.has_text(css(".taster"), "To fix: 2 gaps.")
    for cell in ["Beat 6, note 6", "Beat 7, note 5"] { tab.click(cell) }
    expect tab.has_text(css(".taster"), "One melody!")

    join_by_form(tab, "ayu")
    expect tab.is_visible("Your parts")
    tab.click("Sign out")
    expect tab.is_visible("Sign in")
  })
}

test "a link to a pair leads through the sign-in form, and only lets in its own" {
  play(() => {
    address = "/pairs/{start_lesson().pair_id}"
    (budi, admin) = (open_tab(address), open_tab(address, browser: "office"))
    sign_in_by_form(budi, "budi", "a-password")
    expect budi.is_visible("Approve both parts")
    sign_in_by_form(admin, "admin", "a-password")
    expect admin.is_visible("That pair has been removed, or you aren't in it.")
  })
}
