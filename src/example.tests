// Keep this in step with "Your first bag" in README.md.
import test_tabs { css, open_tab }
import server/scenarios { checkpoint }
import ./helpers/accounts { mailed_code, sign_in_by_form }
import ./helpers/reading { column }
import ./main { play }

test "the README's first bag goes as it says, from an empty start" with scenarios, test_tabs {
  set_time_limit(3m)
  play(() => {
    office = open_tab("/")
    sign_in_by_form(office, "admin", "a-password")
    office.click("Add a machine")
    office.type("Number", "1")
    office.click("Add")

    for target in ["Stock", "List the usual kinds", "Enter a delivery"] { office.click(target) }
    office.type("Dimes, $5 roll", "20")
    office.type("Quarters, $10 roll", "4")
    office.click("Add to the stock")
    expect office.texts(css(".stats dd"))[0] == "$140.00"

    since = checkpoint()
    office.click("People")
    office.type("Their name", "Ann")
    office.type("Their email", "ann@example.com")
    office.click("Invite")
    floor = open_tab("/reset#{mailed_code("ann", since)}", browser: "private")
    floor.type("Password", "count-every-roll")
    for target in ["Set password", "Sign in with it"] { floor.click(target) }
    sign_in_by_form(floor, "ann", "count-every-roll")

    floor.click("Order change for machine 1")
    floor.type("Quarters, $10 roll", "6")
    expect floor.texts(css("output")) == ["$60.00"]
    floor.click("Send the order")

    office.click(css("a[href='/queue']"))
    expect office.is_visible("Needs smaller coins")
    office.click(css("a[href='/orders/1']"))
    expect office.is_visible("4 rolls of dimes in place of 2 rolls of quarters")
    expect office.texts(css(".times, output")) == ["× 4", "× 4", "$60.00"]
    office.click("The bag is packed")
    office.click("Stock")
    expect column(office, "Stock", 2)[2..4] == ["16", "Out"]
    expect office.texts(css(".stats dd"))[0] == "$80.00"

    floor.click("Open order 1")
    for field in ["Dimes, $5 roll", "Quarters, $10 roll"] { floor.type(field, "4") }
    floor.click("Confirm my count")
    expect floor.is_visible("Received")
    expect floor.texts(css(".stats dd")) == ["$60.00", "$60.00", "$0.00"]
  })
}
