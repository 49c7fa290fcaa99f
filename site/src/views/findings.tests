import test_tabs { css, open_tab }

with test_tabs

test "a delay and a starting condition are told apart from a wrong model" {
  tab = open_tab("/")
  expect tab.texts(css(".findings .topic")) == ["Delay", "Starting condition"]
  expect tab.texts(css(".findings h3"))
    == ["The simulator is 0.24 s late", "Airspeed starts 4.2 kt high"]

  tab.click("Open Roll response")
  expect tab.texts(css(".findings .topic")) == ["Aircraft model", "Aircraft model"]
  expect tab.texts(css(".findings .detail"))[0] == "Lag is 0.51 s, against 0.21 s in flight."

  tab.click("Open Dutch roll")
  expect tab.texts(css(".findings h3")) == ["Sideslip has a gap"]
  expect tab.texts(css(".findings .detail"))[0]
    .starts_with("The flight recording drops out at 8.95 s.")
}
