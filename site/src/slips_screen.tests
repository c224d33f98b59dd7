import test_tabs { css, open_tab, role }

with test_tabs

test "a slip has both addresses, what to enclose and what comes back" {
  tab = open_tab("/")
  tab.click("Slips")
  tab.click("Go to the loops")
  tab.click("Lock Loop 3")
  tab.click("Slips")
  expect tab.is_visible("Print 3 slips")
    and tab.is_visible("This leaves out 5 loops that aren't locked.")

  slip = "[aria-label='Slip for A1']"
  expect tab.texts(css("{slip} .from > *"))
    == ["From", "Ada Okafor", "14 Alder Row Portland, OR 97202"]
  expect tab.texts(css("{slip} .to > *"))
    == ["To", "Ben Lindqvist", "802 Harbor Lane Duluth, MN 55802"]
  expect tab.texts(css("{slip} footer p")) == [
    "Enclose A1: Camel wool coat, M",
    "In return, the sender gets C1 (Green linen dress, M) from Carmen Ruiz.",
  ]
}

test "each sender's slips come together, and some loops can be printed alone" {
  tab = open_tab("/")
  tab.click("Lock Loop 3")
  tab.click("Lock Loop 1")
  tab.click("Slips")
  expect tab.texts(css(".stamp")) == ["Loop 1", "Loop 3", "Loop 3", "Loop 3", "Loop 1"]
  tab.type("Loops to print", "1")
  tab.click(role(:option, "Loop 1"))
  expect tab.texts(css(".from strong")) == ["Ada Okafor", "Gus Moreau"]
  tab.click("Undo")
  expect tab.texts(css(".stamp")) == ["Loop 3", "Loop 3", "Loop 3"]
}

test "only the slips are printed" {
  tab = open_tab("/")
  tab.click("Lock Loop 1")
  tab.click("Slips")
  controls = ["Print 2 slips", "Undo", "Loops"]
  expect controls.all(control => tab.is_visible(control))
  tab.set_printing(true)
  expect not controls.any(control => tab.is_visible(control))
  expect tab.is_visible("Enclose A2: Red silk scarf")
}

test "unlocking a loop takes away its slips" {
  tab = open_tab("/")
  tab.click("Lock Loop 1")
  tab.click("Unlock Loop 1")
  tab.click("Slips")
  expect tab.is_visible("Nothing to mail yet")
}
