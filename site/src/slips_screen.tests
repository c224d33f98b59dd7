import random { Rng }
import test_tabs { BrowserTab, css, open_tab, role }
import ./drawn {
  Member, addresses_meant, draw_members, garments_meant, pick, write_lines, write_text,
}
import ./lists { Garment, Lists }
import ./page_helpers { locked, open_swap, record_no, search_again }
import ./search { search }
import ./swap { Swap }

with test_tabs

test "a slip has both addresses, what to enclose and what comes back" {
  tab = open_tab("/")
  tab.click("Slips")
  tab.click("Go to the loops")
  tab.click("Lock Loop 3")
  tab.click("Slips")
  expect tab.is_visible("Print 3 slips")
    and tab.is_visible("This leaves out 5 loops that aren't locked.")

  slip = "[aria-label='Slip for A1']"
  expect tab.texts(css("{slip} .from > *"))
    == ["From", "Ada Okafor", "14 Alder Row Portland, OR 97202"]
  expect tab.texts(css("{slip} .to > *"))
    == ["To", "Ben Lindqvist", "802 Harbor Lane Duluth, MN 55802"]
  expect tab.texts(css("{slip} footer p")) == [
    "Enclose A1: Camel wool coat, M",
    "In return, the sender gets C1 (Green linen dress, M) from Carmen Ruiz.",
  ]
}

test "each sender's slips come together, and some loops can be printed alone" {
  tab = open_tab("/")
  tab.click("Lock Loop 3")
  tab.click("Lock Loop 1")
  tab.click("Slips")
  expect tab.texts(css(".stamp")) == ["Loop 1", "Loop 3", "Loop 3", "Loop 3", "Loop 1"]
  tab.type("Loops to print", "1")
  tab.click(role(:option, "Loop 1"))
  expect tab.texts(css(".from strong")) == ["Ada Okafor", "Gus Moreau"]
  tab.click("Undo")
  expect tab.texts(css(".stamp")) == ["Loop 3", "Loop 3", "Loop 3"]
}

test "only the slips are printed" {
  tab = open_tab("/")
  tab.click("Lock Loop 1")
  tab.click("Slips")
  controls = ["Print 2 slips", "Undo", "Loops"]
  expect controls.all(control => tab.is_visible(control))
  tab.set_printing(true)
  expect not controls.any(control => tab.is_visible(control))
  expect tab.is_visible("Enclose A2: Red silk scarf")
}

test "unlocking a loop takes away its slips" {
  tab = open_tab("/")
  tab.click("Lock Loop 1")
  tab.click("Unlock Loop 1")
  tab.click("Slips")
  expect tab.is_visible("Nothing to mail yet")
}

// What the members wrote and the organizer has done since, kept apart from the page's own record.
data Ledger {
  garments: Map<Text, Garment>,  // A withdrawn garment is taken out, and so is a refused wish.
  addresses: Map<Text, Text>,
  locked: Map<Text, List<Text>> = Map(),  // These are the codes under each loop's name.
}

type Step = lock | unlock | record_no | withdraw

const steps: List<Step> = [:lock, :record_no, :lock, :withdraw, :lock, :unlock, :lock, :withdraw]

// Takes the step in any loop that allows it. Returns false if there's none.
fn take_step(tab: BrowserTab, step: Step, edit ledger: Ledger, edit rng: Rng) -> Bool {
  names = tab.texts(css(".loop h3"))
    .filter(name => step == :withdraw or ledger.locked.has(name) == (step == :unlock))
  if names.is_empty() { return false }
  name = pick(names, edit rng)
  codes = tab.texts(css("[aria-label='{name}'] .code"))
  place = rng.below(codes.size)
  match step {
    :lock => {
      tab.click("Lock {name}")
      ledger.locked[name] = codes
    }
    :unlock => {
      tab.click("Unlock {name}")
      ledger.locked.swap_remove(name)
    }
    :record_no => {
      edit garment = ledger.garments[codes[place]]
      number = name["Loop ".size..].to_int() else panic("a loop's name ends with its number")
      record_no(tab, garment.owner, number: number)
      garment.accepts.retain(code => code != codes[(place + codes.size - 1) % codes.size])
    }
    :withdraw => {
      tab.click("Withdraw {codes[place]}")
      if ledger.locked.swap_remove(name) is not none { tab.click("Withdraw it") }
      ledger.garments.swap_remove(codes[place])
      search_again(tab)
    }
  }

  true
}

fn check_slips(tab: BrowserTab, ledger: Ledger) {
  expect tab.count(css(".slip")) == ledger.locked.values().sum(codes => codes.size)
  for name, codes in ledger.locked {
    for place, code in codes {
      in_return = codes[(place + codes.size - 1) % codes.size]
      (sent, received) = (ledger.garments[code], ledger.garments[in_return])
      recipient = ledger.garments[codes[(place + 1) % codes.size]].owner
      expect sent.accepts.has(in_return)
      expect tab.texts(css("[aria-label='Slip for {code}'] :is(strong, .stamp, p)")) == [
        sent.owner,
        ledger.addresses[sent.owner],
        name,
        recipient,
        ledger.addresses[recipient],
        "Enclose {code}: {sent.title}",
        "In return, the sender gets {in_return} ({received.title}) from {received.owner}.",
      ]
    }
  }
}

// Most drawn swaps have too few loops for all of the steps.
fn draw_busy_members(edit rng: Rng) -> List<Member> {
  loop {
    members = draw_members(edit rng)
    lists = Lists { addresses: addresses_meant(members, " "), garments: garments_meant(members) }
    if search(Swap(lists), 4, 0).size >= 4 { return members }
  }
}

test "the slips say what the members wrote, after locks, noes and withdrawals in two tabs" {
  set_time_limit(240s)
  var rng = random.new(each(0..4))
  members = draw_busy_members(edit rng)
  var ledger = Ledger {
    garments: garments_meant(members),
    addresses: addresses_meant(members, " "),
  }

  tab = open_swap(write_text(write_lines(members, edit rng), edit rng))
  other = open_tab("/")
  var taken = Set<Step>()
  for step in steps {
    was_taken = if rng.below(2) == 0 {
      take_step(tab, step, edit ledger, edit rng)
    } else {
      take_step(other, step, edit ledger, edit rng)
    }

    if was_taken { taken.add(step) }
    expect locked(tab).sorted() == ledger.locked.keys().sorted() and locked(other) == locked(tab)
    tab.click("Slips")
    check_slips(tab, ledger)
    tab.click("Loops")
  }

  expect taken.size == Step.all.size
}
