// Which heading counts where a list has several, and where its deck starts.
import test_tabs { BrowserTab }
import ./helpers { ports_line, reasons, two_ports }
import ./manifest { Manifest }
import ./steps { container_count, figures, notices, open_whole_list, unread }

test "of two names the last counts, and of two deck tiers the first" {
  manifest =
    Manifest.read("Ship: A\nDeck tier: 80\n{ports_line}Ship: B\nDeck tier: 72\nDeck tier: 9")
  expect manifest.ship == "B" and manifest.floors.deck_tier == 80
  expect manifest.skipped.map(skipped => skipped.reason) == [:second_deck_tier, :bad_deck_tier]
}

expect reasons("A\nPorts: Busan") == [:too_few_cells, :second_port_order]

expect reasons("A,40,020180,Colombo") == [:below_deck_tier(80, 82)]
expect reasons("Deck tier: 80\nA,40,020180,Colombo") == []
expect reasons("Deck tier: 81\nDeck tier: 12") == [:bad_deck_tier, :bad_deck_tier]
expect reasons("Deck tier: 80, 82") == [:bad_deck_tier]

// A deck tier that can't be read isn't the first, and each later one is compared with the first.
expect reasons("Deck tier: 9\nDeck tier: 80\nA,40,020180,Colombo") == [:bad_deck_tier]

expect reasons("Deck tier: 80\nDeck tier: 82\nDeck tier: 82\nDeck tier: 80")
  == [:second_deck_tier, :second_deck_tier]

fn open_with_deck_tiers(second: Int) -> BrowserTab {
  open_whole_list([
    two_ports,
    "Deck tier: 80",
    "A,40,020180,Singapore",
    "Deck tier: {second}",
    "B,40,020182,Colombo",
  ])
}

test "the first deck tier counts, and a later one that differs is reported" with test_tabs {
  tab = open_with_deck_tiers(82)
  expect container_count(tab) == "2 containers" and figures(tab) == "1 1 1 0 0"
  expect unread(tab) == ["Line 4: The list already has a deck tier. The first one counts."]
}

test "a later deck tier that agrees is no fault" with test_tabs {
  tab = open_with_deck_tiers(80)
  expect container_count(tab) == "2 containers"
    and figures(tab) == "1 1 1 0 0"
    and notices(tab) == []
}
