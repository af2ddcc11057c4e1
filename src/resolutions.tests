// These read back what the screens show of the season that's described in season.tests.
import test_tabs { css }
import server/scenarios
import ./main { play }
import ./season { winter }

with scenarios, test_tabs

test "the tree has each wording under its parent, with its own support" {
  play(() => {
    season = winter()
    tab = season.branch("Unity").client.open_tab(season.rail[0].address)
    expect tab.texts(css(".node .letter")) == ["A", "B", "D", "C"]
    expect tab.texts(css("#wording-A + ul > li > .node .letter")) == ["B", "C"]
    expect tab.texts(css("#wording-B + ul > li > .node .letter")) == ["D"]
    expect tab.texts(css(".node small"))
      == ["From Biggar", "From Melfort", "From Wadena", "From Weyburn"]
    expect tab.texts(css(".node .count")) == ["2 of 3", "3 of 3", "1 of 3", "0 of 3"]
    expect tab.texts(css(".node .verdict")) == ["One short", "Qualified", "2 short", "3 short"]
    expect tab.count(css("#wording-A .segments i")) == 3
      and tab.count(css("#wording-A .filled")) == 2
    expect tab.count(css(".ours")) == 1 and tab.has_text(css("#wording-B"), "Your branch")
  })
}

test "a variation shows how it differs from its parent, or from any other wording" {
  play(() => {
    season = winter()
    tab = season.office.client.open_tab(season.rail[0].address)
    tab.click(css("#wording-D"))
    expect tab.address() == season.rail[3].address
    expect tab.texts(css(".changes ins")) == [", payable to the producer"]
    tab.type("Compare with", "Compared with A: Penalties for late rail cars")
    expect tab.texts(css(".changes del")) == ["100"]
    expect tab.texts(css(".changes ins")) == ["250", ", payable to the producer"]

    tab.click("The words")
    expect tab.texts(css(".motion p")).join("\n") == season.rail[3].words.text
  })
}
