import test_tabs { BrowserTab, css }
import ./helpers/playing { at_the_calendar }

with test_tabs

const warning = "A zodiac year begins at the lunar New Year, in late January or February. Born before it? Type the year before."

test "someone born in January 1990 is told to type 1989, and then gets the Snake's place" {
  set_time_limit(240s)
  tab = at_the_calendar()
  expect tab.texts(css(".results li strong"))[5..7] == ["Horse", "Monkey"]
  expect tab.is_visible("Type a year to see your new sign.") and tab.is_visible(warning)
  tab.type("Born in", "1990")
  expect tab.is_visible("You were a Horse. Now you're a Monkey!") and tab.is_visible(warning)
  tab.type("Born in", "1989")
  expect tab.is_visible("You were a Snake. Now you're a Horse!") and tab.is_visible(warning)
}

// What a screen reader says after the field's name.
fn description(tab: BrowserTab) -> List<Text> {
  ids = tab.attribute("Born in", "aria-describedby") else return []
  ids.split(' ').list().flat_map(id => tab.texts(css("#{id}")))
}

test "whatever is typed, the warning describes the field, and a year gets its own place" {
  set_time_limit(240s)
  tab = at_the_calendar()
  names = tab.texts(css(".results li strong"))

  // 1997 was a Year of the Ox, which came second.
  tab.type("Born in", "1997")
  expect tab.is_visible("You were an Ox. Now you're a {names[1]}!")
  for no_year in ["199", "", "1", "-997", "year"] {
    tab.type("Born in", no_year)
    expect tab.is_visible("Type a year to see your new sign.") and description(tab) == [warning]
  }

  // 1984 was a Year of the Rat.
  signs = "Rat Ox Tiger Rabbit Dragon Snake Horse Goat Monkey Rooster Dog Pig".split(' ').list()
  for place, sign in signs {
    tab.type("Born in", "{1984 + place}")
    answer = tab.texts(css(".birthday [role=status]"))[0]
    expect answer.contains(" {sign}.")
      and (sign == names[place] or answer.ends_with(" {names[place]}!"))
    expect description(tab) == [warning]
  }
}
