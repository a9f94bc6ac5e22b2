// The end of a race: the new calendar, and what it does to the player's own sign.
import ../art/faces { Portrait }
import ../art/wheel { Wheel }
import ../rules/calendar { Calendar }
import ../rules/peaches { Tally }
import ../rules/zodiac { Animal, place_of_year }
import ../words { ordinal, peach_tally, seconds, sign_change, verdict }

pub view Results(calendar: Calendar, tally: Tally, children: view()) {
  // The focus goes here and not to a button, which a late press of Space would set off.
  <section class="results" aria-label="The new calendar" tabindex="-1" autofocus>
    <div class="paper scroll">
      <Wheel calendar={calendar}/>
      <div class="stack">
        <hgroup>
          <h1>"The Rat comes {ordinal(calendar.place_of(:rat))}"</h1>
          <p class="verdict">{verdict(calendar)}</p>
        </hgroup>
        <ol>
          for arrival in calendar.places {
            <li class.yours={arrival.animal == :rat}>
              <Portrait animal={arrival.animal}/>
              <strong>{arrival.animal.title}</strong>
              <span class="time">{seconds(arrival.at_ms)}</span>
            </li>
          }
        </ol>
        <p class="tally">{peach_tally(tally)}</p>
        <Birthday calendar={calendar}/>
        <div class="row">children()</div>
      </div>
    </div>
  </section>
}

view Birthday(calendar: Calendar) {
  var typed = ""

  <div class="birthday">
    <label>
      "Born in"
      <input inputmode="numeric" maxlength="4" aria-describedby="zodiac-year" value={edit @typed}/>
    </label>
    <p role="status">
      if read_year(@typed) is some(year) {
        place = place_of_year(year)
        {sign_change(Animal.all[place], calendar.places[place].animal)}
      } else {
        "Type a year to see your new sign."
      }
    </p>
    <small id="zodiac-year">
      "A zodiac year begins at the lunar New Year, in late January or February. Born before it? Type the year before."
    </small>
  </div>
}

fn read_year(text: Str) -> u16? {
  if text.size == 4 { u16.of(try text.parse_digits(10)) } else { none }
}
