// One whole race, from the start to the last animal ashore.
import random
import ./calendar { Arrivals }
import ./mind { Mind, Side }
import ./ox { Ox }
import ./peaches { Peaches }
import ./rat { Leap, Rat }
import ./rider { Perch, Rider, perch_for }
import ./rivals { Rival, has_all_ten, move_rivals, starting_rivals }
import ./river { Crossing, River, peach_spots, shore_y }
import ./tricks { Trick }
import ./units { tick_ms }
import ./zodiac { Animal }

// What's proved of a race, with a file for each rule.
part claims/calendar, claims/eyes, claims/leap, claims/peaches, claims/tricks

// The leap is held back until the shore is this near, so that a stray press can't waste it.
const leap_opens_at = 700.0

const wave_warning_at = 640.0
const crest_half_width = 12.0

// Something that the page may want to say or play a sound for.
pub type Event = heeded(Trick) | ignored(Trick) | picked | fed | swept | splashed | landed(Animal)

pub type Race {
  pub readonly crossing: Crossing,
  pub readonly clock_ms: Int = 0,
  pub readonly river: River,
  pub readonly peaches: Peaches,
  pub readonly ox: Ox = Ox(),
  pub readonly rat: Rat = :riding(Rider()),
  pub readonly rivals: List<Rival>,
  pub readonly arrivals: Arrivals = Arrivals(),
}
  claim every arrival in @arrivals.list { arrival.at_ms <= @clock_ms }
  claim @arrivals.keeps_the_tale_in_ties()
  claim has_all_ten(@rivals)
  // There's no way back onto the ox or into the air, so there's no second leap.
  claim every method { (old @rat).may_become(@rat) }
  // Each peach has one state, and only ever moves on from it.
  claim every method { (old @peaches).may_become(@peaches) }
  // The ox has the urge for a peach just while one dangles, and never has to wait over 3 s for it.
  claim @ox.is_offered_peach() == @peaches.is_one_dangling()
  claim if @ox.is_offered_peach() { @ox.nudged_ms() < 3_000 and not @ox.is_ashore() }
  claim if @ox.is_offered_peach() and @rat is :riding(_) { @waits_on_the_horns() }
  claim if @errand() == :peach { @peaches.carried() > 0 }
  // The player's orders move only the rat. The ox's mind, his tricks and all else wait for a tick.
  claim every pub method except [tick] { identical(self, Race { ..old self, rat: @rat }) }

pub fn Race.new(crossing: Crossing, seed: Int) -> Race {
  claim every trick: Trick { result.ox.tricks.power(trick) == 100 }
  claim result.has_footing() and result.arrivals.list.is_empty()
  claim every peach in result.peaches.list { peach.state == :afloat }

  // The rat has no errand, and no pull on the ox, until the player gives an order.
  claim result.errand() is none
  claim every pull in result.ox.pulls(result.river) {
    pull.wish.urge.is_his_own() or pull.strength == 0
  }

  var rng = random.new(seed)
  river = River.generate(crossing, edit rng)
  rivals = starting_rivals(crossing, edit rng)
  Race { crossing, river, rivals, peaches: Peaches(peach_spots(edit rng)) }
}

pub fn Race.is_ashore(self, animal: Animal) -> Bool { @distance(animal) >= shore_y }

// A rat who comes last completes the calendar in midair, and still has to come down.
pub fn Race.is_over(self) -> Bool { @arrivals.calendar() is not none and @rat is not :leaping(_) }

pub fn Race.has_footing(self) -> Bool { @rat is :riding(on_back) and not on_back.is_clinging() }

fn Race.stands_on_an_ear(self) -> Bool { @rat is :riding(on_back) and on_back.stands_on_an_ear() }

// He needs a peach to dangle one, and has no paw free for another trick on the horns meanwhile.
fn Race.can_try(self, trick: Trick) -> Bool {
  if perch_for(trick) == :horns and @peaches.is_one_dangling() { return false }
  trick != :peach or @peaches.carried() > 0
}

pub fn Race.send_rat(edit self, trick: Trick) {
  spec is_in_vain = old ((trick == :peach and @peaches.carried() == 0)
    or (trick is :horns | :peach and @peaches.is_one_dangling()))
  claim if old @has_footing() and not is_in_vain {
    @errand() == trick
  } else {
    identical(self, old self)
  }

  if not @can_try(trick) { return }
  if edit @rat is :riding(on_back) { on_back.send(trick) }
}

// The leap that the rat would make now, if he may.
pub fn Race.possible_leap(self) -> Leap? {
  claim if result is some(leap) {
    @rat is :riding(on_back)
      and not on_back.is_clinging()
      and identical(leap.from, @rat.position(@ox))
  }

  if not @has_footing() or @ox.at.y < shore_y - leap_opens_at { return none }
  Leap(@rat.position(@ox), @ox.speed)
}

// Returns false if he can't leap.
pub fn Race.leap(edit self) -> Bool {
  claim result == (old @possible_leap() is not none)
  claim if result {
    old @rat is :riding(_)
      and @rat is :leaping(leap)
      and identical(some(leap), old @possible_leap())
  } else {
    identical(self, old self)
  }

  @rat = :leaping(@possible_leap() else return false)
  true
}

// This lasts until the wave has cleared the tail, or a rat who ran back at once would catch it up.
pub fn Race.is_wave_near(self) -> Bool {
  cleared_at = Perch.tail.spot.y - crest_half_width
  @river.waves.any(wave => cleared_at < wave.y - @ox.at.y < wave_warning_at)
}

// Lets one tick pass, and returns what happened in it.
pub fn Race.tick(edit self) -> List<Event> {
  claim tick_keeps_the_calendar(old self, self)
  claim ox_follows_his_eyes(old self, self)
  claim tick_wears_and_rests_tricks(old self, self, result)
  claim tick_moves_peaches_on(old self, self, result)
  claim leaves_the_leap_to_the_player(old self, self)

  var events = List<Event>()
  @clock_ms += tick_ms
  @roll_waves()
  if @move_ox() is some(event) { events.push(event) }
  move_rivals(edit @rivals, @clock_ms, @ox.at)
  if @move_rat() is some(event) { events.push(event) }
  if @stands_on_an_ear() and @peaches.pick(@rat.position(@ox)) { events.push(:picked) }
  events + @record_arrivals()
}

fn Race.move_ox(edit self) -> Event? {
  claim ox_follows_his_eyes(old self, self)
  claim ox_rests_or_is_fed(old self, self, result)
  claim ox_is_fed_when_due(old self, self, result)

  if @ox.is_ashore() { return none }
  @ox.swim(edit @river)
  if not is_time_to_feed(@ox, @rat) { return none }
  @ox.eat_peach()
  @peaches.feed(@clock_ms)
  :fed
}

// While a peach dangles, any errand takes the rat off the horns in this same tick.
fn is_time_to_feed(ox: Ox, rat: Rat) -> Bool {
  stays_on_horns = rat is :riding(on_back) and on_back.errand is none
  ox.is_offered_peach() and (ox.is_owed_peach() or not stays_on_horns)
}

fn Race.record_arrivals(edit self) -> List<Event> {
  proved require every arrival in @arrivals.list { arrival.at_ms < @clock_ms }
  claim every event in result { event is :landed(_) }
  claim identical(self, Race { ..old self, arrivals: @arrivals })
  claim every animal: Animal {
    @arrivals.has(animal) == ((old self).arrivals.has(animal) or @is_ashore(animal))
  }

  claim @arrivals.continues(old @arrivals, @clock_ms)

  var events = List<Event>()
  for checked, animal in Animal.all {
    // Nobody moves while they're being written down.
    invariant identical(self, Race { ..old self, arrivals: @arrivals })
    invariant every other: Animal {
      is_found = Int(other) < checked and (old self).is_ashore(other)
      @arrivals.has(other) == ((old self).arrivals.has(other) or is_found)
    }

    if @is_ashore(animal) and not @arrivals.has(animal) {
      @arrivals.record(animal, @clock_ms)
      events.push(:landed(animal))
    }
  }

  events
}

// The shallows are calm, since a wave that came straight off the beach would give no warning.
fn Race.roll_waves(edit self) {
  @river.roll_waves()
  if @ox.at.y > shore_y - 1_500.0 { @river.waves.retain(wave => wave.y < shore_y - 500.0) }
}

fn Race.move_rat(edit self) -> Event? {
  proved require not is_time_to_feed(@ox, @rat)
  claim rat_does_only_his_errand(old self, self, result)
  claim ox_feels_what_is_done(old self, self, result)
  claim rat_parts_with_peaches(old self, self, result)
  claim leaves_the_leap_to_the_player(old self, self)

  if @rat is :riding(_) { return @ride() }
  was_leaping = @rat is :leaping(_)
  @rat = @rat.moved_on()
  if was_leaping and @rat is :paddling(_) { :splashed } else { none }
}

fn Race.ride(edit self) -> Event? {
  proved require not is_time_to_feed(@ox, @rat)

  rat_y = @rat.position(@ox).y
  is_under_crest = @river.waves.any(wave => (wave.y - rat_y).abs() < crest_half_width)
  :riding(on_back) = edit @rat else return none
  if @ox.is_ashore() {
    // A rat who never leapt walks up to the horns and hops down, after the ox.
    on_back.send(:horns)
    if on_back.scamper() is not none { _ = @leap() }
    return none
  }

  if is_under_crest and on_back.meet_wave() {
    @peaches.wash_away(@clock_ms)
    return :swept
  }

  trick = try on_back.scamper()
  if not @ox.feel(trick) { return :ignored(trick) }
  if trick == :peach { @peaches.dangle() }
  :heeded(trick)
}

// How far an animal has come, as it's drawn on the river.
fn Race.distance(self, animal: Animal) -> F64 {
  claim never panics

  match animal {
    :rat => @rat.position(@ox).y
    :ox => @ox.mouth().y
    else => @rivals.first_where(rival => rival.animal == animal)?.at.y else panic("no such rival")
  }
}

// How far across an animal is, from 0 to 1.
pub fn Race.progress(self, animal: Animal) -> F64 { (@distance(animal) / shore_y).clamp(0.0, 1.0) }

// Everyone in their order so far: those ashore, and then the rest by how far they've come.
pub fn Race.standings(self) -> List<Animal> {
  afloat = Animal.all.filter(animal => not @arrivals.has(animal))
  @arrivals.list.map(arrival => arrival.animal) + afloat.sorted_by(animal => -@progress(animal))
}

// The ox carries the rat, so he's no rival.
pub fn Race.leading_rival(self) -> Animal {
  @standings().first_where(animal => animal is not :rat | :ox) else panic("there are ten rivals")
}
