// One game on one pond. This joins the lizard's feet to the rings, pads, froglets and caiman.
import ./caiman { Caiman, earshot, is_next_mood }
import ./crowd { Crowd, can_follow }
import ./levels { Level, Opening }
import ./lizard { Controls, Lizard }
import ./plane { Point, direction, distance }
import ./pond { Pond }
import ./ripples { Footfall, Ring }

// The rules are never stepped by more than this, or a ring could skip over a froglet.
pub const longest_step = 0.02

// A foot that came down on a pad. It's remembered for a second, which is as long as it shows.
pub data Stamp { pad: Int, footfall: Footfall, age: F64 = 0.0 }

// `seconds` is the time that the lizard has spent off the bank, which is the score.
pub type Game {
  pub readonly level: Level,
  pub readonly crowd: Crowd,
  pub readonly caiman: Caiman,
  pub readonly lizard: Lizard,
  pub readonly rings: List<Ring> = [],
  pub readonly stamps: List<Stamp> = [],
  pub readonly seconds: F64 = 0.0,
}

pub fn Game.new(level: Level) -> Game { Game.from_opening(level, level.opening()) }

pub fn Game.from_opening(level: Level, opening: Opening) -> Game {
  claim result.rings.is_empty()

  pond = level.pond()
  Game {
    level,
    crowd: Crowd(pond, opening.froglets),
    caiman: opening.caiman,
    lizard: Lizard(pond, level.bearing()),
  }
}

pub fn Game.is_won(self) -> Bool {
  claim result == (@caiman.mood is :asleep and @crowd.count_aboard() == @crowd.froglets.size)

  @caiman.is_asleep() and @crowd.froglets.all(froglet => froglet.is_aboard())
}

pub fn Game.tenths(self) -> Size { (@seconds * 10.0).to_int_clamped(0, 1 << 40) }

// A foot that comes down on the bank, a pad or the caiman's back makes no splash.
fn Game.is_open_water(self, place: Point) -> Bool {
  @crowd.pond.is_water(place)
    and @crowd.pond.pad_at(place) is none
    and not @caiman.has_body_at(place)
}

// A dunking only costs a paddle, so the lizard holds back a slap that would wake the caiman. After
// a win, nothing would.
pub fn Game.would_splash(self, footfall: Footfall) -> Bool {
  is_held_back = footfall.is_slap() and @caiman.would_wake_at(footfall.place) and not @is_won()
  @is_open_water(footfall.place) and not is_held_back
}

pub fn Game.step(edit self, controls: Controls, seconds: F64) {
  // No froglet is lost, and each one keeps to the rules for flying, sitting, boarding and
  // floating off.
  claim @crowd.froglets.size == old @crowd.froglets.size
  claim every index in 0..@crowd.froglets.size {
    can_follow(
      (old @crowd.froglets)[index],
      @crowd.froglets[index],
      @crowd.pond,
      @caiman,
      @rings,
      @pad_stamped_since(old @lizard),
      seconds,
    )
  }

  // A floating froglet gets the push of the rings that will be drawn, and no other from them.
  claim @crowd.has_drifted_since(old @crowd, @caiman, @rings, seconds)

  // Each flung sitter in turn takes the lowest tower.
  claim @crowd.has_flung_evenly_since(old @crowd)

  // Nothing disturbs a sitter but a sprinting foot on its own pad, while he's asleep.
  claim every index, froglet in old @crowd.froglets {
    if froglet.doing is :on_pad(slot) and not identical(@crowd.froglets[index], froglet) {
      @lizard.has_strode_since(old @lizard)
        and distance(@crowd.pond.pads[slot.pad], @lizard.foot()) <= 45.0
        and @caiman.is_asleep()
    }
  }

  // A foot on a pad makes no splash.
  claim if @has_splashed_since(old self) {
    every middle in @crowd.pond.pads { not (distance(middle, @lizard.foot()) <= 45.0) }
  }

  // Each ring was there already, or starts from the foot that the lizard just put down.
  claim every ring in @rings {
    is_among(ring.footfall, old @rings)
      or (@has_splashed_since(old self) and identical(ring.footfall.place, @lizard.foot()))
  }

  // Every foot that comes down on open water does start a ring, but for a slap that would wake him.
  claim if @has_splashed_since(old self) {
    @rings.last() is some(ring)
      and ring.age == 0.0
      and identical(ring.footfall.place, @lizard.foot())
      and identical(ring.footfall.heading, direction(@lizard.heading))
  }

  // Each older ring ages with the clock and keeps its turn, just once, until it's spent.
  claim identical(
    @rings[..@rings.size - Int(@has_splashed_since(old self))],
    still_spreading(old @rings, seconds),
  )

  // So a young ring never vanishes or stands still.
  claim have_young_ones_spread(old @rings, @rings, seconds)

  // A splash near the snout wakes the caiman, and nothing else does.
  claim if old @caiman.is_asleep() and not old @is_won() {
    @caiman.is_asleep()
      != (@has_splashed_since(old self) and distance(@lizard.foot(), @caiman.snout()) < earshot)
  }

  // Once it's awake, it dives and comes up in its own time. Only then can a splash wake it again.
  claim if not is_next_mood(old @caiman.mood, @caiman.mood, seconds) {
    is_next_mood(old @caiman.mood, :asleep, seconds)
      and @caiman.mood is :glaring(_)
      and @has_splashed_since(old self)
      and distance(@lizard.foot(), @caiman.snout()) < earshot
  }

  // A dunking never costs a froglet its place, from the step that sinks the lizard to the one that
  // lands it.
  claim if (old @lizard.is_dunked() or @lizard.is_dunked()) and old @caiman.is_asleep() {
    @caiman.is_asleep() and every index, froglet in old @crowd.froglets {
      if froglet.doing is :aboard(perch) { @crowd.froglets[index].sits_at(perch.seat, perch.level) }
    }
  }

  // Nor does it wake him just as he dozes off, or bounce a pad.
  claim if old @lizard.is_dunked() or @lizard.is_dunked() {
    is_next_mood(old @caiman.mood, @caiman.mood, seconds)
      and identical(@stamps, aged(old @stamps, seconds))
  }

  // Neither the rings, the froglets nor the caiman can hold the lizard up.
  claim identical(@lizard, stepped(old @lizard, @crowd.pond, controls, seconds))

  // The pond and the caiman stay where they are, though he may turn.
  claim identical(@crowd.pond, old @crowd.pond) and identical(@caiman.center, old @caiman.center)

  // Until the win, the clock counts just the time off the bank.
  claim if not old @is_won() {
    identical(
      @seconds,
      if (old @lizard.gait) is :ashore { old @seconds } else { old @seconds + seconds },
    )
  }

  // Nothing can spoil a win, or change its time.
  claim if old @is_won() { @is_won() and identical(@seconds, old @seconds) }

  if @lizard.gait is not :ashore and not @is_won() { @seconds += seconds }
  @caiman.step(seconds)
  @rings = spread(@rings, seconds)
  @stamps = aged(@stamps, seconds)
  var stamped_pad: Int? = none
  if @lizard.step(@crowd.pond, controls, seconds) is some(footfall) {
    if @would_splash(footfall) {
      @rings.push(Ring { footfall })
      if not @is_won() { _ = @caiman.hear(footfall.place) }
    } else if not footfall.is_slap() and @crowd.pond.pad_at(footfall.place) is some(pad) {
      stamped_pad = pad
      @stamps.push(Stamp { pad, footfall })
    }
  }

  @crowd.step(@caiman, @rings, stamped_pad, seconds)
}

spec fn Game.has_splashed_since(self, before: Game) -> Bool {
  is_by_sleeper = @caiman.is_asleep() and distance(@lizard.foot(), @caiman.snout()) < earshot
  were_all_aboard = every froglet in before.crowd.froglets { froglet.is_aboard() }
  has_slapped = @lizard.has_slapped_since(before.lizard) and (were_all_aboard or not is_by_sleeper)
  (@lizard.has_strode_since(before.lizard) or has_slapped) and @is_open_water(@lizard.foot())
}

spec fn Game.pad_stamped_since(self, before: Lizard) -> Int? {
  if @lizard.has_strode_since(before) { @crowd.pond.pad_at(@lizard.foot()) } else { none }
}

fn stepped(take lizard: Lizard, pond: Pond, controls: Controls, seconds: F64) -> Lizard {
  _ = lizard.step(pond, controls, seconds)
  lizard
}

// A pad isn't a bank, and isn't in the way: the lizard moves just as it would with none.
pub proof fn lizard_ignores_pads(lizard: Lizard, pond: Pond, controls: Controls, seconds: F64) {
  claim identical(
    stepped(lizard, pond, controls, seconds),
    stepped(lizard, Pond { ..pond, pads: [] }, controls, seconds),
  )
}

spec fn is_among(footfall: Footfall, rings: [Ring]) -> Bool {
  any ring in rings { identical(ring.footfall, footfall) }
}

spec fn still_spreading(rings: [Ring], seconds: F64) -> [Ring] {
  rings
    .map(ring => Ring { footfall: ring.footfall, age: ring.age + seconds })
    .filter(ring => not ring.is_spent())
}

spec fn have_young_ones_spread(before: [Ring], after: [Ring], seconds: F64) -> Bool {
  every ring in before {
    if 0.0 <= ring.age <= 1.7 and 0.001 <= seconds <= 0.04 {
      any later in after {
        identical(later.footfall, ring.footfall) and later.radius() > ring.radius()
      }
    }
  }
}

fn spread(rings: [Ring], seconds: F64) -> List<Ring> {
  claim every ring in result { is_among(ring.footfall, rings) }
  claim identical(result[..], still_spreading(rings, seconds))
  claim have_young_ones_spread(rings, result, seconds)

  rings.map(ring => Ring { ..ring, age: ring.age + seconds }).filter(ring => not ring.is_spent())
}

fn aged(stamps: [Stamp], seconds: F64) -> List<Stamp> {
  stamps.map(stamp => Stamp { ..stamp, age: stamp.age + seconds }).filter(stamp => stamp.age < 1.0)
}
