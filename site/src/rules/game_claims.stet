// What `Game.step` promises. In each of these, `before` is the game as the step began.
part of game

// No froglet is lost, and each one keeps to the rules for flying, sitting, boarding and floating
// off.
spec fn Game.has_kept_froglets_since(self, before: Game, seconds: F64) -> Bool {
  stamped_pad = @pad_stamped_since(before.lizard)
  @crowd.froglets.size == before.crowd.froglets.size and every index, froglet in @crowd.froglets {
    earlier = before.crowd.froglets[index]
    can_follow(earlier, froglet, @crowd.pond, @caiman, @rings, stamped_pad, seconds)
  }
}

spec fn Game.pad_stamped_since(self, before: Lizard) -> Int? {
  if @lizard.has_strode_since(before) { @crowd.pond.pad_at(@lizard.foot()) } else { none }
}

// Nothing disturbs a sitter but a sprinting foot on its own pad, while he's asleep.
spec fn Game.has_left_sitters_alone_since(self, before: Game) -> Bool {
  every index, froglet in before.crowd.froglets {
    if froglet.doing is :on_pad(slot) and not identical(@crowd.froglets[index], froglet) {
      @lizard.has_strode_since(before.lizard)
        and distance(@crowd.pond.pads[slot.pad], @lizard.foot()) <= 45.0
        and @caiman.is_asleep()
    }
  }
}

// Whether a foot came down on open water, unless it was a slap that would have woken him.
spec fn Game.has_splashed_since(self, before: Game) -> Bool {
  is_by_sleeper = @caiman.is_asleep() and distance(@lizard.foot(), @caiman.snout()) < earshot
  were_all_aboard = every froglet in before.crowd.froglets { froglet.is_aboard() }
  has_slapped = @lizard.has_slapped_since(before.lizard) and (were_all_aboard or not is_by_sleeper)
  (@lizard.has_strode_since(before.lizard) or has_slapped) and @is_open_water(@lizard.foot())
}

// Each ring was there already, or starts from the foot that the lizard just put down on open water.
spec fn Game.has_rings_only_from_feet_since(self, before: Game) -> Bool {
  every ring in @rings {
    is_among(ring.footfall, before.rings)
      or (@has_splashed_since(before) and identical(ring.footfall.place, @lizard.foot()))
  }
}

spec fn is_among(footfall: Footfall, rings: [Ring]) -> Bool {
  any ring in rings { identical(ring.footfall, footfall) }
}

// Every splash does start a ring, at the foot and with the lizard's heading.
spec fn Game.has_ring_for_each_splash_since(self, before: Game) -> Bool {
  if not @has_splashed_since(before) { return true }
  @rings.last() is some(ring)
    and ring.age == 0.0
    and identical(ring.footfall.place, @lizard.foot())
    and identical(ring.footfall.heading, direction(@lizard.heading))
}

// Each older ring ages with the clock and keeps its turn, just once, until it's spent.
spec fn Game.has_aged_rings_since(self, before: Game, seconds: F64) -> Bool {
  older = @rings.size - Int(@has_splashed_since(before))
  older >= 0 and identical(@rings[..older], still_spreading(before.rings, seconds))
}

spec fn still_spreading(rings: [Ring], seconds: F64) -> [Ring] {
  rings
    .map(ring => Ring { footfall: ring.footfall, age: ring.age + seconds })
    .filter(ring => not ring.is_spent())
}

// A young ring never vanishes or stands still.
spec fn have_young_ones_spread(before: [Ring], after: [Ring], seconds: F64) -> Bool {
  every ring in before {
    if 0.0 <= ring.age <= 1.7 and 0.001 <= seconds <= 0.04 {
      any later in after {
        identical(later.footfall, ring.footfall) and later.radius() > ring.radius()
      }
    }
  }
}

// Until the win, a splash near the snout wakes the caiman, and nothing else does.
spec fn Game.has_woken_just_at_splash_since(self, before: Game) -> Bool {
  if not before.caiman.is_asleep() or before.is_won() { return true }
  @caiman.is_asleep()
    != (@has_splashed_since(before) and distance(@lizard.foot(), @caiman.snout()) < earshot)
}

// Once he's awake, he dives and comes up in his own time. Only then can a splash wake him again.
spec fn Game.has_kept_moods_since(self, before: Game, seconds: F64) -> Bool {
  if is_next_mood(before.caiman.mood, @caiman.mood, seconds) { return true }
  is_next_mood(before.caiman.mood, :asleep, seconds)
    and @caiman.mood is :glaring(_)
    and @has_splashed_since(before)
    and distance(@lizard.foot(), @caiman.snout()) < earshot
}

// From the step that sinks the lizard to the one that lands it, a dunking never wakes him, even as
// he dozes off. Nor does it bounce a pad, or cost a froglet its place.
spec fn Game.has_dunked_harmlessly_since(self, before: Game, seconds: F64) -> Bool {
  if not before.lizard.is_dunked() and not @lizard.is_dunked() { return true }
  is_next_mood(before.caiman.mood, @caiman.mood, seconds)
    and identical(@stamps, aged(before.stamps, seconds))
    and every index, froglet in before.crowd.froglets {
      if before.caiman.is_asleep() and froglet.doing is :aboard(perch) {
        @crowd.froglets[index].sits_at(perch.seat, perch.level)
      }
    }
}

// Until the win, the clock counts just the time off the bank.
spec fn Game.has_kept_time_since(self, before: Game, seconds: F64) -> Bool {
  if before.is_won() { return true }
  was_ashore = before.lizard.gait is :ashore
  identical(@seconds, if was_ashore { before.seconds } else { before.seconds + seconds })
}

fn stepped(take lizard: Lizard, pond: Pond, controls: Controls, seconds: F64) -> Lizard {
  _ = lizard.step(pond, controls, seconds)
  lizard
}

// A pad isn't a bank, and isn't in the way: the lizard moves just as it would with none.
pub proof fn lizard_ignores_pads(lizard: Lizard, pond: Pond, controls: Controls, seconds: F64) {
  claim identical(
    stepped(lizard, pond, controls, seconds),
    stepped(lizard, Pond { ..pond, pads: [] }, controls, seconds),
  )
}
