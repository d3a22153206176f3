// How far a trip's hauls and its declaration differ, for each species.
import ./records { Catch, Species, weight_of }

// The kilograms in the hauls, less the kilograms that were declared.
pub data Balance { species: Species, kilograms: Int }

// Only the species that don't add up are listed, in order, and the list has no spare room. So it
// takes the same memory whatever order the catches came in, as it must when a snapshot is loaded.
pub type Balances { pub readonly entries: List<Balance> = [] }
  claim every entry in @entries { entry.kilograms != 0 }
  claim is_in_order(@entries)

spec fn is_in_order(entries: [Balance]) -> Bool {
  every later in 0..entries.size {
    every earlier in 0..later { entries[earlier].species < entries[later].species }
  }
}

pub spec fn Balances.balance_of(self, species: Species) -> Int {
  @entries.sum(entry => if entry.species == species { entry.kilograms } else { 0 })
}

pub type Sign = Int where it == 1 or it == -1

pub fn Balances.new() -> Balances {
  claim result.entries.is_empty()

  Balances {}
}

pub fn Balances.are_all_zero(self) -> Bool {
  claim result == every species: Species { @balance_of(species) == 0 }

  prove if @entries.first() is some(first) { @balance_of(first.species) == first.kilograms }
  @entries.is_empty()
}

pub fn Balances.is_zero(self, species: Species) -> Bool {
  claim result == (@balance_of(species) == 0)

  @entries.get(@place_of(species))?.species != species
}

// Returns where the species is listed, or would be.
fn Balances.place_of(self, species: Species) -> Size {
  @entries.partition_point(entry => entry.species < species)
}

pub fn Balances.tally(edit self, catches: [Catch], sign: Sign) {
  claim every species: Species {
    @balance_of(species) == (old self).balance_of(species) + sign * weight_of(catches, species)
  }

  for entry in catches { @add(entry.species, sign * entry.kilograms) }
  @entries.shrink_to_fit()
}

// Counts the catches in place of some that were tallied before.
pub fn Balances.retally(edit self, replaced: [Catch], catches: [Catch], sign: Sign) {
  claim every species: Species {
    @balance_of(species)
      == (old self).balance_of(species)
        + sign * (weight_of(catches, species) - weight_of(replaced, species))
  }

  @tally(replaced, -sign)
  @tally(catches, sign)
}

fn Balances.add(edit self, species: Species, kilograms: Int) {
  claim every other: Species {
    @balance_of(other)
      == (old self).balance_of(other) + if other == species { kilograms } else { 0 }
  }

  if kilograms == 0 { return }

  at = @place_of(species)
  if at == @entries.size or @entries[at].species != species {
    @entries.reserve_exact(1)
    @entries.insert(at, Balance { species, kilograms })
  } else if @entries[at].kilograms + kilograms == 0 {
    @entries.remove(at)
  } else {
    @entries[at].kilograms += kilograms
  }
}
