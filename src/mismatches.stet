// The species of a trip that don't add up. There can be thousands, and no memory for a list of
// them. So this shares the trip's balances, and works out each mismatch when it's asked for.
import ./balances { Balances }
import ./records { Catch, Species, weight_of }

pub data Mismatch { species: Species, caught: Int, declared: Int }

pub type Mismatches {
  pub readonly balances: Frozen<Balances> = Frozen.of(Balances.new()),
  pub readonly landed: List<Catch> = [],  // only of those species
}
  claim if @balances.entries.is_empty() { @landed.is_empty() }

pub spec fn Mismatches.species(self) -> [Species] { @balances.entries.map(entry => entry.species) }

pub spec fn Mismatches.declared(self, species: Species) -> Int { weight_of(@landed, species) }

pub spec fn Mismatches.caught(self, species: Species) -> Int {
  @declared(species) + @balances.balance_of(species)
}

pub fn Mismatches.empty() -> Mismatches {
  claim result.size() == 0

  Mismatches {}
}

pub fn Mismatches.new(balances: Frozen<Balances>, landed: [Catch]) -> Mismatches {
  claim every species: Species {
    result.species().count(each => each == species)
      == if balances.balance_of(species) != 0 { 1 } else { 0 }
  }

  claim every species in result.species() {
    result.declared(species) == weight_of(landed, species)
      and result.caught(species) == weight_of(landed, species) + balances.balance_of(species)
  }

  Mismatches { balances, landed: landed.filter(entry => not balances.is_zero(entry.species)) }
}

pub fn Mismatches.size(self) -> Size {
  claim result == @species().size

  @balances.entries.size
}

// They're in order of species.
pub fn Mismatches.at(self, index: Size) -> Mismatch {
  require index < @size()
  claim result.species == @species()[index]
  claim result.caught == @caught(result.species) and result.declared == @declared(result.species)

  balance = @balances.entries[index]
  species = balance.species
  declared = @landed.sum(entry => if entry.species == species { Int(entry.kilograms) } else { 0 })
  Mismatch { species, caught: declared + balance.kilograms, declared }
}
