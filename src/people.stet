// Which addresses are one person's.
import ./mail { Person }

pub type Address = Text where it != ""

// `known_as` has the address that stands for each one that has been joined to another.
pub type People { known_as: Map<Address, Address> }
  claim every _, address in @known_as { (@known_as.get(address) else address) == address }

pub fn People.new() -> People { People { known_as: Map() } }

// Returns the same address for all of one person's.
pub fn People.identity(self, address: Str) -> Text {
  // An unknown sender is never taken for somebody, or the other way round.
  claim (result == "") == (address == "")

  @known_as.get(address) else address
}

// Returns a sender as the rules on answers and withdrawals should see them.
pub fn People.person(self, sender: Person) -> Person {
  Person { name: sender.name, address: @identity(sender.address) }
}

pub fn People.join(edit self, one: Address, other: Address) {
  // The two people become one, with all of their addresses, and nobody else is joined.
  claim every address: Text {
    was = (old self).identity(address)
    @identity(address)
      == if was == (old self).identity(other) { (old self).identity(one) } else { was }
  }

  kept = @identity(one)
  dropped = @identity(other)
  for _, edit address in @known_as {
    if address == dropped { address = kept }
  }

  @known_as[dropped] = kept
}
