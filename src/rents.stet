// The rent that farms have agreed to pay each other every season.
import json { Json }
import server/store
import ./valley { FarmId }

// In crowns. A whole farm earns a few thousand in a season.
pub type Amount = Int where 1 <= it <= 1_000_000

pub data Rent is Json { payer: FarmId, payee: FarmId, amount: Amount }

// `net` is what each farm receives in a season, less what it pays.
pub type RentRoll { pub readonly net: List<Int> }
  claim @net.sum() == 0  // Whatever one farm pays, another receives.

pub RentRoll is store.Row
pub RentRoll is Equal

pub fn RentRoll.new(farm_count: Size) -> RentRoll { RentRoll { net: List.filled(farm_count, 0) } }

pub fn RentRoll.after(self, rents: [Rent]) -> RentRoll {
  require rents.all(rent => rent.payer < @net.size and rent.payee < @net.size)
  claim differ_by(self, result, rents)

  var net = @net
  for rent in rents {
    net[rent.payer] -= rent.amount
    net[rent.payee] += rent.amount
  }

  RentRoll { net }
}

// Each farm's rent has changed by just what these rents say.
pub spec fn differ_by(before: RentRoll, after: RentRoll, rents: [Rent]) -> Bool {
  after.net.size == before.net.size
    and every farm, amount in after.net { amount == before.net[farm] + owed_to(farm, rents) }
}

pub spec fn owed_to(farm: Int, rents: [Rent]) -> Int {
  rents.sum(rent => if rent.payee == farm { rent.amount } else { 0 })
    - rents.sum(rent => if rent.payer == farm { rent.amount } else { 0 })
}
