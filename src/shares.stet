// How the saving from a swap is shared out among its farms, by rent.
import ./rents { Rent }
import ./valley { FarmId }

// How much a farm's margin would rise, before rent.
pub data Gain { farm: FarmId, crowns: Int }

// The gains of a swap's two or three farms, in the order of their numbers.
pub type Gains = List<Gain>
  where 2 <= it.size <= 3 and every i in 1..it.size { it[i - 1].farm < it[i].farm }

pub fn share_of(gains: Gains) -> Int { saving(gains).floor_div(gains.size) }

fn saving(gains: Gains) -> Int { gains.sum(gain => gain.crowns) }

// How much each farm's margin should rise. The crowns left over go to the first farms.
pub fn fair_rises(gains: Gains) -> List<Int> {
  left_over = saving(gains).floor_mod(gains.size)
  List.filled_by(gains.size, i => share_of(gains) + Int(i < left_over))
}

// The rents that give each farm its fair rise, by payer and then payee.
pub fn even_out(gains: Gains) -> List<Rent> {
  rises = fair_rises(gains)
  var owed = List<Rent>()
  for i, payer in gains {
    for j, payee in gains {
      // Three farms have only one payer or only one payee, who settles with each of the others.
      amount = min(payer.crowns - rises[i], rises[j] - payee.crowns)
      if amount > 0 {
        owed.push(Rent { payer: payer.farm, payee: payee.farm, amount })
      }
    }
  }

  owed
}
