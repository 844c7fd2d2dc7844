// How the saving from a swap is shared out among its farms, by rent.
import ./rents { Rent }
import ./valley { FarmId }

// How much a farm's margin would rise, before rent.
pub data Gain { farm: FarmId, crowns: Int }

// The gains of a swap's two or three farms, in the order of their numbers.
pub type Gains = List<Gain>
  where 2 <= it.size <= 3 and every i in 1..it.size { it[i - 1].farm < it[i].farm }

pub fn share_of(gains: Gains) -> Int { saving(gains).floor_div(gains.size) }

fn saving(gains: Gains) -> Int { gains.sum(gain => gain.crowns) }

// How much each farm's margin should rise. The crowns left over go to the first farms.
pub fn fair_rises(gains: Gains) -> List<Int> {
  claim result.size == gains.size and result.sum() == saving(gains)
  claim every rise in result { share_of(gains) <= rise <= share_of(gains) + 1 }
  claim every i in 1..result.size { result[i - 1] >= result[i] }

  left_over = saving(gains).floor_mod(gains.size)
  List.filled_by(gains.size, i => share_of(gains) + Int(i < left_over))
}

// The rents that give each farm its fair rise, by payer and then payee.
pub fn even_out(gains: Gains) -> List<Rent> {
  claim every i, gain in gains {
    gain.crowns + rents.owed_to(gain.farm, result) == fair_rises(gains)[i]
  }

  claim every rent in result {
    gains.any(gain => gain.farm == rent.payer) and gains.any(gain => gain.farm == rent.payee)
  }

  claim go_one_way(result)

  rises = fair_rises(gains)
  var owed = List<Rent>()
  for i, payer in gains {
    invariant is_paid_up_to(3 * i, gains, rises, owed)

    for j, payee in gains {
      invariant is_paid_up_to(3 * i + j, gains, rises, owed)

      // Three farms have only one payer or only one payee, who settles with each of the others.
      amount = min(payer.crowns - rises[i], rises[j] - payee.crowns)
      if amount > 0 {
        owed.push(Rent { payer: payer.farm, payee: payee.farm, amount })
      }
    }
  }

  owed
}

// No farm both pays and receives.
pub spec fn go_one_way(owed: [Rent]) -> Bool {
  every a in owed {
    every b in owed { a.payer != b.payee }
  }
}

// `owed` has the rents of the first pairs of farms, where payer i and payee j are pair 3i + j.
spec fn is_paid_up_to(pairs: Int, gains: [Gain], rises: [Int], owed: [Rent]) -> Bool {
  rises.size == gains.size
    and (every k, gain in gains {
      rents.owed_to(gain.farm, owed)
        == paid(pairs, gains, rises, 0, k)
          + paid(pairs, gains, rises, 1, k)
          + paid(pairs, gains, rises, 2, k)
          - paid(pairs, gains, rises, k, 0)
          - paid(pairs, gains, rises, k, 1)
          - paid(pairs, gains, rises, k, 2)
    })
    and every rent in owed {
      every k, gain in gains {
        (gain.farm != rent.payer or gain.crowns > rises[k])
          and (gain.farm != rent.payee or gain.crowns < rises[k])
      }
    }
}

spec fn paid(pairs: Int, gains: [Gain], rises: [Int], i: Size, j: Size) -> Int {
  if max(i, j) >= min(gains.size, rises.size) or 3 * i + j >= pairs { return 0 }
  max(min(gains[i].crowns - rises[i], rises[j] - gains[j].crowns), 0)
}
