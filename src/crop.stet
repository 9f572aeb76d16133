// What a pond's crop can be sold as.
import ./entries { Bid }
import ./ladder { Ladder }
import ./measures { Grams }
import ./offer { Offer, Packing }
import ./ranking { Ranking }
import ./sample { how_many }
import ./sizing { Grade, Sizing }

// The sampled animals that go to one outlet.
pub data Share<T> { outlet: T, animals: List<Grams> }

// Only the outlets that got an animal have a share.
pub data Fit<T> { shares: List<Share<T>>, ungraded: List<Grams> }

// How many animals of this weight are reported, anywhere.
pub spec fn Fit.reported(self, weight: Grams) -> Int {
  @shares.sum(share => how_many(share.animals, weight)) + how_many(@ungraded, weight)
}

// Gives each animal to the first outlet whose sizing it fits.
fn share_out<T: Copy>(outlets: [T], sizings: [Sizing], animals: [Grams]) -> Fit<T> {
  proved require outlets.size == sizings.size

  // No animal is counted twice, lost or made up.
  claim every weight: Grams { result.reported(weight) == how_many(animals, weight) }
  claim every share in result.shares { not share.animals.is_empty() }

  // An animal's weight alone decides where it goes.
  claim every share in result.shares {
    every animal in share.animals {
      sizings.find_where(sizing => sizing.fits(animal)) is some(first)
        and identical(share.outlet, outlets[first])
    }
  }

  claim every animal in result.ungraded {
    every sizing in sizings { not sizing.fits(animal) }
  }

  var groups = List.filled(outlets.size, List<Grams>()), ungraded = List<Grams>()
  for at, animal in animals {
    invariant every weight: Grams {
      groups.sum(group => how_many(group, weight)) + how_many(ungraded, weight)
        == how_many(animals[..at], weight)
    }

    invariant every index in 0..groups.size {
      every placed in groups[index] { sizings.find_where(sizing => sizing.fits(placed)) == index }
    }

    match sizings.find_where(sizing => sizing.fits(animal)) {
      some(index) => groups[index].push(animal)
      none => ungraded.push(animal)
    }
  }

  var shares = List<Share<T>>()
  for index, group in groups {
    invariant every weight: Grams {
      shares.sum(share => how_many(share.animals, weight))
        == groups[..index].sum(done => how_many(done, weight))
    }

    if not group.is_empty() {
      shares.push(Share { outlet: outlets[index], animals: group })
    }
  }

  Fit { shares, ungraded }
}

// Whether an animal makes a grade of the ladder's cut, when it's packed this way.
spec fn makes(animal: Grams, grade: Grade, ladder: Ladder, packing: Packing) -> Bool {
  Sizing {
    grade,
    unit: ladder.unit,
    cut_yield: ladder.cut.cut_yield,
    ice: if packing.counted is :glazed { packing.glaze } else { 0 },
  }.fits(animal)
}

// The ladder is in order of size, so the first grade that an animal makes is the largest.
proof fn first_is_largest(animal: Grams, ladder: Ladder, packing: Packing) {
  claim if ladder.grades.first_where(grade => makes(animal, grade, ladder, packing))
      is some(first) {
    every grade in ladder.grades {
      if makes(animal, grade, ladder, packing) { not grade.is_larger_than(first) }
    }
  }
}

// Shares the sample among the farm's grades of one cut, each as an offer that the farm could make.
pub fn fit_ladder(ladder: Ladder, packing: Packing, animals: [Grams]) -> Fit<Offer> {
  claim every weight: Grams { result.reported(weight) == how_many(animals, weight) }

  // The farm never offers a grade that no sampled animal makes.
  claim every share in result.shares {
    not share.animals.is_empty()
      and share.outlet.sizing() is some(sizing)
      and every animal in share.animals { sizing.fits(animal) }
  }

  // What's offered is the cut and the packing that were asked for.
  claim every share in result.shares {
    share.outlet.cut == ladder.cut
      and share.outlet.count_unit == ladder.unit
      and share.outlet.packing == packing
      and share.outlet.price is none
  }

  // An animal goes to the first grade that it makes, and is only ungraded if it makes none.
  claim every share in result.shares {
    every animal in share.animals {
      ladder.grades.first_where(grade => makes(animal, grade, ladder, packing))
        == share.outlet.grade
    }
  }

  claim every animal in result.ungraded {
    every grade in ladder.grades { not makes(animal, grade, ladder, packing) }
  }

  // No animal is sold as a smaller grade than it could be.
  claim every share in result.shares {
    every animal in share.animals {
      every grade in ladder.grades {
        if makes(animal, grade, ladder, packing) { not grade.is_larger_than(share.outlet.grade) }
      }
    }
  } by {
    first_is_largest(animal, ladder, packing)
  }

  offers = ladder.grades.map(grade => Offer {
    cut: ladder.cut,
    grade,
    count_unit: ladder.unit,
    packing,
    price: none,
  })

  share_out(offers, offers.map(offer => offer.sizing() else panic("a ladder has a unit")), animals)
}

// Gives each animal to the best-paying offer whose grade it makes.
pub fn fit_bids(ranking: Ranking, animals: [Grams]) -> Fit<Bid> {
  claim every weight: Grams { result.reported(weight) == how_many(animals, weight) }
  claim every share in result.shares {
    every animal in share.animals { share.outlet.sizing.fits(animal) }
  }

  // An animal goes to the first bid that it fits, and is only left over if it fits none.
  claim every share in result.shares {
    every animal in share.animals {
      ranking.bids.first_where(bid => bid.sizing.fits(animal)) == share.outlet
    }
  }

  claim every animal in result.ungraded {
    every bid in ranking.bids { not bid.sizing.fits(animal) }
  }

  // No animal is sold for less than another buyer would pay for it.
  claim every share in result.shares {
    every animal in share.animals {
      every bid in ranking.bids {
        if bid.sizing.fits(animal) { bid.live_price <= share.outlet.live_price }
      }
    }
  }

  share_out(ranking.bids, ranking.bids.map(bid => bid.sizing), animals)
}
