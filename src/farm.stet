// All that the farm file says. farm_file.stet reads it.
import ./buyer { Buyers }
import ./costs { Costs }
import ./ladder { Ladder }
import ./offer { Currency }
import ./unreadable { Unreadable }
import ./vocabulary { Vocabulary }

pub data Farm {
  vocabulary: Vocabulary,
  currency: Currency,
  ladders: List<Ladder>,
  buyers: Buyers,
  costs: Costs,
}

// The ladder of the cut that's named, or else the first in the file.
pub fn Farm.ladder(self, cut_name: Str?) -> Ladder {
  name = cut_name else {
    return @ladders.first() else fail Unreadable { reason: "the farm file lists no grades" }
  }

  cut = @vocabulary.cut_named(name)
  @ladders.first_where(ladder => ladder.cut == cut)
    else fail Unreadable { reason: "the farm file lists no grades for {cut.code}" }
}
