// Lays out the bar of contributions to the variance.
import ../rules/budget { Budget }

// A source is one measurement, whose two positions are the same, or the correlation of two. `share`
// is its fraction of the variance, and `width` its fraction of the bar.
pub data Source { first: Size, second: Size, share: F64, width: F64 = 0.0 }

pub fn Source.is_pair(self) -> Bool { @first != @second }

// Lists the sources, largest first. Those that add to the variance fill the bar. Those that take
// away from it are to the same scale, to be drawn beneath.
pub fn sources(budget: Budget) -> List<Source> {
  var found =
    List.filled_by(budget.effects.size, i => Source { first: i, second: i, share: budget.share(i) })
  for pair in budget.model.correlations.pairs {
    found.push(Source { first: pair.first, second: pair.second, share: budget.share_of_pair(pair) })
  }

  added = max(found.sum(source => max(source.share, 0.0)), 1.0)
  for edit source in found { source.width = source.share.abs() / added }
  found.sorted_by(source => (-source.share).ordered_bits())
}
