// A class's required share: how much of a layout's plots it has to have.
import ./classes { Basis, PlotClass }
import ./parcel { Parcel }
import ./percents { percent_of }

// In plots or in square centimetres, as the share is by number or by area.
pub data Standing { has: Int, needs: Int }

pub fn Standing.is_enough(self) -> Bool { @has >= @needs }

// Only a class's passing plots count, out of all plots. There's no division here to round.
pub spec fn reaches_its_share(class: PlotClass, parcels: [Parcel]) -> Bool {
  passing_in(class, parcels) * 1000 >= all_plots(class.share_by, parcels) * class.share.units
}

spec fn passing_in(class: PlotClass, parcels: [Parcel]) -> Int {
  parcels.sum(it => if it.piece.class == class.id and it.faults.size == 0 {
    counts_for(it, class.share_by)
  } else {
    0
  })
}

spec fn all_plots(basis: Basis, parcels: [Parcel]) -> Int {
  parcels.sum(it => counts_for(it, basis))
}

spec fn counts_for(parcel: Parcel, basis: Basis) -> Int {
  match (parcel.piece.land, basis) {
    (:used(:plot), :number) => 1
    (:used(:plot), :area) => parcel.piece.rect.area()
    else => 0
  }
}

pub fn standing_of(class: PlotClass, parcels: [Parcel]) -> Standing {
  claim result.is_enough() == reaches_its_share(class, parcels)
  claim result.has == passing_in(class, parcels)

  // What it needs is the least that would do.
  claim 0 <= result.needs * 1000 - all_plots(class.share_by, parcels) * class.share.units < 1000

  // No share is ever met without a plot of the class that passes, unless there are no plots at all.
  claim if result.is_enough()
      and class.share > 0
      and parcels.any(it => it.piece.land == :used(:plot)) {
    any it in parcels {
      it.piece.land == :used(:plot) and it.piece.class == class.id and it.passes()
    }
  }

  Standing {
    has: parcels.sum(it => if it.piece.class == class.id and it.passes() {
      weight(it, class.share_by)
    } else {
      0
    }),
    needs: percent_of(parcels.sum(it => weight(it, class.share_by)), class.share),
  }
}

fn weight(parcel: Parcel, basis: Basis) -> Int {
  if not parcel.piece.is_used_as(:plot) { return 0 }
  if basis == :number { 1 } else { parcel.piece.rect.area() }
}
