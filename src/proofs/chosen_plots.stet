// Why choosing the plots keeps every chosen point.
part of chosen_plots

// The plots are those patches whose owners are chosen.
spec fn are_chosen(plots: [Frozen<Plot>], patches: [Patch], choice: Choice) -> Bool {
  count_of(plots) == total_of(patches, role_in(choice))
    and (every x: Index, y: Index {
      times_in(plots, :whole_file, x.value, y.value)
        == times_given(patches, role_in(choice), x.value, y.value)
    })
    and every owner: Size, x: Index, y: Index {
      times_in(plots, :one(owner), x.value, y.value)
        <= times_given(patches, :assigned(owner), x.value, y.value)
    }
}

spec fn are_dealt(by_region: [List<Frozen<Plot>>], patches: [Patch]) -> Bool {
  every region: Size {
    if region < by_region.size { are_chosen(by_region[region], patches, :one(region)) }
  }
}

spec fn is_copy(plot: Frozen<Plot>, patch: Patch) -> Bool {
  identical(plot.band, patch.band) and plot.owner == patch.standing.owner
}

spec fn are_copies(plots: [Frozen<Plot>], patches: [Patch]) -> Bool {
  plots.size == patches.size and every at, plot in plots { is_copy(plot, patches[at]) }
}

proof fn one_more_choice(
  plots: [Frozen<Plot>],
  patches: [Patch],
  at: Int,
  plot: Frozen<Plot>,
  choice: Choice,
) {
  require 0 <= at < patches.size, is_copy(plot, patches[at])
  require are_chosen(plots, patches[..at], choice)
  claim if choice.has(plot.owner) {
    are_chosen(plots + [plot], patches[..at + 1], choice)
  } else {
    are_chosen(plots, patches[..at + 1], choice)
  }

  prove identical(patches[..at + 1], patches[..at] + [patches[at]])

  one_more_patch(patches[..at], patches[at])
  one_more_given(patches[..at], patches[at])
  one_more_plot(plots, plot)
}
