// Collects the plots of the chosen regions, which a numbering is made of. A survey is the slow
// part, so a command that needs several numberings collects the whole file's plots once, and picks
// from those.
import ./choice { Choice }
import ./grid { Grid }
import ./plan { Plan, Role }
import ./plots {
  Patch, Survey, cover, one_more_given, one_more_patch, times_given, total_is_exact, total_of,
}
import ./section { Plot, count_of, one_more_plot, times_in }
import ./whole { Index }

part proofs/chosen_plots

pub spec fn role_in(choice: Choice) -> Role {
  match choice {
    :whole_file => :in_some_region
    :one(region) => :assigned(region)
    :several(regions) => :assigned_among(regions)
  }
}

// Each chosen point is in one plot, with its own region, and no other point is in any.
pub spec fn are_plots_of(plots: [Frozen<Plot>], plan: Plan, choice: Choice) -> Bool {
  plan.has_count(role_in(choice), count_of(plots))
    and (every x: Index, y: Index {
      times_in(plots, :whole_file, x.value, y.value)
        == Int(plan.has(role_in(choice), x.value, y.value))
    })
    and every owner: Size, x: Index, y: Index {
      times_in(plots, :one(owner), x.value, y.value)
        <= Int(plan.has(:assigned(owner), x.value, y.value))
    }
}

pub type ChosenPlots {
  pub readonly choice: Choice,
  pub readonly grid: Grid,
  pub readonly plan: ProofOnly<Plan>,
  plots: List<Frozen<Plot>>,
  patches: ProofOnly<List<Patch>>,  // all that the survey gave, chosen or not
}
  claim identical(@grid, @plan.grid) and cover(@patches, @plan)
  claim are_chosen(@plots, @patches, @choice)
  claim if @choice is :whole_file { are_copies(@plots, @patches) }

pub spec fn ChosenPlots.are_of(self, plan: Plan, choice: Choice) -> Bool {
  identical(@plan, plan) and identical(@choice, choice)
}

pub fn ChosenPlots.new(plan: Plan, choice: Choice) -> ChosenPlots {
  claim if succeeds { result.are_of(plan, choice) and plan.is_sound() }

  var plots = List<Frozen<Plot>>(), survey = Survey(plan)
  while not survey.is_done() {
    invariant identical(survey.plan, plan) and are_chosen(plots, survey.given, choice)
    invariant if choice is :whole_file { are_copies(plots, survey.given) }

    spec earlier = survey.given
    patches = survey.advance()
    for at, patch in patches {
      invariant are_chosen(plots, earlier + patches[..at], choice)

      keep_if_chosen(edit plots, patch, choice, proof_only(earlier + patches[..at]))
    }
  }

  ChosenPlots { choice, grid: plan.grid, plan: proof_only(plan), plots, patches: survey.given }
}

fn keep_if_chosen(
  edit plots: List<Frozen<Plot>>,
  patch: Patch,
  choice: Choice,
  earlier: ProofOnly<List<Patch>>,
) {
  proved require are_chosen(plots, earlier, choice)
  proved require if choice is :whole_file { are_copies(plots, earlier) }
  claim are_chosen(plots, earlier + [patch], choice)
  claim if choice is :whole_file { are_copies(plots, earlier + [patch]) }

  owner = patch.standing.owner
  proof one_more_patch(earlier, patch)
  proof one_more_given(earlier, patch)
  if choice.has(owner) {
    plot = Frozen.of(Plot { band: patch.band, owner })
    proof one_more_plot(plots, plot)
    plots.push(plot)
  }
}

// Picks some regions' plots from the whole file's. The two share one copy of each.
pub fn ChosenPlots.narrowed_to(self, choice: Choice) -> ChosenPlots {
  proved require @choice is :whole_file
  claim result.are_of(@plan, choice)

  var plots = List<Frozen<Plot>>()
  for at, plot in @plots {
    proof one_more_choice(plots, @patches, at, plot, choice)
    if choice.has(plot.owner) { plots.push(plot) }
  }

  ChosenPlots { choice, grid: @grid, plan: @plan, plots, patches: @patches }
}

// Narrows the whole file's plots to each region in turn, but only reads them once.
pub fn ChosenPlots.by_region(self, region_count: Size) -> List<ChosenPlots> {
  proved require @choice is :whole_file
  claim result.size == region_count and every at, own in result { own.are_of(@plan, :one(at)) }

  var piles = List.filled(region_count, List<Frozen<Plot>>())
  for at, plot in @plots {
    invariant piles.size == region_count and are_dealt(piles, @patches[..at])

    spec before = piles
    edit pile = piles.get(plot.owner) else panic("an edge's region is one of the file's")
    pile.push(plot)
    prove every region, own in piles { are_chosen(own, @patches[..at + 1], :one(region)) } by {
      one_more_choice(before[region], @patches, at, plot, :one(region))
    }
  }

  var regions = List<ChosenPlots>()
  for at, plots in take piles {
    regions.push(ChosenPlots {
      choice: :one(at),
      grid: @grid,
      plan: @plan,
      plots,
      patches: @patches,
    })
  }

  regions
}

pub fn ChosenPlots.into_list(take self) -> List<Frozen<Plot>> {
  claim are_plots_of(result, (old self).plan, (old self).choice)

  proof total_is_exact(@patches, @plan, role_in(@choice))
  @plots
}
