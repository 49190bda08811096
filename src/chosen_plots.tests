import ./model
import ./numbering { Numbering }
import ./shapes { parse }

test "one survey gives each choice the numbering that its own survey would" (seed: Int) {
  scene = model.random_scene(seed)
  plan = Plan(parse(scene.file()))
  file = ChosenPlots(plan, :whole_file)
  regions = List.filled_by(plan.region_count, at => Choice.one(at))
  expect file.by_region(plan.region_count).map(own => Numbering(own))
    == regions.map(choice => Numbering(ChosenPlots(plan, choice)))
  for choice in regions + [:whole_file, :several(Set.of([0, 2]))] {
    expect Numbering(file.narrowed_to(choice)) == Numbering(ChosenPlots(plan, choice))
  }
}
