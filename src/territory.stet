import ./choice { Choice, read_choice }
import ./plan { Plan }
import ./shapes { Shapes }

// What a command is about: a file's regions, and which of them `--region` chose.
pub type Territory {
  pub readonly names: Frozen<List<Text>>,
  pub readonly choice: Choice,
  pub readonly plan: Plan,
}
  claim @names.size == @plan.region_count
  claim if @choice is :one(at) { at < @names.size }

pub fn Territory.new(shapes: Shapes, region_option: Text? = none) -> Territory {
  // It's of these shapes, and of the regions that the option names.
  claim if succeeds {
    if Plan(shapes) returns plan { identical(result.plan, plan) }
  }

  claim if succeeds { result.names == shapes.regions.map(region => region.name) }
  claim if succeeds { result.choice.follows(region_option, result.names) }

  // A wrong name is reported before any mistake that making the plan finds.
  names = shapes.regions.map(region => region.name)
  choice = read_choice(region_option, names)
  Territory { names: Frozen.of(names), choice, plan: Plan(shapes) }
}
