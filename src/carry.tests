import ./shorthand { chain, emissions, tree }

fn sources(family: Family, model: Model) -> List<Model> {
  Reach(family, emissions).sources_of(model)
}

test "a report carries past an unrelated change, but not past an invalidating one" {
  family = chain([:mass(100), :color, :radio, :color])
  expect sources(family, 1) == [1, 0]
  expect sources(family, 2) == [2]
  expect sources(family, 3) == [3, 2]
}

test "a report doesn't carry to a parent or a sibling" {
  family = tree([(none, :mass(100)), (0, :color), (0, :color)])
  expect sources(family, 0) == [0]
  expect sources(family, 2) == [2, 0]
}

test "small steps add up" {
  family = chain([:mass(100), :mass(102), :mass(104), :mass(106), :color])
  expect sources(family, 2) == [2, 1, 0]
  expect sources(family, 4) == [4, 3, 2, 1]
}

test "drift compares only the tested model with the one in question" {
  expect sources(chain([:mass(100), :mass(150), :mass(101)]), 2) == [2, 0]
}

test "a report stops where a number is first given a value" {
  family = chain([:color, :color, :mass(1)])
  expect sources(family, 1) == [1, 0]
  expect sources(family, 2) == [2]
}
