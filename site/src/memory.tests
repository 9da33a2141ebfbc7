const mi_sol = Step { from: :mi, to: :sol }
const mi_re = Step { from: :mi, to: :re }

fn taught(steps: [Step]) -> Memory {
  var memory = Memory()
  for step in steps { memory.learn(step, 30) }
  memory
}

test "a step is heard at once, and expected after it's repeated" {
  expect taught([mi_sol]).has_heard(mi_sol) and not taught([mi_sol]).expects(mi_sol)
  expect taught([mi_sol, mi_sol]).strength(mi_sol) == 51
  expect taught([mi_sol, mi_sol]).expects(mi_sol)
}

test "a step has a direction" {
  expect not taught([mi_sol, mi_sol]).has_heard(Step { from: :sol, to: :mi })
}

test "nothing is a surprise until something else is expected" {
  expect not taught([mi_sol]).is_surprised_by(mi_re)
  expect taught([mi_sol, mi_sol]).is_surprised_by(mi_re)
  expect not taught([mi_sol, mi_sol]).is_surprised_by(mi_sol)
  expect not taught([mi_sol, mi_sol]).is_surprised_by(Step { from: :la, to: :re })
}

test "a tune may go two ways from one note" {
  memory = taught([mi_sol, mi_re, mi_sol, mi_re, mi_sol, mi_re])
  expect memory.expects(mi_sol) and memory.expects(mi_re)
}

test "a step that's dropped becomes a surprise again, but isn't forgotten" {
  memory = taught(List.filled(5, mi_re) + List.filled(500, mi_sol))
  expect memory.is_surprised_by(mi_re) and memory.has_heard(mi_re)
}
