// Uses whose work is 0.
import ./trial { Trial, without_sides }

test "empty uses earn nothing, but count toward stability" {
  var trial = Trial.new(without_sides)
  for _ in 0..1000 { expect trial.use([:number], work: 0).tier == 0 }
  trial.use([:number], work: 112)
  expect trial.requests == ["1001: tier 2 main, 0=number"]
}

test "an empty use can break an assumption, and ask for what's already earned" {
  var trial = Trial.new(without_sides)
  trial.run_to(1000, _ => [:number])
  advice = trial.use([:text], work: 0)
  expect advice.is_demoted and advice.tier == 0 and trial.failures(0, :number) == 1
  expect trial.requests == ["100: tier 1 main", "243: tier 2 main, 0=number", "1001: tier 2 main"]
}
