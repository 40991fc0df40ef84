// A pretend rule evaluator. One rule's amounts are whole numbers, but now and then there's a
// decimal. Later another rule becomes popular, and there's only room to optimize one of them.
import hotpath { Policy, Request, Settings, Tier, Version }

type Kind = integer | decimal | text

// A real evaluator would keep compiled code here.
data Compiled { version: Version<Kind> }

type Evaluator { policy: Policy<Text, Kind>, compiled: Map<Text, Compiled> = Map(), runs: Int = 0 }

fn Evaluator.run(edit self, rule: Text, kinds: [Kind]) {
  @runs += 1

  // The policy is told first, so that a version never runs on input that it wasn't made for.
  advice = @policy.record_use(rule, kinds)
  if advice.is_demoted {
    @compiled.swap_remove(rule)
    @say("{rule} is demoted by {kinds}")
  }

  // Here it would run the rule's compiled code if advice.tier > 0, and otherwise interpret it.

  if advice.request is some(request) { @prepare(request) }
}

// This could as well happen in the background, while the rule goes on being run.
fn Evaluator.prepare(edit self, request: Request<Text, Kind>) {
  code = Compiled { version: request.version }

  // A real evaluator would measure these.
  Tier { cost, size, .. } = @policy.settings.tiers[request.version.tier - 1]
  match @policy.finish(request, cost, size) {
    :installed(evicted) => {
      for key in evicted {
        @compiled.swap_remove(key.item)
        @say("{key.item} is evicted")
      }

      @say("{request.item} is at {describe(code.version)}")
      @compiled[request.item] = code
    }
    :stale | :no_room => @say("{request.item}'s new version is thrown away")
  }
}

fn Evaluator.say(self, news: Str) { Console.print("run {@runs}: {news}") }

fn describe(version: Version<Kind>) -> Text {
  assumed = version.assumptions.map(each => "input {each.input} is {each.kind}")
  if assumed.is_empty() { return "tier {version.tier}" }
  "tier {version.tier}, assuming {assumed.join(" and ")}"
}

fn main() {
  bytecode = Tier { saving: 40, cost: 2000, size: 100 }
  native = Tier { saving: 70, saving_per_assumption: 10, cost: 10_000, size: 800 }
  settings = Settings {
    tiers: [bytecode, native],
    size_budget: 1000,
    failure_limit: 2,
    half_life: 5000,
  }

  var evaluator = Evaluator { policy: Policy.new(settings) }

  for run in 1..=10_000 {
    evaluator.run("discount", [if run % 2000 == 0 { Kind.decimal } else { :integer }, :text])
  }

  for _ in 0..10_000 { evaluator.run("shipping", [:decimal]) }
}
