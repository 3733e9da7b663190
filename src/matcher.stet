// Finds the rules that match each element, given the elements in order.
//
// It never searches an element's ancestors. A part of a selector waits under one of its features,
// but only while an open element matches the part before it. So an element is tried against few
// parts.

import ./budget { Budget }
import ./selectors { Feature, Selector, Specificity }
import ./sheets { Rule }

// A part of a selector, with its features as numbers. The next part of the selector is the next
// test.
data Test { features: List<Size>, is_child: Bool, completes: Match? }

data Match { specificity: Specificity, rule: Size }

// Every element has this feature, which stands for `*`.
const anything = 0

// The last feature is seldom a name, which many elements would share.
fn Test.key(self) -> Size { @features.last() else anything }

// An open element passed this test, and before it the innermost one to do so was at `outer_depth`.
data Pass { test: Size, depth: Size, outer_depth: Size? }

// A pass takes memory as well as time.
const steps_per_pass = 4

pub type Matcher {
  numbers: Map<Feature, Size> = Map(),
  tests: List<Test> = [],
  waiting: List<List<Size>> = [[]],  // These are the tests that wait under each feature.
  innermost: List<Size?> = [],       // For each test, this is the depth of the last of its passes.
  passes: List<Pass> = [],
}

pub fn Matcher.new(rules: [Rule]) -> Matcher {
  var matcher = Matcher {}
  for position, rule in rules {
    for selector in rule.selectors { matcher.add(selector, position) }
  }

  matcher
}

fn Matcher.add(edit self, selector: Selector, rule: Size) {
  for at, part in selector.parts {
    var test = Test { features: [], is_child: part.is_child, completes: none }
    for feature in part.features { test.features.push(@number(feature)) }
    if at == selector.parts.size - 1 {
      test.completes = Match { specificity: selector.specificity(), rule }
    }

    if at == 0 { @waiting[test.key()].push(@tests.size) }
    @tests.push(test)
    @innermost.push(none)
  }
}

fn Matcher.number(edit self, feature: Feature) -> Size {
  number = @numbers.get_or_insert(feature, @waiting.size)
  if number == @waiting.size { @waiting.push([]) }
  number
}

// Returns the positions of the rules that match the next element, from the weakest to the
// strongest.
pub fn Matcher.next(edit self, depth: Size, features: [Feature], edit steps: Budget) -> List<Size> {
  @close_from(depth)

  var own = Set<Size>.of([anything])
  own.extend(features.filter_map(feature => copy @numbers.get(feature)))

  var passed = List<Size>()
  for feature in own {
    for position in @waiting[feature] {
      test = @tests[position]
      steps.spend(1 + test.features.size)
      if test.is_child and @innermost[position - 1] != depth - 1 { continue }
      if test.features.all(each => own.has(each)) { passed.push(position) }
    }
  }

  // A rule counts once, by the most specific of its selectors that match.
  var strengths = Map<Size, Specificity>()
  for position in passed {
    steps.spend(steps_per_pass)
    if @tests[position].completes is some(found) {
      edit strength = strengths.get_or_insert(found.rule, found.specificity)
      if strength < found.specificity { strength = found.specificity }
    } else {
      @add_pass(position, depth)
    }
  }

  strengths.map((rule, strength) => (strength, rule)).sorted().map(((_, rule)) => rule)
}

fn Matcher.add_pass(edit self, test: Size, depth: Size) {
  outer_depth = @innermost[test]
  if outer_depth is none { @waiting[@tests[test + 1].key()].push(test + 1) }
  @innermost[test] = depth
  @passes.push(Pass { test, depth, outer_depth })
}

// Undoes the passes of the elements that are at least this deep, the latest first.
fn Matcher.close_from(edit self, depth: Size) {
  while @passes.last() is some(pass) and pass.depth >= depth {
    if pass.outer_depth is none { _ = @waiting[@tests[pass.test + 1].key()].pop() }
    @innermost[pass.test] = pass.outer_depth
    _ = @passes.pop()
  }
}
