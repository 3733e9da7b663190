// Reads the selectors that are understood.

import ./css

// Something that an element has, and that a selector can ask for.
pub type Feature = name(Text) | class(Text) | id(Text) | link

// What a selector asks of one element. It has to be inside the one that the part before matched.
pub data Part { features: List<Feature>, is_child: Bool }

pub data Selector { parts: List<Part> }

// It counts the ids, then the classes and `:link`, and then the names.
pub type Specificity = (Int, Int, Int)

pub fn parse(written: Str) -> Selector? {
  var parts = List<Part>(), rest = written.trim(), is_child = false
  loop {
    (features, after) = try cut_features(rest)
    parts.push(Part { features, is_child })
    if after.is_empty() { return Selector { parts } }

    is_child = after.trim_start().starts_with(">")
    if not is_child and not css.spaces.has(after[0]) { return none }
    rest = after.trim_start().trim_prefix(">").trim_start()
  }
}

fn cut_features(written: Str) -> (List<Feature>, Str)? {
  var features = List<Feature>(), rest = written.trim_prefix("*")
  if css.cut_name(written) is some((name, after)) {
    features.push(:name(name.lower_ascii()))
    rest = after
  }

  while rest.get(0) is some('.' | '#' | ':') {
    (name, after) = try css.cut_name(rest[1..])
    features.push(match rest[0] {
      '.' => :class(name)
      '#' => :id(name)
      else => if name.equals_no_case_ascii("link") { :link } else { return none }
    })

    rest = after
  }

  if rest.size == written.size { none } else { (features, rest) }
}

pub fn Selector.specificity(self) -> Specificity {
  (
    @count(feature => feature is :id(_)),
    @count(feature => feature is :class(_) | :link),
    @count(feature => feature is :name(_)),
  )
}

fn Selector.count(self, is_wanted: fn(Feature) -> Bool) -> Int {
  @parts.sum(part => part.features.count(is_wanted))
}
