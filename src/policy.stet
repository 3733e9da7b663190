// What the service permits.

import ./vocabulary { Attribute, Element, Property, Scheme }

// Names are in lower case, as in "td", "colspan", "font-size" and "https".
pub data Allowlist {
  elements: List<Text>,
  attributes: List<Text>,
  properties: List<Text>,
  schemes: List<Text>,
}

// Returns all that can be allowed.
pub fn Allowlist.everything() -> Allowlist {
  Allowlist {
    elements: Element.all.map(element => copy element.name),
    attributes: Attribute.all.map(attribute => copy attribute.written),
    properties: Property.all.map(property => copy property.written),
    schemes: Scheme.all.map(scheme => copy scheme.name),
  }
}

pub type BadAllowlist = unsupported(Text) | incomplete(Text, needs: Text)

BadAllowlist is Shown {
  fn text(self) -> Text {
    match self {
      :unsupported(name) => "\"{name}\" isn't known to be safe, so it can't be allowed"
      :incomplete(name, needs) => "\"{name}\" can't be allowed without \"{needs}\""
    }
  }
}

// An allowlist that has been checked. Each part finds what's allowed by its name in a message.
pub type Policy {
  pub readonly elements: Map<Text, Element>,
  pub readonly attributes: Map<Text, Attribute>,
  pub readonly properties: Map<Text, Property>,
  pub readonly schemes: Map<Text, Scheme>,
}

pub fn Policy.new(allowlist: Allowlist) -> Policy fails BadAllowlist {
  // A policy permits nothing that its allowlist doesn't name, but for the tbody of a table.
  claim if succeeds {
    (every _, element in result.elements {
      allowlist.elements.has(element.name) or element is :tbody
    })
      and (every _, attribute in result.attributes { allowlist.attributes.has(attribute.written) })
      and (every _, property in result.properties { allowlist.properties.has(property.written) })
      and (every _, scheme in result.schemes { allowlist.schemes.has(scheme.name) })
  }

  var elements = select(allowlist.elements, Element.all, element => element.name)

  // A browser puts a table's rows in a tbody whether or not one is written.
  if elements.has("table") { elements["tbody"] = :tbody }

  for name, element in elements {
    if companions(element).words().first_where(other => not elements.has(other)) is some(missing) {
      fail :incomplete(name, needs: missing)
    }
  }

  Policy {
    elements,
    attributes: select(allowlist.attributes, Attribute.all, attribute => attribute.written),
    properties: select(allowlist.properties, Property.all, property => property.written),
    schemes: select(allowlist.schemes, Scheme.all, scheme => scheme.name),
  }
}

fn select<T: Plain>(names: [Text], known: [T], name_of: fn(T) -> Str) -> Map<Text, T> {
  var selected = Map<Text, T>()
  for name in names {
    selected[name] =
      known.first_where(each => name_of(each) == name) else fail BadAllowlist.unsupported(name)
  }

  selected
}

// Returns the names of the elements that a repair may have to put around or inside this one.
fn companions(element: Element) -> Str {
  match element.role {
    :table | :caption | :column_group | :row_group | :row | :cell => "table tr td"
    :column => "table colgroup"
    :item => "ul"
    :entry => "dl"
    else => ""
  }
}
