// What the service permits.

import ./vocabulary { Attribute, Element, Property, Role, Scheme }

// Names are in lower case, as in "td", "colspan", "font-size" and "https".
pub data Allowlist {
  elements: List<Text>,
  attributes: List<Text>,
  properties: List<Text>,
  schemes: List<Text>,
}

// Returns all that can be allowed.
pub fn Allowlist.everything() -> Allowlist {
  Allowlist {
    elements: Element.all.map(element => copy element.name),
    attributes: Attribute.all.map(attribute => copy attribute.written),
    properties: Property.all.map(property => copy property.written),
    schemes: Scheme.all.map(scheme => copy scheme.name),
  }
}

pub type BadAllowlist = unsupported(Text) | incomplete(Text, needs: Text)

BadAllowlist is Shown {
  fn text(self) -> Text {
    match self {
      :unsupported(name) => "\"{name}\" isn't known to be safe, so it can't be allowed"
      :incomplete(name, needs) => "\"{name}\" can't be allowed without \"{needs}\""
    }
  }
}

// An allowlist that has been checked. Each part finds what's allowed by its name in a message.
pub type Policy {
  pub readonly elements: Map<Text, Element>,
  pub readonly attributes: Map<Text, Attribute>,
  pub readonly properties: Map<Text, Property>,
  pub readonly schemes: Map<Text, Scheme>,
}
  claim every name, element in @elements { name == element.name }
  claim every name, attribute in @attributes { name == attribute.written }
  claim every name, property in @properties { name == property.written }

  // A repair never needs an element that isn't allowed.
  claim every _, element in @elements {
    every other in companions(element) { @elements.has(other.name) }
  }
  claim if @elements.has("table") { @elements.has("tbody") }

pub spec fn Policy.has_element(self, element: Element) -> Bool {
  any _, each in @elements { each == element }
}

pub spec fn Policy.has_attribute(self, attribute: Attribute) -> Bool {
  any _, each in @attributes { each == attribute }
}

pub spec fn Policy.has_property(self, property: Property) -> Bool {
  any _, each in @properties { each == property }
}

pub spec fn Policy.has_tables(self) -> Bool {
  @has_element(:table) and @has_element(:tbody) and @has_element(:tr) and @has_element(:td)
}

// Whether it has the elements that a repair may open for one with this role.
pub spec fn Policy.has_room_for(self, role: Role) -> Bool {
  (if role is :table or role.is_table_part() { @has_tables() } else { true })
    and (role is not :column or @has_element(:colgroup))
    and (role is not :item or @has_element(:ul))
    and (role is not :entry or @has_element(:dl))
}

pub proof fn repairs_are_allowed(policy: Policy, element: Element) {
  require policy.has_element(element)
  claim policy.has_room_for(element.role)

  elements_are_found(policy)
}

// These are the elements that the code asks for by name.
pub proof fn elements_are_found(policy: Policy) {
  claim if policy.elements.has("table") { policy.has_element(:table) }
  claim if policy.elements.has("tbody") { policy.has_element(:tbody) }
  claim if policy.elements.has("tr") { policy.has_element(:tr) }
  claim if policy.elements.has("td") { policy.has_element(:td) }
  claim if policy.elements.has("colgroup") { policy.has_element(:colgroup) }
  claim if policy.elements.has("ul") { policy.has_element(:ul) }
  claim if policy.elements.has("dl") { policy.has_element(:dl) }
  claim if policy.elements.has("br") { policy.has_element(:br) }
  claim if policy.elements.has("font") { policy.has_element(:font) }
  claim if policy.elements.has("img") { policy.has_element(:img) }
}

// So are these attributes and properties.
pub proof fn attributes_are_found(policy: Policy) {
  claim if policy.attributes.has("style") { policy.has_attribute(:style) }
  claim if policy.attributes.has("color") { policy.has_attribute(:color) }
  claim if policy.attributes.has("bgcolor") { policy.has_attribute(:bgcolor) }
  claim if policy.attributes.has("src") { policy.has_attribute(:src) }
  claim if policy.properties.has("color") { policy.has_property(:color) }
}

// Whether it permits nothing that the allowlist doesn't name, but for the tbody of a table.
pub spec fn Policy.is_within(self, allowlist: Allowlist) -> Bool {
  (every _, element in @elements { allowlist.elements.has(element.name) or element is :tbody })
    and (every _, attribute in @attributes { allowlist.attributes.has(attribute.written) })
    and (every _, property in @properties { allowlist.properties.has(property.written) })
    and (every _, scheme in @schemes { allowlist.schemes.has(scheme.name) })
}

pub fn Policy.new(allowlist: Allowlist) -> Policy fails BadAllowlist {
  claim if succeeds { result.is_within(allowlist) }

  var elements = select(allowlist.elements, Element.all, element => element.name)

  // A browser puts a table's rows in a tbody whether or not one is written.
  if elements.has("table") { elements["tbody"] = :tbody }

  for name, element in elements {
    if companions(element).first_where(other => not elements.has(other.name)) is some(missing) {
      fail :incomplete(name, needs: missing.name)
    }
  }

  Policy {
    elements,
    attributes: select(allowlist.attributes, Attribute.all, attribute => attribute.written),
    properties: select(allowlist.properties, Property.all, property => property.written),
    schemes: select(allowlist.schemes, Scheme.all, scheme => scheme.name),
  }
}

fn select<T: Plain>(names: [Text], known: [T], name_of: fn(T) -> Str) -> Map<Text, T> {
  claim if succeeds {
    every name, each in result { name == name_of(each) and names.has(name) }
  }

  var selected = Map<Text, T>()
  for name in names {
    selected[name] =
      known.first_where(each => name_of(each) == name) else fail BadAllowlist.unsupported(name)
  }

  selected
}

// Returns the elements that a repair may have to put around or inside this one.
fn companions(element: Element) -> List<Element> {
  match element.role {
    :table | :caption | :column_group | :row_group | :row | :cell => [:table, :tr, :td]
    :column => [:table, :colgroup]
    :item => [:ul]
    :entry => [:dl]
    else => []
  }
}
