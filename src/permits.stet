// Says which trees a policy permits. It's only for claims.

import ./attributes { Kept }
import ./policy { Policy }
import ./tree { Node }
import ./vocabulary { Element }

pub spec fn permits_nodes(policy: Policy, nodes: [Node]) -> Bool {
  every node in nodes { permits_node(policy, node) }
}

pub spec fn permits_node(policy: Policy, node: Node) -> Bool {
  :element(element, attributes, children) = node else return true
  policy.has_element(element)
    and permits_attributes(policy, element, attributes)
    and every child in children { permits_node(policy, child) }
}

pub spec fn permits_attributes(policy: Policy, element: Element, attributes: [Kept]) -> Bool {
  every kept in attributes { permits_attribute(policy, element, kept) }
}

pub spec fn permits_attribute(policy: Policy, element: Element, kept: Kept) -> Bool {
  match kept {
    :harmless(harmless) => policy.has_attribute(harmless.attribute)
    :href(link) => element is :a
      and policy.has_attribute(:href)
      and any _, scheme in policy.schemes { link.address.starts_with(scheme.prefix) }
    :src(_) => element is :img and policy.has_attribute(:src)
    :style(declarations) => policy.has_attribute(:style)
      and every each in declarations { policy.has_property(each.property) }
  }
}

// Whether a change to an element's attributes brings in none that isn't permitted.
pub spec fn stays_permitted(policy: Policy, before: [Kept], after: [Kept]) -> Bool {
  every element: Element {
    if permits_attributes(policy, element, before) { permits_attributes(policy, element, after) }
  }
}
