// Says what it is for cleaned HTML to be safe, which joins the claims of the other modules.

import ./attributes { Kept }
import ./browser { builds_as_written }
import ./inert {
  is_inert_attribute, is_inert_element, is_inert_property, is_inert_scheme, is_inert_source,
}
import ./lexer { tags_in, tags_of, tokens_are_read_back }
import ./permits { permits_attribute, permits_node, permits_nodes }
import ./policy { Allowlist, Policy }
import ./spelling { Token, node_tokens, spelled, tokens_of }
import ./tree { Node }
import ./vocabulary { Element, Property, Scheme }

// Whether the HTML is the frame around some tags and text, with nothing else, such that a browser
// finds just those tags and builds them as they stand, and each tag is both harmless and allowed.
pub spec fn is_safe(html: [u8], allowlist: Allowlist) -> Bool {
  any nodes: List<Node> {
    is_written_from(html, nodes)
      and tags_in(spelled(tokens_of(nodes))) == some(tags_of(tokens_of(nodes)))
      and every token in tokens_of(nodes) { is_safe_token(token, allowlist) }
  }
}

pub spec fn is_written_from(html: [u8], nodes: [Node]) -> Bool {
  html == `<div style="overflow:auto">` + spelled(tokens_of(nodes)) + "</div>"
    and builds_as_written(tokens_of(nodes))
}

spec fn is_safe_token(token: Token, allowlist: Allowlist) -> Bool {
  :start(element, attributes) = token else return true
  is_inert_element(element.tag)
    and (allowlist.elements.has(element.name) or element is :tbody)
    and every kept in attributes { is_safe_attribute(element, kept, allowlist) }
}

// `images.resolve` claims that a source was approved, and styles.stet that a value does no harm.
spec fn is_safe_attribute(element: Element, kept: Kept, allowlist: Allowlist) -> Bool {
  match kept {
    :harmless(harmless) => is_inert_attribute(harmless.attribute.written)
      and allowlist.attributes.has(harmless.attribute.written)
    :href(link) => element is :a and allowlist.attributes.has("href") and any scheme: Scheme {
      link.address.starts_with(scheme.prefix)
        and is_inert_scheme(scheme.prefix)
        and allowlist.schemes.has(scheme.name)
    }
    :src(source) =>
      element is :img and is_inert_source(source.address) and allowlist.attributes.has("src")
    :style(declarations) => allowlist.attributes.has("style") and every each in declarations {
      is_inert_property(each.property.written) and allowlist.properties.has(each.property.written)
    }
  }
}

proof fn a_permitted_attribute_is_safe(
  element: Element,
  kept: Kept,
  policy: Policy,
  allowlist: Allowlist,
) {
  require policy.is_within(allowlist), permits_attribute(policy, element, kept)
  claim is_safe_attribute(element, kept, allowlist)

  // Taking the long lists apart from the rest keeps the search short.
  if kept is :harmless(harmless) { prove is_inert_attribute(harmless.attribute.written) }
  prove every property: Property { is_inert_property(property.written) }
}

proof fn a_permitted_node_is_safe(node: Node, policy: Policy, allowlist: Allowlist) {
  require policy.is_within(allowlist), permits_node(policy, node)
  claim every token in node_tokens(node) { is_safe_token(token, allowlist) }

  if node is :element(element, attributes, children) {
    prove every kept in attributes { is_safe_attribute(element, kept, allowlist) } by {
      a_permitted_attribute_is_safe(element, kept, policy, allowlist)
    }

    prove is_safe_token(:start(element, attributes), allowlist)
    prove every child in children {
      every token in node_tokens(child) { is_safe_token(token, allowlist) }
    } by {
      a_permitted_node_is_safe(child, policy, allowlist)
    }
  }
}

// Whether the HTML was written from a tree that the policy permits.
pub spec fn is_permitted(html: [u8], policy: Policy) -> Bool {
  any nodes: List<Node> {
    is_written_from(html, nodes) and permits_nodes(policy, nodes)
  }
}

pub proof fn permitted_html_is_safe(html: [u8], policy: Policy, allowlist: Allowlist) {
  require policy.is_within(allowlist), is_permitted(html, policy)
  claim is_safe(html, allowlist)

  prove every nodes: List<Node> {
    tags_in(spelled(tokens_of(nodes))) == some(tags_of(tokens_of(nodes)))
  } by {
    tokens_are_read_back(tokens_of(nodes))
  }

  prove every nodes: List<Node> {
    if permits_nodes(policy, nodes) {
      every token in tokens_of(nodes) { is_safe_token(token, allowlist) }
    }
  } by {
    prove every node in nodes {
      every token in node_tokens(node) { is_safe_token(token, allowlist) }
    } by {
      a_permitted_node_is_safe(node, policy, allowlist)
    }
  }
}
