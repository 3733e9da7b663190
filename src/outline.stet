// Says which elements are inside which, for selectors to go by.
//
// The builder's tree won't do. It lacks what the allowlist removes and what's too deep, and it's
// built as the service is asked about images, which is too late to find that the sheets pass a
// limit. So this goes by the scopes of the tags as they were sent.

import ./budget { Budget }
import ./scopes { Edge, Origin, Scope, Scopes }
import ./skim { Mark }

// An element. Its parent is the last place before it that's less deep.
pub data Place { depth: Size, origin: Origin }

// An origin's numbers are positions in `marks`.
pub fn name_of(origin: Origin, marks: [Mark]) -> Str {
  from marks

  match origin {
    :sent(mark) | :carried(mark) => marks[mark].name
    :implied(element, _) => element.name
    :missing_html => "html"
    :missing_body => "body"
  }
}

// This keeps the places to a few for each tag that a message may have.
const steps_per_place = 4

type Outline { places: List<Place>, depth: Size, unpaid_steps: Size = 0 }

// Returns the elements in the order that they begin.
pub fn places_of(marks: [Mark], edit steps: Budget) -> List<Place> {
  root = first_tag(marks, "html") else :missing_html
  body = first_tag(marks, "body") else :missing_body
  var scopes = Scopes()
  var outline = Outline {
    places: [Place { depth: 0, origin: root }, Place { depth: 1, origin: body }],
    depth: 1,
  }

  for at, mark in marks {
    if mark.kind is :words {
      scopes.add_words(at, (edge, scope) => outline.note(edge, scope))
    } else if body != :sent(at) and scopes.name(mark.name) is some(name) {
      if mark.kind is :start_tag {
        scopes.start(name, at, (edge, scope) => outline.note(edge, scope))
      } else {
        reached = scopes.end(name, (edge, scope) => outline.note(edge, scope))
        outline.unpaid_steps += reached * (1 + mark.name.size / 16)
      }
    }

    steps.spend(replace(edit outline.unpaid_steps, 0))
  }

  outline.places
}

fn first_tag(marks: [Mark], name: Str) -> Origin? {
  :sent(try marks.find_where(mark => mark.kind is :start_tag and mark.name == name))
}

fn Outline.note(edit self, edge: Edge, scope: Scope) {
  if edge is :began { @unpaid_steps += steps_per_place }

  // A browser implies only these.
  has_place =
    scope.origin is not :implied(_, _) or scope.name.role is :row_group | :row | :column_group
  if not has_place { return }

  match edge {
    :began => {
      @depth += 1
      @places.push(Place { depth: @depth, origin: scope.origin })
    }
    :ended => @depth -= 1
  }
}
