import ./cleaner { Limits }
import ./helpers { kept, removed }
import ./policy { Allowlist, Policy }

test "only the approved address comes out" {
  message = "<img alt=A src=https://example.com/a srcset='https://example.com/b 2x' onload=a()>"
  expect kept(message) == `<img src="/proxy" alt="A"/>`
  expect removed(message) == "1 attribute srcset: could_load, 1 attribute onload: could_run"
}

test "the service isn't asked about what's not an image's address" {
  address =
    each("", "/logout", "https:logout", "javascript:a()", "file:///a", "data:image/svg+xml;a")
  expect kept("<img src='{address}' alt=' <A> '>") == "[&lt;A&gt;]"
}

test "an approval that isn't an image's address is refused" {
  image = Image { address: "cid:1", alt: "", width: none, height: none }
  address = each("", "javascript:a()", "data:text/html;a", "/\t/example.com")
  expect resolve(image, _ => :approved(address)) is :replaced("", :bad_approval)
}

test "the service is asked in order, up to the limit" {
  var asked = List<Image>()
  message = "<img src=' //a/1' width=1px height=x><img src=CID:2><img src=cid:3 alt=Three>"
  cleaned = cleaner.clean(
    message,
    Policy(Allowlist.everything()),
    Limits { max_images: 2 },
    image => {
      asked.push(image)
      :placeholder("?")
    },
  )

  expect asked == [
    Image { address: "https://a/1", alt: "", width: 1, height: none },
    Image { address: "cid:2", alt: "", width: none, height: none },
  ]
  expect cleaned.html.contains("??[Three]")
  expect cleaned.removals.map(removal => removal.reason) == [:declined, :declined, :over_limit]
}

test "an image that's off the allowlist leaves its description" {
  all = Allowlist.everything()
  allowlist = each(Allowlist { ..all, elements: [] }, Allowlist { ..all, attributes: [] })
  expect kept("<img src=cid:1 alt=A>", allowlist) == "[A]"
  expect removed("<img src=cid:1 alt=A>", allowlist) == "1 image cid:1: not_allowed"
}

test "an approval that XML couldn't hold is refused" {
  image = Image { address: "data:image/png;\u{ffff}", alt: "", width: none, height: none }
  expect resolve(image, asked => :approved(asked.address)) is :replaced("", :bad_approval)
}
