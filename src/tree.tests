test "nodes are written in a frame, with their text escaped" {
  paragraph = Node.element(:p, [], [:text(`<a> & "b"`, :words), :element(:br, [], [])])
  expect write([:element(:body, [], [paragraph])])
    == `<div style="overflow:auto"><div><p>&lt;a&gt; &amp; &quot;b&quot;<br/></p></div></div>`
}
