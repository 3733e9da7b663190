import ./trying { kept, removed }

test "code goes with its contents, and other elements leave their words" {
  message = "<title>Hi</title><script>a()</script><!-- b --><o:p>one</o:p><svg>two</br>"
  expect kept(message) == "onetwo<br/>"
  expect removed(message)
    == "1 element title: not_shown, 1 element script: could_run, "
      + "1 comment : not_shown, 1 element o:p: not_allowed, 1 element svg: could_run"
}
