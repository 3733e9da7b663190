// Tries the whole cleaner on sheets, scripts and templates that hold their own start tags.

import ./trying { kept, removed }

test "a sheet that mentions its own tag still applies" {
  message = `<style>/* Some apps drop <style> blocks, so don't rely on it */ `
    + `.m{display:block!important}</style><div class="m" style="display:none">Your code is 1234</div>`
  expect kept(message) == `<div style="display:none;display:block;">Your code is 1234</div>`
  expect removed(message) == "1 element style: could_cover, 1 attribute class: could_cover"
}

test "a script that writes a script goes whole" {
  message = `<script>document.write('<a href="https://ad.example/">Ad</a>`
    + `<script src="x.js"><\/script>')</script><p>Hi</p>`
  expect kept(message) == "<p>Hi</p>" and removed(message) == "1 element script: could_run"
}

test "so does a template that holds a template" {
  message = `<template><base href="https://b.example/">Row<template>Cell</template></template>`
    + `<base href="https://a.example/"><a href="x">X</a>`
  expect kept(message)
    == `<a href="https://a.example/x" target="_blank" rel="noopener noreferrer">X</a>`
  expect removed(message) == "1 element template: not_shown, 1 element base: could_load"
}

test "one that has no end tag doesn't take a later one's" {
  expect kept("<script>x()<p>One</p><script>y()</script><p>Two</p>") == "<p>One</p><p>Two</p>"
  expect kept(
    `<style>.a{color:red}<p class=a>One</p><style>.b{color:blue}</style><p class=b>Two</p>`
  ) == `<p style="color:red;">One</p><p style="color:blue;">Two</p>`
}
