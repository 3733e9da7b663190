stet 55

limits
  // A value is read once as it's kept, and a font once more as it was sent.
  only src/styles, src/previews may use src/values.meaning
