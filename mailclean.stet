// Rebuilds untrusted HTML email as safe, well-formed markup, and reports what it removed and why.
