# mailclean

Rebuilds untrusted HTML email as safe, well-formed markup, and reports what it removed and why.
It's a Stet library for a webmail service that's written in Go.
