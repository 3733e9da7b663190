package mailclean_test

import (
	"fmt"
	"log"
	"net/url"

	"mailclean"
)

func ExampleClean() {
	options := mailclean.DefaultOptions()
	options.Image = func(image mailclean.Image) mailclean.Answer {
		if image.Width == 1 && image.Height == 1 {
			return mailclean.Placeholder("")
		}
		return mailclean.Approve("/proxy?url=" + url.QueryEscape(image.Address))
	}

	result, err := mailclean.Clean(`<p onclick="steal()">Hi <img src="http://a.example/b">`, options)
	if err != nil {
		log.Fatal(err)
	}
	fmt.Println(result.HTML)
	for _, removal := range result.Removals {
		fmt.Println(removal.Kind, removal.Name, removal.Count, removal.Why)
	}
	// Output:
	// <div style="overflow:auto"><p>Hi <img src="/proxy?url=http%3A%2F%2Fa.example%2Fb"/></p></div>
	// attribute onclick 1 it could run a script
}
