package mailclean

// This file limits how many calls are in the library at once. Each of those holds a thread, even
// while its callback waits, and Go ends a program that has too many.

import "errors"

// A call takes a place in one of these for as long as it's in the library.
var (
	// These may run the service's callback. That may be waiting for another call, so no call ever
	// waits for one of these places.
	asking = make(chan struct{}, 128)
	// These run none of the service's code, so they always end, and it's safe to wait for one.
	working = make(chan struct{}, 64)
)

func cleanOnFewThreads(body string, options Options) (Result, error) {
	select {
	case asking <- struct{}{}:
		defer func() { <-asking }()
		return clean(body, options)
	default:
		return cleanInCrowd(body, options)
	}
}

// cleanInCrowd asks the service from outside the library. It cleans the message once to learn the
// questions, which don't depend on the answers, and again when it has those.
func cleanInCrowd(body string, options Options) (Result, error) {
	ask := options.Image
	if ask == nil {
		return cleanInTurn(body, options)
	}

	var images []Image
	options.Allowlist = options.Allowlist.clone() // The callback may change the service's own.
	options.Image = func(image Image) Answer {
		images = append(images, image)
		return Answer{}
	}
	if result, err := cleanInTurn(body, options); len(images) == 0 || errors.Is(err, ErrStopped) {
		return result, err
	}

	answers := make([]Answer, len(images))
	for i, image := range images {
		answers[i] = ask(image)
	}

	next := 0
	options.Image = func(image Image) Answer {
		if image != images[next] {
			panic("mailclean: an answer changed the questions")
		}
		next++
		return answers[next-1]
	}
	return cleanInTurn(body, options)
}

func cleanInTurn(body string, options Options) (Result, error) {
	working <- struct{}{}
	defer func() { <-working }()
	return clean(body, options)
}
