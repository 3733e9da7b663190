package mailclean

// This file is the callback by which the library asks about an image.

// #include "lib/mailclean.h"
import "C"

import (
	"runtime/cgo"
	"strings"
	"unicode/utf8"
	"unsafe"
)

type asker struct {
	call     *call
	answer   func(Image) Answer
	panicked any // A panic mustn't pass through the library, so it's kept until the call ends.
}

func (a *asker) ask(image Image) Answer {
	if a.answer == nil || a.panicked != nil {
		return Answer{}
	}
	defer func() { a.panicked = recover() }()
	return a.answer(image)
}

//export mailcleanAsk
func mailcleanAsk(context unsafe.Pointer, image *C.mailclean_Image) C.mailclean_Answer {
	a := (*cgo.Handle)(context).Value().(*asker)
	a.call.isAsking = true
	answer := a.ask(Image{
		Address: goText(image.address),
		Alt:     goText(image.alt),
		Width:   goSize(image.width),
		Height:  goSize(image.height),
	})
	a.call.isAsking = false

	var result C.mailclean_Answer
	text := (*C.mailclean_Text)(unsafe.Pointer(&result.anon0))
	switch answer.kind {
	case description:
		result.kind = C.mailclean_Answer_description
	case placeholder:
		result.kind = C.mailclean_Answer_placeholder
		*text = a.call.lendText(strings.ToValidUTF8(answer.text, "\ufffd"))
	case approved:
		// Mending an address would make it another one. Left empty, it's a bad approval.
		result.kind = C.mailclean_Answer_approved
		if utf8.ValidString(answer.text) {
			*text = a.call.lendText(answer.text)
		}
	}
	return result
}

func goSize(size C.mailclean_IntOrNone) int {
	if !size.is_some || size.value < 0 {
		return -1
	}
	return int(size.value)
}
