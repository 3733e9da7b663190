package mailclean

// This file copies values between Go and the library.

// #cgo LDFLAGS: ${SRCDIR}/lib/libmailclean.a
// #include <stdlib.h>
// #include "lib/mailclean.h"
//
// mailclean_Answer mailcleanAsk(void *context, mailclean_Image *image);
import "C"

import (
	_ "embed"
	"fmt"
	"runtime"
	"runtime/cgo"
	"unsafe"
)

// Go's cache doesn't look at an archive in LDFLAGS. This makes it notice each new build.
//
//go:embed lib/libmailclean.a
var _ string

// A call holds the memory of one use of the library. Nothing is shared between calls.
type call struct {
	heap     *C.mailclean_Heap // It owns all that the library returns.
	pinner   runtime.Pinner    // It holds the Go memory that the library is lent.
	isAsking bool              // The library is waiting for the service's callback.
}

func beginCall() *call {
	runtime.LockOSThread() // Why the library stopped is kept by thread.
	heap := (*C.mailclean_Heap)(C.calloc(1, C.sizeof_mailclean_Heap))
	if heap == nil {
		panic("mailclean: out of memory")
	}
	return &call{heap: heap}
}

func (c *call) end() {
	C.mailclean_free_heap(c.heap)
	C.free(unsafe.Pointer(c.heap))
	c.pinner.Unpin()

	// If the callback ran runtime.Goexit, the thread may still have the library's state for this
	// call. Left locked, it ends with the goroutine.
	if !c.isAsking {
		runtime.UnlockOSThread()
	}
}

func stopped() error {
	return fmt.Errorf("%w: %s", ErrStopped, C.GoString(C.mailclean_stopped()))
}

// mustReturn is for the calls that only return constants.
func mustReturn(status C.mailclean_TryStatus) {
	if status != C.mailclean_RETURNED {
		panic(stopped())
	}
}

func (c *call) lendText(s string) C.mailclean_Text {
	if s == "" {
		return C.mailclean_Text{}
	}
	data := unsafe.StringData(s)
	c.pinner.Pin(data)
	return C.mailclean_Text{data: (*C.char)(unsafe.Pointer(data)), size: C.size_t(len(s))}
}

func (c *call) lendTexts(strings []string) C.mailclean_TextList {
	if len(strings) == 0 {
		return C.mailclean_TextList{}
	}
	texts := make([]C.mailclean_Text, len(strings))
	for i, s := range strings {
		texts[i] = c.lendText(s)
	}
	c.pinner.Pin(&texts[0])
	return C.mailclean_TextList{data: &texts[0], size: C.size_t(len(texts))}
}

func goString(data *C.char, size C.size_t) string {
	return string(unsafe.Slice((*byte)(unsafe.Pointer(data)), size))
}

func goText(text C.mailclean_Text) string { return goString(text.data, text.size) }

func goTexts(list C.mailclean_TextList) []string {
	strings := make([]string, list.size)
	for i, text := range unsafe.Slice(list.data, list.size) {
		strings[i] = goText(text)
	}
	return strings
}

func defaultAllowlist() Allowlist {
	c := beginCall()
	defer c.end()

	var list C.mailclean_Allowlist
	mustReturn(C.mailclean_try_default_allowlist(c.heap, &list))
	return Allowlist{
		Elements:   goTexts(list.elements),
		Attributes: goTexts(list.attributes),
		Properties: goTexts(list.properties),
		Schemes:    goTexts(list.schemes),
	}
}

func defaultLimits() Limits {
	c := beginCall()
	defer c.end()

	var limits C.mailclean_Limits
	mustReturn(C.mailclean_try_default_limits(c.heap, &limits))
	return Limits{MaxBytes: int(limits.max_bytes), MaxTags: int(limits.max_tags), MaxImages: int(limits.max_images)}
}

func defaultPaneWidth() int {
	c := beginCall()
	defer c.end()

	var width C.int64_t
	mustReturn(C.mailclean_try_default_pane_width(c.heap, &width))
	return int(width)
}

func clean(body string, options Options) (Result, error) {
	c := beginCall()
	defer c.end()

	text := c.lendText(body)
	bytes := C.mailclean_Bytes{data: (*C.uint8_t)(unsafe.Pointer(text.data)), size: text.size}
	allowlist := C.mailclean_Allowlist{
		elements:   c.lendTexts(options.Allowlist.Elements),
		attributes: c.lendTexts(options.Allowlist.Attributes),
		properties: c.lendTexts(options.Allowlist.Properties),
		schemes:    c.lendTexts(options.Allowlist.Schemes),
	}
	limits := C.mailclean_Limits{
		max_bytes:  C.int64_t(options.Limits.MaxBytes),
		max_tags:   C.int64_t(options.Limits.MaxTags),
		max_images: C.int64_t(options.Limits.MaxImages),
	}

	asker := &asker{call: c, answer: options.Image}
	handle := cgo.NewHandle(asker)
	defer handle.Delete()

	var outcome C.mailclean_CleanedOrRefusal
	ask := C.mailclean_clean_ask(C.mailcleanAsk)
	width := C.int64_t(options.PaneWidth)
	status := C.mailclean_try_clean(c.heap, bytes, &allowlist, &limits, ask, unsafe.Pointer(&handle), width, &outcome)
	if asker.panicked != nil {
		panic(asker.panicked)
	}
	if status != C.mailclean_RETURNED {
		return Result{}, stopped()
	}
	if outcome.kind == C.mailclean_CleanedOrRefusal_failed {
		return Result{}, goRefusal((*C.mailclean_Refusal)(unsafe.Pointer(&outcome.anon0)))
	}

	cleaned := (*C.mailclean_Cleaned)(unsafe.Pointer(&outcome.anon0))
	removals := make([]Removal, cleaned.removals.size)
	for i, removal := range unsafe.Slice(cleaned.removals.data, cleaned.removals.size) {
		removals[i] = c.goRemoval(removal)
	}
	return Result{HTML: goText(cleaned.html), Removals: removals}, nil
}

func goRefusal(refusal *C.mailclean_Refusal) error {
	cause := ErrBadOptions
	if refusal.kind == C.mailclean_Refusal_too_large {
		cause = ErrTooLarge
	}
	return fmt.Errorf("%w: %s", cause, goText(*(*C.mailclean_Text)(unsafe.Pointer(&refusal.anon0))))
}

func (c *call) goRemoval(removal C.mailclean_Removal) Removal {
	var kind, reason, why C.mailclean_Text
	mustReturn(C.mailclean_try_kind_name(c.heap, removal.kind, &kind))
	mustReturn(C.mailclean_try_reason_name(c.heap, removal.reason, &reason))
	mustReturn(C.mailclean_try_reason_explanation(c.heap, removal.reason, &why))
	return Removal{
		Kind:   goText(kind),
		Name:   goText(removal.name),
		Reason: goText(reason),
		Why:    goText(why),
		Count:  int(removal.count),
	}
}
