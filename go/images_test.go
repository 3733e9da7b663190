package mailclean

import (
	"fmt"
	"reflect"
	"runtime"
	"strings"
	"sync"
	"testing"
)

func answering(answer func(Image) Answer) Options {
	options := DefaultOptions()
	options.Image = answer
	return options
}

func TestEachKindOfAnswer(t *testing.T) {
	for answer, want := range map[Answer]string{
		{}:                      "[Logo]",
		Approve("/p?a=1&b"):     `<img src="/p?a=1&amp;b" alt="Logo" width="0"/>`,
		Approve("javascript:a"): "[Logo]",
		Approve("/\xff"):        "[Logo]",
		Placeholder("<b>\xff"):  "&lt;b&gt;\ufffd",
		Placeholder(""):         "",
	} {
		var asked []Image
		got := mustClean(t, "<img src=cid:1 alt=Logo width=0>", answering(func(image Image) Answer {
			asked = append(asked, image)
			return answer
		}))
		if got.HTML != framed(want) || !reflect.DeepEqual(asked, []Image{{"cid:1", "Logo", 0, -1}}) {
			t.Errorf("%v gave %q after %v", answer, got.HTML, asked)
		}
	}
}

func TestNoImageLoadsByDefault(t *testing.T) {
	if got := mustClean(t, "<img src=https://example.com/a>", DefaultOptions()).HTML; got != framed("") {
		t.Error(got)
	}
}

func TestPanicInCallbackReachesTheCaller(t *testing.T) {
	calls := 0
	defer func() {
		if got := recover(); got != "no proxy" || calls != 1 {
			t.Errorf("recovered %v after %d calls", got, calls)
		}
		mustClean(t, "<p>still works", DefaultOptions())
	}()
	Clean("<img src=cid:1><img src=cid:2>", answering(func(Image) Answer {
		calls++
		panic("no proxy")
	}))
}

func TestGoexitInCallbackHarmsNoOtherCall(t *testing.T) {
	for range 50 {
		done := make(chan struct{})
		go func() {
			defer close(done)
			Clean("<img src=cid:1>", answering(func(Image) Answer { runtime.Goexit(); return Answer{} }))
		}()
		<-done
		cleanAndAudit(t, "<img src=cid:1>")
	}
}

// Each callback also cleans a message of its own, and now and then collects garbage.
func TestConcurrentCallsGetTheirOwnAnswers(t *testing.T) {
	var group sync.WaitGroup
	for user := range 16 {
		group.Add(1)
		go func() {
			defer group.Done()
			for round := range 50 {
				address := fmt.Sprintf("/proxy/%d/%d", user, round)
				got, err := Clean(strings.Repeat("<img src=cid:1>", 3), answering(func(Image) Answer {
					if inner, err := Clean(address, DefaultOptions()); err != nil || inner.HTML != framed(address) {
						t.Errorf("the inner call gave %q and %v", inner.HTML, err)
					}
					if round == 0 {
						runtime.GC()
					}
					return Approve(strings.Clone(address))
				}))
				if err != nil || got.HTML != framed(strings.Repeat(`<img src="`+address+`"/>`, 3)) {
					t.Errorf("%s gave %q and %v", address, got.HTML, err)
				}
			}
		}()
	}
	group.Wait()
}
