package mailclean

import (
	"errors"
	"fmt"
	"reflect"
	"runtime"
	"runtime/debug"
	"slices"
	"strings"
	"sync"
	"testing"
	"time"
)

// atOnce runs count calls of work at the same time, and fails if they don't all end.
func atOnce(t *testing.T, count int, work func(n int)) {
	t.Helper()
	var group sync.WaitGroup
	for n := range count {
		group.Add(1)
		go func() {
			defer group.Done()
			work(n)
		}()
	}

	done := make(chan struct{})
	go func() { group.Wait(); close(done) }()
	select {
	case <-done:
	case <-time.After(2 * time.Minute):
		t.Fatal("some calls are still waiting")
	}
}

// Go ends a program that has more than 10,000 threads.
func TestCrowdOutlastsASlowProxy(t *testing.T) {
	for _, cleansAnother := range []bool{false, true} {
		atOnce(t, 10_500, func(int) {
			questions := 0
			got, err := Clean(`<p>Hi<img src="https://a.example/a.png">`, answering(func(Image) Answer {
				questions++
				time.Sleep(3 * time.Second)
				if cleansAnother {
					if inner, err := Clean("<b>x</b>", DefaultOptions()); err != nil || inner.HTML != framed("<b>x</b>") {
						t.Errorf("the inner call gave %q and %v", inner.HTML, err)
					}
				}
				return Approve("/ok")
			}))
			if err != nil || got.HTML != framed(`<p>Hi<img src="/ok"/></p>`) || questions != 1 {
				t.Errorf("got %q and %v after %d questions", got.HTML, err, questions)
			}
		})
	}
}

// An outcome is all that a caller can see of one call.
type outcome struct {
	result    Result
	isRefused bool
	questions []Image
	inner     []outcome // These are of the calls that its callback made.
	panicked  any
}

// The things that a callback may do before it answers.
var habits = []string{"nothing", "clean", "clean elsewhere", "narrow", "panic", "exit"}

// observe cleans message n, with a callback that first calls wait and then follows its habit.
func observe(n int, habit string, wait func()) (seen outcome) {
	body := fmt.Sprintf("<base href=//a/%d/><p>%[1]d<img src=1 alt=a><img src=2 width=3><img src=1 alt=b><img src=3>", n)
	options := DefaultOptions()
	options.Limits.MaxImages = 3
	options.Limits.MaxTags = 4 + n%5 // Some are refused after a few questions.
	options.Image = func(image Image) Answer {
		seen.questions = append(seen.questions, image)
		wait()
		switch habit {
		case "clean":
			seen.inner = append(seen.inner, observe(n+1, "clean elsewhere", func() {}))
		case "clean elsewhere":
			inner := make(chan outcome)
			go func() { inner <- observe(n+1, "nothing", func() {}) }()
			seen.inner = append(seen.inner, <-inner)
		case "narrow":
			options.Allowlist.Elements = slices.DeleteFunc(options.Allowlist.Elements, func(name string) bool { return name == "img" })
		case "panic":
			panic(n)
		case "exit":
			runtime.Goexit()
		}
		count := len(seen.questions)
		return []Answer{{}, Approve(fmt.Sprintf("/%d/%d", n, count)), Placeholder(image.Address)}[(n+count)%3]
	}

	done := make(chan struct{})
	go func() {
		defer close(done)
		defer func() { seen.panicked = recover() }()
		result, err := Clean(body, options)
		seen.result, seen.isRefused = result, errors.Is(err, ErrTooLarge)
	}()
	<-done
	return seen
}

// fewThreads ends the process if the test takes far more threads than the package should.
func fewThreads(t *testing.T) {
	old := debug.SetMaxThreads(500 + 2*runtime.GOMAXPROCS(0))
	t.Cleanup(func() { debug.SetMaxThreads(old) })
}

// No callback returns until every call has reached its own, so a call that waits for a callback's
// turn to end waits for ever.
func TestCrowdedCallsEndAsTheyWouldAlone(t *testing.T) {
	fewThreads(t)
	alone := make([]outcome, 3000)
	for n := range alone {
		alone[n] = observe(n, habits[n%len(habits)], func() {})
	}

	var arrivals sync.WaitGroup
	arrivals.Add(len(alone))
	atOnce(t, len(alone), func(n int) {
		got := observe(n, habits[n%len(habits)], sync.OnceFunc(func() { arrivals.Done(); arrivals.Wait() }))
		if !reflect.DeepEqual(got, alone[n]) {
			t.Errorf("call %d gave %+v, and alone it gave %+v", n, got, alone[n])
		}
	})
}

func TestCrowdWithNoCallbacksTakesFewThreads(t *testing.T) {
	fewThreads(t)
	body := strings.Repeat("<p>a<img src=cid:1 alt=b>", 4000)
	want := mustClean(t, body, DefaultOptions())
	atOnce(t, 5000, func(int) {
		if got, err := Clean(body, DefaultOptions()); err != nil || !reflect.DeepEqual(got, want) {
			t.Errorf("got %d bytes and %v", len(got.HTML), err)
		}
	})
}
