package mailclean

import (
	"sync"
	"testing"
	"time"
)

// atOnce runs count calls of work at the same time, and fails if they don't all end.
func atOnce(t *testing.T, count int, work func(n int)) {
	t.Helper()
	var group sync.WaitGroup
	for n := range count {
		group.Add(1)
		go func() {
			defer group.Done()
			work(n)
		}()
	}

	done := make(chan struct{})
	go func() { group.Wait(); close(done) }()
	select {
	case <-done:
	case <-time.After(2 * time.Minute):
		t.Fatal("some calls are still waiting")
	}
}

// Go ends a program that has more than 10,000 threads.
func TestCrowdOutlastsASlowProxy(t *testing.T) {
	for _, cleansAnother := range []bool{false, true} {
		atOnce(t, 10_500, func(int) {
			questions := 0
			got, err := Clean(`<p>Hi<img src="https://a.example/a.png">`, answering(func(Image) Answer {
				questions++
				time.Sleep(3 * time.Second)
				if cleansAnother {
					if inner, err := Clean("<b>x</b>", DefaultOptions()); err != nil || inner.HTML != framed("<b>x</b>") {
						t.Errorf("the inner call gave %q and %v", inner.HTML, err)
					}
				}
				return Approve("/ok")
			}))
			if err != nil || got.HTML != framed(`<p>Hi<img src="/ok"/></p>`) || questions != 1 {
				t.Errorf("got %q and %v after %d questions", got.HTML, err, questions)
			}
		})
	}
}
