// Package rig drives the bed-of-nails fixture.
package rig

import (
	"fmt"
	"io"
	"time"
)

type Fixture struct{ Port io.ReadWriter }

func (f *Fixture) PowerOn()  { f.send("OUTP ON") }
func (f *Fixture) PowerOff() { f.send("OUTP OFF") }
func (f *Fixture) Settle()   { time.Sleep(200 * time.Millisecond) }

func (f *Fixture) Measure(net string) (volts float64) {
	f.send("MEAS? " + net)
	fmt.Fscan(f.Port, &volts)
	return volts
}

func (f *Fixture) send(command string) { fmt.Fprintln(f.Port, command) }
