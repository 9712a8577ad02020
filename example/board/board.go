// Package board has the checks for one board. Two of them break a habit.
package board

import "acme/line/rig"

func CheckCore(fx *rig.Fixture) bool {
	fx.PowerOn()
	defer fx.PowerOff()
	fx.Settle()
	return fx.Measure("VCORE") > 1.1
}

func CheckMemory(fx *rig.Fixture) bool {
	powerUp(fx)
	defer fx.PowerOff()
	return fx.Measure("VDDQ") > 1.2
}

func CheckRadio(fx *rig.Fixture) bool {
	powerUp(fx)
	defer fx.PowerOff()
	return isAbove(fx, "VRF", 1.7)
}

func CheckUSB(fx *rig.Fixture) bool {
	fx.PowerOn()
	defer fx.PowerOff()
	fx.Settle()
	return isAbove(fx, "VBUS", 4.75)
}

// CheckBrownout doesn't let the fixture settle the second time.
func CheckBrownout(fx *rig.Fixture) bool {
	powerUp(fx)
	fx.PowerOff()
	fx.PowerOn()
	defer fx.PowerOff()
	return fx.Measure("VCORE") > 1.1
}

// CheckBacklight leaves the fixture on.
func CheckBacklight(fx *rig.Fixture) bool {
	powerUp(fx)
	return isAbove(fx, "VLED", 18)
}

func CheckAll(fx *rig.Fixture) bool {
	return CheckCore(fx) && CheckBacklight(fx) && CheckMemory(fx) &&
		CheckRadio(fx) && CheckUSB(fx) && CheckBrownout(fx)
}

func powerUp(fx *rig.Fixture) {
	fx.PowerOn()
	fx.Settle()
}

func isAbove(fx *rig.Fixture, net string, volts float64) bool { return fx.Measure(net) > volts }
